// Opens each group whose layers can be drawn straight onto what's below it, so that its fixed art
// can merge with art from other groups.
import ./art { Art, Layer, Probe, Tile, are_alike, painted, tiled }
import ./merge { act_as_one, can_join, merged }
import ./overlap { is_apart_from_all, lies_on_solid }
import ./shade { Blend, Shade }
import ./stack { Stack }

// Drawing the layers one by one does the same as drawing the art with this blend.
spec fn are_opened_from(layers: [Layer], art: Art, blend: Blend) -> Bool {
  are_alike(:group(layers), art) and act_as_one(layers, blend)
}

pub fn ungrouped(layers: [Layer]) -> List<Layer> {
  claim are_alike(:group(result), :group(layers))

  var stack = List<Layer>()
  for at, layer in layers {
    invariant are_alike(:group(stack), :group(layers[..at]))

    art = ungrouped_inside(layer.art)
    if opened(art, layer.blend) is some(inner) {
      proof merge.stacks_add(stack, inner)
      stack.append(inner)
    } else {
      stack.push(Layer { art, blend: layer.blend })
    }
  }

  stack
}

fn ungrouped_inside(art: Art) -> Art {
  claim are_alike(result, art)

  match art {
    :plate(_) | :lettering(_) => art
    :group(layers) => :group(ungrouped(layers))
    :faded(inner, opacity) => :faded(ungrouped_inside(inner), opacity)
    :masked(inner, mask) => :masked(ungrouped_inside(inner), ungrouped_inside(mask))
  }
}

// Returns none if the art has to stay one layer.
fn opened(art: Art, blend: Blend) -> List<Layer>? {
  claim if result is some(layers) { are_opened_from(layers, art, blend) }

  match art {
    // Separate layers move more freely, but merging first settles the blends among the fixed ones.
    :group(layers) => loosened(layers, blend) else loosened(merged(layers), blend)
    :masked(:group(layers), mask) if not art.is_fixed() and is_stencil(mask) => {
      runs = merged(layers)
      if not is_worth_clipping(runs, mask, merged_away: layers.size - runs.size) { return none }
      loosened(clipped(runs, mask), blend)
    }
    else => none
  }
}

spec fn is_hard(shade: Shade) -> Bool { shade == Shade.clear() or shade.is_opaque() }

spec fn is_all_or_nothing(mask: Art) -> Bool {
  every probe: Probe { is_hard(mask.shade(probe)) }
}

// A stencil is a fixed mask with no soft pixels, such as a panel's outline. Only that can be
// applied to each of a group's layers in place of the whole.
fn is_stencil(mask: Art) -> Bool {
  claim if result { is_all_or_nothing(mask) }
  claim if result { mask.is_without_lettering() }

  match mask {
    :plate(plate) => are_opaque(plate.tiles)
    :lettering(_) | :faded(_, _) => false
    :group(layers) => {
      for at, layer in layers {
        invariant every probe: Probe { is_hard(painted(layers[..at], probe, Shade.clear())) }

        if not is_stencil(layer.art) { return false }
      }

      true
    }
    :masked(inner, outer) => is_stencil(inner) and is_stencil(outer)
  }
}

fn are_opaque(tiles: [Tile]) -> Bool {
  claim if result {
    every probe: Probe { is_hard(tiled(tiles, probe)) }
  }

  for tile in tiles {
    if not tile.color.is_opaque() { return false }
  }

  true
}

// A layer needs no mask if the stencil is opaque wherever the layer shows. That's what
// `lies_on_solid` asks of the layers below some art, so the stencil is given to it as those.
fn as_ground(stencil: Art) -> Stack { Stack([Layer { art: stencil, blend: :cover }]) }

// Opening a panel saves its group and its mask, and each of its plates may then merge with one
// outside. That isn't sure, so they only count as far as merging has already saved layers inside.
fn is_worth_clipping(runs: [Layer], stencil: Art, merged_away: Int) -> Bool {
  var ground = as_ground(stencil)
  added = runs.sum(layer => {
    if layer.art.is_fixed() or lies_on_solid(layer.art, edit ground) { return 0 }

    // A second mask needs a group around the layer.
    if layer.art is :masked(_, _) { 2 } else { 1 }
  })

  added <= 2 + min(runs.count(layer => layer.art.is_fixed()), merged_away)
}

// Applies the stencil to each layer that reaches outside it.
fn clipped(layers: [Layer], stencil: Art) -> List<Layer> {
  proved require is_all_or_nothing(stencil) and stencil.is_without_lettering()
  claim are_alike(:group(result), :masked(:group(layers), stencil))

  var ground = as_ground(stencil)
  var cut = List<Layer>()
  for layer in layers {
    art: Art = if lies_on_solid(layer.art, edit ground) {
      layer.art
    } else {
      :masked(layer.art, copy stencil)
    }

    cut.push(Layer { art, blend: layer.blend })
  }

  cut
}

// Returns the layers of a group as they'd be drawn without it, if each of them allows that.
fn loosened(layers: [Layer], blend: Blend) -> List<Layer>? {
  claim if result is some(loose) { are_opened_from(loose, :group(layers), blend) }

  var loose = Stack()
  for at, layer in layers {
    invariant are_alike(:group(loose.layers), :group(layers[..at]))

    if can_join(edit loose, layer, blend) {
      loose.push(layer)
    } else if is_apart_from_all(layer.art, edit loose) {
      // Its own blend did nothing, with only the group's clear sheet below it.
      next = Layer { art: layer.art, blend }
      proof merge.like_layer_joins(loose.layers, next)
      loose.push(next)
    } else {
      return none
    }
  }

  loose.into_layers()
}
