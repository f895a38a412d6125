// Opens each group whose layers can be drawn straight onto what's below it, so that its fixed art
// can merge with art from other groups.
import ./art { Art, Layer, Lettering, Probe, painted, same_lettering, uses_in }
import ./merge { act_as_one, can_join, merged }
import ./overlap { are_apart }
import ./shade { Blend, Shade }

spec fn same_picture(first: Art, second: Art) -> Bool {
  every probe: Probe { first.shade(probe) == second.shade(probe) }
}

// Drawing the layers one by one does the same as drawing the art with this blend.
spec fn stand_for(layers: [Layer], art: Art, blend: Blend) -> Bool {
  same_picture(:group(layers), art)
    and same_lettering(:group(layers), art)
    and act_as_one(layers, blend)
}

pub fn ungrouped(layers: [Layer]) -> List<Layer> {
  claim every probe: Probe {
    painted(result, probe, Shade.clear()) == painted(layers, probe, Shade.clear())
  }

  claim every lettering: Lettering { uses_in(result, lettering) == uses_in(layers, lettering) }

  var stack = List<Layer>()
  for at, layer in layers {
    invariant every probe: Probe {
      painted(stack, probe, Shade.clear()) == painted(layers[..at], probe, Shade.clear())
    }

    invariant every lettering: Lettering {
      uses_in(stack, lettering) == uses_in(layers[..at], lettering)
    }

    art = ungrouped_inside(layer.art)
    if opened(art, layer.blend) is some(inner) {
      proof merge.stacks_add(stack, inner)
      stack.append(inner)
    } else {
      stack.push(Layer { art, blend: layer.blend })
    }
  }

  stack
}

fn ungrouped_inside(art: Art) -> Art {
  claim same_picture(result, art) and same_lettering(result, art)

  match art {
    :plate(_) | :lettering(_) => art
    :group(layers) => :group(ungrouped(layers))
    :faded(inner, opacity) => :faded(ungrouped_inside(inner), opacity)
    :masked(inner, mask) => :masked(ungrouped_inside(inner), ungrouped_inside(mask))
  }
}

// Returns none if the art has to stay one layer.
fn opened(art: Art, blend: Blend) -> List<Layer>? {
  claim if result is some(layers) { stand_for(layers, art, blend) }

  :group(layers) = art else return none

  // Separate layers move more freely, but merging first settles the blends among the fixed ones.
  loosened(layers, blend) else loosened(merged(layers), blend)
}

// Returns the layers of a group as they'd be drawn without it, if each of them allows that.
fn loosened(layers: [Layer], blend: Blend) -> List<Layer>? {
  claim if result is some(loose) { stand_for(loose, :group(layers), blend) }

  var loose = List<Layer>()
  for at, layer in layers {
    invariant act_as_one(loose, blend)
    invariant every probe: Probe {
      painted(loose, probe, Shade.clear()) == painted(layers[..at], probe, Shade.clear())
    }

    invariant every lettering: Lettering {
      uses_in(loose, lettering) == uses_in(layers[..at], lettering)
    }

    if can_join(loose, layer, blend) {
      loose.push(layer)
    } else if loose.all(other => are_apart(layer.art, other.art)) {
      // Its own blend did nothing, with only the group's clear sheet below it.
      next = Layer { art: layer.art, blend }
      proof merge.like_layer_joins(loose, next)
      loose.push(next)
    } else {
      return none
    }
  }

  loose
}
