// Finds out where layers lie in relation to each other. Lettering counts as filling its whole
// declared area, and as opaque nowhere.
import ./area { Area }
import ./art { Art, Layer, Probe, is_clear_in, is_opaque_in, painted }
import ./measure { bounds }
import ./shade { Shade }
import ./solid { is_solid_over }
import ./stack { Stack }

// No pixel ever has something of both.
pub spec fn never_meet(first: Art, second: Art) -> Bool {
  every probe: Probe {
    first.shade(probe) == Shade.clear() or second.shade(probe) == Shade.clear()
  }
}

// This goes by each patch and not by a box around them all, so a frame is apart from what it
// frames.
pub fn are_apart(first: Art, second: Art) -> Bool {
  claim if result { never_meet(first, second) }

  match first {
    :plate(plate) => plate.tiles.all(tile => avoids(second, tile.area))
    :lettering(lettering) => avoids(second, lettering.area)
    :group(layers) => layers.all(layer => are_apart(layer.art, second))
    :faded(inner, _) => are_apart(inner, second)
    :masked(inner, mask) => are_apart(mask, second) or are_apart(inner, second)
  }
}

fn avoids(art: Art, area: Area) -> Bool {
  claim if result { is_clear_in(art, area) }

  match art {
    :plate(plate) => not plate.tiles.any(tile => tile.area.overlaps(area))
    :lettering(lettering) => not lettering.area.overlaps(area)
    :group(layers) => layers.all(layer => avoids(layer.art, area))
    :faded(inner, _) => avoids(inner, area)
    :masked(inner, mask) => avoids(mask, area) or avoids(inner, area)
  }
}

pub fn is_apart_from_all(art: Art, edit others: Stack) -> Bool {
  claim others.layers == old others.layers
  claim if result {
    every other in others.layers { never_meet(art, other.art) }
  }

  area = bounds(art) else return true
  others.find_last(0, others.layers.size, area, other => not are_apart(art, other.art)) is none
}

pub spec fn is_backed(art: Art, ground: [Layer]) -> Bool {
  every probe: Probe {
    art.shade(probe) == Shade.clear() or painted(ground, probe, Shade.clear()).is_opaque()
  }
}

proof fn one_layer_is_enough(ground: [Layer]) {
  claim every layer in ground {
    every probe: Probe {
      if layer.art.shade(probe).is_opaque() { painted(ground, probe, Shade.clear()).is_opaque() }
    }
  }

  if not ground.is_empty() { one_layer_is_enough(ground[..ground.size - 1]) }
}

// Returns true only if the layers of `ground` are opaque wherever the art shows.
pub fn lies_on_solid(art: Art, edit ground: Stack) -> Bool {
  claim ground.layers == old ground.layers
  claim if result { is_backed(art, ground.layers) }

  match art {
    :plate(plate) => {
      for at, tile in plate.tiles {
        invariant every done in plate.tiles[..at] { is_opaque_in(:group(ground.layers), done.area) }

        if not is_solid_at(edit ground, tile.area) { return false }
      }

      true
    }
    :lettering(lettering) => is_solid_at(edit ground, lettering.area)
    :group(layers) => {
      for at, layer in layers {
        invariant every done in layers[..at] { is_backed(done.art, ground.layers) }

        if not lies_on_solid(layer.art, edit ground) { return false }
      }

      true
    }
    :faded(inner, _) => lies_on_solid(inner, edit ground)
    :masked(inner, mask) => lies_on_solid(mask, edit ground) or lies_on_solid(inner, edit ground)
  }
}

fn is_solid_at(edit ground: Stack, area: Area) -> Bool {
  claim ground.layers == old ground.layers
  claim if result { is_opaque_in(:group(ground.layers), area) }

  proof one_layer_is_enough(ground.layers)

  ground.find_last(0, ground.layers.size, area, layer => is_solid_over(layer.art, area)) is not none
}
