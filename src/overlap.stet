// Finds out where layers lie in relation to each other. Lettering counts as filling its whole
// declared area, and as opaque nowhere.
import ./area { Area }
import ./art { Art, Layer, Probe, painted }
import ./regions { has_solid_layer, is_clear_in }
import ./shade { Shade }

// No pixel ever has something of both.
pub spec fn never_meet(first: Art, second: Art) -> Bool {
  every probe: Probe {
    first.shade(probe) == Shade.clear() or second.shade(probe) == Shade.clear()
  }
}

// This goes by each patch and not by a box around them all, so a frame is apart from what it
// frames.
pub fn are_apart(first: Art, second: Art) -> Bool {
  claim if result { never_meet(first, second) }

  match first {
    :plate(plate) => plate.tiles.all(tile => avoids(second, tile.area))
    :lettering(lettering) => avoids(second, lettering.area)
    :group(layers) => layers.all(layer => are_apart(layer.art, second))
    :faded(inner, _) => are_apart(inner, second)
    :masked(inner, mask) => are_apart(mask, second) or are_apart(inner, second)
  }
}

fn avoids(art: Art, area: Area) -> Bool {
  claim if result { is_clear_in(art, area) }

  match art {
    :plate(plate) => not plate.tiles.any(tile => tile.area.overlaps(area))
    :lettering(lettering) => not lettering.area.overlaps(area)
    :group(layers) => layers.all(layer => avoids(layer.art, area))
    :faded(inner, _) => avoids(inner, area)
    :masked(inner, mask) => avoids(mask, area) or avoids(inner, area)
  }
}

// Returns true only if the layers of `ground` are opaque wherever the art shows.
pub fn lies_on_solid(art: Art, ground: [Layer]) -> Bool {
  claim if result {
    every probe: Probe {
      art.shade(probe) == Shade.clear() or painted(ground, probe, Shade.clear()).is_opaque()
    }
  }

  match art {
    :plate(plate) => plate.tiles.all(tile => has_solid_layer(ground, tile.area))
    :lettering(lettering) => has_solid_layer(ground, lettering.area)
    :group(layers) => layers.all(layer => lies_on_solid(layer.art, ground))
    :faded(inner, _) => lies_on_solid(inner, ground)
    :masked(inner, mask) => lies_on_solid(mask, ground) or lies_on_solid(inner, ground)
  }
}
