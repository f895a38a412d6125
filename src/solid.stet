// Tells whether art is *solid* over a region: fully opaque at each of its pixels, in any language.
import ./area { Area }
import ./art { Art, Layer, Probe, Tile, is_opaque_in, painted, tiled }
import ./shade { Shade }

// Returns true only if the art is opaque all over the region. It may miss that when several patches
// share the job.
pub fn is_solid_over(art: Art, region: Area) -> Bool {
  claim if result { is_opaque_in(art, region) }

  match art {
    :plate(plate) => are_solid_over(plate.tiles, region)
    :lettering(_) | :faded(_, _) => false
    :group(layers) => has_solid_layer(layers, region)
    :masked(inner, mask) => is_solid_over(inner, region) and is_solid_over(mask, region)
  }
}

fn has_solid_layer(layers: [Layer], region: Area) -> Bool {
  claim if result {
    every probe: Probe {
      if region.has(probe.point) { painted(layers, probe, Shade.clear()).is_opaque() }
    }
  }

  for at, layer in reverse layers {
    invariant every probe: Probe {
      if painted(layers[..at], probe, Shade.clear()).is_opaque() {
        painted(layers, probe, Shade.clear()).is_opaque()
      }
    }

    if is_solid_over(layer.art, region) { return true }
  }

  false
}

pub fn are_solid_over(tiles: [Tile], region: Area) -> Bool {
  claim if result {
    every probe: Probe {
      if region.has(probe.point) { tiled(tiles, probe).is_opaque() }
    }
  }

  for tile in reverse tiles {
    if tile.area.overlaps(region) { return tile.area.contains(region) and tile.color.is_opaque() }
  }

  false
}
