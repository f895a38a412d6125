// Measures art by the areas of its tiles and its lettering.
import ./area { Area }
import ./art { Art, Probe }
import ./shade { Shade }

// Returns a box around the art's tiles and lettering, or none if it has neither. Masks are ignored.
pub fn bounds(art: Art) -> Area? {
  claim every probe: Probe {
    art.shade(probe) == Shade.clear() or (result is some(area) and area.has(probe.point))
  }

  match art {
    :plate(plate) => around_all(plate.tiles, tile => tile.area)
    :lettering(lettering) => lettering.area
    :group(layers) => {
      areas = layers.map(layer => bounds(layer.art))
      around_all(areas, area => area)
    }
    :faded(inner, _) | :masked(inner, _) => bounds(inner)
  }
}

// Returns a box around the items' areas, or none if none of them has one.
pub fn around_all<T: Any>(items: [T], area_of: fn(T) -> Area?) -> Area? {
  var box: Area? = none
  for at, item in items {
    invariant every done in items[..at] {
      if area_of(done) is some(area) { box is some(so_far) and so_far.contains(area) }
    }

    if area_of(item) is some(area) { box = area.around(box else area) }
  }

  box
}

// Lists the area of each tile and each lettering, including those in masks.
pub fn outlines(art: Art) -> List<Area> {
  var areas = List<Area>()
  add_outlines(art, edit areas)
  areas
}

fn add_outlines(art: Art, edit areas: List<Area>) {
  match art {
    :plate(plate) => for tile in plate.tiles { areas.push(tile.area) }
    :lettering(lettering) => areas.push(lettering.area)
    :group(layers) => for layer in layers { add_outlines(layer.art, edit areas) }
    :faded(inner, _) => add_outlines(inner, edit areas)
    :masked(inner, mask) => {
      add_outlines(inner, edit areas)
      add_outlines(mask, edit areas)
    }
  }
}
