// Simplifies art for one region of the page, so that there's less to look at in each smaller one.
import ./area { Area }
import ./art { Art, Layer, Plate, Probe, Tile, agree_in, is_clear_in, is_opaque_in, painted, tiled }
import ./color { Color }
import ./shade { Shade }
import ./solid { are_solid_over }
import ./washes { wash, wash_color }

// Returns the art without the parts that are outside the region or hidden there, or none if that
// leaves nothing. Its washes are blended with each other, and with their opacities and masks.
pub fn trimmed_and_blended(art: Art, region: Area) -> Art? {
  claim if result is some(part) { agree_in(part, art, region) } else { is_clear_in(art, region) }

  Part { art: part, .. } = take try part_within(art, region)
  part
}

// `is_solid` is passed up with the art, since finding it again at each depth would be slow.
type Part { art: Art, is_solid: Bool }

fn part_within(art: Art, region: Area) -> Part? {
  claim if result is some(part) {
    agree_in(part.art, art, region) and (not part.is_solid or is_opaque_in(art, region))
  } else {
    is_clear_in(art, region)
  }

  match art {
    :plate(plate) => {
      var tiles = tiles_within(plate.tiles, region)
      if tiles.is_empty() { return none }
      if tiles.size == 1 and tiles[0].area.contains(region) { tiles[0].area = region }
      is_solid = are_solid_over(tiles, region)
      Part { art: :plate(Plate { tiles }), is_solid }
    }
    :lettering(lettering) => {
      if lettering.area.overlaps(region) { Part { art, is_solid: false } } else { none }
    }
    :group(layers) => {
      var (parts, is_solid) = layers_within(layers, region)
      if parts.size > 1 { return Part { art: :group(parts), is_solid } }
      only = try parts.pop()
      Part { art: take only.art, is_solid }
    }
    :faded(inner, opacity) => {
      part = try part_within(inner, region)
      if wash_color(part.art, region) is some(color) {
        return Part { art: wash(color.through(Color.of_opacity(opacity)), region), is_solid: false }
      }

      Part { art: :faded(take part.art, opacity), is_solid: false }
    }
    :masked(inner, mask) => {
      stencil = try part_within(mask, region)
      part = try part_within(inner, region)
      if stencil.is_solid { return part }
      if wash_color(part.art, region) is some(color)
          and wash_color(stencil.art, region) is some(opening) {
        return Part { art: wash(color.through(opening), region), is_solid: false }
      }

      Part { art: :masked(take part.art, take stencil.art), is_solid: false }
    }
  }
}

// Also returns whether one of the layers is solid over the region.
fn layers_within(layers: [Layer], region: Area) -> (List<Layer>, Bool) {
  claim every probe: Probe {
    if region.has(probe.point) {
      painted(result.0, probe, Shade.clear()) == painted(layers, probe, Shade.clear())
        and (not result.1 or painted(layers, probe, Shade.clear()).is_opaque())
    }
  }

  var parts = List<Layer>(), is_solid = false
  for layer in layers {
    part = part_within(layer.art, region) else continue
    if part.is_solid {
      is_solid = true
      if layer.blend == :cover { parts.clear() }
    }

    washes.add_layer(edit parts, Layer { art: take part.art, blend: layer.blend }, region)
  }

  (parts, is_solid)
}

fn tiles_within(tiles: [Tile], region: Area) -> List<Tile> {
  claim every probe: Probe {
    if region.has(probe.point) { tiled(result, probe) == tiled(tiles, probe) }
  }

  var kept = List<Tile>()
  for tile in tiles {
    if tile.area.overlaps(region) { kept.push(tile) }
  }

  kept
}
