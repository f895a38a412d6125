// Cuts a page into regions in which no edge of any layer falls. A region like that has one color,
// apart from its lettering, so the work on an episode depends on its layers and not on its pixels.
part proofs/regions

import ./area { Area, Point }
import ./art { Art, Layer, Plate, Probe, Tile, painted, tiled }
import ./color { Channel, Color }
import ./shade { Blend, Shade }

pub spec fn is_clear_in(art: Art, region: Area) -> Bool {
  every probe: Probe {
    if region.has(probe.point) { art.shade(probe) == Shade.clear() }
  }
}

pub spec fn is_opaque_in(art: Art, region: Area) -> Bool {
  every probe: Probe {
    if region.has(probe.point) { art.shade(probe).is_opaque() }
  }
}

pub spec fn agree_in(first: Art, second: Art, region: Area) -> Bool {
  every probe: Probe {
    if region.has(probe.point) { first.shade(probe) == second.shade(probe) }
  }
}

// Any two pixels of the region that have the same lettering have the same color.
pub spec fn is_uniform(art: Art, region: Area) -> Bool {
  every probe: Probe {
    if region.has(probe.point) {
      art.shade(probe) == art.shade(Probe { ..probe, point: region.corner() })
    }
  }
}

// Returns true only if the art is opaque all over the region. It may miss that when several patches
// share the job.
pub fn is_solid_over(art: Art, region: Area) -> Bool {
  claim if result { is_opaque_in(art, region) }

  match art {
    :plate(plate) => are_solid_over(plate.tiles, region)
    :lettering(_) | :faded(_, _) => false
    :group(layers) => has_solid_layer(layers, region)
    :masked(inner, mask) => is_solid_over(inner, region) and is_solid_over(mask, region)
  }
}

fn has_solid_layer(layers: [Layer], region: Area) -> Bool {
  claim if result {
    every probe: Probe {
      if region.has(probe.point) { painted(layers, probe, Shade.clear()).is_opaque() }
    }
  }

  for at, layer in reverse layers {
    invariant every probe: Probe {
      if painted(layers[..at], probe, Shade.clear()).is_opaque() {
        painted(layers, probe, Shade.clear()).is_opaque()
      }
    }

    if is_solid_over(layer.art, region) { return true }
  }

  false
}

fn are_solid_over(tiles: [Tile], region: Area) -> Bool {
  claim if result {
    every probe: Probe {
      if region.has(probe.point) { tiled(tiles, probe).is_opaque() }
    }
  }

  for tile in reverse tiles {
    if tile.area.overlaps(region) { return tile.area.contains(region) and tile.color.is_opaque() }
  }

  false
}

// Returns the art without the parts that are outside the region or hidden there, or none if that
// leaves nothing. Washes are blended where they can be, so that it's done once here, and not again
// in each smaller region and for each pixel of lettering.
pub fn within(art: Art, region: Area) -> Art? {
  claim if result is some(part) { agree_in(part, art, region) } else { is_clear_in(art, region) }

  Part { art: part, .. } = take try part_within(art, region)
  part
}

// `is_solid` is passed up with the art, since finding it again at each depth would be slow.
type Part { art: Art, is_solid: Bool }

fn part_within(art: Art, region: Area) -> Part? {
  claim if result is some(part) {
    agree_in(part.art, art, region) and (not part.is_solid or is_opaque_in(art, region))
  } else {
    is_clear_in(art, region)
  }

  match art {
    :plate(plate) => {
      var tiles = tiles_within(plate.tiles, region)
      if tiles.is_empty() { return none }
      if tiles.size == 1 and tiles[0].area.contains(region) { tiles[0].area = region }
      is_solid = are_solid_over(tiles, region)
      Part { art: :plate(Plate { tiles }), is_solid }
    }
    :lettering(lettering) => {
      if lettering.area.overlaps(region) { Part { art, is_solid: false } } else { none }
    }
    :group(layers) => {
      var (parts, is_solid) = layers_within(layers, region)
      if parts.size > 1 { return Part { art: :group(parts), is_solid } }
      only = try parts.pop()
      Part { art: take only.art, is_solid }
    }
    :faded(inner, opacity) => {
      part = try part_within(inner, region)
      if wash_color(part.art, region) is some(color) {
        return Part { art: wash(color.through(Color.of_opacity(opacity)), region), is_solid: false }
      }

      Part { art: :faded(take part.art, opacity), is_solid: false }
    }
    :masked(inner, mask) => {
      stencil = try part_within(mask, region)
      part = try part_within(inner, region)
      if stencil.is_solid { return part }
      if wash_color(part.art, region) is some(color)
          and wash_color(stencil.art, region) is some(opening) {
        return Part { art: wash(color.through(opening), region), is_solid: false }
      }

      Part { art: :masked(take part.art, take stencil.art), is_solid: false }
    }
  }
}

// Also returns whether one of the layers is solid over the region.
fn layers_within(layers: [Layer], region: Area) -> (List<Layer>, Bool) {
  claim every probe: Probe {
    if region.has(probe.point) {
      painted(result.0, probe, Shade.clear()) == painted(layers, probe, Shade.clear())
        and (not result.1 or painted(layers, probe, Shade.clear()).is_opaque())
    }
  }

  var parts = List<Layer>(), is_solid = false
  for layer in layers {
    part = part_within(layer.art, region) else continue
    if part.is_solid {
      is_solid = true
      if layer.blend == :cover { parts.clear() }
    }

    add_layer(edit parts, Layer { art: take part.art, blend: layer.blend }, region)
  }

  (parts, is_solid)
}

// Blends the layer into the top one if both are washes, and have the same blend or are the lowest.
fn add_layer(edit layers: List<Layer>, take layer: Layer, region: Area) {
  claim every probe: Probe {
    if region.has(probe.point) {
      painted(layers, probe, Shade.clear()) == (old layer).art.shade(probe)
        .over(painted(old layers, probe, Shade.clear()), (old layer).blend)
    }
  }

  if wash_color(layer.art, region) is some(color)
      and layers.last() is some(below)
      and (layers.size == 1 or below.blend == layer.blend)
      and wash_color(below.art, region) is some(backdrop) {
    proof colors_merge(color, backdrop, layer.blend)
    mixed = color.over(backdrop, layer.blend)
    layers[layers.size - 1].art = wash(mixed, region)
  } else {
    layers.push(layer)
  }
}

// A wash is one tile that's just the size of the region.
fn wash(take color: Color, region: Area) -> Art {
  :plate(Plate { tiles: [Tile { area: region, color: Frozen.of(color) }] })
}

// Returns none if the art isn't a wash.
fn wash_color(art: Art, region: Area) -> read Color? {
  :plate(Plate { tiles: [tile], .. }) = art else return none
  if tile.area == region { tile.color.value } else { none }
}

fn tiles_within(tiles: [Tile], region: Area) -> List<Tile> {
  claim every probe: Probe {
    if region.has(probe.point) { tiled(result, probe) == tiled(tiles, probe) }
  }

  var kept = List<Tile>()
  for tile in tiles {
    if tile.area.overlaps(region) { kept.push(tile) }
  }

  kept
}

// Returns true if each tile and each lettering in the art fills the whole region.
pub fn is_even(art: Art, region: Area) -> Bool {
  claim if result { is_uniform(art, region) }

  match art {
    :plate(plate) => plate.tiles.all(tile => tile.area.contains(region))
    :lettering(lettering) => lettering.area.contains(region)
    :group(layers) => layers.all(layer => is_even(layer.art, region))
    :faded(inner, _) => is_even(inner, region)
    :masked(inner, mask) => is_even(inner, region) and is_even(mask, region)
  }
}

// Cuts the region in two, along an edge of the art. The art has to come from `within`, and not be
// even, or there may be no such edge.
pub fn halves(art: Art, region: Area) -> (Area, Area) {
  claim every point: Point {
    region.has(point) == (result.0.has(point) or result.1.has(point))
  }

  halves_along(outlines(art), region)
}

// Cuts the region in two, along an edge of one of the areas. Some edge has to be inside it.
pub fn halves_along(areas: [Area], region: Area) -> (Area, Area) {
  claim every point: Point {
    region.has(point) == (result.0.has(point) or result.1.has(point))
  }

  column = median_cut(areas.map(area => (area.left, area.right)), region.left, region.right)
  row = median_cut(areas.map(area => (area.top, area.bottom)), region.top, region.bottom)
  if column is some(x) and (row is none or (row is some(y) and x.cost < y.cost)) {
    return (Area { ..region, right: x.at }, Area { ..region, left: x.at })
  }

  y = row else panic("art that isn't even has an edge inside the region")
  (Area { ..region, bottom: y.at }, Area { ..region, top: y.at })
}

// Lists the area of each tile and each lettering, including those in masks.
pub fn outlines(art: Art) -> List<Area> {
  var areas = List<Area>()
  add_outlines(art, edit areas)
  areas
}

fn add_outlines(art: Art, edit areas: List<Area>) {
  match art {
    :plate(plate) => for tile in plate.tiles { areas.push(tile.area) }
    :lettering(lettering) => areas.push(lettering.area)
    :group(layers) => for layer in layers { add_outlines(layer.art, edit areas) }
    :faded(inner, _) => add_outlines(inner, edit areas)
    :masked(inner, mask) => {
      add_outlines(inner, edit areas)
      add_outlines(mask, edit areas)
    }
  }
}

// `cost` is the number of areas that the cut passes through.
data Cut { at: Int, cost: Int }

// Takes the middle one of the edges between `low` and `high`, which keeps the recursion shallow.
fn median_cut(spans: [(Int, Int)], low: Int, high: Int) -> Cut? {
  var edges = List<Int>()
  for (start, end) in spans {
    if low < start < high { edges.push(start) }
    if low < end < high { edges.push(end) }
  }

  edges.sort()
  at = try edges.get(edges.size / 2)
  Cut { at, cost: spans.count(((start, end)) => start < at < end) }
}
