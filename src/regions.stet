// Cuts a page into regions in which no edge of any layer falls. A region like that has one color,
// apart from its lettering, so the work on an episode depends on its layers and not on its pixels.
import ./area { Area, Point }
import ./art { Art, Probe }
import ./measure { outlines }

// Any two pixels of the region that have the same lettering have the same color.
pub spec fn is_uniform(art: Art, region: Area) -> Bool {
  every probe: Probe {
    if region.has(probe.point) {
      art.shade(probe) == art.shade(Probe { ..probe, point: region.corner() })
    }
  }
}

// Returns true if each tile and each lettering in the art fills the whole region.
pub fn is_even(art: Art, region: Area) -> Bool {
  claim if result { is_uniform(art, region) }

  match art {
    :plate(plate) => plate.tiles.all(tile => tile.area.contains(region))
    :lettering(lettering) => lettering.area.contains(region)
    :group(layers) => layers.all(layer => is_even(layer.art, region))
    :faded(inner, _) => is_even(inner, region)
    :masked(inner, mask) => is_even(inner, region) and is_even(mask, region)
  }
}

// Cuts the region in two, along an edge of the art. The art has to have been trimmed to the region
// by src/simplify.stet, and not be even, or there may be no such edge.
pub fn halves(art: Art, region: Area) -> (Area, Area) {
  claim every point: Point {
    region.has(point) == (result.0.has(point) or result.1.has(point))
  }

  halves_along(outlines(art), region)
}

// Cuts the region in two, along an edge of one of the areas. Some edge has to be inside it.
pub fn halves_along(areas: [Area], region: Area) -> (Area, Area) {
  claim every point: Point {
    region.has(point) == (result.0.has(point) or result.1.has(point))
  }

  column = median_cut(areas.map(area => (area.left, area.right)), region.left, region.right)
  row = median_cut(areas.map(area => (area.top, area.bottom)), region.top, region.bottom)
  if column is some(x) and (row is none or (row is some(y) and x.cost < y.cost)) {
    return (Area { ..region, right: x.at }, Area { ..region, left: x.at })
  }

  y = row else panic("art that isn't even has an edge inside the region")
  (Area { ..region, bottom: y.at }, Area { ..region, top: y.at })
}

// `cost` is the number of areas that the cut passes through.
data Cut { at: Int, cost: Int }

// Takes the middle one of the edges between `low` and `high`, which keeps the recursion shallow.
fn median_cut(spans: [(Int, Int)], low: Int, high: Int) -> Cut? {
  var edges = List<Int>()
  for (start, end) in spans {
    if low < start < high { edges.push(start) }
    if low < end < high { edges.push(end) }
  }

  edges.sort()
  at = try edges.get(edges.size / 2)
  Cut { at, cost: spans.count(((start, end)) => start < at < end) }
}
