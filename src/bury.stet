// Leaves out the steps that later ones paint over completely. Only a draw can hide anything, but
// any step without lettering can be buried. `staying_steps` tells three kinds of step apart:
// - A step with lettering always stays.
// - The draws are searched all at once, by `add_showing_draws`. It only needs their tiles' edges.
// - Other fixed art, such as a faded crosshatch that's too intricate for a plate, has to be painted
//   to see where it shows. That's rare, so `other_art_shows` makes a search for each such step.
part proofs/bury

import ./area { Area, Point }
import ./art { Art, Layer, Probe, Tile, are_alike_in, painted }
import ./plates
import ./regions
import ./shade { Shade }
import ./simplify

// The step is a draw that covers, with no opacity or mask, and is fully opaque at this pixel.
spec fn hides_below(step: Layer, probe: Probe) -> Bool {
  step.blend == :cover and step.art is :plate(_) and step.art.shade(probe).is_opaque()
}

// The step paints this pixel, however faintly, and no later one hides it.
spec fn shows(steps: [Layer], at: Int, probe: Probe) -> Bool {
  0 <= at < steps.size
    and steps[at].art.shade(probe) != Shade.clear()
    and not any later in at + 1..steps.size { hides_below(steps[later], probe) }
}

spec fn is_buried_art(steps: [Layer], at: Int, page: Area) -> Bool {
  0 <= at < steps.size and steps[at].art.is_without_lettering() and every probe: Probe {
    if page.has(probe.point) { not shows(steps, at, probe) }
  }
}

// Those of the first `count` steps that aren't buried fixed art, in order.
spec fn unburied(steps: [Layer], count: Int, page: Area) -> [Layer] {
  decreases count

  if count <= 0 or count > steps.size { return [] }
  unburied(steps, count - 1, page)
    + if is_buried_art(steps, count - 1, page) { [] } else { [steps[count - 1]] }
}

// Only fixed art is ever left out, since lettering is never lost, even if it's buried.
pub fn without_buried(take steps: List<Layer>, page: Area) -> List<Layer> {
  proved require plates.are_draws_tidy(steps, page)

  // Each buried step without lettering is left out, and each that shows at even one pixel is kept.
  claim result == unburied(old steps, (old steps).size, page)

  // No pixel changes, and no lettering is lost.
  claim are_alike_in(:group(result), :group(old steps), page) by {
    picture_is_kept(old steps, page)
  }

  claim plates.are_draws_tidy(result, page)

  staying = staying_steps(steps, page)
  var kept = List<Layer>()
  for at, step in take steps {
    invariant kept == unburied(old steps, at, page)

    if staying.has(at) { kept.push(step) }
  }

  kept
}

// Returns the positions of the steps that have lettering or aren't buried.
fn staying_steps(steps: [Layer], page: Area) -> Set<Int> {
  proved require plates.are_draws_tidy(steps, page)
  claim every at in 0..steps.size { result.has(at) == not is_buried_art(steps, at, page) }

  tiles = drawn_tiles(steps)
  var staying = Set<Int>()
  add_showing_draws(tiles, page, edit staying)
  for at, step in steps {
    invariant every done in 0..at { staying.has(done) == not is_buried_art(steps, done, page) }
    invariant every later in at..steps.size {
      staying.has(later) == draw_shows_in(tiles, later, page)
    }

    proof tiles_tell_which_draws_are_buried(tiles, steps, at, page)
    if step.art is :plate(_) { continue }
    if not step.art.is_fixed() or other_art_shows(steps, at, tiles, page) { staying.add(at) }
  }

  staying
}

// A tile of the draw that's at position `step`, and whether it hides the steps before that.
data DrawnTile { area: Area, step: Size, hides: Bool }

fn drawn_tiles(steps: [Layer]) -> List<DrawnTile> {
  claim are_tiles_of(result, steps)

  var tiles = List<DrawnTile>()
  for at, step in steps {
    :plate(plate) = step.art else continue
    for tile in plate.tiles {
      hides = step.blend == :cover and tile.color.is_opaque()
      tiles.push(DrawnTile { area: tile.area, step: at, hides })
    }
  }

  tiles
}

// Adds each draw that has a pixel in the region which no later one hides. One search serves all
// of them, since a search for each would go through the tiles above it again.
fn add_showing_draws(tiles: [DrawnTile], region: Area, edit showing: Set<Int>) {
  claim every step: Int {
    showing.has(step) == ((old showing).has(step) or draw_shows_in(tiles, step, region))
  }

  left = undecided(tiles, region, showing)
  if left.all(tile => tile.area.contains(region)) {
    prove every tile in left { draw_shows_at(left, tile.step, region.corner()) }
    showing.extend(left.map(tile => tile.step))
    return
  }

  (near, far) = regions.halves_along(left.map(tile => tile.area), region)
  add_showing_draws(left, near, edit showing)
  add_showing_draws(left, far, edit showing)
}

// Returns the tiles that may yet show their draw in this region, and those that may hide them.
// Most draws are soon found to show, and then this ends the search.
fn undecided(tiles: [DrawnTile], region: Area, showing: Set<Int>) -> List<DrawnTile> {
  claim every step: Int {
    every point: Point {
      if region.has(point) and not showing.has(step) {
        draw_shows_at(result, step, point) == draw_shows_at(tiles, step, point)
      }
    }
  }

  // None of them is below one that hides the whole region.
  claim every tile in result {
    every lid in result {
      if lid.hides and lid.area.contains(region) { tile.step >= lid.step }
    }
  }

  lids = tiles.filter(tile => tile.hides and tile.area.contains(region))
  floor = lids.map(lid => lid.step).max() else 0
  near = tiles.filter(tile => tile.step >= floor and tile.area.overlaps(region))
  doubtful = near.filter(tile => not showing.has(tile.step))
  lowest = doubtful.map(tile => tile.step).min() else return []
  near.filter(tile => not showing.has(tile.step) or (tile.hides and tile.step > lowest))
}

// Returns true if the step, which isn't a draw, paints a pixel that no later draw hides.
fn other_art_shows(steps: [Layer], at: Size, tiles: [DrawnTile], page: Area) -> Bool {
  proved require at < steps.size and steps[at].art.is_without_lettering()
  proved require are_tiles_of(tiles, steps) and plates.are_draws_tidy(steps, page)
  claim result == not is_buried_art(steps, at, page)

  lids = tiles.filter(tile => tile.hides and tile.step > at)
  proof plates.fixed_art_ignores_inks(steps[at].art)
  prove every probe: Probe {
    is_under(lids, probe.point)
      == any later in at + 1..steps.size { hides_below(steps[later], probe) }
  }

  shows_past(steps[at].art, lids, page)
}

// Returns true if the art paints a pixel of the region that's under none of the lids.
fn shows_past(art: Art, lids: [DrawnTile], region: Area) -> Bool {
  claim result == any probe: Probe {
    region.has(probe.point)
      and not is_under(lids, probe.point)
      and plates.bare_shade(art, probe) != Shade.clear()
  }

  near = lids.filter(lid => lid.area.overlaps(region))
  if near.any(lid => lid.area.contains(region)) { return false }
  part = simplify.trimmed_and_blended(art, region) else return false
  (one, other) = if not near.is_empty() {
    regions.halves_along(near.map(lid => lid.area), region)
  } else if not regions.is_even(part, region) {
    regions.halves(part, region)
  } else {
    color = part.color_at(region.corner(), Map())
    prove plates.bare_shade(art, Probe { point: region.corner(), channel: :red, inks: Map() })
      == color.shade(:red)
    return not color.is_clear()
  }

  shows_past(part, near, one) or shows_past(part, near, other)
}
