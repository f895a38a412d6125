// Leaves out the steps that later ones paint over completely.
part proofs/bury

import ./area { Area, Point }
import ./art { Art, Layer, Lettering, Probe, Tile, painted, tiled, uses_in }
import ./plates
import ./regions
import ./shade { Shade }

pub spec fn is_baked(art: Art, page: Area) -> Bool {
  if art is :plate(plate) { plates.is_tidy(plate.tiles, page) } else { true }
}

// The step is a draw that covers, with no opacity or mask, and is fully opaque at this pixel.
spec fn hides_below(step: Layer, probe: Probe) -> Bool {
  step.blend == :cover and step.art is :plate(_) and step.art.shade(probe).is_opaque()
}

// The step paints this pixel, however faintly, and no later one hides it.
spec fn shows(steps: [Layer], at: Int, probe: Probe) -> Bool {
  0 <= at < steps.size
    and steps[at].art.shade(probe) != Shade.clear()
    and not any later in at + 1..steps.size { hides_below(steps[later], probe) }
}

spec fn is_buried_art(steps: [Layer], at: Int, page: Area) -> Bool {
  0 <= at < steps.size and steps[at].art.is_without_lettering() and every probe: Probe {
    if page.has(probe.point) { not shows(steps, at, probe) }
  }
}

// Those of the first `count` steps that aren't buried fixed art, in order.
spec fn unburied(steps: [Layer], count: Int, page: Area) -> [Layer] {
  decreases count

  if count <= 0 or count > steps.size { return [] }
  unburied(steps, count - 1, page)
    + if is_buried_art(steps, count - 1, page) { [] } else { [steps[count - 1]] }
}

// Only fixed art is ever left out, since lettering is never lost, even if it's buried.
pub fn without_buried(take steps: List<Layer>, page: Area) -> List<Layer> {
  proved require every step in steps { is_baked(step.art, page) }

  // Each buried step without lettering is left out, and each that shows at even one pixel is kept.
  claim result == unburied(old steps, (old steps).size, page)

  // No pixel changes, and no lettering is lost.
  claim every probe: Probe {
    if page.has(probe.point) {
      painted(result, probe, Shade.clear()) == painted(old steps, probe, Shade.clear())
    }
  } by {
    picture_is_kept(old steps, (old steps).size, page, probe)
  }

  claim every lettering: Lettering { uses_in(result, lettering) == uses_in(old steps, lettering) }
  claim every step in result { is_baked(step.art, page) }

  staying = staying_steps(steps, page)
  var kept = List<Layer>()
  for at, step in take steps {
    invariant kept == unburied(old steps, at, page)

    if staying.has(at) { kept.push(step) }
  }

  kept
}

// Returns the positions of the steps that have lettering or aren't buried.
fn staying_steps(steps: [Layer], page: Area) -> Set<Int> {
  proved require every step in steps { is_baked(step.art, page) }
  claim every at in 0..steps.size { result.has(at) == not is_buried_art(steps, at, page) }

  pieces = pieces_of(steps)
  var exposed = Set<Int>(), staying = Set<Int>()
  add_exposed(pieces, page, edit exposed)
  for at, step in steps {
    invariant every done: Int {
      staying.has(done) == (0 <= done < at and not is_buried_art(steps, done, page))
    }

    proof pieces_tell_what_is_buried(pieces, steps, at, page)
    stays = if step.art is :plate(_) {
      exposed.has(at)
    } else {
      not step.art.is_fixed() or is_uncovered(steps, at, pieces, page)
    }

    if stays { staying.add(at) }
  }

  staying
}

// Fixed art that isn't a plain draw is rare, so each such step gets a search of its own.
fn is_uncovered(steps: [Layer], at: Size, pieces: [Piece], page: Area) -> Bool {
  proved require at < steps.size and steps[at].art.is_without_lettering()
  proved require are_pieces_of(pieces, steps) and every step in steps { is_baked(step.art, page) }
  claim result == not is_buried_art(steps, at, page)

  lids = pieces.filter(piece => piece.hides and piece.step > at)
  proof plates.fixed_art_ignores_inks(steps[at].art)
  prove every probe: Probe {
    is_under(lids, probe.point)
      == any later in at + 1..steps.size { hides_below(steps[later], probe) }
  }

  shows_past(steps[at].art, lids, page)
}

// Returns true if the art paints a pixel of the region that's under none of the lids.
fn shows_past(art: Art, lids: [Piece], region: Area) -> Bool {
  claim result == any probe: Probe {
    region.has(probe.point)
      and not is_under(lids, probe.point)
      and plates.bare_shade(art, probe) != Shade.clear()
  }

  near = lids.filter(lid => lid.area.overlaps(region))
  if near.any(lid => lid.area.contains(region)) { return false }
  part = regions.within(art, region) else return false
  (one, other) = if not near.is_empty() {
    regions.halves_along(near.map(lid => lid.area), region)
  } else if not regions.is_even(part, region) {
    regions.halves(part, region)
  } else {
    color = part.color_at(region.corner(), Map())
    prove plates.bare_shade(art, Probe { point: region.corner(), channel: :red, inks: Map() })
      == color.shade(:red)
    return not color.is_clear()
  }

  shows_past(part, near, one) or shows_past(part, near, other)
}

// A tile of the draw that's at position `step`, and whether it hides the steps before that.
data Piece { area: Area, step: Size, hides: Bool }

fn pieces_of(steps: [Layer]) -> List<Piece> {
  claim are_pieces_of(result, steps)

  var pieces = List<Piece>()
  for at, step in steps {
    :plate(plate) = step.art else continue
    for tile in plate.tiles {
      hides = step.blend == :cover and tile.color.is_opaque()
      pieces.push(Piece { area: tile.area, step: at, hides })
    }
  }

  pieces
}

// Adds each step that has a pixel in the region which no later step hides. One search serves all
// of the steps, since a search for each would go through the tiles above it again.
fn add_exposed(pieces: [Piece], region: Area, edit exposed: Set<Int>) {
  claim every step: Int {
    exposed.has(step) == ((old exposed).has(step) or is_exposed_in(pieces, step, region))
  }

  left = undecided(pieces, region, exposed)
  if left.all(piece => piece.area.contains(region)) {
    prove every piece in left { is_exposed_at(left, piece.step, region.corner()) }
    exposed.extend(left.map(piece => piece.step))
    return
  }

  (near, far) = regions.halves_along(left.map(piece => piece.area), region)
  add_exposed(left, near, edit exposed)
  add_exposed(left, far, edit exposed)
}

// Returns the pieces that may yet expose their step in this region, and those that may hide them.
// Most steps are soon found to be exposed, and then this ends the search.
fn undecided(pieces: [Piece], region: Area, exposed: Set<Int>) -> List<Piece> {
  claim every step: Int {
    every point: Point {
      if region.has(point) and not exposed.has(step) {
        is_exposed_at(result, step, point) == is_exposed_at(pieces, step, point)
      }
    }
  }

  // None of them is below one that hides the whole region.
  claim every piece in result {
    every lid in result {
      if lid.hides and lid.area.contains(region) { piece.step >= lid.step }
    }
  }

  lids = pieces.filter(piece => piece.hides and piece.area.contains(region))
  floor = lids.map(lid => lid.step).max() else 0
  near = pieces.filter(piece => piece.step >= floor and piece.area.overlaps(region))
  doubtful = near.filter(piece => not exposed.has(piece.step))
  lowest = doubtful.map(piece => piece.step).min() else return []
  near.filter(piece => not exposed.has(piece.step) or (piece.hides and piece.step > lowest))
}
