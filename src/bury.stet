// Leaves out the steps that later ones paint over completely.
part proofs/bury

import ./area { Area, Point }
import ./art { Art, Layer, Lettering, Probe, Tile, painted, tiled, uses_in }
import ./plates
import ./regions
import ./shade { Shade }

pub spec fn is_baked(art: Art, page: Area) -> Bool {
  if art is :plate(plate) { plates.is_tidy(plate.tiles, page) } else { true }
}

// The step is a draw that covers, with no opacity or mask, and is fully opaque at this pixel.
spec fn hides_below(step: Layer, probe: Probe) -> Bool {
  step.blend == :cover and step.art is :plate(_) and step.art.shade(probe).is_opaque()
}

// The step paints this pixel, however faintly, and no later one hides it.
spec fn shows(steps: [Layer], at: Int, probe: Probe) -> Bool {
  0 <= at < steps.size
    and steps[at].art.shade(probe) != Shade.clear()
    and not any later in at + 1..steps.size { hides_below(steps[later], probe) }
}

spec fn is_buried_draw(steps: [Layer], at: Int, page: Area) -> Bool {
  0 <= at < steps.size and steps[at].art is :plate(_) and every probe: Probe {
    if page.has(probe.point) { not shows(steps, at, probe) }
  }
}

// Those of the first `count` steps that aren't buried draws, in order.
spec fn unburied(steps: [Layer], count: Int, page: Area) -> [Layer] {
  decreases count

  if count <= 0 or count > steps.size { return [] }
  unburied(steps, count - 1, page)
    + if is_buried_draw(steps, count - 1, page) { [] } else { [steps[count - 1]] }
}

// Once a stack is baked, each step is a plain draw or has lettering. Only a draw is ever left out,
// since lettering is never lost, even if it's buried.
pub fn without_buried(take steps: List<Layer>, page: Area) -> List<Layer> {
  proved require every step in steps { is_baked(step.art, page) }

  // Each buried draw is left out, and each step that shows at even one pixel is kept.
  claim result == unburied(old steps, (old steps).size, page)

  // No pixel changes, and no lettering is lost.
  claim every probe: Probe {
    if page.has(probe.point) {
      painted(result, probe, Shade.clear()) == painted(old steps, probe, Shade.clear())
    }
  } by {
    picture_is_kept(old steps, (old steps).size, page, probe)
  }

  claim every lettering: Lettering { uses_in(result, lettering) == uses_in(old steps, lettering) }
  claim every step in result { is_baked(step.art, page) }

  exposed = exposed_draws(steps, page)
  var kept = List<Layer>()
  for at, step in take steps {
    invariant kept == unburied(old steps, at, page)

    if step.art is not :plate(_) or exposed.has(at) { kept.push(step) }
  }

  kept
}

// Returns the positions of the draws that aren't buried.
fn exposed_draws(steps: [Layer], page: Area) -> Set<Int> {
  proved require every step in steps { is_baked(step.art, page) }
  claim every at in 0..steps.size {
    if steps[at].art is :plate(_) { result.has(at) == not is_buried_draw(steps, at, page) }
  }

  pieces = pieces_of(steps)
  var exposed = Set<Int>()
  add_exposed(pieces, page, edit exposed)
  prove every at in 0..steps.size {
    if steps[at].art is :plate(_) { exposed.has(at) == not is_buried_draw(steps, at, page) }
  } by {
    pieces_tell_what_is_buried(pieces, steps, at, page)
  }

  exposed
}

// A tile of the draw that's at position `step`, and whether it hides the steps before that.
data Piece { area: Area, step: Size, hides: Bool }

fn pieces_of(steps: [Layer]) -> List<Piece> {
  claim are_pieces_of(result, steps)

  var pieces = List<Piece>()
  for at, step in steps {
    :plate(plate) = step.art else continue
    for tile in plate.tiles {
      hides = step.blend == :cover and tile.color.is_opaque()
      pieces.push(Piece { area: tile.area, step: at, hides })
    }
  }

  pieces
}

// Adds each step that has a pixel in the region which no later step hides. One search serves all
// of the steps, since a search for each would go through the tiles above it again.
fn add_exposed(pieces: [Piece], region: Area, edit exposed: Set<Int>) {
  claim every step: Int {
    exposed.has(step) == ((old exposed).has(step) or is_exposed_in(pieces, step, region))
  }

  left = undecided(pieces, region, exposed)
  if left.all(piece => piece.area.contains(region)) {
    prove every piece in left { is_exposed_at(left, piece.step, region.corner()) }
    exposed.extend(left.map(piece => piece.step))
    return
  }

  (near, far) = regions.halves_along(left.map(piece => piece.area), region)
  add_exposed(left, near, edit exposed)
  add_exposed(left, far, edit exposed)
}

// Returns the pieces that may yet expose their step in this region, and those that may hide them.
// Most steps are soon found to be exposed, and then this ends the search.
fn undecided(pieces: [Piece], region: Area, exposed: Set<Int>) -> List<Piece> {
  claim every step: Int {
    every point: Point {
      if region.has(point) and not exposed.has(step) {
        is_exposed_at(result, step, point) == is_exposed_at(pieces, step, point)
      }
    }
  }

  // None of them is below one that hides the whole region.
  claim every piece in result {
    every lid in result {
      if lid.hides and lid.area.contains(region) { piece.step >= lid.step }
    }
  }

  lids = pieces.filter(piece => piece.hides and piece.area.contains(region))
  floor = lids.map(lid => lid.step).max() else 0
  near = pieces.filter(piece => piece.step >= floor and piece.area.overlaps(region))
  doubtful = near.filter(piece => not exposed.has(piece.step))
  lowest = doubtful.map(piece => piece.step).min() else return []
  near.filter(piece => not exposed.has(piece.step) or (piece.hides and piece.step > lowest))
}
