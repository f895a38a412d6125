// Leaves out the steps that later ones paint over completely.
import ./area { Area }
import ./art { Layer }
import ./regions

// The plates have to come from `plates.bake`, so that each tile shows in all of its area.
//
// Once a stack is baked, each step is a plain draw or has lettering. Only a draw is ever left out,
// since lettering is never lost, even if it's buried.
pub fn without_buried(take steps: List<Layer>, page: Area) -> List<Layer> {
  var exposed = Set<Int>()
  add_exposed(pieces_of(steps), page, edit exposed)
  var kept = List<Layer>()
  for at, step in take steps {
    if step.art is not :plate(_) or exposed.has(at) { kept.push(step) }
  }

  kept
}

// A tile of the draw that's at position `step`, and whether it hides the steps before that.
data Piece { area: Area, step: Int, hides: Bool }

fn pieces_of(steps: [Layer]) -> List<Piece> {
  var pieces = List<Piece>()
  for at, step in steps {
    :plate(plate) = step.art else continue
    for tile in plate.tiles {
      hides = step.blend == :cover and tile.color.is_opaque()
      pieces.push(Piece { area: tile.area, step: at, hides })
    }
  }

  pieces
}

// Adds each step that has a pixel in the region which no later step hides. One search serves all
// of the steps, since a search for each would go through the tiles above it again.
fn add_exposed(pieces: [Piece], region: Area, edit exposed: Set<Int>) {
  left = undecided(pieces, region, exposed)
  if left.all(piece => piece.area.contains(region)) {
    for piece in left { exposed.add(piece.step) }
    return
  }

  (near, far) = regions.halves_along(left.map(piece => piece.area), region)
  add_exposed(left, near, edit exposed)
  add_exposed(left, far, edit exposed)
}

// Returns the pieces that may yet expose their step in this region, and those that may hide them.
// Most steps are soon found to be exposed, and then this ends the search.
fn undecided(pieces: [Piece], region: Area, exposed: Set<Int>) -> List<Piece> {
  lids = pieces.filter(piece => piece.hides and piece.area.contains(region))
  floor = lids.map(lid => lid.step).max() else 0
  near = pieces.filter(piece => piece.step >= floor and piece.area.overlaps(region))
  doubtful = near.filter(piece => not exposed.has(piece.step))
  lowest = doubtful.map(piece => piece.step).min() else return []
  near.filter(piece => not exposed.has(piece.step) or (piece.hides and piece.step > lowest))
}
