// Why the tiles' edges tell which draws are buried, and why no pixel changes without those.
part of bury

spec fn is_exposed_at(pieces: [Piece], step: Int, point: Point) -> Bool {
  (any piece in pieces { piece.step == step and piece.area.has(point) })
    and not any piece in pieces { piece.step > step and piece.hides and piece.area.has(point) }
}

spec fn is_exposed_in(pieces: [Piece], step: Int, region: Area) -> Bool {
  any point: Point { region.has(point) and is_exposed_at(pieces, step, point) }
}

spec fn is_under(lids: [Piece], point: Point) -> Bool {
  any lid in lids { lid.area.has(point) }
}

spec fn piece_for(tile: Tile, step: Layer, at: Size) -> Piece {
  Piece { area: tile.area, step: at, hides: step.blend == :cover and tile.color.is_opaque() }
}

spec fn are_pieces_of(pieces: [Piece], steps: [Layer]) -> Bool {
  (every piece in pieces {
    0 <= piece.step < steps.size
      and steps[piece.step].art is :plate(plate)
      and any tile in plate.tiles { piece == piece_for(tile, steps[piece.step], piece.step) }
  })
    and every at in 0..steps.size {
      if steps[at].art is :plate(plate) {
        every tile in plate.tiles { pieces.has(piece_for(tile, steps[at], at)) }
      }
    }
}

proof fn pieces_tell_what_shows(
  pieces: [Piece],
  steps: [Layer],
  at: Int,
  page: Area,
  probe: Probe,
) {
  require are_pieces_of(pieces, steps), every step in steps { is_baked(step.art, page) }
  require 0 <= at < steps.size
  claim if steps[at].art is :plate(_) {
    is_exposed_at(pieces, at, probe.point) == shows(steps, at, probe)
  }
}

proof fn pieces_tell_what_is_buried(pieces: [Piece], steps: [Layer], at: Int, page: Area) {
  require are_pieces_of(pieces, steps), every step in steps { is_baked(step.art, page) }
  require 0 <= at < steps.size
  claim if steps[at].art is :plate(_) {
    is_exposed_in(pieces, at, page) == not is_buried_art(steps, at, page)
  }

  if steps[at].art is :plate(_) {
    prove every probe: Probe {
      is_exposed_at(pieces, at, probe.point) == shows(steps, at, probe)
    } by {
      pieces_tell_what_shows(pieces, steps, at, page, probe)
    }

    prove every point: Point {
      is_exposed_at(pieces, at, point)
        == shows(steps, at, Probe { point, channel: :red, inks: Map() })
    }
  }
}

proof fn picture_is_kept(steps: [Layer], count: Int, page: Area, probe: Probe) {
  require 0 <= count <= steps.size
  decreases count
  claim if page.has(probe.point) {
    painted(unburied(steps, count, page), probe, Shade.clear())
        == painted(steps[..count], probe, Shade.clear())
      or any later in count..steps.size { hides_below(steps[later], probe) }
  }

  if count > 0 { picture_is_kept(steps, count - 1, page, probe) }
}
