// Why the tiles' edges tell which draws show, and why no pixel changes without the buried steps,
// whether they're draws or other fixed art.
part of bury

spec fn draw_shows_at(tiles: [DrawnTile], step: Int, point: Point) -> Bool {
  (any tile in tiles { tile.step == step and tile.area.has(point) })
    and not any tile in tiles { tile.step > step and tile.hides and tile.area.has(point) }
}

spec fn draw_shows_in(tiles: [DrawnTile], step: Int, region: Area) -> Bool {
  any point: Point { region.has(point) and draw_shows_at(tiles, step, point) }
}

spec fn is_under(lids: [DrawnTile], point: Point) -> Bool {
  any lid in lids { lid.area.has(point) }
}

spec fn drawn_as(tile: Tile, step: Layer, at: Size) -> DrawnTile {
  DrawnTile { area: tile.area, step: at, hides: step.blend == :cover and tile.color.is_opaque() }
}

spec fn are_tiles_of(tiles: [DrawnTile], steps: [Layer]) -> Bool {
  (every tile in tiles {
    0 <= tile.step < steps.size
      and steps[tile.step].art is :plate(plate)
      and any own in plate.tiles { tile == drawn_as(own, steps[tile.step], tile.step) }
  })
    and every at in 0..steps.size {
      if steps[at].art is :plate(plate) {
        every tile in plate.tiles { tiles.has(drawn_as(tile, steps[at], at)) }
      }
    }
}

proof fn tiles_tell_which_draws_show(
  tiles: [DrawnTile],
  steps: [Layer],
  at: Int,
  page: Area,
  probe: Probe,
) {
  require are_tiles_of(tiles, steps), plates.are_draws_tidy(steps, page)
  require 0 <= at < steps.size
  claim if steps[at].art is :plate(_) {
    draw_shows_at(tiles, at, probe.point) == shows(steps, at, probe)
  }
}

proof fn tiles_tell_which_draws_are_buried(
  tiles: [DrawnTile],
  steps: [Layer],
  at: Int,
  page: Area,
) {
  require are_tiles_of(tiles, steps), plates.are_draws_tidy(steps, page)
  require 0 <= at < steps.size
  claim if steps[at].art is :plate(_) {
    draw_shows_in(tiles, at, page) == not is_buried_art(steps, at, page)
  }

  if steps[at].art is :plate(_) {
    prove every probe: Probe {
      draw_shows_at(tiles, at, probe.point) == shows(steps, at, probe)
    } by {
      tiles_tell_which_draws_show(tiles, steps, at, page, probe)
    }

    prove every point: Point {
      draw_shows_at(tiles, at, point)
        == shows(steps, at, Probe { point, channel: :red, inks: Map() })
    }
  }
}

proof fn picture_is_kept(steps: [Layer], page: Area) {
  claim every probe: Probe {
    if page.has(probe.point) {
      painted(unburied(steps, steps.size, page), probe, Shade.clear())
        == painted(steps, probe, Shade.clear())
    }
  } by {
    pixel_is_kept(steps, steps.size, page, probe)
  }
}

proof fn pixel_is_kept(steps: [Layer], count: Int, page: Area, probe: Probe) {
  require 0 <= count <= steps.size
  decreases count
  claim if page.has(probe.point) {
    painted(unburied(steps, count, page), probe, Shade.clear())
        == painted(steps[..count], probe, Shade.clear())
      or any later in count..steps.size { hides_below(steps[later], probe) }
  }

  if count > 0 { pixel_is_kept(steps, count - 1, page, probe) }
}
