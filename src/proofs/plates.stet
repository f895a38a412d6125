part of plates

proof fn tiled_is_a_tile(tiles: [Tile], probe: Probe) {
  claim if has_point(tiles, probe.point) {
    any tile in tiles {
      tile.area.has(probe.point) and tiled(tiles, probe) == tile.color.shade(probe.channel)
    }
  } else {
    tiled(tiles, probe) == Shade.clear()
  }
}

pub proof fn fixed_art_ignores_inks(art: Art) {
  require art.is_without_lettering()
  claim every probe: Probe { art.shade(probe) == bare_shade(art, probe) } by {
    other_inks_are_ignored(art, probe, Map())
  }
}
