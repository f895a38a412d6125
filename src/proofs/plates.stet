part of plates

proof fn tiled_is_a_tile(tiles: [Tile], probe: Probe) {
  claim if has_point(tiles, probe.point) {
    any tile in tiles {
      tile.area.has(probe.point) and tiled(tiles, probe) == tile.color.shade(probe.channel)
    }
  } else {
    tiled(tiles, probe) == Shade.clear()
  }
}

proof fn fixed_art_ignores_inks(art: Art) {
  require art.is_without_lettering()
  claim every probe: Probe { art.shade(probe) == bare_shade(art, probe) }

  match art {
    :plate(plate) => prove every probe: Probe {
      tiled(plate.tiles, probe) == tiled(plate.tiles, Probe { ..probe, inks: Map() })
    }
    :lettering(lettering) => prove art.uses_of(lettering) == 1
    :group(layers) => {
      prove every layer in layers {
        every probe: Probe { layer.art.shade(probe) == bare_shade(layer.art, probe) }
      } by {
        fixed_art_ignores_inks(layer.art)
      }
    }
    :faded(inner, _) => fixed_art_ignores_inks(inner)
    :masked(inner, mask) => {
      fixed_art_ignores_inks(inner)
      fixed_art_ignores_inks(mask)
    }
  }
}
