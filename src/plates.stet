// Bakes fixed art into a plate: tiles that don't overlap, each with its final color.
part proofs/plates

import ./area { Area, Point }
import ./art { Art, Plate, Probe, Tile, other_inks_are_ignored, tiled }
import ./regions
import ./shade { Shade }

// Each tile is inside the region, isn't clear, and shows in all of its area.
pub spec fn is_tidy(tiles: [Tile], region: Area) -> Bool {
  every tile in tiles {
    every probe: Probe {
      if tile.area.has(probe.point) {
        region.has(probe.point)
          and tiled(tiles, probe) == tile.color.shade(probe.channel)
          and tiled(tiles, probe) != Shade.clear()
      }
    }
  }
}

// The plate is cropped to the region.
pub fn bake(art: Art, region: Area) -> Plate {
  // Lettering is never baked.
  proved require art.is_without_lettering()
  claim regions.agree_in(:plate(result), art, region)
  claim is_tidy(result.tiles, region)

  proof fixed_art_ignores_inks(art)
  tiles = joined(tiles_for(art, region))
  prove every probe: Probe {
    if region.has(probe.point) { tiled(tiles, probe) == art.shade(probe) }
  } by {
    tiled_is_a_tile(tiles, probe)
  }

  var sources = Set<Text>()
  add_sources(art, edit sources)
  Plate { tiles, sources: sources.keys() }
}

// What the art shows with no lettering at all.
pub spec fn bare_shade(art: Art, probe: Probe) -> Shade {
  art.shade(Probe { ..probe, inks: Map() })
}

spec fn is_right(tile: Tile, art: Art, region: Area) -> Bool {
  every probe: Probe {
    if tile.area.has(probe.point) {
      region.has(probe.point)
        and tile.color.shade(probe.channel) == bare_shade(art, probe)
        and bare_shade(art, probe) != Shade.clear()
    }
  }
}

spec fn has_point(tiles: [Tile], point: Point) -> Bool {
  any tile in tiles { tile.area.has(point) }
}

// Each tile has the art's color, and the art is clear where there's no tile. Their order is free.
spec fn are_right(tiles: [Tile], art: Art, region: Area) -> Bool {
  (every tile in tiles { is_right(tile, art, region) }) and every probe: Probe {
    if region.has(probe.point) and not has_point(tiles, probe.point) {
      bare_shade(art, probe) == Shade.clear()
    }
  }
}

fn tiles_for(art: Art, region: Area) -> List<Tile> {
  claim are_right(result, art, region)

  part = regions.within(art, region) else return []
  if regions.is_even(part, region) {
    color = part.color_at(region.corner(), Map())
    if color.is_clear() { return [] }
    return [Tile { area: region, color: Frozen.of(color.reduced()) }]
  }

  (near, far) = regions.halves(part, region)
  tiles_for(part, near) + tiles_for(part, far)
}

spec fn can_replace(tiles: [Tile], pieces: [Tile]) -> Bool {
  every art: Art {
    every region: Area {
      if are_right(pieces, art, region) { are_right(tiles, art, region) }
    }
  }
}

// Joins neighbors of one color until none are left, and lists the tiles from the top.
fn joined(take pieces: List<Tile>) -> List<Tile> {
  claim can_replace(result, old pieces)

  var tiles = pieces
  loop {
    invariant can_replace(tiles, old pieces)

    count = tiles.size
    tiles.sort_by(tile => (tile.area.left, tile.area.right, tile.area.top))
    tiles = joined_in_order(tiles)
    tiles.sort_by(tile => (tile.area.top, tile.area.bottom, tile.area.left))
    tiles = joined_in_order(tiles)
    if tiles.size == count { return tiles }
  }
}

fn joined_in_order(pieces: [Tile]) -> List<Tile> {
  claim can_replace(result, pieces)

  var tiles = List<Tile>()
  for at, piece in pieces {
    invariant every art: Art {
      every region: Area {
        if are_right(pieces, art, region) {
          every tile in tiles { is_right(tile, art, region) }
        }
      }
    }

    invariant every point: Point {
      if has_point(pieces[..at], point) { has_point(tiles, point) }
    }

    if tiles.last() is some(last)
        and last.area.joined_with(piece.area) is some(area)
        and last.color == piece.color {
      tiles[tiles.size - 1] = Tile { area, color: piece.color }
    } else {
      tiles.push(piece)
    }
  }

  tiles
}

// A mask only shapes other art, so its patches aren't listed.
fn add_sources(art: Art, edit sources: Set<Text>) {
  match art {
    :plate(plate) => sources.extend(plate.sources)
    :lettering(_) => {}
    :group(layers) => for layer in layers { add_sources(layer.art, edit sources) }
    :faded(inner, _) | :masked(inner, _) => add_sources(inner, edit sources)
  }
}
