// Bakes fixed art into a plate: tiles that don't overlap, each with its final color.
part proofs/plates

import ./area { Area, Point }
import ./art { Art, Layer, Plate, Probe, Tile, agree_in, other_inks_are_ignored, tiled }
import ./color { Color }
import ./regions
import ./shade { Shade }
import ./simplify

// Each tile is inside the region, isn't clear, and shows in all of its area.
pub spec fn is_tidy(tiles: [Tile], region: Area) -> Bool {
  every tile in tiles {
    every probe: Probe {
      if tile.area.has(probe.point) {
        region.has(probe.point)
          and tiled(tiles, probe) == tile.color.shade(probe.channel)
          and tiled(tiles, probe) != Shade.clear()
      }
    }
  }
}

// A plate that was written by hand needn't be tidy, but one that's been baked is.
pub spec fn is_tidy_if_plate(art: Art, region: Area) -> Bool {
  if art is :plate(plate) { is_tidy(plate.tiles, region) } else { true }
}

pub spec fn are_draws_tidy(steps: [Layer], region: Area) -> Bool {
  every step in steps { is_tidy_if_plate(step.art, region) }
}

// The plate is cropped to the region.
pub fn bake(art: Art, region: Area) -> Plate {
  proved require art.is_without_lettering()
  claim agree_in(:plate(result), art, region)
  claim is_tidy(result.tiles, region)

  bake_within(art, region, Int.max_value()) else panic("no list is that long")
}

// Returns none if the plate, or some part of it, would have more than `max_tiles`.
pub fn bake_within(art: Art, region: Area, max_tiles: Int) -> Plate? {
  // Lettering is never baked.
  proved require art.is_without_lettering()
  claim if result is some(plate) {
    agree_in(:plate(plate), art, region)
      and is_tidy(plate.tiles, region)
      and plate.tiles.size <= max_tiles
  }

  proof fixed_art_ignores_inks(art)
  var palette = Palette {}
  pieces = try pieces_of(art, region, max_tiles, edit palette)
  tiles = joined(take pieces.tiles)
  if tiles.size > max_tiles { return none }
  prove every probe: Probe {
    if region.has(probe.point) { tiled(tiles, probe) == art.shade(probe) }
  } by {
    tiled_is_a_tile(tiles, probe)
  }

  var sources = Set<Text>()
  add_sources(art, edit sources)
  Plate { tiles, sources: sources.keys() }
}

// What the art shows with no lettering at all.
pub spec fn bare_shade(art: Art, probe: Probe) -> Shade {
  art.shade(Probe { ..probe, inks: Map() })
}

spec fn is_right(tile: Tile, art: Art, region: Area) -> Bool {
  every probe: Probe {
    if tile.area.has(probe.point) {
      region.has(probe.point)
        and tile.color.shade(probe.channel) == bare_shade(art, probe)
        and bare_shade(art, probe) != Shade.clear()
    }
  }
}

spec fn has_point(tiles: [Tile], point: Point) -> Bool {
  any tile in tiles { tile.area.has(point) }
}

// Each tile has the art's color, and the art is clear where there's no tile. Their order is free.
spec fn are_right(tiles: [Tile], art: Art, region: Area) -> Bool {
  (every tile in tiles { is_right(tile, art, region) }) and every probe: Probe {
    if region.has(probe.point) and not has_point(tiles, probe.point) {
      bare_shade(art, probe) == Shade.clear()
    }
  }
}

// A color takes far more memory than the rest of a tile, and a texture has only a few.
type Palette { colors: Map<Frozen<Color>, Frozen<Color>> = Map() }
  claim every color, same in @colors { same == color }

fn Palette.shared(edit self, take color: Color) -> Frozen<Color> {
  claim result.value == old color

  frozen = Frozen.of(color)
  @colors.get_or_insert(frozen, frozen)
}

// Tiles that haven't been joined yet, and a number that joining would bring them down to, or below.
type Pieces { tiles: List<Tile> = [], joined_size: Int = 0 }

// This gives up early, since a crosshatch's tiles wouldn't fit in memory.
fn pieces_of(art: Art, region: Area, max_tiles: Int, edit palette: Palette) -> Pieces? {
  claim if result is some(pieces) { are_right(pieces.tiles, art, region) }

  part = simplify.trimmed_and_blended(art, region) else return Pieces {}
  if regions.is_even(part, region) {
    color = part.color_at(region.corner(), Map())
    if color.is_clear() { return Pieces {} }
    return Pieces {
      tiles: [Tile { area: region, color: palette.shared(color.reduced()) }],
      joined_size: 1,
    }
  }

  (near, far) = regions.halves(part, region)
  first = try pieces_of(part, near, max_tiles, edit palette)
  second = try pieces_of(part, far, max_tiles, edit palette)
  var joined_size = first.joined_size + second.joined_size
  tiles = take first.tiles + take second.tiles

  // Some art, like nested frames, is cut into far more pieces than it has tiles in the end.
  if joined_size > max_tiles { joined_size = joined(copy tiles).size }
  if joined_size > max_tiles { none } else { Pieces { tiles, joined_size } }
}

spec fn can_replace(tiles: [Tile], pieces: [Tile]) -> Bool {
  every art: Art {
    every region: Area {
      if are_right(pieces, art, region) { are_right(tiles, art, region) }
    }
  }
}

// Joins neighbors of one color until none are left, and lists the tiles from the top.
fn joined(take pieces: List<Tile>) -> List<Tile> {
  claim can_replace(result, old pieces)

  var tiles = pieces
  loop {
    invariant can_replace(tiles, old pieces)

    count = tiles.size
    tiles.sort_by(tile => (tile.area.left, tile.area.right, tile.area.top))
    tiles = joined_in_order(tiles)
    tiles.sort_by(tile => (tile.area.top, tile.area.bottom, tile.area.left))
    tiles = joined_in_order(tiles)
    if tiles.size == count { return tiles }
  }
}

fn joined_in_order(pieces: [Tile]) -> List<Tile> {
  claim can_replace(result, pieces)

  var tiles = List<Tile>()
  for at, piece in pieces {
    invariant every art: Art {
      every region: Area {
        if are_right(pieces, art, region) {
          every tile in tiles { is_right(tile, art, region) }
        }
      }
    }

    invariant every point: Point {
      if has_point(pieces[..at], point) { has_point(tiles, point) }
    }

    if tiles.last() is some(last)
        and last.area.joined_with(piece.area) is some(area)
        and last.color == piece.color {
      tiles[tiles.size - 1] = Tile { area, color: piece.color }
    } else {
      tiles.push(piece)
    }
  }

  tiles
}

// A mask only shapes other art, so its patches aren't listed.
fn add_sources(art: Art, edit sources: Set<Text>) {
  match art {
    :plate(plate) => sources.extend(plate.sources)
    :lettering(_) => {}
    :group(layers) => for layer in layers { add_sources(layer.art, edit sources) }
    :faded(inner, _) | :masked(inner, _) => add_sources(inner, edit sources)
  }
}
