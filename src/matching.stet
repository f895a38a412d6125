// Tells whether two pictures have the very same steps, and so are alike with any lettering.
// - `flatten` checks by this that its text reads back as what was written. Writing isn't proved,
//   and comparing pixels only tries made-up lettering, and misses any that never shows.
// - `compare` uses it to skip painting a region where both versions come down to the same steps.
import ./art { Art, Episode, Layer, Probe, Tile, are_alike, tiled }

// Returns true if they have the same page and the same steps. The plates' sources don't count.
pub fn episodes_match(first: Episode, second: Episode) -> Bool {
  claim if result {
    first.page == second.page and are_alike(first.picture(), second.picture())
  }

  first.page == second.page and layers_match(first.layers, second.layers)
}

fn layers_match(first: [Layer], second: [Layer]) -> Bool {
  claim if result { are_alike(:group(first), :group(second)) }

  if first.size != second.size { return false }
  for at, layer in first {
    invariant are_alike(:group(first[..at]), :group(second[..at]))

    if layer.blend != second[at].blend or not arts_match(layer.art, second[at].art) { return false }
  }

  true
}

// Returns true if they have the same steps, and so the same pixels with any lettering.
pub fn arts_match(first: Art, second: Art) -> Bool {
  claim if result { are_alike(first, second) }

  // The writer puts a group around a mask, and around art that needs more than one line.
  if first is :group([only]) { return arts_match(only.art, second) }
  if second is :group([only]) { return arts_match(first, only.art) }
  match first {
    :plate(plate) => second is :plate(other) and tiles_match(plate.tiles, other.tiles)
    :lettering(lettering) => second is :lettering(other) and lettering == other
    :group(layers) => second is :group(others) and layers_match(layers, others)
    :faded(inner, opacity) => second is :faded(other, other_opacity)
      and opacity == other_opacity
      and arts_match(inner, other)
    :masked(inner, mask) => second is :masked(other, other_mask)
      and arts_match(inner, other)
      and arts_match(mask, other_mask)
  }
}

fn tiles_match(first: [Tile], second: [Tile]) -> Bool {
  claim if result {
    every probe: Probe { tiled(first, probe) == tiled(second, probe) }
  }

  if first.size != second.size { return false }
  for at, tile in first {
    invariant every probe: Probe { tiled(first[..at], probe) == tiled(second[..at], probe) }

    if tile.area != second[at].area or not tile.color.is_same_as(second[at].color.value) {
      return false
    }
  }

  true
}
