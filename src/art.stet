// An episode's layers, and the picture that they make. The original and the flattened episode are
// both values of these types.
part proofs/art

import ./area { Area, Point }
import ./color { Channel, Color }
import ./fraction { Fraction }
import ./shade { Blend, Shade }

// Only what's inside `page` is part of the picture.
pub data Episode { page: Area, layers: List<Layer> }

// The episode's layers as one piece of art, painted on a clear sheet.
pub fn Episode.picture(self) -> Art { :group(@layers) }

// The same, without copying the layers.
pub fn Episode.into_picture(take self) -> Art { :group(take @layers) }

pub data Layer { art: Art, blend: Blend }

pub type Art =
  | plate(Plate)
  | lettering(Lettering)
  | group(List<Layer>)  // The layers are painted on a clear sheet, from the first to the last.
  | faded(Art, opacity: Fraction)
  | masked(Art, mask: Art)

// Fixed art, which has no room for lettering. A patch is a plate with one tile. Tiles don't blend:
// where two overlap, the later one shows. `sources` names the patches that a plate was made from.
pub data Plate { tiles: List<Tile>, sources: List<Text> = [] }

pub data Tile { area: Area, color: Frozen<Color> }

// An image that changes by language, and shows only inside its area.
pub data Lettering { name: Text, area: Area }

// The color that each lettering has at one pixel, by its name. One that's left out is clear there.
pub type Inks = Map<Text, Color>

// One channel of one pixel, with some lettering. What holds for every probe holds for the whole
// picture in every language.
pub data Probe { point: Point, channel: Channel, inks: Inks }

pub spec fn Probe.ink(self, name: Text) -> Shade {
  if @inks.get(name) is some(ink) { ink.shade(@channel) } else { Shade.clear() }
}

pub spec fn Art.shade(self, probe: Probe) -> Shade {
  match self {
    :plate(plate) => tiled(plate.tiles, probe)
    :lettering(lettering) => {
      if lettering.area.has(probe.point) and probe.inks.get(lettering.name) is some(ink) {
        ink.shade(probe.channel)
      } else {
        Shade.clear()
      }
    }
    :group(layers) => painted(layers, probe, Shade.clear())
    :faded(art, opacity) => art.shade(probe).through(opacity.shade())
    :masked(art, mask) => art.shade(probe).through(mask.shade(probe))
  }
}

pub spec fn tiled(tiles: [Tile], probe: Probe) -> Shade {
  claim result == Shade.clear() or any tile in tiles { tile.area.has(probe.point) }

  last = tiles.last() else return Shade.clear()
  if last.area.has(probe.point) {
    last.color.shade(probe.channel)
  } else {
    tiled(tiles[..tiles.size - 1], probe)
  }
}

// What the backdrop becomes when these layers are drawn on it.
pub spec fn painted(layers: [Layer], probe: Probe, backdrop: Shade) -> Shade {
  if layers.is_empty() { return backdrop }
  last = layers[layers.size - 1]
  last.art.shade(probe).over(painted(layers[..layers.size - 1], probe, backdrop), last.blend)
}

pub proof fn clear_layers_paint_nothing(layers: [Layer], probe: Probe) {
  about painted(layers, probe, Shade.clear())
  claim painted(layers, probe, Shade.clear()) == Shade.clear()
    or any layer in layers { layer.art.shade(probe) != Shade.clear() }

  if not layers.is_empty() { clear_layers_paint_nothing(layers[..layers.size - 1], probe) }
}

pub spec fn same_picture(first: Art, second: Art) -> Bool {
  every probe: Probe { first.shade(probe) == second.shade(probe) }
}

pub spec fn agree_in(first: Art, second: Art, region: Area) -> Bool {
  every probe: Probe {
    if region.has(probe.point) { first.shade(probe) == second.shade(probe) }
  }
}

pub spec fn is_clear_in(art: Art, region: Area) -> Bool {
  every probe: Probe {
    if region.has(probe.point) { art.shade(probe) == Shade.clear() }
  }
}

pub spec fn is_opaque_in(art: Art, region: Area) -> Bool {
  every probe: Probe {
    if region.has(probe.point) { art.shade(probe).is_opaque() }
  }
}

// How many times the art draws this lettering, or uses it in a mask.
pub spec fn Art.uses_of(self, lettering: Lettering) -> Int {
  claim result >= 0

  match self {
    :plate(_) => 0
    :lettering(own) => if own == lettering { 1 } else { 0 }
    :group(layers) => layers.sum(layer => layer.art.uses_of(lettering))
    :faded(art, _) => art.uses_of(lettering)
    :masked(art, mask) => art.uses_of(lettering) + mask.uses_of(lettering)
  }
}

pub spec fn uses_in(layers: [Layer], lettering: Lettering) -> Int {
  layers.sum(layer => layer.art.uses_of(lettering))
}

pub spec fn same_lettering(first: Art, second: Art) -> Bool {
  every lettering: Lettering { first.uses_of(lettering) == second.uses_of(lettering) }
}

// Either can take the other's place. To say this of two lists of layers, make each a group.
pub spec fn are_alike(first: Art, second: Art) -> Bool {
  same_picture(first, second) and same_lettering(first, second)
}

// The same, but only the region's pixels count. All of the lettering still does.
pub spec fn are_alike_in(first: Art, second: Art, region: Area) -> Bool {
  agree_in(first, second, region) and same_lettering(first, second)
}

pub spec fn Art.is_without_lettering(self) -> Bool {
  every lettering: Lettering { @uses_of(lettering) == 0 }
}

// Returns what the layers paint on a clear sheet. A lone layer needs no group for that, and its
// blend is dropped, since no blend makes a difference with nothing below it.
pub fn Art.of_sheet(take layers: List<Layer>) -> Art {
  claim are_alike(result, :group(old layers))

  if layers.size == 1 { layers.remove(0).art } else { :group(layers) }
}

// Returns true if the art is the same in every language.
pub fn Art.is_fixed(self) -> Bool {
  claim result == @is_without_lettering()

  match self {
    :plate(_) => true
    :lettering(_) => false
    :group(layers) => layers.all(layer => layer.art.is_fixed())
    :faded(art, _) => art.is_fixed()
    :masked(art, mask) => art.is_fixed() and mask.is_fixed()
  }
}

// Counts the layers inside the art, at any depth, including those in masks. They're counted as
// they're written, where a layer has room for one opacity and then one mask, which is a group.
pub fn Art.layer_count(self) -> Int {
  match self {
    :plate(_) | :lettering(_) => 0
    :group(layers) => layer_count(layers)
    :faded(art, _) => art.layer_count() + if art is :faded(_, _) | :masked(_, _) { 1 } else { 0 }
    :masked(art, mask) => {
      inside = art.layer_count() + if art is :masked(_, _) { 1 } else { 0 }
      inside + mask.layer_count() + if mask is :group(_) { 0 } else { 1 }
    }
  }
}

pub fn layer_count(layers: [Layer]) -> Int { layers.sum(layer => 1 + layer.art.layer_count()) }

// Lists each use of a lettering, including those in masks.
pub fn Art.letterings(self) -> List<Lettering> {
  claim every lettering: Lettering { result.has(lettering) == (@uses_of(lettering) > 0) }

  match self {
    :plate(_) => []
    :lettering(lettering) => [lettering]
    :group(layers) => {
      var found = List<Lettering>()
      for at, layer in layers {
        invariant every lettering: Lettering {
          found.has(lettering) == (uses_in(layers[..at], lettering) > 0)
        }

        found.append(layer.art.letterings())
      }

      found
    }
    :faded(art, _) => art.letterings()
    :masked(art, mask) => art.letterings() + mask.letterings()
  }
}

// Lists each lettering once. Text is compared by its UTF-8, which is the order of its code points.
pub fn Art.letterings_by_name(self) -> List<Lettering> {
  claim every lettering: Lettering { result.has(lettering) == (@uses_of(lettering) > 0) }
  claim every at, lettering in result {
    every later in result[at..] { lettering.name <= later.name }
  }

  Set.of(@letterings()).keys().sorted_by(lettering => lettering.name[..])
}

// The name of each of the art's letterings is one of these.
pub spec fn Art.has_names_among(self, names: [Text]) -> Bool {
  every lettering: Lettering {
    if @uses_of(lettering) > 0 { names.has(lettering.name) }
  }
}

// The names are in the order of their first use.
pub fn Art.lettering_names(self) -> Set<Text> {
  claim @has_names_among(result.keys())

  Set.of(@letterings().map(lettering => lettering.name))
}

pub fn Art.color_at(self, point: Point, inks: Inks) -> Color {
  claim every channel: Channel {
    result.shade(channel) == @shade(Probe { point, channel, inks })
  }

  match self {
    :plate(plate) => plate.color_at(point)
    :lettering(lettering) => {
      if lettering.area.has(point) and inks.get(lettering.name) is some(ink) {
        ink
      } else {
        Color.clear()
      }
    }
    :group(layers) => {
      var color = Color.clear()
      for at, layer in layers {
        invariant every channel: Channel {
          color.shade(channel)
            == painted(layers[..at], Probe { point, channel, inks }, Shade.clear())
        }

        color = layer.art.color_at(point, inks).over(color, layer.blend)
      }

      color
    }
    :faded(art, opacity) => art.color_at(point, inks).through(Color.of_opacity(opacity))
    :masked(art, mask) => art.color_at(point, inks).through(mask.color_at(point, inks))
  }
}

fn Plate.color_at(self, point: Point) -> Color {
  claim every probe: Probe {
    if probe.point == point { result.shade(probe.channel) == tiled(@tiles, probe) }
  }

  for at, tile in reverse @tiles {
    invariant every probe: Probe {
      if probe.point == point { tiled(@tiles, probe) == tiled(@tiles[..at], probe) }
    }

    if tile.area.has(point) { return tile.color.value }
  }

  Color.clear()
}
