// A *wash* is one tile that's just the size of a region. Two that lie together can be blended into
// one, so that it's done once for the region, and not again for each part of it and each pixel.
import ./area { Area }
import ./art { Art, Layer, Plate, Probe, Tile, painted }
import ./color { Channel, Color }
import ./shade { Blend, Shade }

pub fn wash(take color: Color, region: Area) -> Art {
  :plate(Plate { tiles: [Tile { area: region, color: Frozen.of(color) }] })
}

// Returns none if the art isn't a wash.
pub fn wash_color(art: Art, region: Area) -> read Color? {
  :plate(Plate { tiles: [tile], .. }) = art else return none
  if tile.area == region { tile.color.value } else { none }
}

// Blends the layer into the top one if both are washes, and have the same blend or are the lowest.
pub fn add_layer(edit layers: List<Layer>, take layer: Layer, region: Area) {
  claim every probe: Probe {
    if region.has(probe.point) {
      painted(layers, probe, Shade.clear()) == (old layer).art.shade(probe)
        .over(painted(old layers, probe, Shade.clear()), (old layer).blend)
    }
  }

  if wash_color(layer.art, region) is some(color)
      and layers.last() is some(below)
      and (layers.size == 1 or below.blend == layer.blend)
      and wash_color(below.art, region) is some(backdrop) {
    proof colors_merge(color, backdrop, layer.blend)
    mixed = color.over(backdrop, layer.blend)
    layers[layers.size - 1].art = wash(mixed, region)
  } else {
    layers.push(layer)
  }
}

proof fn colors_merge(top: Color, middle: Color, blend: Blend) {
  claim every channel: Channel {
    every below: Shade {
      top.shade(channel).over(middle.shade(channel), blend).over(below, blend)
        == top.shade(channel).over(middle.shade(channel).over(below, blend), blend)
    }
  } by {
    shade.like_blends_merge(top.shade(channel), middle.shade(channel), below, blend)
  }
}
