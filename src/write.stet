// Writes things in the language that `parse` reads.
import codec
import ./area { Area }
import ./art { Art, Episode, Layer, Plate }
import ./color { Color }
import ./shade { Blend }

// Writes the plates first, and then the steps that draw them.
pub fn episode(episode: Episode) -> Text {
  var writer = Writer {}
  writer.add_layers(episode.layers, "")
  "page {episode.page.right} {episode.page.bottom}\n\n{writer.plates}{writer.steps}"
}

type Writer {
  plates: Text = "",
  plate_names: Map<(List<Text>, Text), Text> = Map(),  // by their sources and their tiles' text
  steps: Text = "",
}

fn Writer.add_layers(edit self, layers: [Layer], indent: Str) {
  for layer in layers { @add_layer(layer.art, layer.blend, indent) }
}

fn Writer.add_layer(edit self, art: Art, blend: Blend, indent: Str) {
  unmasked = if art is :masked(inner, _) { inner } else { art }
  content = if unmasked is :faded(inner, _) { inner } else { unmasked }
  head = match content {
    :plate(plate) => "draw \"{@add_plate(plate)}\""
    :lettering(lettering) => "lettering \"{lettering.name}\" {area(lettering.area)}"
    // A line has room for one opacity and one mask, so any more need a group around them.
    :group(_) | :faded(_, _) | :masked(_, _) => "group"
  }

  @steps.add("{indent}{head}")
  if blend == :multiply { @steps.add(" multiply") }
  if unmasked is :faded(_, opacity) { @steps.add(" opacity {opacity.text()}") }
  if art is :masked(_, mask) {
    @steps.add(" mask")
    @add_block(mask, indent)
  }

  if content is not :plate(_) | :lettering(_) { @add_block(content, indent) }
  @steps.add("\n")
}

fn Writer.add_block(edit self, art: Art, indent: Str) {
  @steps.add(" \{\n")
  deeper = "{indent}  "
  if art is :group(layers) { @add_layers(layers, deeper) } else { @add_layer(art, :cover, deeper) }
  @steps.add("{indent}}")
}

// Returns the plate's name. One that's drawn several times is written once.
fn Writer.add_plate(edit self, plate: Plate) -> Text {
  tiles = plate.tiles.map(tile => "  tile {area(tile.area)} {color(tile.color.value)}\n").join("")
  if @plate_names.get((plate.sources, tiles)) is some(known) { return known }

  name = "plate-{@plate_names.size + 1}"
  @plate_names[(plate.sources, tiles)] = name
  for sources in plate.sources.chunks(6) { @plates.add("// from {sources.join(", ")}\n") }
  @plates.add("plate \"{name}\" \{\n{tiles}}\n\n")
  name
}

pub fn area(area: Area) -> Text {
  "{area.left} {area.top} {area.right - area.left} {area.bottom - area.top}"
}

// Uses hex if that's exact, and fractions otherwise.
pub fn color(color: Color) -> Text {
  parts = color.parts()
  var bytes = parts.filter_map(part => part.to_byte())
  if bytes.size < parts.size { return "rgba({parts.map(part => part.text()).join(" ")})" }
  if color.is_opaque() { bytes.truncate(3) }
  "#{codec.hex(bytes)}"
}
