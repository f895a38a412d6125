// Writes things in the language that `parse` reads.
import codec
import ./color { Color }

// Uses hex if that's exact, and fractions otherwise.
pub fn color(color: Color) -> Text {
  parts = color.parts()
  var bytes = parts.filter_map(part => part.to_byte())
  if bytes.size < parts.size { return "rgba({parts.map(part => part.text()).join(" ")})" }
  if color.is_opaque() { bytes.truncate(3) }
  "#{codec.hex(bytes)}"
}
