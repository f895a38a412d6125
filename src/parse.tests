import ./area { Point }
import ./model

fn color_of(layers: Str) -> Color {
  episode("page 1 1 {layers}").picture().color_at(Point { x: 0, y: 0 }, Map()).reduced()
}

fn problem(text: Str) -> Text {
  _ = episode(text) catch e { return "{e.line}:{e.column}: {e.message}" }
  "none"
}

test "an opacity or a channel can be written in several ways" {
  layers = each(
    "patch 0 0 1 1 #FF000033",
    "patch 0 0 1 1 #ff0000 opacity 20%",
    "patch 0 0 1 1 #ff0000 opacity 0.2// a comment",
    "patch -5 -5 6 6 rgba(1 0 0/9 2/5) opacity 50.0% cover",
    `patch 0 0 1 1 #ff0000 mask { patch 0 0 1 1 #00ff0033 }`,
    `group "a" opacity 1/5 multiply { patch "하늘" 0 0 1 1 #ff0000 }`,
    `plate "p" { tile 0 0 1 1 #0000ff tile 0 0 1 1 #ff000033 } draw "p" opacity 1`,
  )
  expect color_of(layers) == Color.of_bytes(255, 0, 0, 51)
}

test "a patch with no name takes its group's" {
  parsed = episode(`page 1 1 group "hero" { group { patch 0 0 1 1 #000000 } }`)
  expect parsed.layers[0].art is :group([outer])
    and outer.art is :group([inner])
    and inner.art is :plate(plate)
    and plate.sources == ["hero"]
}

test "a byte-order mark, CR LF and an empty page are fine" {
  expect episode("\u{feff}// nothing\r\npage 3 4\r\n")
    == Episode { page: Area { left: 0, top: 0, right: 3, bottom: 4 }, layers: [] }
}

test "a comment ends with its line, if lines end in CR alone" {
  source = "page 9 9\n// Mina speaks\nlettering \"a\" 0 0 1 1\n"
  expect episode(source.replace("\n", "\r")) == episode(source)
}

test problem {
  ""                                      => "1:1: expected `page WIDTH HEIGHT`"
  "page 0 5"                              => "1:6: a width or a height has to be at least 1"
  "page 5 5px"                            => "1:8: expected a whole number of pixels"
  "page 5 5\nblob"                        => "2:1: expected `patch`, `lettering`, `group` or `draw`"
  "page 5 5\npatch 9223372036854775807 0 1 1 #000000" => "2:29: this reaches beyond 64 bits"
  "page 5 5\npatch 0 0 1 1 #000"          => "2:15: expected a color: #rrggbb, #rrggbbaa or rgba(R G B A)"
  "page 5 5\npatch 0 0 1 1 #0000000000"   => "2:15: expected a color: #rrggbb, #rrggbbaa or rgba(R G B A)"
  `page 5 5 group opacity 3/2 {}`         => "1:24: expected a number from 0 to 1, such as 2/3, 0.5 or 40%"
  `page 5 5 group opacity 0/0 {}`         => "1:24: expected a number from 0 to 1, such as 2/3, 0.5 or 40%"
  `page 5 5 group opacity -0.5 {}`        => "1:24: expected a number from 0 to 1, such as 2/3, 0.5 or 40%"
  `page 5 5 group cover multiply {}`      => "1:22: a layer has at most one blend, one opacity and one mask"
  `page 5 5 group opacity 1 opacity 1 {}` => "1:26: a layer has at most one blend, one opacity and one mask"
  `page 5 5 group mask {} mask {} {}`     => "1:24: a layer has at most one blend, one opacity and one mask"
  `page 5 5 group { group {}`             => "1:16: this `\{` is never closed"
  `page 5 5 draw "p"`                     => "1:15: no plate has this name"
  `page 5 5 plate "p" {} plate "p" {}`    => "1:29: another plate has this name"
  `page 5 5 plate "p" { lettering "a" 0 0 1 1 }` => "1:22: expected `tile` or `}`"
  `page 5 5 lettering 0 0 1 1`            => "1:20: expected a name in double quotes"
  "page 5 5 lettering \"a\nb\" 0 0 1 1"   => "1:20: expected a name of printable text, and then a closing quote"
  `page 5 5 lettering "a" 0 0 1 1 lettering "a" 0 0 1 1` => "none"
  `page 5 5 lettering "a" 0 0 1 1 lettering "a" 0 0 2 1` => "1:42: this lettering was already declared with another area"
}

test "a mistake is reported on its own line, however lines end" {
  for ending in model.line_endings {
    expect problem(["page 5 5", "// a note", "", "blob"].join(ending)).starts_with("4:1: ")
  }
}

test "nesting is limited" {
  expect problem("page 1 1\n" + "group \{\n".repeat(1000) + "}".repeat(1000)) == "none"
  expect problem("page 1 1\n" + "group \{\n".repeat(1001) + "}".repeat(1001))
    == "1002:7: groups and masks are nested more than 1000 deep"
}

test "masks count toward the nesting, and groups side by side don't" {
  masked = "lettering \"a\" 0 0 1 1 mask \{\n"
  expect problem("page 1 1\ngroup \{\n" + masked.repeat(999) + "}".repeat(1000)) == "none"
  expect problem("page 1 1\ngroup \{\n" + masked.repeat(1000) + "}".repeat(1001))
    == "1002:28: groups and masks are nested more than 1000 deep"
  expect problem("page 1 1\n" + "group \{}\n".repeat(1001)) == "none"
}

test "a parsed episode has the model's pixels and lettering" (seed: u64) {
  scene = model.scene(seed)
  parsed = episode(scene.source())
  model.expect_same_picture(scene, parsed)
  model.expect_same_lettering(scene, parsed)
}
