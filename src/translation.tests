import ./parse

// Each pixel's red counts from 1, row by row.
fn numbered(width: Size, height: Size) -> Entry {
  rows = List.filled_by(height, y => {
    List.filled_by(width, x => Pixel { ..image.clear, red: u8(1 + y * width + x), alpha: 255 })
  })

  :file(png.encode(Image.new(width, rows)))
}

fn loaded(layers: Str, folder: [(Text, Entry)]) -> Translation {
  files = Map.of_pairs(folder)
  load(parse.episode("page 5 4 {layers}").picture(), name => files.get(name) else :missing)
}

fn messages(layers: Str, folder: [(Text, Entry)]) -> List<Text> {
  _ = loaded(layers, folder) catch Incomplete(refusal) {
    return refusal.problems.map(((lettering, problem)) => problem.message(lettering))
  }

  []
}

// Shows where an image of this size lands on the page.
fn placed(area: Str, width: Size, height: Size) -> Text {
  translation = loaded("lettering \"a\" {area}", [("a.png", numbered(width, height))])
  page = Area { left: 0, top: 0, right: 5, bottom: 4 }
  rows = List.filled_by(4, y => translation.row("a", page, y))
  rows.map(row => row.map(pixel => "{pixel.red}").join("")).join(" ")
}

test "an image is centered, with any odd spare pixel at the right or the bottom" {
  expect placed("1 1 3 2", 3, 2) == "00000 01230 04560 00000"
  expect placed("0 0 5 4", 3, 2) == "00000 01230 04560 00000"
  expect placed("0 0 5 4", 2, 1) == "00000 01200 00000 00000"
  expect placed("3 2 2 2", 1, 1) == "00000 00000 00010 00000"
}

test "an image is centered in its whole area, even off the page" {
  expect placed("-3 -2 6 5", 3, 2) == "60000 00000 00000 00000"
  expect placed("-4611686018427387902 0 9223372036854775807 1", 1, 1) == "01000 00000 00000 00000"
  expect placed("-9223372036854775808 0 1 1", 1, 1) == "00000 00000 00000 00000"
}

test "each name's problem is reported once, whether or not the lettering shows" {
  layers = """
    lettering "쿵" 100 100 5 2 lettering "대사 1" 0 0 1 1 opacity 0 lettering "fits" 0 0 2 2
    patch 0 0 1 1 #000000 mask \{ lettering "간판" 0 0 1 1 } lettering "a/b" 0 0 1 1
    lettering "tall" 0 0 9 1 lettering "쿵" 100 100 5 2 lettering "locked" 0 0 1 1
    """
  expect messages(layers, [
    ("쿵.png", numbered(6, 2)),
    ("대사 1", numbered(1, 1)),
    ("fits.png", numbered(2, 2)),
    ("간판.png", :file(copy "Not a picture.\n".bytes)),
    ("a/b.png", numbered(1, 1)),
    ("tall.png", numbered(1, 2)),
    ("locked.png", :unreadable),
  ])
    == [
      `lettering "a/b" can't be a file's name`,
      `lettering "locked" can't be read as an 8-bit RGBA PNG`,
      `lettering "tall" is 1x2, but its area is 9x1`,
      `lettering "간판" can't be read as an 8-bit RGBA PNG`,
      `lettering "대사 1" has no image`,
      `lettering "쿵" is 6x2, but its area is 5x2`,
    ]
}

test "problems are in the order of the names' code points" {
  // Sorting by the file's name, by the message or in UTF-16 would each give another order.
  names: List<Text> = ["10", "2", "Z", "a", "a 1", "é", "\u{ff5e}", "\u{1f600}"]
  layers = names.reversed().map(name => "lettering \"{name}\" 0 0 1 1").join(" ")
  expect messages(layers, []) == names.map(name => "lettering \"{name}\" has no image")
}
