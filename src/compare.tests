import ./model
import ./parse

fn compared(first: Str, second: Str) -> Difference? {
  difference(parse.episode("page 800 90000 {first}"), parse.episode("page 800 90000 {second}"))
}

test "one pixel of a tall page is enough, however slight the difference" {
  paper = "patch 0 0 800 90000 #ffffff"
  expect compared(paper, "{paper} patch 799 77777 1 1 #000000 opacity 1/99999999999999999999999")
    is some(:pixel(Point { x: 799, y: 77777 }, :blank, _, _))
  expect compared(paper, "{paper} patch 800 77777 1 1 #000000") is none
}

test "a difference that only lettering brings out is found" {
  (hello, bang) = (`lettering "hello" 0 0 9 9`, `lettering "bang" 8 8 9 9`)
  expect compared("{hello} {bang}", "{bang} {hello}")
    is some(:pixel(Point { x: 8, y: 8 }, :solid, _, _))
  expect compared("{hello} multiply {bang} multiply", "{bang} multiply {hello} multiply") is none
  expect compared("{hello} {hello}", hello) is some(:pixel(_, :translucent, _, _))
  expect compared(hello, `lettering "bye" 0 0 9 9`) is some(:pixel(_, :solid, _, _))
}

test "a difference in one channel, or in the alpha alone, is found" {
  other = each("#01000080", "#00010080", "#00000180", "#00000081")
  expect compared("patch 5 7 1 1 #00000080", "patch 5 7 1 1 {other}")
    is some(:pixel(Point { x: 5, y: 7 }, :blank, _, _))
}

test "the move that's reported is the first by code point" {
  // The order in the files, and that of UTF-16, would each give another.
  names: List<Text> = ["10", "2", "Z", "a", "a 1", "é", "\u{ff5e}", "\u{1f600}"]
  lowest = each(0..names.size)
  before = names.map(name => "lettering \"{name}\" -9 0 1 1")
  after = before[..lowest] + before[lowest..].map(line => line.replace("-9", "-8"))
  expect compared(before.reversed().join(" "), after.reversed().join(" "))
      is some(:moved(one, other))
    and (one.name, one.area.left, other.area.left) == (names[lowest], -9, -8)
}

test "names that only look alike are different letterings" {
  expect compared("lettering \"\u{e9}\" -9 0 1 1", "lettering \"e\u{301}\" -8 0 1 1") is none
}

test "pages of different sizes differ" {
  expect difference(parse.episode("page 1 2"), parse.episode("page 2 1")) == :page_size
}

test "the verdict is that of painting every pixel" (seed: u64, first: u8, second: u8) {
  original = parse.episode(model.scene(seed).source())
  var changed = copy original
  if changed.layers.is_empty() { return }
  changed.layers.swap(first % changed.layers.size, second % changed.layers.size)

  (before, after) = (original.picture(), changed.picture())
  names = before.lettering_names().union(after.lettering_names())
  images = Images.for_names(names)
  var differs = false
  for trial in Trial.all {
    for at in 0..model.page_size * model.page_size {
      point = Point { x: at % model.page_size, y: at / model.page_size }
      inks = images.inks(names, trial, point)
      if before.color_at(point, inks).reduced() != after.color_at(point, inks).reduced() {
        differs = true
      }
    }
  }

  expect (difference(original, changed) is not none) == differs
}

const two_names: Set<Text> = Set.of(["hello", "bang"])

test "a speckled image has clear, opaque and translucent pixels" {
  image = Images.for_names(two_names).pixels[(each("hello", "bang"), :speckled)]
  expect image.any(color => color.is_clear())
  expect image.any(color => color.is_opaque())
  expect image.any(color => not color.is_clear() and not color.is_opaque())
}

test "each channel of a made-up image varies, and so does a translucent one's alpha" {
  trial = each(Trial.solid, :translucent, :speckled)
  shown = Images.for_names(two_names).pixels[("hello", trial)].filter(color => not color.is_clear())
  for part in 0..if trial == :translucent { 4 } else { 3 } {
    expect Set.of(shown.map(color => color.parts()[part].text())).size > shown.size / 2
  }
}

test "each lettering has its own images, which are the same on every run" {
  trial = each(Trial.solid, :translucent, :speckled)
  images = Images.for_names(two_names)
  expect images.pixels[("hello", trial)] != images.pixels[("bang", trial)]
  expect images == Images.for_names(two_names)
}

test "an image is laid out row by row, and repeats every 4 pixels" {
  images = Images.for_names(two_names)
  for at, color in images.pixels[("hello", :solid)] {
    for (left, top) in [(0, 0), (4, 0), (0, 4), (796, 89996)] {
      point = Point { x: left + at % 4, y: top + at / 4 }
      expect images.inks(two_names, :solid, point)["hello"] == color
    }
  }
}

test "a difference is found if just one pixel of one image brings it out" {
  (trial, at) = (each(Trial.solid, :translucent, :speckled), each(0..16))
  made_up = Images.for_names(two_names).pixels
  var pixels = copy made_up
  for kind in Trial.all { pixels[("bang", kind)] = made_up[("hello", kind)] }
  pixels[("bang", trial)][at] = Color.of_bytes(1, 2, 3, if trial == :solid { 255 } else { 4 })

  // The area doesn't start at a corner of the image.
  area = Area { left: 5, top: 10, right: 50, bottom: 50 }
  hello = Art.lettering(Lettering { name: "hello", area })
  bang = Art.lettering(Lettering { name: "bang", area })
  expect difference_in(hello, bang, area, Images { pixels }) is some(:pixel(point, found_in, _, _))
    and found_in == trial
    and (point.x % 4, point.y % 4) == (at % 4, at / 4)
}
