import ./model
import ./parse

fn compared(first: Str, second: Str) -> Difference? {
  difference(parse.episode("page 800 90000 {first}"), parse.episode("page 800 90000 {second}"))
}

test "one pixel of a tall page is enough, however slight the difference" {
  paper = "patch 0 0 800 90000 #ffffff"
  expect compared(paper, "{paper} patch 799 77777 1 1 #000000 opacity 1/99999999999999999999999")
    is some(:pixel(Point { x: 799, y: 77777 }, :blank, _, _))
  expect compared(paper, "{paper} patch 800 77777 1 1 #000000") is none
}

test "a difference that only lettering brings out is found" {
  (hello, bang) = (`lettering "hello" 0 0 9 9`, `lettering "bang" 8 8 9 9`)
  expect compared("{hello} {bang}", "{bang} {hello}")
    is some(:pixel(Point { x: 8, y: 8 }, :solid, _, _))
  expect compared("{hello} multiply {bang} multiply", "{bang} multiply {hello} multiply") is none
  expect compared("{hello} {hello}", hello) is some(:pixel(_, :translucent, _, _))
  expect compared(hello, `lettering "bye" 0 0 9 9`) is some(:pixel(_, :solid, _, _))
}

test "pages of different sizes differ" {
  expect difference(parse.episode("page 1 2"), parse.episode("page 2 1")) == :page_size
}

test "the verdict is that of painting every pixel" (seed: u64, first: u8, second: u8) {
  original = parse.episode(model.scene(seed).source())
  var changed = copy original
  if changed.layers.is_empty() { return }
  changed.layers.swap(first % changed.layers.size, second % changed.layers.size)

  (before, after) = (Art.group(original.layers), Art.group(changed.layers))
  names = lettering_names(before, after)
  images = Images.for_names(names)
  var differs = false
  for trial in Trial.all {
    for at in 0..model.page_size * model.page_size {
      point = Point { x: at % model.page_size, y: at / model.page_size }
      inks = images.inks(names, trial, point)
      if before.color_at(point, inks).reduced() != after.color_at(point, inks).reduced() {
        differs = true
      }
    }
  }

  expect (difference(original, changed) is not none) == differs
}
