import random
import ./overlap { are_apart }
import ./parse

// Mostly small layers, with a few that are long, empty or in several pieces.
fn scattered(edit rng: random.Rng, count: Int) -> List<Layer> {
  var text = "page 99 99"
  for id in 0..count {
    corner = "{rng.below(120) - 10} {rng.below(120) - 10}"
    size = ["2 2", "2 2", "1 3", "50 1", "1 50"][rng.below(5)]
    patch = "patch {corner} {size} #000000"
    text += match rng.below(8) {
      0 => " lettering \"{id}\" {corner} {size}"
      1 => " group opacity 1/2 \{ {patch} patch {rng.below(99)} {rng.below(99)} 1 1 #000000 }"
      2 => " patch 0 0 99 99 #000000 mask \{ {patch} }"
      3 => " group \{}"
      else => " {patch}"
    }
  }

  parse.episode(text).layers
}

test "a search finds what trying each layer from the top would" (seed: u64) {
  var rng = random.new(seed), stack = Stack()
  for layer in scattered(edit rng, 400) {
    if bounds(layer.art) is some(area) {
      start = if rng.below(2) == 0 { 0 } else { rng.below(stack.layers.size + 1) }
      end = stack.layers.size - rng.below(stack.layers.size - start + 1) / 4
      expected =
        stack.layers[start..end].find_last_where(other => not are_apart(layer.art, other.art))
      expect stack.find_last(start, end, area, other => not are_apart(layer.art, other.art))
        == expected.map(at => start + at)
    }

    stack.push(layer)
  }

  expect stack.indexed > 0
}

test "among many dots, in any order, a search only tries a few" {
  var rng = random.new(1), stack = Stack(), tries = 0
  var dots = List.filled_by(5000, at => "patch {at % 50 * 4} {at / 50 * 4} 2 2 #000000")
  if each(false, true) { rng.shuffle(edit dots) }
  for dot in parse.episode("page 200 400 {dots.join(" ")}").layers {
    area = bounds(dot.art) else panic("a dot isn't empty")
    _ = stack.find_last(0, stack.layers.size, area, _ => {
      tries += 1
      false
    })

    stack.push(dot)
  }

  expect tries < 50 * dots.size and stack.blocks.size <= 8
}

test "layers may be at opposite ends of the numbers" {
  ends = ["-9223372036854775808", "9223372036854775806"].map(at => "patch {at} {at} 1 1 #000000 ")
  layers = parse.episode("page 9 9 {ends.join("").repeat(10)}").layers
  expect block_of(layers, 0).near(bounds(layers[1].art) else panic("a dot isn't empty"))
    == List.filled_by(10, at => Size(2 * at + 1))
}
