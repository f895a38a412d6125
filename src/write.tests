import ./flatten
import ./model
import ./parse

test "a color is written in hex only if that's exact" {
  gray = Color.of_bytes(85, 85, 85, 255)
  expect color(gray) == "#555555"
  expect color(Color.of_bytes(1, 2, 3, 4)) == "#01020304"
  expect color(Color.clear()) == "#00000000"
  expect color(gray.over(Color.of_bytes(85, 0, 255, 255), :multiply)) == "rgba(1/9 0 1/3 1)"
}

test "a group's name and the episode's comments aren't written" {
  source = "page 9 9 // a note\ngroup \"title\" opacity 50% \{ lettering \"a\" 0 0 1 1 }"
  expect episode(parse.episode(source))
    == "page 9 9\n\ngroup opacity 1/2 \{\n  lettering \"a\" 0 0 1 1\n}\n"
}

test "a plate that masks several letterings is written once" {
  source = """
    page 9 9

    // from grain
    plate "plate-1" \{
      tile 0 0 9 9 #00000080
    }

    lettering "a" 0 0 1 1 mask \{
      draw "plate-1"
    }
    lettering "b" 5 5 1 1 mask \{
      draw "plate-1"
    }

    """
  expect episode(parse.episode(source.replace("plate-1", "grain"))) == source
}

test "what's written reads back with the same pixels and lettering" (seed: u64) {
  scene = model.scene(seed)
  read_back = parse.episode(episode(parse.episode(scene.source())))
  model.expect_same_picture(scene, read_back)
  model.expect_same_lettering(scene, read_back)
}

test "no plate is written twice, whether or not the episode was flattened" (seed: u64) {
  original = parse.episode(each(model.scene(seed), model.panel_scene(seed)).source())
  for text in [episode(original), episode(flatten.flatten(original))] {
    // Blank lines part the page, each plate and the steps. A plate's own name is left out here.
    parts = text.split_text("\n\n").map(part => {
      part.lines().filter(line => not line.starts_with("plate ")).join("\n")
    })

    plates = parts[1..parts.size - 1]
    expect Set.of(plates).size == plates.size
  }
}
