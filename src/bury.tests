import random
import ./model
import ./parse
import ./plates

// Bakes each fixed layer by itself, so that nothing is merged.
fn steps_of(source: Str) -> (List<Layer>, Area) {
  episode = parse.episode(source)
  steps = episode.layers.map(layer => {
    if not layer.art.is_fixed() { return layer }
    Layer { art: :plate(plates.bake(layer.art, episode.page)), blend: layer.blend }
  })

  (steps, episode.page)
}

// The names of the patches that are still drawn by a plain draw.
fn drawn(layers: Str) -> Text {
  (steps, page) = steps_of("page 9 9 {layers}")
  without_buried(steps, page)
    .flat_map(step => if step.art is :plate(plate) { plate.sources } else { List<Text>() })
    .join(" ")
}

const old_arm = `patch "old" 2 2 4 4 #ff0000`
const new_arm = `patch "new" 2 2 4 4 #0000ff`

test "a step is buried by an opaque draw that comes later, whatever its own blend" {
  expect drawn("{old_arm} {each("", "multiply", "opacity 1/2")} {new_arm}") == "new"
  expect drawn(`patch "dot" 3 3 1 1 #ff0000 ` + old_arm + " " + new_arm) == "new"
  expect drawn(new_arm + ` patch "dot" 3 3 1 1 #ff0000`) == "new dot"
  expect drawn("") == ""
}

test "nothing is buried by art that lets any of it through" {
  expect drawn("{old_arm} {new_arm} {each("multiply", "opacity 999999/1000000")}") == "old new"
  expect drawn("{old_arm} {new_arm} mask \{ lettering \"A\" 0 0 9 9 }") == "old"
  expect drawn("{old_arm} lettering \"A\" 0 0 9 9") == "old"
}

test "several draws may share the job, but not if they miss one pixel" {
  frame = """
    patch "top" 2 2 3 1 #000000 patch "right" 5 2 1 3 #000000
    patch "bottom" 3 5 3 1 #000000 patch "left" 2 3 1 3 #000000
    """
  middle = `patch "a" 3 3 2 1 #000000 patch "b" 3 4 1 1 #000000`
  expect drawn("{old_arm} {frame} {middle}") == "old top right bottom left a b"
  expect drawn("{old_arm} {frame} {middle} patch 4 4 1 1 #000000") == "top right bottom left a b"
}

test "only what a step could paint on the page has to be covered" {
  expect drawn(`patch "old" -5 -5 7 7 #ff0000 patch "new" 0 0 2 2 #0000ff`) == "new"
  ends = "patch 0 0 1 1 #ff0000 patch 8 8 1 1 #ff0000"
  expect drawn("group \"old\" \{ {ends} patch 4 4 1 1 #ff000000 } group \"new\" \{ {ends} }")
    == "new"
}

test "a step with lettering stays, even if it's buried" {
  step = each(
    `lettering "A" 2 2 4 4`,
    `patch 2 2 4 4 #ff0000 mask { lettering "A" 2 2 4 4 }`,
    `group opacity 1/2 { patch 2 2 4 4 #ff0000 lettering "A" 2 2 4 4 }`,
  )
  (steps, page) = steps_of("page 9 9 {step} {new_arm}")
  expect without_buried(steps, page) == steps
}

test "art that its own mask cuts off needn't be covered" {
  (lid, page) = steps_of("page 9 9 {new_arm}")
  for (width, count) in [(4, 1), (5, 2)] {
    masked = parse.episode("page 9 9 patch 0 0 9 9 #ff0000 mask \{ patch 2 2 {width} 4 #000000 }")
    expect without_buried(masked.layers + lid, page).size == count
  }
}

// Many plates on a small page, so that some are buried and others only just aren't.
fn crowded_source(seed: u64) -> Text {
  var rng = random.new(seed), text = "page 7 7\n"
  for id in 0..rng.below(24) {
    text += "group \"{id}\" {["", "", "", "multiply"][rng.below(4)]} \{\n"
    for _ in 0..rng.below(4) {
      area = "{rng.below(7) - 1} {rng.below(7) - 1} {1 + rng.below(6)} {1 + rng.below(6)}"
      text += "patch {area} #0000{rng.below(256).hex(2)}{["", "", "", "fe", "00"][rng.below(5)]}\n"
    }

    if rng.below(8) == 0 {
      text += "lettering \"{id}\" {rng.below(7)} {rng.below(7)} 2 2\n"
    }

    text += "}\n"
  }

  text
}

fn expect_like_model(steps: List<Layer>, page: Area) {
  var expected = List<Layer>()
  for at, step in steps {
    if not model.is_buried(steps, at, page) { expected.push(step) }
  }

  expect without_buried(steps, page) == expected
}

test "the steps that are left are the model's, in order" (seed: u32) {
  for scene_seed in model.ten_seeds(seed) {
    (steps, page) = steps_of(crowded_source(scene_seed))
    expect_like_model(steps, page)
  }
}

test "fixed art that's left as a group is buried like a draw" (seed: u32) {
  for scene_seed in model.ten_seeds(seed) {
    source = crowded_source(scene_seed)
    (draws, page) = steps_of(source)
    groups = parse.episode(source).layers
    steps = List.filled_by(draws.size, at => if at % 2 == 0 { groups[at] } else { draws[at] })
    expect_like_model(steps, page)
  }
}

test "the crowded scenes often have a buried step that isn't empty" {
  scenes = List.filled_by(100, seed => steps_of(crowded_source(u64(seed))))
  with_buried = scenes.count(((steps, page)) => {
    any at, step in steps {
      step.art is :plate(plate) and not plate.tiles.is_empty() and model.is_buried(steps, at, page)
    }
  })

  expect with_buried >= 30
}
