import ./model
import ./parse
import ./write

// The steps on one line, with each plate shown as the names of the patches in it.
fn outline(layers: [Layer]) -> Text {
  layers
    .map(layer => outline_of(layer.art) + if layer.blend == :multiply { "*" } else { "" })
    .join(" ")
}

fn outline_of(art: Art) -> Text {
  match art {
    :plate(plate) => "[{plate.sources.join(" ")}]"
    :lettering(lettering) => lettering.name
    :group(layers) => "({outline(layers)})"
    :faded(inner, opacity) => "{outline_of(inner)}@{opacity.text()}"
    :masked(inner, mask) => "{outline_of(inner)}&{outline_of(mask)}"
  }
}

fn steps(layers: Str) -> Text {
  outline(flatten(parse.episode("page 100 100 {layers}")).layers)
}

test "a fixed group becomes one plate, with its opacity and its mask" {
  expect steps("""
    group opacity 1/2 mask \{ patch 0 0 5 5 #00000080 } \{
      patch "a" 0 0 9 9 #ff0000
      patch "b" 0 0 9 9 #808080 multiply
    }
    """)
    == "[a b]"
}

test "art that lettering masks isn't merged with it" {
  expect steps(`patch "fire" 0 0 9 9 #ff0000 mask { lettering "BANG" 0 0 9 9 }`) == "[fire]&BANG"
}

test "art that never shows is dropped, but lettering never is" {
  expect steps(`patch "bleed" 100 0 9 9 #ff0000 lettering "OFF" 100 0 9 9 opacity 0`) == "OFF@0"
}

test "the written steps have the model's pixels, and all of the lettering" (seed: u32) {
  for round in 0..10 {
    scene = model.scene(u64(Int(seed) * 10 + round))
    original = parse.episode(scene.source())
    flat = parse.episode(write.episode(flatten(original)))
    model.expect_same_picture(scene, flat)
    expect Art.group(flat.layers).letterings().sorted_by(lettering => lettering.name[..])
      == Art.group(original.layers).letterings().sorted_by(lettering => lettering.name[..])
  }
}
