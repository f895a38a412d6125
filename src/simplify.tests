import random
import ./parse

fn picture(layers: Str) -> Art { parse.episode("page 9 9 {layers}").picture() }

const middle = Area { left: 3, top: 3, right: 6, bottom: 6 }

test "what's outside a region or hidden there is left out" {
  expect trimmed_and_blended(picture("patch 0 0 3 9 #000000"), middle) is none
  expect trimmed_and_blended(picture("patch 4 4 1 1 #ff0000 patch 0 0 9 9 #000000"), middle)
    == parse.episode("page 9 9 patch 3 3 3 3 #000000").layers[0].art
  seen = picture("patch 4 4 1 1 #ff0000 patch 3 3 3 3 #000000 multiply patch 3 3 3 3 #000000fe")
  expect trimmed_and_blended(seen, middle) == seen
}

// Fixed art of any kind that fills the middle, and can be seen through.
fn any_wash(edit rng: random.Rng) -> Text {
  patch = "patch {rng.below(4)} {rng.below(4)} 6 6 #{rng.below(1 << 24).hex(6)}80"
  [
    patch,
    "{patch} opacity 1/3",
    "{patch} mask \{ {patch} }",
    "group opacity 1/2 \{ {patch} {patch} multiply }",
  ][rng.below(4)]
}

// Every command looks at smaller and smaller regions, and would blend each layer again in each.
test "any number of washes with one blend leave one layer in a region" (seed: u64, more: u8) {
  var rng = random.new(seed), layers = `patch 4 4 1 1 #ff0000 lettering "a" 0 0 9 9`
  blend = each("cover", "multiply")
  for _ in 0..2 + more % 20 { layers += " group {blend} \{ {any_wash(edit rng)} }" }
  expect trimmed_and_blended(picture(layers), middle) is some(:group([_, _, top]))
    and top.art.layer_count() == 0
}
