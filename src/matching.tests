import ./flatten
import ./model
import ./parse
import ./write

fn are_a_match(first: Str, second: Str) -> Bool {
  episodes_match(parse.episode("page 9 9 {first}"), parse.episode("page 9 9 {second}"))
}

test "lettering that never shows can't be lost, repeated, renamed or moved" {
  (unseen, without) = each(
    (`lettering "a" 500 0 2 2`, ""),
    (`lettering "a" 0 0 2 2 opacity 0`, ""),
    (`lettering "a" 0 0 2 2 patch 0 0 9 9 #ffffff`, "patch 0 0 9 9 #ffffff"),
    (`group mask { lettering "a" 0 0 2 2 } {}`, `group mask {} {}`),
  )
  expect are_a_match(unseen, unseen)
  for other in [
    without,
    "{unseen} {unseen}",
    unseen.replace(`"a"`, `"b"`),
    unseen.replace("2 2", "2 3"),
  ] {
    expect not are_a_match(other, unseen) and not are_a_match(unseen, other)
  }
}

test are_a_match {
  `patch "a" 0 0 1 1 #ff0000`, `plate "p" { tile 0 0 1 1 rgba(1 0 0 1) } draw "p"` => true
  `patch 0 0 1 1 #ff0000`, `group { group { patch 0 0 1 1 #ff0000 } }`             => true
  `patch 0 0 1 1 #ff0000`, `patch 0 0 1 1 #ff0001`                                 => false
  `patch 0 0 1 1 #ff0000`, `patch 0 1 1 1 #ff0000`                                 => false
  `patch 0 0 1 1 #ff0000`, `patch 0 0 1 1 #ff0000 multiply`                        => false
  `group opacity 1/2 {}`, `group opacity 1/3 {}`                                   => false
}

test "pages of different sizes don't match" {
  expect not episodes_match(parse.episode("page 1 2"), parse.episode("page 2 1"))
}

// Otherwise the check would refuse an episode that's fine.
test "what's written always matches, whether or not it was flattened" (seed: u64) {
  original = parse.episode(model.scene(seed).source())
  for episode in [flatten.flatten(original), original] {
    expect episodes_match(parse.episode(write.episode(episode)), episode)
  }
}
