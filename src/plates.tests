import ./model
import ./parse
import ./write

fn baked(layers: Str) -> List<Text> {
  episode = parse.episode("page 9 9 {layers}")
  bake(episode.picture(), episode.page).tiles.map(tile => {
    Area { left, top, right, bottom } = tile.area
    "{left},{top} to {right},{bottom} {write.color(tile.color.value)}"
  })
}

test "a plate is cropped, exact, and has no hidden, clear or needlessly split tiles" {
  expect baked("patch -5 -5 7 99 #ff0000") == ["0,0 to 2,9 #ff0000"]
  expect baked("patch 1 1 2 2 #ff0000 patch 0 0 9 9 #0000ff") == ["0,0 to 9,9 #0000ff"]
  expect baked("patch 1 1 2 2 #ff0000 opacity 0").is_empty()
  expect baked("patch 0 0 5 3 #ff0000 patch 3 0 6 3 #ff0000 patch 0 3 9 1 #ff0000")
    == ["0,0 to 9,4 #ff0000"]
  expect baked("patch 0 0 2 1 #555555 patch 1 0 2 1 #555555 multiply")
    == ["0,0 to 1,1 #555555", "1,0 to 2,1 rgba(1/9 1/9 1/9 1)", "2,0 to 3,1 #555555"]
}

test "a plate's tiles never overlap" (seed: u64) {
  episode = parse.episode(model.scene(seed).source())
  tiles = bake(:group(episode.layers.filter(layer => layer.art.is_fixed())), episode.page).tiles
  for at, tile in tiles {
    expect not tiles[..at].any(other => other.area.overlaps(tile.area))
  }
}
