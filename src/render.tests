import ./art { Episode }
import ./flatten
import ./model { Scene }
import ./parse
import ./png

fn page(width: Int, height: Int) -> Area { Area { left: 0, top: 0, right: width, bottom: height } }

test "a page is cut from the top, and the last slice has what's left" {
  expect slices(page(800, 1400), 1280) == [page(800, 1280), Area { ..page(800, 1400), top: 1280 }]
  expect slices(page(800, 1280), 1280) == [page(800, 1280)]
  expect slices(page(1, 1), 10_000) == [page(1, 1)]
}

test "a page may be 10,000 wide and have 999 slices, and no more" {
  expect slices(page(10_000, 9_990_000), 10_000).size == 999
  expect slices(page(10_001, 1), 1) fails :too_wide
  expect slices(page(1, 1999), 2) fails :too_many_slices
  expect slices(page(1, Int.max_value()), 10_000) fails :too_many_slices
}

// Some of the model's names have a slash, which no file's may.
fn episode_of(scene: Scene) -> Episode {
  parse.episode(scene.source().replace(`lettering "// `, `lettering "-- `))
}

fn rendered(episode: Episode, scene: Scene, height: SliceHeight) -> List<List<Pixel>> {
  var files = Map<Text, translation.Entry>()
  for id, picture in scene.images() {
    files["{model.name_of(id).replace("// ", "-- ")}.png"] = :file(png.encode(picture))
  }

  picture = episode.picture()
  language = translation.load(picture, name => files[name])
  slices(episode.page, height).flat_map(slice => image_of(picture, slice, language).rows)
}

fn expect_like_model(scene: Scene, height: SliceHeight) {
  (episode, expected) = (episode_of(scene), scene.rendered())
  expect rendered(episode, scene, height) == expected
  expect rendered(flatten.flatten(episode), scene, height) == expected
}

test "layered or flattened, and however it's sliced, an episode has the model's pixels" (
  seed: u64,
  cut: u8,
) {
  height = 1 + Int(cut) % (model.page_size + 1)
  expect_like_model(model.scene(seed), height)
  expect_like_model(model.panel_scene(seed), height)
}
