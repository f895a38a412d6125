import ./model
import ./parse

fn picture(layers: Str) -> Art { :group(parse.episode("page 9 9 {layers}").layers) }

fn even_regions(art: Art, region: Area) -> List<Area> {
  part = within(art, region) else return [region]
  if is_even(part, region) { return [region] }
  (first, second) = halves(part, region)
  even_regions(part, first) + even_regions(part, second)
}

const middle = Area { left: 3, top: 3, right: 6, bottom: 6 }

test "what's outside a region or hidden there is left out" {
  expect within(picture("patch 0 0 3 9 #000000"), middle) is none
  expect within(picture("patch 4 4 1 1 #ff0000 patch 0 0 9 9 #000000"), middle)
    == picture("patch 0 0 9 9 #000000")
  seen = picture("patch 4 4 1 1 #ff0000 patch 0 0 9 9 #000000 multiply patch 0 0 9 9 #000000fe")
  expect within(seen, middle) == seen
}

test "a page is cut into regions that have each pixel once" (seed: u64) {
  episode = parse.episode(model.scene(seed).source())
  regions = even_regions(:group(episode.layers), episode.page)
  for y in 0..model.page_size {
    for x in 0..model.page_size {
      expect regions.count(region => region.has(Point { x, y })) == 1
    }
  }
}
