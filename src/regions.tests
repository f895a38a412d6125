import ./model
import ./parse
import ./simplify

fn even_regions(art: Art, region: Area) -> List<Area> {
  part = simplify.trimmed_and_blended(art, region) else return [region]
  if is_even(part, region) { return [region] }
  (first, second) = halves(part, region)
  even_regions(part, first) + even_regions(part, second)
}

test "a page is cut into regions that have each pixel once" (seed: u64) {
  episode = parse.episode(model.scene(seed).source())
  regions = even_regions(episode.picture(), episode.page)
  for y in 0..model.page_size {
    for x in 0..model.page_size {
      expect regions.count(region => region.has(Point { x, y })) == 1
    }
  }
}
