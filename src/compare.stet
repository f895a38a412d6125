// Paints two versions of an episode with small made-up images as their lettering, and compares the
// pixels exactly. Each image repeats across its area, so a few pixels of each even region stand for
// all of it, and no pixel of the page is left out.
//
// A real image is centered in its area, and moves with edges that never show, so the letterings'
// areas are compared too.
part proofs/compare

import random
import ./area { Area, Point }
import ./art { Art, Episode, Inks, Lettering, Probe, only_named_inks_count }
import ./color { Channel, Color }
import ./matching
import ./regions
import ./shade { Shade }
import ./simplify

pub const image_size = 4

// Each lettering gets its own image of each kind.
pub type Trial = blank | solid | translucent | speckled

spec fn Trial.allows(self, shade: Shade) -> Bool {
  match self {
    :blank => shade == Shade.clear()
    :solid => shade.is_opaque()
    :translucent => shade != Shade.clear() and not shade.is_opaque()
    :speckled => true
  }
}

spec fn Trial.suits(self, color: Color) -> Bool {
  every channel: Channel { @allows(color.shade(channel)) }
}

pub type Difference =
  | page_size
  | pixel(point: Point, trial: Trial, first: Color, second: Color)
  | moved(first: Lettering, second: Lettering)

// Returns none if the versions have the same pixels in every trial, and no lettering has moved.
pub fn difference(first: Episode, second: Episode) -> Difference? {
  claim (result == :page_size) == (first.page != second.page)

  // "Identical" means that no pixel of the page differs in any trial. One that does comes before
  // any move.
  claim if result is none or result is some(:moved(_, _)) {
    Images.for_episodes(first, second).show_the_same(first.picture(), second.picture(), first.page)
  }

  // It also means that each lettering which both have is in the same area, even if it never shows.
  claim if result is none {
    every one: Lettering {
      every other: Lettering { not has_moved(first, second, one, other) }
    }
  }

  // A pixel that's reported is on the page, and does have those two different colors.
  claim if result is some(found) and found is :pixel(_, _, _, _) {
    Images.for_episodes(first, second)
      .bear_out(found, first.picture(), second.picture(), first.page)
  }

  // A move that's reported is a real one, and the first by name.
  claim if result is some(:moved(one, other)) { is_first_move(first, second, one, other) }

  if first.page != second.page { return :page_size }
  images = Images.for_episodes(first, second)
  difference_in(first.picture(), second.picture(), first.page, images)
    else first_move(first, second)
}

// The first version uses one lettering, and the second uses the other: its name in another area.
spec fn has_moved(first: Episode, second: Episode, one: Lettering, other: Lettering) -> Bool {
  first.picture().uses_of(one) > 0
    and second.picture().uses_of(other) > 0
    and one.name == other.name
    and one.area != other.area
}

spec fn is_first_move(first: Episode, second: Episode, one: Lettering, other: Lettering) -> Bool {
  has_moved(first, second, one, other) and every from: Lettering {
    every to: Lettering {
      if has_moved(first, second, from, to) { one.name <= from.name }
    }
  }
}

fn first_move(first: Episode, second: Episode) -> Difference? {
  claim if result is some(found) {
    found is :moved(one, other) and is_first_move(first, second, one, other)
  } else {
    every one: Lettering {
      every other: Lettering { not has_moved(first, second, one, other) }
    }
  }

  namesakes = second.picture().letterings_by_name().group_by(other => other.name)
  letterings = first.picture().letterings_by_name()
  for at, one in letterings {
    invariant every done in letterings[..at] {
      every other: Lettering { not has_moved(first, second, done, other) }
    }

    others = namesakes.get(one.name) else continue
    if others.first_where(other => other.area != one.area) is some(other) {
      return :moved(one, other)
    }
  }

  none
}

spec fn Images.show_the_same(self, first: Art, second: Art, region: Area) -> Bool {
  every trial: Trial {
    every probe: Probe {
      if region.has(probe.point) and @are_used(probe, trial) {
        first.shade(probe) == second.shade(probe)
      }
    }
  }
}

spec fn Images.bear_out(self, found: Difference, first: Art, second: Art, region: Area) -> Bool {
  :pixel(point, trial, one, other) = found else return false
  region.has(point) and not one.equals(other) and every probe: Probe {
    if probe.point == point and @are_used(probe, trial) {
      first.shade(probe) == one.shade(probe.channel)
        and second.shade(probe) == other.shade(probe.channel)
    }
  }
}

fn difference_in(first: Art, second: Art, region: Area, images: Images) -> Difference? {
  claim if result is some(found) {
    images.bear_out(found, first, second, region)
  } else {
    images.show_the_same(first, second, region)
  }

  first_part = simplify.trimmed_and_blended(first, region) else Art.group([])
  second_part = simplify.trimmed_and_blended(second, region) else Art.group([])
  (near, far) = if not regions.is_even(first_part, region) {
    regions.halves(first_part, region)
  } else if not regions.is_even(second_part, region) {
    regions.halves(second_part, region)
  } else if matching.arts_match(first_part, second_part) {
    // The same steps give the same pixels with any images, and painting them may be slow.
    return none
  } else {
    return difference_in_even(first_part, second_part, region, images)
  }

  difference_in(first_part, second_part, near, images)
    else difference_in(first_part, second_part, far, images)
}

fn difference_in_even(first: Art, second: Art, region: Area, images: Images) -> Difference? {
  proved require regions.is_uniform(first, region) and regions.is_uniform(second, region)
  claim if result is some(found) {
    images.bear_out(found, first, second, region)
  } else {
    images.show_the_same(first, second, region)
  }

  names = first.lettering_names().union(second.lettering_names())
  for done, trial in Trial.all {
    invariant every earlier in Trial.all[..done] {
      every point: Point {
        if region.has(point) { images.agree_at(first, second, names, earlier, point) }
      }
    }

    if names.is_empty() and trial != :blank { continue }
    span = if trial == :blank { 1 } else { image_size }
    for down in 0..min(span, region.bottom - region.top) {
      invariant every point: Point {
        if region.has(point) and point.y < region.top + down and point.x < region.left + span {
          images.agree_at(first, second, names, trial, point)
        }
      }

      for across in 0..min(span, region.right - region.left) {
        invariant every point: Point {
          if region.has(point) and point.y == region.top + down and point.x < region.left + across {
            images.agree_at(first, second, names, trial, point)
          }
        }

        point = Point { x: region.left + across, y: region.top + down }
        inks = images.inks(names, trial, point)
        (one, other) = (first.color_at(point, inks), second.color_at(point, inks))
        proof only_named_inks_count(first, names.keys(), inks)
        proof only_named_inks_count(second, names.keys(), inks)
        if not one.is_same_as(other) { return :pixel(point, trial, one, other) }
      }
    }

    prove every point: Point {
      if region.has(point) { images.agree_at(first, second, names, trial, point) }
    } by {
      corner_stands_for_all(images, first, second, names, trial, region, point)
    }
  }

  none
}

// The pixels of each image, row by row, by the lettering's name and the trial.
type Images { pixels: Map<(Text, Trial), List<Color>> }
  claim every key, image in @pixels {
    image.size == image_size * image_size and every color in image { key.1.suits(color) }
  }

// What the lettering's image has at the probe's pixel, when it's repeated across the page.
spec fn Images.shade(self, name: Text, trial: Trial, probe: Probe) -> Shade {
  image = @pixels.get((name, trial)) else return Shade.clear()
  (row, column) = (probe.point.y.floor_mod(image_size), probe.point.x.floor_mod(image_size))
  image[row * image_size + column].shade(probe.channel)
}

// The probe's lettering is that of this trial.
spec fn Images.are_used(self, probe: Probe, trial: Trial) -> Bool {
  every name: Text { probe.ink(name) == @shade(name, trial, probe) }
}

fn Images.for_episodes(first: Episode, second: Episode) -> Images {
  claim every lettering: Lettering {
    if first.picture().uses_of(lettering) + second.picture().uses_of(lettering) > 0 {
      every trial: Trial { result.pixels.has((lettering.name, trial)) }
    }
  }

  Images.for_names(first.picture().lettering_names().union(second.picture().lettering_names()))
}

// The seed is fixed, so that a run can be repeated.
fn Images.for_names(names: Set<Text>) -> Images {
  claim every name in names {
    every trial: Trial { result.pixels.has((name, trial)) }
  }

  var rng = random.new(1), pixels = Map<(Text, Trial), List<Color>>()
  for name in names {
    for trial in Trial.all { pixels[(name, trial)] = made_up_image(trial, edit rng) }
  }

  Images { pixels }
}

fn made_up_image(trial: Trial, edit rng: random.Rng) -> List<Color> {
  claim result.size == image_size * image_size and every color in result { trial.suits(color) }

  var image = List<Color>()
  for _ in 0..image_size * image_size { image.push(made_up_color(trial, edit rng)) }
  image
}

fn made_up_color(trial: Trial, edit rng: random.Rng) -> Color {
  claim trial.suits(result)

  alpha = match trial {
    :blank => return Color.clear()
    :solid => 255
    :translucent => 1 + rng.below(254)
    :speckled => [0, 255, rng.below(256)][rng.below(3)]
  }

  Color.of_bytes(u8(rng.below(256)), u8(rng.below(256)), u8(rng.below(256)), u8(alpha))
}

fn Images.inks(self, names: Set<Text>, trial: Trial, point: Point) -> Inks {
  claim every channel: Channel {
    @are_used_for(names, Probe { point, channel, inks: result }, trial)
  }

  at = point.y.floor_mod(image_size) * image_size + point.x.floor_mod(image_size)
  var inks: Inks = Map()
  for name in names {
    invariant every done in names {
      _rest.has(done) or (@pixels.get((done, trial)) is some(image) and inks.get(done) == image[at])
    }

    inks[name] = @pixels[(name, trial)][at]
  }

  inks
}
