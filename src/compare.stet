// Paints two versions of an episode with small made-up images as their lettering, and compares the
// pixels exactly. Each image repeats across its area, so a few pixels of each even region stand for
// all of it, and no pixel of the page is left out.
import random
import ./area { Area, Point }
import ./art { Art, Episode, Inks, Lettering }
import ./color { Channel, Color }
import ./regions
import ./shade { Shade }

pub const image_size = 4

// Each lettering gets its own image of each kind.
pub type Trial = blank | solid | translucent | speckled

spec fn Trial.allows(self, shade: Shade) -> Bool {
  match self {
    :blank => shade == Shade.clear()
    :solid => shade.is_opaque()
    :translucent => shade != Shade.clear() and not shade.is_opaque()
    :speckled => true
  }
}

spec fn Trial.suits(self, color: Color) -> Bool {
  every channel: Channel { @allows(color.shade(channel)) }
}

pub type Difference = page_size | pixel(point: Point, trial: Trial, first: Color, second: Color)

// Returns none if the versions have the same pixels in every trial.
pub fn difference(first: Episode, second: Episode) -> Difference? {
  if first.page != second.page { return :page_size }
  (first_art, second_art) = (Art.group(first.layers), Art.group(second.layers))
  images = Images.for_names(lettering_names(first_art, second_art))
  difference_in(first_art, second_art, first.page, images)
}

fn difference_in(first: Art, second: Art, region: Area, images: Images) -> Difference? {
  first_part = regions.within(first, region) else Art.group([])
  second_part = regions.within(second, region) else Art.group([])
  (near, far) = if not regions.is_even(first_part, region) {
    regions.halves(first_part, region)
  } else if not regions.is_even(second_part, region) {
    regions.halves(second_part, region)
  } else {
    return difference_in_even(first_part, second_part, region, images)
  }

  difference_in(first_part, second_part, near, images)
    else difference_in(first_part, second_part, far, images)
}

fn difference_in_even(first: Art, second: Art, region: Area, images: Images) -> Difference? {
  names = lettering_names(first, second)
  for trial in Trial.all {
    if names.is_empty() and trial != :blank { continue }
    span = if trial == :blank { 1 } else { image_size }
    for down in 0..min(span, region.bottom - region.top) {
      for across in 0..min(span, region.right - region.left) {
        point = Point { x: region.left + across, y: region.top + down }
        inks = images.inks(names, trial, point)
        (one, other) = (first.color_at(point, inks), second.color_at(point, inks))
        if not one.is_same_as(other) { return :pixel(point, trial, one, other) }
      }
    }
  }

  none
}

fn lettering_names(first: Art, second: Art) -> Set<Text> {
  claim every lettering: Lettering {
    if first.uses_of(lettering) + second.uses_of(lettering) > 0 { result.has(lettering.name) }
  }

  Set.of((first.letterings() + second.letterings()).map(lettering => lettering.name))
}

// The pixels of each image, row by row, by the lettering's name and the trial.
type Images { pixels: Map<(Text, Trial), List<Color>> }
  claim every key, image in @pixels {
    image.size == image_size * image_size and every color in image { key.1.suits(color) }
  }

// The seed is fixed, so that a run can be repeated.
fn Images.for_names(names: Set<Text>) -> Images {
  claim every name in names {
    every trial: Trial { result.pixels.has((name, trial)) }
  }

  var rng = random.new(1), pixels = Map<(Text, Trial), List<Color>>()
  for name in names {
    for trial in Trial.all { pixels[(name, trial)] = made_up_image(trial, edit rng) }
  }

  Images { pixels }
}

fn made_up_image(trial: Trial, edit rng: random.Rng) -> List<Color> {
  claim result.size == image_size * image_size and every color in result { trial.suits(color) }

  var image = List<Color>()
  for _ in 0..image_size * image_size { image.push(made_up_color(trial, edit rng)) }
  image
}

fn made_up_color(trial: Trial, edit rng: random.Rng) -> Color {
  claim trial.suits(result)

  alpha = match trial {
    :blank => return Color.clear()
    :solid => 255
    :translucent => 1 + rng.below(254)
    :speckled => [0, 255, rng.below(256)][rng.below(3)]
  }

  Color.of_bytes(u8(rng.below(256)), u8(rng.below(256)), u8(rng.below(256)), u8(alpha))
}

fn Images.inks(self, names: Set<Text>, trial: Trial, point: Point) -> Inks {
  at = point.y.floor_mod(image_size) * image_size + point.x.floor_mod(image_size)
  var inks: Inks = Map()
  for name in names { inks[name] = @pixels[(name, trial)][at] }
  inks
}
