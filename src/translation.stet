// One language's images, each in its place on the page.
import ./area { Area, Point }
import ./art { Art, Lettering }
import ./image { Image, Pixel }
import ./png

// What a language's folder has for a lettering.
pub type Entry = missing | unreadable | file(List<u8>)

pub type Problem = bad_name | unreadable | missing | too_large(width: Int, height: Int)

// This lists each lettering that has a problem, in order of name.
pub type Incomplete { pub problems: List<(Lettering, Problem)> }

pub type Translation { images: Map<Text, Centered> }

// An image in the middle of its lettering's area.
pub type Centered { image: Image, area: Area }
  claim @image.width <= @area.width() and @image.height() <= @area.height()

// `look_up` is given the name of each image's file, once. Fails if any lettering has a problem.
pub fn load(picture: Art, look_up: fn(Str) -> Entry) -> Translation {
  var images = Map<Text, Centered>(), problems = List<(Lettering, Problem)>()
  for lettering in by_name(picture) {
    if images.has(lettering.name) { panic("a lettering's name has one area") }
    images[lettering.name] = image_for(lettering, look_up) catch problem {
      problems.push((lettering, problem))
      continue
    }
  }

  if not problems.is_empty() { fail Incomplete { problems } }
  Translation { images }
}

// Lists each lettering once. Text is compared by its UTF-8, which is the order of its code points.
fn by_name(picture: Art) -> List<Lettering> {
  Set.of(picture.letterings()).keys().sorted_by(lettering => lettering.name[..])
}

fn image_for(lettering: Lettering, look_up: fn(Str) -> Entry) -> Centered {
  if lettering.name.has('/') { fail Problem.bad_name }
  found = match look_up("{lettering.name}.png") {
    :missing => fail Problem.missing
    :unreadable => fail Problem.unreadable
    :file(bytes) => png.read(bytes) else fail Problem.unreadable
  }

  if found.width > lettering.area.width() or found.height > lettering.area.height() {
    fail Problem.too_large(found.width, found.height)
  }

  Centered { image: found.decode(), area: lettering.area }
}

pub fn Problem.message(self, lettering: Lettering) -> Text {
  area = lettering.area
  complaint = match self {
    :bad_name => "can't be a file's name"
    :unreadable => "can't be read as an 8-bit RGBA PNG"
    :missing => "has no image"
    :too_large(width, height) =>
      "is {width}x{height}, but its area is {area.width()}x{area.height()}"
  }

  "lettering \"{lettering.name}\" {complaint}"
}

pub fn Translation.image(self, name: Text) -> read Centered {
  @images.get(name) else panic("each lettering has an image")
}

// It's clear all around the image.
pub fn Centered.pixel_at(self, point: Point) -> Pixel {
  if not @area.has(point) { return image.clear }
  x = point.x - @area.left - (@area.width() - @image.width) / 2
  y = point.y - @area.top - (@area.height() - @image.height()) / 2
  if 0 <= x < @image.width and 0 <= y < @image.height() { @image.rows[y][x] } else { image.clear }
}
