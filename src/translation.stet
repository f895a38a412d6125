// One language's images, each in its place on the page.
import unicode
import ./area { Area, Point }
import ./art { Art, Lettering, Probe }
import ./color
import ./image { Image, Pixel }
import ./png
import ./shade { Shade }

// What a language's folder has under one name.
pub type Entry =
  | missing
  | unreachable  // The name can't be looked up, as when it's too long for the disk.
  | unreadable
  | file(List<u8>)

pub type Problem = bad_name | unreadable | missing | too_large(width: Int, height: Int)

// This lists each lettering that has a problem, in order of name.
pub type Incomplete { pub problems: List<(Lettering, Problem)> }

pub type Translation { images: Map<Text, Centered> }

// An image in the middle of its lettering's area.
type Centered { image: Image, area: Area }
  claim @image.width <= @area.right - @area.left and @image.height() <= @area.bottom - @area.top

// Each of the picture's letterings has an image in its declared area, even if it never shows.
pub spec fn Translation.is_complete_for(self, picture: Art) -> Bool {
  every lettering: Lettering {
    if picture.uses_of(lettering) > 0 { @images.get(lettering.name)?.area == lettering.area }
  }
}

// The probe's lettering is this language's.
pub spec fn Translation.is_used(self, probe: Probe) -> Bool {
  every name: Text { probe.ink(name) == @shade(name, probe) }
}

pub spec fn Translation.shade(self, name: Text, probe: Probe) -> Shade {
  centered = @images.get(name) else return Shade.clear()
  color.shade_of(centered.pixel(probe.point), probe.channel)
}

// The gap to the left of an image or above it. The other gap is the same, or one pixel more.
spec fn margin(room: Int, size: Int) -> Int {
  claim if size <= room { 0 <= result <= room - size - result <= result + 1 }

  (room - size) / 2
}

spec fn Centered.pixel(self, point: Point) -> Pixel {
  x = point.x - @area.left - margin(@area.right - @area.left, @image.width)
  y = point.y - @area.top - margin(@area.bottom - @area.top, @image.rows.size)
  row = @image.rows.get(y) else return image.clear
  row.get(x) else image.clear
}

// `look_up` is given a file's name. Fails if any lettering has a problem.
pub fn load(picture: Art, look_up: fn(Str) -> Entry) -> Translation {
  claim if succeeds { result.is_complete_for(picture) }

  var images = Map<Text, Centered>(), problems = List<(Lettering, Problem)>()
  letterings = picture.letterings_by_name()
  for at, lettering in letterings {
    invariant not problems.is_empty()
      or every done in letterings[..at] { images.get(done.name)?.area == done.area }

    if images.has(lettering.name) { panic("a lettering's name has one area") }
    images[lettering.name] = image_for(lettering, look_up) catch problem {
      problems.push((lettering, problem))
      continue
    }
  }

  if not problems.is_empty() { fail Incomplete { problems } }
  Translation { images }
}

fn image_for(lettering: Lettering, look_up: fn(Str) -> Entry) -> Centered {
  if lettering.name.has('/') { fail Problem.bad_name }
  found = match entry_for("{lettering.name}.png", look_up) {
    :missing => fail Problem.missing
    :unreachable | :unreadable => fail Problem.unreadable
    :file(bytes) => png.read(bytes) else fail Problem.unreadable
  }

  if found.width > lettering.area.width() or found.height > lettering.area.height() {
    fail Problem.too_large(found.width, found.height)
  }

  Centered { image: found.decode(), area: lettering.area }
}

// Takes the first file that's there, even if it's damaged. If there's none, the answer is the one
// for the name as it's spelled.
fn entry_for(name: Str, look_up: fn(Str) -> Entry) -> Entry {
  exact = look_up(name)
  if exact is :unreadable | :file(_) { return exact }
  for form in [unicode.nfc(name), unicode.nfd(name)] {
    entry = look_up(form)
    if entry is :unreadable | :file(_) { return entry }
  }

  exact
}

pub fn Problem.message(self, lettering: Lettering) -> Text {
  area = lettering.area
  complaint = match self {
    :bad_name => "can't be a file's name"
    :unreadable => "can't be read as an 8-bit RGBA PNG"
    :missing => "has no image"
    :too_large(width, height) =>
      "is {width}x{height}, but its area is {area.width()}x{area.height()}"
  }

  "lettering \"{lettering.name}\" {complaint}"
}

// Returns the lettering's pixels in one row of the region.
pub fn Translation.row(self, name: Text, region: Area, y: Int) -> List<Pixel> {
  claim result.size == region.right - region.left
  claim every probe: Probe {
    if probe.point.y == y and region.left <= probe.point.x < region.right {
      color.shade_of(result[probe.point.x - region.left], probe.channel) == @shade(name, probe)
    }
  }

  centered = @images.get(name) else panic("each lettering has an image")
  List.filled_by(region.width(), across => centered.pixel_at(Point { x: region.left + across, y }))
}

// It's clear all around the image.
fn Centered.pixel_at(self, point: Point) -> Pixel {
  claim result == @pixel(point)

  if not @area.has(point) { return image.clear }
  x = point.x - @area.left - (@area.width() - @image.width) / 2
  y = point.y - @area.top - (@area.height() - @image.height()) / 2
  if 0 <= x < @image.width and 0 <= y < @image.height() { @image.rows[y][x] } else { image.clear }
}
