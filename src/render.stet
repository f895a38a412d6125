// Cuts a page into slices, and works out their pixels in one language.
import ./area { Area, Point }
import ./art { Art, Inks, Probe, only_named_inks_count }
import ./color { Channel, Color }
import ./image { Image, Pixel }
import ./regions
import ./simplify
import ./translation { Translation }

pub const max_width = 10_000
pub const max_slices = 999

pub type SliceHeight = Int where 1 <= it <= 10_000

pub type TooLarge = too_wide | too_many_slices

// The slices go down the page with no gap or overlap, and only the last may be less tall.
pub spec fn are_slices(areas: [Area], page: Area, height: Int) -> Bool {
  areas.first()?.top == page.top
    and areas.last()?.bottom == page.bottom
    and every at, area in areas {
      area.left == page.left
        and area.right == page.right
        and area.bottom - area.top <= height
        and if areas.get(at + 1) is some(next) {
          next.top == area.bottom == area.top + height
        } else {
          true
        }
    }
}

pub fn slices(page: Area, height: SliceHeight) -> List<Area> {
  claim fails == (page.right - page.left > 10_000 or page.bottom - page.top > 999 * height)
  claim if succeeds { are_slices(result, page, height) and result.size <= 999 }

  if page.width() > max_width { fail TooLarge.too_wide }
  if page.height() > max_slices * height { fail TooLarge.too_many_slices }
  List.filled_by(page.height().ceil_div(height), at => {
    top = page.top + at * height
    Area { ..page, top, bottom: min(top + height, page.bottom) }
  })
}

// The pixel is the picture's at this point and in this language, rounded once.
spec fn is_exact(pixel: Pixel, picture: Art, point: Point, translation: Translation) -> Bool {
  every probe: Probe {
    if probe.point == point and translation.is_used(probe) {
      color.is_rounding_of(pixel, probe.channel, picture.shade(probe))
    }
  }
}

pub spec fn is_image_of(
  pixels: Image,
  picture: Art,
  slice: Area,
  translation: Translation,
) -> Bool {
  pixels.width == slice.right - slice.left
    and pixels.rows.size == slice.bottom - slice.top
    and every point: Point {
      if slice.has(point) {
        is_exact(
          pixels.rows[point.y - slice.top][point.x - slice.left],
          picture,
          point,
          translation,
        )
      }
    }
}

pub fn image_of(picture: Art, slice: Area, translation: Translation) -> Image {
  claim is_image_of(result, picture, slice, translation)

  var canvas = Canvas {
    area: slice,
    rows: List.filled(slice.height(), List.filled(slice.width(), image.clear)),
  }

  canvas.paint(picture, slice, translation)
  Image.new(slice.width(), take canvas.rows)
}

type Canvas { area: Area, rows: List<List<Pixel>> }
  claim @rows.size == @area.bottom - @area.top
  claim every row in @rows { row.size == @area.right - @area.left }

spec fn Canvas.pixel(self, point: Point) -> Pixel {
  if @area.has(point) { @rows[point.y - @area.top][point.x - @area.left] } else { image.clear }
}

fn Canvas.paint(edit self, picture: Art, region: Area, translation: Translation) {
  claim @area == old @area
  claim every point: Point {
    if region.has(point) {
      is_exact(@pixel(point), picture, point, translation)
    } else {
      @pixel(point) == (old self).pixel(point)
    }
  }

  part = simplify.trimmed_and_blended(picture, region) else Art.group([])
  if not regions.is_even(part, region) {
    (near, far) = regions.halves(part, region)
    @paint(part, near, translation)
    @paint(part, far, translation)
    return
  }

  names = part.lettering_names().keys()
  var row = List<Pixel>()
  for y in region.top..region.bottom {
    invariant @area == old @area
    invariant y == region.top or row.size == region.right - region.left
    invariant not names.is_empty()
      or every pixel in row { results_from(pixel, part, region, names, []) }
    invariant every point: Point {
      if region.has(point) and point.y < y {
        is_exact(@pixel(point), part, point, translation)
      } else {
        @pixel(point) == (old self).pixel(point)
      }
    }

    // With no lettering, each row is like the first.
    if y == region.top or not names.is_empty() {
      row = even_row(part, region, names, names.map(name => translation.row(name, region, y)))
    }

    @put(Point { x: region.left, y }, row)
  }
}

// Puts the pixels in a row, from `start` to the right.
fn Canvas.put(edit self, start: Point, pixels: [Pixel]) {
  claim @area == old @area
  claim every point: Point {
    @pixel(point)
      == if point.y == start.y and 0 <= point.x - start.x < pixels.size {
        pixels[point.x - start.x]
      } else {
        (old self).pixel(point)
      }
  }

  left = start.x - @area.left
  @rows[start.y - @area.top][left..left + pixels.size].copy_from(pixels)
}

// The pixel is exact anywhere in the region where these letterings have these inks.
spec fn results_from(pixel: Pixel, part: Art, region: Area, names: [Text], inks: [Pixel]) -> Bool {
  inks.size == names.size and every probe: Probe {
    if region.has(probe.point)
        and every at, name in names { probe.ink(name) == color.shade_of(inks[at], probe.channel) } {
      color.is_rounding_of(pixel, probe.channel, part.shade(probe))
    }
  }
}

// `ink_rows` has a row of each name's lettering. The art is even, so a pixel is the same as the one
// before it unless the lettering changes.
fn even_row(part: Art, region: Area, names: [Text], ink_rows: [List<Pixel>]) -> List<Pixel> {
  proved require regions.is_uniform(part, region) and part.has_names_among(names)
  proved require ink_rows.size == names.size
    and every inks in ink_rows { inks.size == region.right - region.left }
  claim result.size == region.right - region.left
  claim every across, pixel in result {
    results_from(pixel, part, region, names, ink_rows.map(inks => inks[across]))
  }

  var row = List<Pixel>()
  for across in 0..region.width() {
    if across > 0 and ink_rows.all(inks => inks[across] == inks[across - 1]) {
      row.push(row[across - 1])
    } else {
      row.push(even_pixel(part, region, names, ink_rows.map(inks => inks[across])))
    }
  }

  row
}

fn even_pixel(part: Art, region: Area, names: [Text], pixels: [Pixel]) -> Pixel {
  proved require regions.is_uniform(part, region) and part.has_names_among(names)
  proved require pixels.size == names.size
  claim results_from(result, part, region, names, pixels)

  var inks: Inks = Map()
  for at, name in names {
    invariant every done in names[..at] {
      inks.get(done) is some(ink) and any earlier in 0..at {
        names[earlier] == done and every channel: Channel {
          ink.shade(channel) == color.shade_of(pixels[earlier], channel)
        }
      }
    }

    inks[name] = Color.of_pixel(pixels[at])
  }

  proof only_named_inks_count(part, names, inks)
  part.color_at(region.corner(), inks).rounded()
}
