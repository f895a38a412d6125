// Cuts a page into slices, and works out their pixels in one language.
import ./area { Area, Point }
import ./art { Art, Inks }
import ./color { Color }
import ./image { Image, Pixel }
import ./regions
import ./translation { Translation }

pub const max_width = 10_000
pub const max_slices = 999

pub type SliceHeight = Int where 1 <= it <= 10_000

pub type TooLarge = too_wide | too_many_slices

// Lists the slices from the top. The last has what's left.
pub fn slices(page: Area, height: SliceHeight) -> List<Area> {
  if page.width() > max_width { fail TooLarge.too_wide }
  if page.height() > max_slices * height { fail TooLarge.too_many_slices }
  List.filled_by(page.height().ceil_div(height), at => {
    top = page.top + at * height
    Area { ..page, top, bottom: min(top + height, page.bottom) }
  })
}

pub fn image_of(picture: Art, slice: Area, translation: Translation) -> Image {
  var canvas = Canvas {
    area: slice,
    rows: List.filled(slice.height(), List.filled(slice.width(), image.clear)),
  }

  canvas.paint(picture, slice, translation)
  Image.new(slice.width(), take canvas.rows)
}

type Canvas { area: Area, rows: List<List<Pixel>> }

fn Canvas.paint(edit self, picture: Art, region: Area, translation: Translation) {
  part = regions.within(picture, region) else Art.group([])
  if not regions.is_even(part, region) {
    (near, far) = regions.halves(part, region)
    @paint(part, near, translation)
    @paint(part, far, translation)
    return
  }

  names = Set.of(part.letterings().map(lettering => lettering.name)).keys()
  if names.is_empty() {
    row = List.filled(region.width(), pixel_of(part, region.corner(), names, []))
    for y in region.top..region.bottom { @put(Point { x: region.left, y }, row) }
  } else {
    for y in region.top..region.bottom {
      @put(Point { x: region.left, y }, lettered_row(part, region, y, names, translation))
    }
  }
}

// Puts the pixels in a row, from `start` to the right.
fn Canvas.put(edit self, start: Point, pixels: [Pixel]) {
  left = start.x - @area.left
  @rows[start.y - @area.top][left..left + pixels.size].copy_from(pixels)
}

// The art is even, so a pixel is the same as the one before it unless the lettering changes.
fn lettered_row(
  part: Art,
  region: Area,
  y: Int,
  names: [Text],
  translation: Translation,
) -> List<Pixel> {
  ink_rows = names.map(name => {
    centered = translation.image(name)
    List.filled_by(region.width(), across => centered.pixel_at(Point {
      x: region.left + across,
      y,
    }))
  })

  var row = List<Pixel>()
  for across in 0..region.width() {
    if across > 0 and ink_rows.all(inks => inks[across] == inks[across - 1]) {
      row.push(row[across - 1])
    } else {
      row.push(pixel_of(part, region.corner(), names, ink_rows.map(inks => inks[across])))
    }
  }

  row
}

// `pixels` has each name's lettering at this point.
fn pixel_of(part: Art, point: Point, names: [Text], pixels: [Pixel]) -> Pixel {
  var inks: Inks = Map()
  for at, name in names { inks[name] = Color.of_pixel(pixels[at]) }
  part.color_at(point, inks).rounded()
}
