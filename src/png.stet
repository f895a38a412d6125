// PNG files of one kind: 8-bit RGBA that isn't interlaced.
import crc
import cursor
import gzip
import streams
import ./image { Image, Pixel }

pub const signature: [u8; 8] = [0x89, 'P', 'N', 'G', '\r', '\n', 0x1a, '\n']

// What the header has after the size: 8 bits, RGBA, the one compression, the one set of filters,
// and no interlacing.
const format: [u8; 5] = [8, 6, 0, 0, 0]

// What each byte of a row is stored as a difference from. A row begins with its filter's position.
type Filter = zero | left | above | average | paeth

pub fn encode(picture: Image) -> List<u8> {
  var file = copy signature[..]
  size = concat([u32(picture.width).be_bytes(), u32(picture.height()).be_bytes()])
  add_chunk(edit file, "IHDR", concat([size, format]))
  add_chunk(edit file, "IDAT", compressed_rows(picture))
  add_chunk(edit file, "IEND", [])
  file
}

// Art is made of rectangles, so most rows differ little from the one above.
fn compressed_rows(picture: Image) -> List<u8> {
  var stream = List<u8>(), compressor = gzip.Compressor.new(:zlib)
  var above = List.filled(4 * picture.width, u8(0))
  for row in picture.rows {
    bytes = image.bytes_of(row)
    compressor.write([u8(Int(Filter.above))], edit stream)
    compressor.write(List.filled_by(bytes.size, at => bytes[at] -% above[at]), edit stream)
    above = bytes
  }

  compressor.finish(edit stream)
  stream
}

fn add_chunk(edit file: List<u8>, kind: Str, body: [u8]) {
  file.put_be32(u32(body.size))
  file.extend(kind)
  file.extend(body)
  file.put_be32(chunk_checksum(kind, body))
}

fn chunk_checksum(kind: [u8], body: [u8]) -> u32 { crc.crc32(crc.crc32(0, kind), body) }

// A file that's been checked from end to end. Its pixels are still compressed, so one that's too
// large to use takes little memory.
pub type Png { pub readonly width: Side, pub readonly height: Side, stream: List<u8> }

type Side = Int where 1 <= it < 1 << 31

type Unreadable {}

// Returns none if the file is damaged, or is of any other kind.
pub fn read(file: [u8]) -> Png? {
  png = from_chunks(file) catch _ { return none }
  png.check_rows() catch _ { return none }
  png
}

fn from_chunks(file: [u8]) -> Png {
  var input = cursor.new(file)
  if input.bytes(signature.size) != signature { fail Unreadable {} }
  (first_kind, header) = next_chunk(edit input)
  var fields = cursor.new(header)
  width = Side.of(fields.be32()) else fail Unreadable {}
  height = Side.of(fields.be32()) else fail Unreadable {}
  if first_kind != "IHDR".bytes or fields.rest != format { fail Unreadable {} }

  var stream = List<u8>(), has_stream_ended = false
  loop {
    (kind, body) = next_chunk(edit input)
    if kind == "IEND".bytes { return Png { width, height, stream } }
    if kind == "IDAT".bytes and not has_stream_ended {
      stream.extend(body)
    } else if can_skip(kind) {
      has_stream_ended = not stream.is_empty()
    } else {
      fail Unreadable {}
    }
  }
}

// Returns the chunk's kind and its body.
fn next_chunk(edit input: cursor.Cursor) -> ([u8], [u8]) {
  size = input.be32()
  (kind, body) = (input.bytes(4), input.bytes(size))
  if input.be32() != chunk_checksum(kind, body) { fail Unreadable {} }
  (kind, body)
}

// A small first letter says that the pixels don't depend on a chunk. In RGBA, nor do they on PLTE.
fn can_skip(kind: [u8]) -> Bool { kind is ['a'..='z', ..] or kind == "PLTE".bytes }

// A row is stored as its filter, and then four bytes for each pixel.
fn Png.row_size(self) -> Int { 1 + 4 * @width }

fn Png.each_piece<E>(self, add: fn([u8]) fails E) fails E | gzip.Error {
  var decompressor = gzip.Decompressor.new(:zlib), at: Size = 0
  loop {
    // Some programs pad the stream, and the PNG standard says to ignore that.
    piece = decompressor.next(() => streams.next_from(@stream, edit at)) catch e {
      if e is :trailing_data { return }
      fail e
    }

    add(piece else return)
  }
}

// Fails unless the stream holds just the rows that the header says, each with a known filter.
fn Png.check_rows(self) {
  var row_count = 0, next_row = 0  // `next_row` counts from the start of the next piece.
  @each_piece(piece => {
    while next_row < piece.size {
      if row_count == @height or piece[next_row] >= Filter.all.size { fail Unreadable {} }
      row_count += 1
      next_row += @row_size()
    }

    next_row -= piece.size
  })

  if row_count < @height or next_row > 0 { fail Unreadable {} }
}

pub fn Png.decode(self) -> Image {
  claim result.width == @width and result.rows.size == @height

  var stored = streams.Buffer.new(), rows = List<List<Pixel>>()
  var above = List.filled(4 * @width, u8(0))
  @each_piece(piece => {
    stored.push(piece)
    while stored.size() >= @row_size() {
      row = stored.read(@row_size())
      above = unfiltered(Filter.all[row[0]], row[1..], above)
      rows.push(image.pixels_of(above))
    }
  }) catch e {
    panic("a stream that was checked is damaged: {e}")
  }

  if rows.size != @height { panic("a stream that was checked has another height") }
  Image.new(@width, rows)
}

fn unfiltered(filter: Filter, differences: [u8], above: [u8]) -> List<u8> {
  var bytes = copy differences
  for at in 0..bytes.size {
    (left, corner) = if at < 4 { (u8(0), u8(0)) } else { (bytes[at - 4], above[at - 4]) }
    bytes[at] +%= filter.prediction(left, above[at], corner)
  }

  bytes
}

fn Filter.prediction(self, left: u8, above: u8, corner: u8) -> u8 {
  match self {
    :zero => 0
    :left => left
    :above => above
    :average => u8((Int(left) + above) / 2)
    :paeth => {
      // This is whichever is nearest to the estimate, and the first of them in a tie.
      estimate = Int(left) + above - corner
      [left, above, corner].min_by(byte => (estimate - byte).abs()) else panic("there are three")
    }
  }
}
