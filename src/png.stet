// PNG files of one kind: 8-bit RGBA that isn't interlaced.
import crc
import gzip
import ./image { Image }

const signature: [u8; 8] = [0x89, 'P', 'N', 'G', '\r', '\n', 0x1a, '\n']

// What the header has after the size: 8 bits, RGBA, the one compression, the one set of filters,
// and no interlacing.
const format: [u8; 5] = [8, 6, 0, 0, 0]

// What each byte of a row is stored as a difference from. A row begins with its filter's position.
type Filter = zero | left | above | average | paeth

pub fn encode(picture: Image) -> List<u8> {
  var file = copy signature[..]
  size = concat([u32(picture.width).be_bytes(), u32(picture.height()).be_bytes()])
  add_chunk(edit file, "IHDR", concat([size, format]))
  add_chunk(edit file, "IDAT", compressed_rows(picture))
  add_chunk(edit file, "IEND", [])
  file
}

// Art is made of rectangles, so most rows differ little from the one above.
fn compressed_rows(picture: Image) -> List<u8> {
  var stream = List<u8>(), compressor = gzip.Compressor.new(:zlib)
  var above = List.filled(4 * picture.width, u8(0))
  for row in picture.rows {
    bytes = image.bytes_of(row)
    compressor.write([u8(Int(Filter.above))], edit stream)
    compressor.write(List.filled_by(bytes.size, at => bytes[at] -% above[at]), edit stream)
    above = bytes
  }

  compressor.finish(edit stream)
  stream
}

fn add_chunk(edit file: List<u8>, kind: Str, body: [u8]) {
  file.put_be32(u32(body.size))
  file.extend(kind)
  file.extend(body)
  file.put_be32(chunk_checksum(kind, body))
}

fn chunk_checksum(kind: [u8], body: [u8]) -> u32 { crc.crc32(crc.crc32(0, kind), body) }
