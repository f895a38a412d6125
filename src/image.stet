// Pictures with a byte for each channel, as the lettering and the slices are stored.
import crc

// A byte v means v/255. The three channels aren't multiplied by alpha.
pub data Pixel { red: u8, green: u8, blue: u8, alpha: u8 }

pub const clear = Pixel { red: 0, green: 0, blue: 0, alpha: 0 }

pub type Image { pub readonly width: Size, pub readonly rows: List<List<Pixel>> }
  claim every row in @rows { row.size == @width }

pub fn Image.new(width: Size, take rows: List<List<Pixel>>) -> Image {
  require every row in rows { row.size == width }

  Image { width, rows }
}

pub fn Image.height(self) -> Size { @rows.size }

// The CRC-32 of the pixels' bytes, row by row.
pub fn Image.checksum(self) -> u32 {
  var sum: u32 = 0
  for row in @rows { sum = crc.crc32(sum, bytes_of(row)) }
  sum
}

// Returns each pixel's red, green, blue and alpha.
pub fn bytes_of(row: [Pixel]) -> List<u8> {
  var bytes = List<u8>()
  bytes.reserve(4 * row.size)
  for pixel in row {
    bytes.extend([pixel.red, pixel.green, pixel.blue, pixel.alpha])
  }

  bytes
}

pub fn pixels_of(bytes: [u8]) -> List<Pixel> {
  require bytes.size % 4 == 0

  List.filled_by(bytes.size / 4, x => {
    Pixel {
      red: bytes[4 * x],
      green: bytes[4 * x + 1],
      blue: bytes[4 * x + 2],
      alpha: bytes[4 * x + 3],
    }
  })
}

test "the checksum is that of the bytes, row by row" {
  rows: List<List<Pixel>> = [[Pixel { red: 1, green: 2, blue: 3, alpha: 4 }], [clear]]
  expect Image.new(1, rows).checksum() == crc.crc32(0, [1, 2, 3, 4, 0, 0, 0, 0])
}
