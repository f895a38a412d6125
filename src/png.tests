import codec
import streams
import ./image { Pixel }

fn unpacked(stream: [u8]) -> List<u8> {
  var decompressor = gzip.Decompressor.new(:zlib), at: Size = 0, bytes = List<u8>()
  while decompressor.next(() => streams.next_from(stream, edit at)) is some(piece) {
    bytes.extend(piece)
  }

  bytes
}

test "a file has a header, the rows' differences and an end" {
  file = encode(Image.new(1, [
    [Pixel { red: 1, green: 2, blue: 3, alpha: 4 }],
    [Pixel { red: 1, green: 1, blue: 5, alpha: 255 }],
  ]))

  expect codec.hex(file[..33])
    == "89504e470d0a1a0a0000000d49484452000000010000000208060000009981b627"
  expect file.be32(33) == u32(file.size - 57) and file[37..41] == "IDAT".bytes
  expect unpacked(file[41..file.size - 16]) == [2, 1, 2, 3, 4, 2, 0, 255, 2, 251]
  expect codec.hex(file.last_items(12)) == "0000000049454e44ae426082"
}

test "flat art is compressed" {
  row = List.filled(800, Pixel { red: 255, green: 253, blue: 247, alpha: 255 })
  expect encode(Image.new(800, List.filled(100, row))).size < 2000
}
