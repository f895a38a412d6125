import codec

fn unpacked(stream: [u8]) -> List<u8> {
  var decompressor = gzip.Decompressor.new(:zlib), at: Size = 0, bytes = List<u8>()
  while decompressor.next(() => streams.next_from(stream, edit at)) is some(piece) {
    bytes.extend(piece)
  }

  bytes
}

test "a file has a header, the rows' differences and an end" {
  file = encode(Image.new(1, [
    [Pixel { red: 1, green: 2, blue: 3, alpha: 4 }],
    [Pixel { red: 1, green: 1, blue: 5, alpha: 255 }],
  ]))

  expect codec.hex(file[..33])
    == "89504e470d0a1a0a0000000d49484452000000010000000208060000009981b627"
  expect file.be32(33) == u32(file.size - 57) and file[37..41] == "IDAT".bytes
  expect unpacked(file[41..file.size - 16]) == [2, 1, 2, 3, 4, 2, 0, 255, 2, 251]
  expect codec.hex(file.last_items(12)) == "0000000049454e44ae426082"
}

test "flat art is compressed" {
  row = List.filled(800, Pixel { red: 255, green: 253, blue: 247, alpha: 255 })
  expect encode(Image.new(800, List.filled(100, row))).size < 2000
}

test "any image reads back" (pixels: List<Pixel>, columns: u8) {
  width = 1 + Int(columns) % 5
  all = pixels + List.filled(width - pixels.size % width, image.clear)
  picture = Image.new(width, all.chunks(width).map(row => copy row))
  expect read(encode(picture))?.decode() == picture
}

// This was made with Python's zlib. It has each filter, a gamma, a title, and two chunks of pixels.
const sample_hex: List<Text> = [
  "89504e470d0a1a0a0000000d49484452000000040000000708060000002f65ecd00000000467414d41000186a031",
  "e8965f000000094944415478da05c1a10ec230140f3539490000006b4944415405d05b5626aed94455c59bd95f2e",
  "4d2093380c7aff85a929828aaa89d784c739035539a543dbfebd1f211134511531d2a8627006aa0b679462cceb92",
  "2f5d1051c91a019ce87e7db3e85ae6981d3b6c1edaaba5dfe79af6dbf6783a3f79708ca3b08625a0aae20fdb162f",
  "d34141d0b700000008744558745469746c65004869ff0fa77d0000000049454e44ae426082",
]

fn sample() -> List<u8> { codec.from_hex(sample_hex.join("")) else panic("it's hex") }

test "another program's file is read, whichever filters it uses" {
  picture = (read(sample()) else panic("it's refused")).decode()
  expect (picture.width, picture.height(), picture.checksum()) == (4, 7, 0x3ad95ab5)
}

test "Paeth's ties go to the left, and then above" {
  expect Filter.paeth.prediction(left: 0, above: 30, corner: 20) == 0
  expect Filter.paeth.prediction(left: 30, above: 0, corner: 20) == 0
}

test "a file that's cut short anywhere, or has any bit changed, is refused" {
  whole = sample()
  for at in 0..whole.size {
    expect read(whole[..at]) is none
    for bit in 0..8 {
      var damaged = sample()
      damaged[at] ^= u8(1 << bit)
      expect read(damaged) is none
    }
  }
}

data Chunk { kind: Text, body: List<u8> }

fn file_of(chunks: [Chunk]) -> List<u8> {
  var file = copy signature[..]
  for chunk in chunks { add_chunk(edit file, chunk.kind, chunk.body) }
  file
}

fn header(width: u32, height: u32, rest: [u8] = [8, 6, 0, 0, 0]) -> Chunk {
  Chunk { kind: "IHDR", body: concat([width.be_bytes(), height.be_bytes(), rest]) }
}

fn packed(rows: [u8]) -> List<u8> {
  var stream = List<u8>()
  gzip.Compressor.new(:zlib).compress_to(piece => stream.extend(piece), add => add(rows))
  stream
}

fn pixel_chunk(take stream: List<u8>) -> Chunk { Chunk { kind: "IDAT", body: stream } }
fn empty(kind: Str) -> Chunk { Chunk { kind, body: [] } }
fn one_row() -> List<u8> { packed([0, 1, 2, 3, 4]) }

fn tiny_file(stream: [u8], first: Chunk = header(1, 1)) -> List<u8> {
  file_of([first, pixel_chunk(copy stream), empty("IEND")])
}

test "a palette, chunks of any size and spare bytes make no difference" {
  bytewise = one_row().map(byte => pixel_chunk([byte]))
  palette = Chunk { kind: "PLTE", body: [9, 9, 9] }
  file = each(
    file_of([header(1, 1), palette, empty("prVt"), pixel_chunk(one_row()), empty("IEND")]),
    file_of([header(1, 1), empty("IDAT")] + bytewise + [empty("IDAT"), empty("IEND")]),
    tiny_file(one_row() + [0, 0, 7]),
    tiny_file(one_row()) + [0, 0, 7],
  )

  expect read(file)?.decode() == Image.new(1, [[Pixel { red: 1, green: 2, blue: 3, alpha: 4 }]])
}

test "every other kind of PNG is refused" {
  // 16 bits, gray, RGB, a palette, gray with alpha, another compression or filter, and interlacing.
  (at, byte) = each((0, 16), (1, 0), (1, 2), (1, 3), (1, 4), (2, 1), (3, 1), (4, 1))
  var other = format
  other[at] = u8(byte)
  expect read(tiny_file(one_row(), header(1, 1, other))) is none
}

test "a file whose chunks are missing, unknown or out of place is refused" {
  (first, pixels, end) = (header(1, 1), pixel_chunk(one_row()), empty("IEND"))
  expect read(file_of([first, end])) is none
  expect read(file_of([pixels, first, end])) is none
  expect read(file_of([Chunk { ..first, kind: "ihdr" }, pixels, end])) is none
  expect read(file_of([first, first, pixels, end])) is none
  expect read(file_of([first, empty("CgBI"), pixels, end])) is none
  expect read(file_of([first, pixels, empty("tEXt"), empty("IDAT"), end])) is none
}

test "a file whose rows aren't what its header says is refused" {
  expect read(tiny_file(packed([0, 1, 2, 3]))) is none
  expect read(tiny_file(packed([0, 1, 2, 3, 4, 0]))) is none
  expect read(tiny_file(packed([0, 1, 2, 3, 4, 0, 1, 2, 3, 4]))) is none
  expect read(tiny_file(packed([5, 1, 2, 3, 4]))) is none
  expect read(tiny_file(one_row(), header(1, 2))) is none
  expect read(tiny_file(packed([0]), header(0, 1))) is none
  expect read(tiny_file(packed([]), header(1, 0))) is none
  expect read(tiny_file(one_row(), header(0x7fff_ffff, 0x7fff_ffff))) is none
  expect read(tiny_file(one_row(), header(0xffff_ffff, 1))) is none
}

test "a damaged stream is refused, even in a sound chunk and with spare bytes after it" {
  var stream = one_row()
  expect read(tiny_file(stream[..each(0..stream.size)])) is none
  stream[stream.size - 1] ^= 1
  expect read(tiny_file(stream)) is none
  expect read(tiny_file(stream + [0, 0])) is none
}

test "any rows are either refused or decoded to the header's size" (rows: List<u8>, filter: u8) {
  width = max(rows.size / 4, 1)
  found = read(tiny_file(packed(concat([[filter % 6], rows])), header(u32(width), 1)))
  expect (found is not none) == (filter % 6 < 5 and rows.size == 4 * width)
  if found is some(png) { expect png.decode().rows.map(row => row.size) == [width] }
}

test "rows that are far longer than a piece of the stream read back" {
  rows = List.filled_by(3, y => {
    List.filled_by(100_000, x => Pixel {
      red: u8.wrap(x * y),
      green: u8.wrap(x >> 8),
      blue: 9,
      alpha: 7,
    })
  })

  picture = Image.new(100_000, rows)
  expect read(encode(picture))?.decode() == picture
}
