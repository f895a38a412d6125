# Writes and reads PNGs with Python's zlib, so that the program isn't checked against itself.
import struct
import zlib

SIGNATURE = b"\x89PNG\r\n\x1a\n"


def chunk(kind, body):
    return struct.pack(">I", len(body)) + kind + body + struct.pack(">I", zlib.crc32(kind + body))


def header(width, height):
    return struct.pack(">II5B", width, height, 8, 6, 0, 0, 0)


# The compressed pixels are cut into chunks of `piece` bytes.
def png(width, height, stream, piece=8192):
    pieces = [chunk(b"IDAT", stream[at : at + piece]) for at in range(0, len(stream), piece)]
    start = SIGNATURE + chunk(b"IHDR", header(width, height))
    return b"".join([start, *pieces, chunk(b"IEND", b"")])


def prediction(kind, row, above, at):
    left, corner = (row[at - 4], above[at - 4]) if at >= 4 else (0, 0)
    up = above[at]
    paeth = min(left, up, corner, key=lambda byte: abs(left + up - corner - byte))
    return [0, left, up, (left + up) // 2, paeth][kind]


# Gives each row a random one of the five filters.
def filtered(rows, rng):
    stored, above = bytearray(), bytes(len(rows[0]))
    for row in rows:
        kind = rng.randrange(5)
        stored.append(kind)
        for at, byte in enumerate(row):
            stored.append((byte - prediction(kind, row, above, at)) % 256)
        above = row
    return stored


# Expects the file to have just a header, one chunk of pixels and an end.
def read_rows(path, width, height):
    with open(path, "rb") as file:
        contents = file.read()
    stream = contents[41:-16]
    assert contents == png(width, height, stream, piece=len(stream))
    stored, size, rows = zlib.decompress(stream), 1 + 4 * width, [bytes(4 * width)]
    assert len(stored) == size * height
    for start in range(0, len(stored), size):
        row = bytearray(stored[start + 1 : start + size])
        for at in range(len(row)):
            row[at] = (row[at] + prediction(stored[start], row, rows[-1], at)) % 256
        rows.append(bytes(row))
    return rows[1:]
