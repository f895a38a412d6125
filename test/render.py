#!/usr/bin/env python3
# Renders through the built program, with Python's zlib on the other side of each PNG.
import os
import random
import resource
import struct
import subprocess
import time
import unicodedata
import zlib

PROGRAM = os.environ["PROGRAM"]
SIGNATURE = b"\x89PNG\r\n\x1a\n"
rng = random.Random(1)


def chunk(kind, body):
    return struct.pack(">I", len(body)) + kind + body + struct.pack(">I", zlib.crc32(kind + body))


def header(width, height):
    return struct.pack(">II5B", width, height, 8, 6, 0, 0, 0)


def png(width, height, stream, piece=8192):
    pieces = [chunk(b"IDAT", stream[at : at + piece]) for at in range(0, len(stream), piece)]
    return b"".join([SIGNATURE, chunk(b"IHDR", header(width, height)), *pieces, chunk(b"IEND", b"")])


def prediction(kind, row, above, at):
    left, corner = (row[at - 4], above[at - 4]) if at >= 4 else (0, 0)
    up = above[at]
    paeth = min(left, up, corner, key=lambda byte: abs(left + up - corner - byte))
    return [0, left, up, (left + up) // 2, paeth][kind]


def filtered(rows):
    stored, above = bytearray(), bytes(len(rows[0]))
    for row in rows:
        kind = rng.randrange(5)
        stored.append(kind)
        stored += bytes((byte - prediction(kind, row, above, at)) % 256 for at, byte in enumerate(row))
        above = row
    return stored


def read_rows(path, width, height):
    with open(path, "rb") as file:
        contents = file.read()
    stream = contents[41:-16]
    assert contents == png(width, height, stream, piece=len(stream))
    stored, size, rows = zlib.decompress(stream), 1 + 4 * width, [bytes(4 * width)]
    assert len(stored) == size * height
    for start in range(0, len(stored), size):
        row = bytearray(stored[start + 1 : start + size])
        for at in range(len(row)):
            row[at] = (row[at] + prediction(stored[start], row, rows[-1], at)) % 256
        rows.append(bytes(row))
    return rows[1:]


def write(path, contents):
    with open(path, "wb") as file:
        file.write(contents.encode() if isinstance(contents, str) else contents)


def run(*arguments, code=0):
    ran = subprocess.run([PROGRAM, *arguments], capture_output=True, encoding="utf-8", timeout=120)
    assert ran.returncode == code and not (ran.stdout if code else ran.stderr), ran
    return (ran.stderr if code else ran.stdout).splitlines()


# A lettering that fills the page comes out as it went in, however it was filtered and compressed.
os.mkdir("en")
write("one", 'page 60 50 lettering "대사 1" 0 0 60 50')
for case in range(20):
    rows = [bytes(rng.choices([1, 2, 3, 128, 254, 255], k=240)) for _ in range(50)]
    packer = zlib.compressobj([0, 1, 6, 9][case % 4], zlib.DEFLATED, 9 + case % 7, 8, case % 5)
    stream = packer.compress(filtered(rows)) + packer.flush(zlib.Z_FULL_FLUSH) + packer.flush()
    write("en/대사 1.png", png(60, 50, stream, piece=rng.choice([1, 100, 8192])))
    checksum = zlib.crc32(b"".join(rows))
    assert run("render", "one", "en", f"out{case}") == [f"001.png 60x50 {checksum:08x}"]
    assert read_rows(f"out{case}/001.png", 60, 50) == rows

# The slices can be read by whoever may read any new file.
assert os.stat("out0/001.png").st_mode == os.stat("one").st_mode
assert os.stat("out0").st_mode == os.stat("en").st_mode

# A pipe isn't waited for, a link in the folder is followed, and huge files aren't held in memory.
os.mkfifo("en/pipe.png")
os.symlink("대사 1.png", "en/link.png")
os.symlink("nowhere", "en/dangling.png")
packer = zlib.compressobj(1)
stream = b"".join(packer.compress(bytes(80_001)) for _ in range(20_000)) + packer.flush()
write("en/huge.png", png(20_000, 20_000, stream))
with open("en/film.png", "wb") as film:
    film.truncate(500 << 30)
names = ["pipe", "link", "dangling", "huge", "film"]
write("odd", "page 9 9 " + " ".join(f'lettering "{name}" 0 0 60 50' for name in names))
assert run("render", "odd", "en", "new", code=2) == [
    'comicflat: lettering "dangling" has no image',
    'comicflat: lettering "film" can\'t be read as an 8-bit RGBA PNG',
    'comicflat: lettering "huge" is 20000x20000, but its area is 60x50',
    'comicflat: lettering "pipe" can\'t be read as an 8-bit RGBA PNG',
]
os.remove("en/film.png")

# A link can't bring in a picture from outside the folder.
os.symlink("../out0/001.png", "en/outside.png")
write("odd", 'page 9 9 lettering "outside" 0 0 60 50')
refusal = run("render", "odd", "en", "new", code=2)[-1]
assert refusal == 'comicflat: lettering "outside" can\'t be read as an 8-bit RGBA PNG'
assert not os.path.lexists("new")

# A name that's too long for the disk has no file, so its other forms are tried. A link that can't
# be followed is a file with that name, and comes first.
short = "쿵" * 30
long = unicodedata.normalize("NFD", short)
write("long", f'page 60 50 lettering "{long}" 0 0 60 50')
write("short", f'page 60 50 lettering "{short}" 0 0 60 50')
assert run("render", "short", "en", "new", code=2) == [f'comicflat: lettering "{short}" has no image']
assert run("render", "long", "en", "new", code=2)[0].endswith("can't be read as an 8-bit RGBA PNG")
os.link("en/대사 1.png", f"en/{short}.png")
assert run("render", "long", "en", "composed") == [f"001.png 60x50 {checksum:08x}"]
for name, target in [("쾅", "쾅.png"), ("휙", "../out0/001.png")]:
    os.symlink(target, f"en/{name}.png")
    os.link("en/대사 1.png", unicodedata.normalize("NFD", f"en/{name}.png"))
    write("odd", f'page 9 9 lettering "{name}" 0 0 60 50')
    refusal = run("render", "odd", "en", "new", code=2)[-1]
    assert refusal == f'comicflat: lettering "{name}" can\'t be read as an 8-bit RGBA PNG'

# The largest slice, and the most slices.
write("wide", "page 10000 10000 patch 0 0 10000 10000 #01020304")
checksum, row = 0, b"\1\2\3\4" * 10_000
for _ in range(10_000):
    checksum = zlib.crc32(row, checksum)
assert run("render", "wide", "en", "one-slice", "--slice", "10000") == [
    f"001.png 10000x10000 {checksum:08x}"
]
write("long", "page 1 999")
assert run("render", "long", "en", "many", "--slice", "1") == [
    f"{number:03}.png 1x1 2144df1c" for number in range(1, 1000)
]

# An episode of the ordinary size. Its lettering is noise, so each pixel has to be worked out anew.
layers = ["page 800 96000 patch 0 0 800 96000 #fffdf7"]
for top in range(0, 110 * 870, 870):
    layers.append(f"group mask {{ patch 20 {top + 20} 760 830 #000000 }} {{")
    for count in range(48):
        x, y, width, height = (rng.randrange(5, most) for most in (800, 800, 300, 300))
        blend = "" if count % 4 else "multiply opacity 1/3"
        layers.append(f"patch {x} {top + y} {width} {height} #{rng.getrandbits(24):06x} {blend}")
    for x, y, blend in [(60, top + 60, ""), (490, top + 500, "multiply")]:
        layers.append(f'lettering "{y}" {x} {y} 300 200 {blend}')
        noise = b"".join(b"\4" + rng.randbytes(1200) for _ in range(200))
        write(f"en/{y}.png", png(300, 200, zlib.compress(noise, 0)))
    layers.append(f"patch 200 {top + 100} 400 500 #22aa2280 }}")
    layers.append(f"patch 0 {top} 800 870 #ffd9b3 multiply opacity 1/3")
write("episode", "\n".join(layers))
run("flatten", "episode", "flat")

# A run that's killed once it has begun to save leaves no OUT, and the next one clears up after it.
names = set(os.listdir())
with subprocess.Popen([PROGRAM, "render", "flat", "en", "slices"]) as killed:
    while set(os.listdir()) == names and killed.poll() is None:
        time.sleep(0.01)
    killed.kill()
assert not os.path.lexists("slices")

before = resource.getrusage(resource.RUSAGE_CHILDREN).ru_utime
lines = run("render", "flat", "en", "slices")
assert resource.getrusage(resource.RUSAGE_CHILDREN).ru_utime - before < 60
assert set(os.listdir()) == names | {"slices"} and len(lines) == len(os.listdir("slices")) == 75
assert run("render", "episode", "en", "layered") == lines
