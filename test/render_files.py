#!/usr/bin/env python3
# Renders with real files: PNGs from another encoder, pipes, links and names that are too long.
import os
import random
import unicodedata
import zlib

from pngs import filtered, png, read_rows
from program import case, run, write

WIDTH, HEIGHT = 60, 50
UNREADABLE = "can't be read as an 8-bit RGBA PNG"
rng = random.Random(1)


def random_rows():
    return [bytes(rng.choices([1, 2, 3, 128, 254, 255], k=4 * WIDTH)) for _ in range(HEIGHT)]


def line_for(rows):
    return f"001.png {WIDTH}x{HEIGHT} {zlib.crc32(b''.join(rows)):08x}"


# Returns the line that's printed for a slice of just this image.
def write_image(path):
    rows = random_rows()
    write(path, png(WIDTH, HEIGHT, zlib.compress(filtered(rows, rng))))
    return line_for(rows)


# Renders a page that each of these letterings fills, with the images in en.
def render(names, out="out", code=0):
    letterings = [f'lettering "{name}" 0 0 {WIDTH} {HEIGHT}' for name in names]
    write("episode", "\n".join([f"page {WIDTH} {HEIGHT}", *letterings]))
    return run("render", "episode", "en", out, code=code).lines


def refusal(names):
    lines = render(names, code=2)
    assert not os.path.lexists("out")
    return lines


def problem(name, complaint):
    return f'comicflat: lettering "{name}" {complaint}'


@case
def an_image_comes_out_as_it_went_in_however_it_was_filtered_and_compressed():
    os.mkdir("en")
    for n in range(20):
        rows = random_rows()
        packer = zlib.compressobj([0, 1, 6, 9][n % 4], zlib.DEFLATED, 9 + n % 7, 8, n % 5)
        stream = packer.compress(filtered(rows, rng))
        stream += packer.flush(zlib.Z_FULL_FLUSH) + packer.flush()
        write("en/대사 1.png", png(WIDTH, HEIGHT, stream, piece=rng.choice([1, 100, 8192])))
        assert render(["대사 1"], out=f"out{n}") == [line_for(rows)]
        assert read_rows(f"out{n}/001.png", WIDTH, HEIGHT) == rows


@case
def the_slices_can_be_read_by_whoever_may_read_any_new_file():
    os.mkdir("en")
    write_image("en/대사 1.png")
    render(["대사 1"])
    assert os.stat("out/001.png").st_mode == os.stat("episode").st_mode
    assert os.stat("out").st_mode == os.stat("en").st_mode


# A pipe isn't waited for, a link in the folder is followed, and huge files aren't held in memory.
@case
def pipes_links_and_huge_files():
    os.mkdir("en")
    os.mkfifo("en/pipe.png")
    write_image("en/대사 1.png")
    os.symlink("대사 1.png", "en/link.png")
    os.symlink("nowhere", "en/dangling.png")
    packer = zlib.compressobj(1)
    stream = b"".join(packer.compress(bytes(80_001)) for _ in range(20_000)) + packer.flush()
    write("en/huge.png", png(20_000, 20_000, stream))
    with open("en/film.png", "wb") as film:
        film.truncate(500 << 30)

    assert refusal(["pipe", "link", "dangling", "huge", "film"]) == [
        problem("dangling", "has no image"),
        problem("film", UNREADABLE),
        problem("huge", "is 20000x20000, but its area is 60x50"),
        problem("pipe", UNREADABLE),
    ]
    os.remove("en/film.png")


@case
def a_link_cannot_bring_in_a_picture_from_outside_the_folder():
    os.mkdir("en")
    write_image("picture.png")
    os.symlink("../picture.png", "en/outside.png")
    assert refusal(["outside"])[-1] == problem("outside", UNREADABLE)


@case
def a_name_too_long_for_the_disk_has_no_file_so_its_other_forms_are_tried():
    os.mkdir("en")
    composed = "쿵" * 30
    too_long = unicodedata.normalize("NFD", composed)
    assert refusal([composed]) == [problem(composed, "has no image")]
    assert refusal([too_long])[0].endswith(UNREADABLE)
    line = write_image(f"en/{composed}.png")
    assert render([too_long]) == [line]


@case
def a_link_that_cannot_be_followed_comes_before_another_form_of_its_name():
    os.mkdir("en")
    write_image("picture.png")
    for name, target in [("쾅", "쾅.png"), ("휙", "../picture.png")]:
        os.symlink(target, f"en/{name}.png")
        write_image(unicodedata.normalize("NFD", f"en/{name}.png"))
        assert refusal([name])[-1] == problem(name, UNREADABLE)
