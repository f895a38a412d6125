#!/usr/bin/env python3
# Renders the largest slice, the most slices, and an episode of the ordinary size.
import os
import random
import subprocess
import time
import zlib

from pngs import png
from program import PROGRAM, case, flatten, run, write


@case
def the_largest_slice():
    os.mkdir("en")
    write("episode", "page 10000 10000 patch 0 0 10000 10000 #01020304")
    checksum, row = 0, b"\1\2\3\4" * 10_000
    for _ in range(10_000):
        checksum = zlib.crc32(row, checksum)
    lines = run("render", "episode", "en", "out", "--slice", "10000").lines
    assert lines == [f"001.png 10000x10000 {checksum:08x}"]


@case
def the_most_slices():
    os.mkdir("en")
    write("episode", "page 1 999")
    lines = run("render", "episode", "en", "out", "--slice", "1").lines
    assert lines == [f"{number:03}.png 1x1 2144df1c" for number in range(1, 1000)]


# Returns the episode's lines, and saves its lettering in en. That's noise, so each pixel has to be
# worked out anew.
def ordinary_episode():
    rng = random.Random(1)
    os.mkdir("en")
    lines = ["page 800 96000 patch 0 0 800 96000 #fffdf7"]
    for top in range(0, 110 * 870, 870):
        lines.append(f"group mask {{ patch 20 {top + 20} 760 830 #000000 }} {{")
        for count in range(48):
            x, y, width, height = (rng.randrange(5, most) for most in (800, 800, 300, 300))
            blend = "" if count % 4 else "multiply opacity 1/3"
            lines.append(f"patch {x} {top + y} {width} {height} #{rng.getrandbits(24):06x} {blend}")
        for x, y, blend in [(60, top + 60, ""), (490, top + 500, "multiply")]:
            lines.append(f'lettering "{y}" {x} {y} 300 200 {blend}')
            noise = b"".join(b"\4" + rng.randbytes(1200) for _ in range(200))
            write(f"en/{y}.png", png(300, 200, zlib.compress(noise, 0)))
        lines.append(f"patch 200 {top + 100} 400 500 #22aa2280 }}")
        lines.append(f"patch 0 {top} 800 870 #ffd9b3 multiply opacity 1/3")
    return lines


def kill_once_it_has_begun_to_save(*arguments):
    names = set(os.listdir())
    with subprocess.Popen([PROGRAM, *arguments]) as process:
        while set(os.listdir()) == names and process.poll() is None:
            time.sleep(0.01)
        process.kill()


# A killed run leaves no OUT. The next one clears up after it, and takes under a minute.
@case
def an_ordinary_episode_after_a_run_that_was_killed():
    flatten("episode", ordinary_episode())
    names = set(os.listdir())
    kill_once_it_has_begun_to_save("render", "episode.flat", "en", "slices")
    assert not os.path.lexists("slices")

    lines = run("render", "episode.flat", "en", "slices", seconds=60).lines
    assert set(os.listdir()) == names | {"slices"} and len(lines) == len(os.listdir("slices")) == 75
    assert run("render", "episode", "en", "layered", seconds=60).lines == lines
