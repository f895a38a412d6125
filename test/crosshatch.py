#!/usr/bin/env python3
# Lines that cross a million times flatten to a small file, which has the episode's slices.
import os

from program import flatten, run
from shapes import art, group, lettering, on_paper, shuffled


def hatch(height, step, color="#00000020"):
    down = [f"patch {x} 0 1 {height} {color}" for x in range(0, 800, step)]
    return down + [f"patch 0 {y} 800 1 {color}" for y in range(0, height, step)]


left = flatten("grid", on_paper(96_000, hatch(96_000, 8)), seconds=60).layers
size = os.path.getsize("grid.flat")
assert left <= 4 and size < 10_000_000, f"{left} layers in {size:,} bytes"
layered = run("render", "grid", ".", "layered", seconds=60)
flat = run("render", "grid.flat", ".", "flat", seconds=60)
assert layered.lines == flat.lines

# Whatever crosses, and wherever it lies, the plates grow with the patches and not with the
# crossings. These are a tenth as tall. Each has a number of layers that it may leave.
lines, letters = hatch(9600, 8), lettering(9600)
down, across = lines[:100], lines[100:]
half = "patch 0 0 800 9600 #00000080"
costly = []
for name, (layers, most) in {
    "finer": (hatch(9600, 5), 2),
    "opaque": (hatch(9600, 5, "#000000"), 2),
    "across-first": (across + down, 2),
    "shuffled": (shuffled(lines), 16),
    "under-lettering": (lines + letters, 22 + 2),
    "over-lettering": (letters + lines, 22 + 3),
    "faded": (group("opacity 1/2", lines), 4),
    "multiplied": (group("multiply", lines), 4),
    "each-multiplied": ([f"{line} multiply" for line in lines], 2),
    "faded-with-lettering": (group("opacity 1/2 multiply", lines + letters), 22 + 4),
    "soft-mask": (group(f"mask {{ {half} }}", lines), 5),
    "as-a-mask": ([f"{half} mask {{", *lines, "}"], 4),
    "masking-each-other": (group(f"mask {{ {' '.join(down)} }}", across), 3),
    "over-art": (art(9600) + lines, 3),
    "under-art": (lines + art(9600), 3),
    "painted-over": (group("opacity 1/2", lines) + letters + ["patch 0 0 800 9600 #000000"], 22 + 1),
}.items():
    left = flatten(name, on_paper(9600, layers), seconds=30).layers
    with open(f"{name}.flat") as file:
        tiles = file.read().count("  tile ")
    if left > most or tiles > 50 * len(layers):
        costly.append(f"{name}: {left} layers, {tiles:,} tiles")
assert not costly, "\n".join(costly)
