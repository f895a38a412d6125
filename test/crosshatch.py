#!/usr/bin/env python3
# Lines that cross a million times flatten to a small file, which has the episode's slices.
import os

from textures import flatten, run


def hatch(height, step, color="#00000020"):
    down = [f"patch {x} 0 1 {height} {color}" for x in range(0, 800, step)]
    return down + [f"patch 0 {y} 800 1 {color}" for y in range(0, height, step)]


left, _ = flatten("grid", 96_000, hatch(96_000, 8), seconds=60)
size = os.path.getsize("grid.flat")
assert left <= 4 and size < 10_000_000, f"{left} layers in {size:,} bytes"
slices = [run("render", name, ".", f"{name}.out", seconds=60)[0] for name in ["grid", "grid.flat"]]
assert slices[0] == slices[1]
