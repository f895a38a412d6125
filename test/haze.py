#!/usr/bin/env python3
# Many faint washes over much art take seconds.
from program import flatten, run
from shapes import art, group, lettering, on_paper, shuffled


def washes(height, paint):
    return [f"patch {i} 0 {800 - 2 * i} {height} {paint}" for i in range(256)]


# A haze over a whole episode.
layers = art(96_000) + lettering(96_000) + washes(96_000, "#ffffff01")
assert flatten("haze", on_paper(96_000, layers), seconds=30).layers == 222
run("compare", "haze", "haze.flat", seconds=30)

# Other hazes, over a tenth of one. Each takes about a second.
for name, haze in {
    "tinted": washes(9600, "#c8d0ff02"),
    "faint": washes(9600, "#ffffff opacity 1%")[::-1],
    "shading": shuffled(washes(9600, "#8080c003 multiply")),
    "faded": group("opacity 2/3", washes(9600, "#ffffff01")),
}.items():
    layers = art(9600) + lettering(9600) + haze
    assert flatten(name, on_paper(9600, layers), seconds=10).layers == 24
