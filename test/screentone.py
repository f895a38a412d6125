#!/usr/bin/env python3
# Hundreds of thousands of dots take seconds, whatever their blend.
import filecmp

from program import flatten
from shapes import group, lettering, on_paper, shuffled


def dots(count):
    return [f"patch {i % 200 * 4} {i // 200 * 4} 2 2 #000000" for i in range(count)]


def time_for(name, layers, limit):
    return flatten(name, on_paper(96_000, layers), seconds=limit).seconds


plain = time_for("plain", group('"tone"', dots(400_000)), limit=60)
time_for("multiplied", group('"tone" multiply', dots(400_000)), limit=3 * plain)
assert filecmp.cmp("plain.flat", "multiplied.flat", shallow=False)

# No dot is compared with all of the others, wherever the tone lies and whatever its order. Each of
# these has a place where that could happen: in opening a group, in looking for opaque art below
# shading, or in sinking past the layers that are held up.
tone = dots(100_000)
page_wide, panel = 'lettering "wide" 0 0 800 2000', "patch 0 0 800 2000 #ffeedd"
plain = time_for("plain", tone, limit=60)
slow = []
for name, layers in {
    "under-lettering": group("multiply", tone) + lettering(96_000),
    "over-lettering": lettering(96_000) + group("multiply", tone),
    "around-lettering": group("multiply", lettering(96_000) + tone),
    "shuffled": group("multiply", shuffled(tone)),
    "dot-by-dot": group("", [f"{dot} multiply" for dot in tone]),
    "in-a-panel": group("", [panel, *group("multiply", tone)]),
    "on-a-plate": [page_wide, panel, *group("multiply", tone)],
    "covering": [page_wide, *shuffled(tone)],
}.items():
    if time_for(name, layers, limit=120) > 5 * plain:
        slow.append(name)
assert not slow, f"these took over five times as long as the plain dots: {slow}"
