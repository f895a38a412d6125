#!/usr/bin/env python3
# Flattens what's simple in shape but large in size: a long episode, long fractions and the largest
# page. A shape that makes much work has a script of its own, such as piles.py or nests.py.
from program import flatten


# A clipped panel of 50 patches and 3 letterings, with a leaf over the first lettering.
def panel(number):
    y = number * 1000
    yield f"group mask {{ patch 20 {y + 20} 760 900 #000000 }} {{"
    yield f"patch 0 {y} 800 1000 #aabbcc"
    for i in range(48):
        n = number * 48 + i
        area = f"{n * 37 % 800} {y + n * 91 % 900} {5 + n * 13 % 200} {5 + n * 29 % 200}"
        blend = "" if i % 4 else "multiply opacity 1/3"
        yield f"patch {area} #{n * 1741 % (1 << 24):06x} {blend}"
    for i, blend in enumerate(["", "", "multiply"]):
        yield f'lettering "{number}-{i}" 50 {y + 50 + i * 250} 300 150 {blend}'
    yield f"patch 300 {y + 100} 100 50 #22aa2280 }}"


# 200 of those leave their 600 letterings between two plates.
panels = [line for number in range(200) for line in panel(number)]
assert flatten("long", ["page 800 200000 patch 0 0 800 200000 #ffffff", *panels]).layers == 602

# The plate's fractions have thousands of digits, and have to read back.
washes = [f"patch 0 0 5 5 #{i:06x}81" for i in range(5000)]
assert flatten("fractions", ["page 9 9", *washes]).layers == 1

# The largest page, with lettering in its far corner, and then all over it.
most = 2**63 - 1
corner = [
    f"page {most} {most} patch -1 -1 {most} {most} #ff0000 patch 0 0 {most} 1 #0000ff",
    f'lettering "a" {most - 2} {most - 2} 2 2',
]
assert flatten("corner", corner).layers == 2

all_over = [
    f'page {most} {most} patch 0 0 {most} {most} #ff0000 lettering "a" 0 0 {most} {most}',
    f"patch 0 0 {most} 1 #0000ff patch 0 1 {most} {most - 1} #00ff00",
]
assert flatten("all-over", all_over).layers == 2
