#!/usr/bin/env python3
# Flattens piles: thousands of layers on one spot, with patches and lettering taking turns. Each
# takes about ten seconds at most, and would take minutes if the work grew with the cube of the
# number of layers.
from program import flatten
from shapes import dice


def pile(depth, width, alpha=""):
    area = f"0 0 {width} 9"
    return [f'patch {area} #{i:06x}{alpha} lettering "{i}" {area}' for i in range(depth)]


# 8,000 snowflakes lie on a pile, which gives up one layer at a time. Only the pile's top patch
# isn't buried.
snow = [f"patch {i} 0 1 1 #ffffff" for i in range(8000)]
assert flatten("snow", ["page 8000 9", *pile(4000, 8000), *snow]).layers == 4002

# A pile of 1,000 washes lies under a mosaic of 5,000 tiles, in one plate. With one tile left out,
# they all show.
washes = ["page 5000 9", *pile(1000, 5000, alpha="80")]
mosaic = [f"patch {i} 0 1 9 #{i:06x}" for i in range(5000)]
assert flatten("mosaic", washes + mosaic).layers == 1001
assert flatten("mosaic-with-a-gap", washes + mosaic[:-1]).layers == 2001


# Piles side by side, with small layers of every kind scattered on them. A pile is as deep as its
# share of the layers.
def scattered(piles):
    below, width = dice(piles), 4000 // piles
    yield "page 4000 4000"
    for i in range(3000):
        area = f"{below(piles) * width} 0 {width} 4000"
        yield f'lettering "{i}" {area} patch {area} #{below(1 << 24):06x}'
    for i in range(8000):
        area = f"{below(4000)} {below(4000)} {1 + below(3)} {1 + below(3)}"
        blend = "" if below(3) else "multiply"
        if below(4):
            yield f"patch {area} #{below(1 << 24):06x} {blend}"
        else:
            yield f'lettering "small {i}" {area} {blend}'


for piles in [1, 2, 5, 40]:
    flatten(f"{piles}-piles", scattered(piles))
