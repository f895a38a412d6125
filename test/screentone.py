#!/usr/bin/env python3
# Hundreds of thousands of dots take seconds, whatever their blend.
import filecmp

from textures import flatten, group


def dots(count):
    return [f"patch {i % 200 * 4} {i // 200 * 4} 2 2 #000000" for i in range(count)]


_, plain = flatten("plain", 96_000, group('"tone"', dots(400_000)), seconds=60)
flatten("multiplied", 96_000, group('"tone" multiply', dots(400_000)), seconds=3 * plain)
assert filecmp.cmp("plain.flat", "multiplied.flat", shallow=False)
