#!/usr/bin/env python3
# Flattens nests: groups and masks that are as deep as they may be. Each takes a few seconds at
# most, and would take minutes if the work grew with the cube of its depth.
from program import flatten
from shapes import dice

DEPTH = 1000


# Each opening has one brace that's left open.
def nest(size, openings, middle, closing="}"):
    return [f"page {size} {size}", *openings, middle, *[closing] * len(openings)]


# Each of these groups stays, and has a patch that's painted over.
groups = ["group opacity 2/3 { patch 0 0 5 5 #ff0000"] * DEPTH
episode = nest(9, groups, 'lettering "a" 1 1 8 8', closing="patch 0 0 5 5 #0000ff }")
assert flatten("repainted", episode).layers == 2001

# None of these groups can be opened.
groups = ["group opacity 2/3 { patch 0 0 5 5 #ff000080"] * DEPTH
assert flatten("faded", nest(9, groups, 'lettering "a" 1 1 5 5 multiply')).layers == 2001

# Each panel is inside the one before, and has its own edge and a patch.
panels = [
    f"group mask {{ patch {i} 0 2000 2000 #000000 }} {{ patch {i} {i} 50 50 #{i:06x}"
    for i in range(DEPTH)
]
assert flatten("panels", nest(4000, panels, 'lettering "a" 0 0 3000 3000')).layers == 2001

# Each lettering is the mask of the one before.
masks = ['lettering "a" 1 1 5 5 opacity 1/2 mask {'] * DEPTH
assert flatten("masks", nest(9, masks, "patch 0 0 4 4 #00000080")).layers == 1001


# Each group has edges of its own. This many in ten have a hard mask, and the others cover or
# multiply.
def mixed_groups(masked):
    below, groups = dice(1), []
    for _ in range(DEPTH):
        if below(10) < masked:
            settings = f"mask {{ patch {below(1000)} 0 3000 3000 #000000 }}"
        else:
            settings = "" if below(4) else "multiply"
        area = f"{below(2000)} {below(2000)} 9 9"
        groups.append(f"group {settings} {{ patch {area} #ff000080 patch {area} #00ff0080 multiply")
    return groups


for masked in [0, 5]:
    episode = nest(4000, mixed_groups(masked), 'lettering "a" 0 0 3000 3000 multiply')
    flatten(f"{masked}-masks-in-ten", episode)
