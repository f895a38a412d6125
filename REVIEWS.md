# Reviews

## 2027-01-09, at 9888dac

### Bugs, worst first

**1. `compare` calls two versions identical when a lettering has moved, and the published slices
differ.** It happens when the edges that moved are off the page or behind a panel's mask, as with a
sound effect that runs off its panel. Here the example's "쿵" has its left edge moved by 30:

    sed 's/"쿵" 0 1000 500/"쿵" 30 1000 470/' examples/rooftop.comic > tmp/moved.comic
    tmp/main compare examples/rooftop.comic tmp/moved.comic
    tmp/main render examples/rooftop.comic examples/en tmp/before
    tmp/main render tmp/moved.comic examples/en tmp/after

- Right: "different", with exit code 1. An image is centered in its whole declared area, so BOOM! is
  now 15 pixels further right, in plain view. SPEC.md asks for identical pixels "for any lettering
  inside its declared area". NOTES.md only excuses a lettering that's hidden or off the page.
- Seen: `identical: every pixel, with 4 made-up 4x4 images for each lettering`, with exit code 0.
  Yet 001.png is `9233f347` in one render and `4d55a30a` in the other. So a flattened file that's out
  of date passes too: the example's flattened file is "identical" to moved.comic.
- It needs no mask. On `page 800 400`, over a white patch, `lettering "쿵" -100 50 1000 260` is
  "identical" to `lettering "쿵" -20 50 1000 260`, though the word moves by 80 pixels.

`flatten`'s own output isn't affected, since it keeps each area.

**2. `flatten` takes minutes on a small episode that has a soft haze over it.** The language has no
gradients, so this one is made of 256 faint washes, each narrower than the last:

    awk 'BEGIN {
      print "page 800 96000 patch 0 0 800 96000 #fffdf7"
      for (i = 0; i < 5000; i++)
        printf "patch %d %d %d %d #%06x\n", i * 37 % 800, i * 19, 5 + i * 13 % 300, 5 + i * 29 % 300, i * 1741
      for (i = 0; i < 220; i++) printf "lettering \"%d\" %d %d 300 200\n", i, 60 + i % 2 * 400, i * 435
      for (i = 0; i < 256; i++) printf "patch %d 0 %d 96000 #ffffff01\n", i, 800 - 2 * i
    }' > tmp/haze.comic
    tmp/main flatten tmp/haze.comic tmp/haze.flat

- Right: seconds. It has 5,477 layers in 170 KB, and no two letterings overlap. README.md says that
  12,000 layers take about 2 seconds, and neither of its two costly cases applies. Flattening
  haze.flat, which is the same picture with the same fractions, takes 14 seconds.
- Seen: 238 seconds, and then a correct file of 222 layers. With no washes it takes 0.5 seconds, with
  100 it takes 39, and with 200 it takes 142. With 100, `compare` of the two versions takes 38.

### For the owner to decide
Each of these was tried. The first four are named in README.md or NOTES.md.
- A lettering that's painted over stays, so `render` refuses each language that has no image for it.
  This is the open question in NOTES.md.
- `compare` calls a version identical that lacks such a hidden lettering, though `render` then
  refuses one and accepts the other.
- Hand edits to a flattened file are lost with no warning at the next `flatten`, if the mark is kept.
- `flatten EPISODE /dev/stdout` exits with 0, but the report follows the steps in the same stream. So
  what's piped on, or sent to a new file by `>`, is refused when it's read as an episode.
- A flattened file that's cut short between two steps still renders, with exit code 0 and without
  the lost steps. Nothing marks its end. `flatten` leaves no such file, but a broken copy could.
- An image whose Korean name is stored as separate jamo (NFD), as in files from some Macs, isn't
  found. `render` says that "쿵" has no image, while the folder seems to show 쿵.png.

### Tried, with nothing found
- 75,000 random small episodes against a separate exact model in Python: the flattened pixels, the
  counts, the plates' numbers, no buried draw left at any depth, and both versions' slices.
- PNGs with padding, flushes, empty and extra chunks, bad checksums, and too few or too many bytes.
- Odd names and numbers, 999 nested panels, and paths with links, pipes, `..` and 255-byte names.
- Two renders to one OUT, a killed render, an OUT that appears during either command, and a user's
  own folder or link at `.partial-tree-of-NAME`.
- Episodes of up to 194,000 layers with gradients, rain, screentone, round panels and page-long
  masks. Each flattened in under 15 seconds, and rendered in under 10.
