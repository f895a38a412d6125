# Reviews

Bugs 1 to 4 below have since been fixed, and so has the point about decomposed file names.

## 2027-01-09, at 9888dac

### Bugs, worst first

**1. `compare` calls two versions identical when a lettering has moved, and the published slices
differ.** It happens when the edges that moved are off the page or behind a panel's mask, as with a
sound effect that runs off its panel. Here the example's "쿵" has its left edge moved by 30:

    sed 's/"쿵" 0 1000 500/"쿵" 30 1000 470/' examples/rooftop.comic > tmp/moved.comic
    tmp/main compare examples/rooftop.comic tmp/moved.comic
    tmp/main render examples/rooftop.comic examples/en tmp/before
    tmp/main render tmp/moved.comic examples/en tmp/after

- Right: "different", with exit code 1. An image is centered in its whole declared area, so BOOM! is
  now 15 pixels further right, in plain view. SPEC.md asks for identical pixels "for any lettering
  inside its declared area". NOTES.md only excuses a lettering that's hidden or off the page.
- Seen: `identical: every pixel, with 4 made-up 4x4 images for each lettering`, with exit code 0.
  Yet 001.png is `9233f347` in one render and `4d55a30a` in the other. So a flattened file that's out
  of date passes too: the example's flattened file is "identical" to moved.comic.
- It needs no mask. On `page 800 400`, over a white patch, `lettering "쿵" -100 50 1000 260` is
  "identical" to `lettering "쿵" -20 50 1000 260`, though the word moves by 80 pixels.

`flatten`'s own output isn't affected, since it keeps each area.

**2. `flatten` takes minutes on a small episode that has a soft haze over it.** The language has no
gradients, so this one is made of 256 faint washes, each narrower than the last:

    awk 'BEGIN {
      print "page 800 96000 patch 0 0 800 96000 #fffdf7"
      for (i = 0; i < 5000; i++)
        printf "patch %d %d %d %d #%06x\n", i * 37 % 800, i * 19, 5 + i * 13 % 300, 5 + i * 29 % 300, i * 1741
      for (i = 0; i < 220; i++) printf "lettering \"%d\" %d %d 300 200\n", i, 60 + i % 2 * 400, i * 435
      for (i = 0; i < 256; i++) printf "patch %d 0 %d 96000 #ffffff01\n", i, 800 - 2 * i
    }' > tmp/haze.comic
    tmp/main flatten tmp/haze.comic tmp/haze.flat

- Right: seconds. It has 5,477 layers in 170 KB, and no two letterings overlap. README.md says that
  12,000 layers take about 2 seconds, and neither of its two costly cases applies. Flattening
  haze.flat, which is the same picture with the same fractions, takes 14 seconds.
- Seen: 238 seconds, and then a correct file of 222 layers. With no washes it takes 0.5 seconds, with
  100 it takes 39, and with 200 it takes 142. With 100, `compare` of the two versions takes 38.

### For the owner to decide
Each of these was tried. The first four are named in README.md or NOTES.md.
- A lettering that's painted over stays, so `render` refuses each language that has no image for it.
  This is the open question in NOTES.md.
- `compare` calls a version identical that lacks such a hidden lettering, though `render` then
  refuses one and accepts the other.
- Hand edits to a flattened file are lost with no warning at the next `flatten`, if the mark is kept.
- `flatten EPISODE /dev/stdout` exits with 0, but the report follows the steps in the same stream. So
  what's piped on, or sent to a new file by `>`, is refused when it's read as an episode.
- A flattened file that's cut short between two steps still renders, with exit code 0 and without
  the lost steps. Nothing marks its end. `flatten` leaves no such file, but a broken copy could.
- An image whose Korean name is stored as separate jamo (NFD), as in files from some Macs, isn't
  found. `render` says that "쿵" has no image, while the folder seems to show 쿵.png.

### Tried, with nothing found
- 75,000 random small episodes against a separate exact model in Python: the flattened pixels, the
  counts, the plates' numbers, no buried draw left at any depth, and both versions' slices.
- PNGs with padding, flushes, empty and extra chunks, bad checksums, and too few or too many bytes.
- Odd names and numbers, 999 nested panels, and paths with links, pipes, `..` and 255-byte names.
- Two renders to one OUT, a killed render, an OUT that appears during either command, and a user's
  own folder or link at `.partial-tree-of-NAME`.
- Episodes of up to 194,000 layers with gradients, rain, screentone, round panels and page-long
  masks. Each flattened in under 15 seconds, and rendered in under 10.

## 2027-01-09, at 60f4f35

A second look at the same code, where the review above didn't go. Its bugs 1 and 2 are still open, so
these are numbered on from there. Both are about cost. No new wrong pixel, lost file or panic turned up.

### Bugs, worst first

**3. `flatten` takes minutes on a screentone if its group is set to `multiply`.** That's the usual way
to lay tone over art. Here black dots, 4 pixels apart, cover the top twelfth of an ordinary page:

    awk 'BEGIN {
      print "page 800 96000 patch 0 0 800 96000 #fffdf7 group \"tone\" multiply {"
      for (i = 0; i < 400000; i++) print "patch", i % 200 * 4, int(i / 200) * 4, "2 2 #000000"
      print "}"
    }' > tmp/tone.comic
    tmp/main flatten tmp/tone.comic tmp/tone.flat

- Right: seconds. With the word `multiply` deleted it's the same picture, and `flatten` saves the very
  same bytes in 4 seconds. No two dots overlap, and neither of README.md's costly cases applies.
- Seen: 461 seconds, and then a correct file of 1 layer. A quarter of the dots take 12 seconds. With
  220 letterings added, another run took 247 seconds, against 6 without `multiply`.

**4. A crosshatch of 12,000 lines makes `flatten` use gigabytes, and the flattened episode then costs
far more to render than the layered one.** This is a faint grid, as for a canvas texture:

    awk -v step=8 'BEGIN {
      print "page 800 96000 patch 0 0 800 96000 #fffdf7"
      for (x = 0; x < 800; x += step) print "patch", x, "0 1 96000 #00000020"
      for (y = 0; y < 96000; y += step) print "patch 0", y, "800 1 #00000020"
    }' > tmp/grid.comic
    tmp/main flatten tmp/grid.comic tmp/grid.flat
    tmp/main render tmp/grid.comic examples/en tmp/grid-layered
    tmp/main render tmp/grid.flat examples/en tmp/grid-flat

- Right: README.md says that 12,000 layers take about 2 seconds, and this has neither of its costly
  cases. The ticket for `render` asked for under a gigabyte on an ordinary flattened episode of this
  size. And the point of flattening is to leave less work for each translation.
- Seen: the slices are the same either way, but the costs are below. The report says only
  `after: 1 layer`, so nothing warns of them. With 220 letterings added, the last `flatten` took 79 s.

| step | Layers | Episode | Flattened | `flatten` | `render`, layered | `render`, flattened |
|-|-|-|-|-|-|-|
| 8 | 12,101 | 362 KB | 272 MB | 22 s, 3.8 GB | 4 s, 13 MB | 9 s, 2.2 GB |
| 5 | 19,361 | 579 KB | 697 MB | 56 s, 9.6 GB | 9 s, 13 MB | 22 s, 5.7 GB |

### For the owner to decide
Each of these was tried. The first two are named in NOTES.md or README.md.
- From inside a language's folder, `render ../ep.comic . pub/en` is denied if `pub` is a link to
  another folder. The first line of the refusal tells the user to edit package.stet.
- If `render` can't print its report, as on a full disk, it exits with 101 but OUT is whole. A retry is
  refused, and the checksums can only be had by rendering to another name.
- An image that's a link such as `en/쿵.png -> ../en/boom.png` "can't be read", though it ends inside
  LETTERING. A link to the same file by its name or its absolute path works.
- Flattening a flattened file, which README.md says may save more layers, loses the patches' names.
  `// from paper, sky, …` becomes `// from plate-1`.

### Tried, with nothing found
- 200,000 random episodes that are mostly nested panels, with empty, hard and lettered masks, each
  flattened twice over. None panicked or gained a layer. Nests of 1,000 were flattened and rendered.
- 1,200 sound PNGs with every zlib level, window and strategy, split and padded, and 6,000 with a
  flipped bit or a cut under a valid chunk checksum. Each was taken or refused just as Python's zlib did.
- Episodes of full size with feathered, slanted and faded panels, gradients in lettering, a page-long
  watermark and a vignette. Each flattened, and rendered with noise for lettering, in about 10 seconds
  or less.
- Letterings named like `...뭐?`, `.git` and `CON`, and paths in CP949 or with `*`, `$` or a newline.
- `--slice` before, between and after the paths, 999 and 1,000 slices, the largest slice's memory, and
  10,000 letterings, all missing and then all there with only 32 files allowed open.
- Ctrl-C and other signals, a limit on file size during each save, closed standard output, episodes
  from pipes, and 20 runs of `flatten` to one OUT at once.
