# comicflat

Merges a comic's fixed art layers into a few *plates* ahead of time, and leaves a short program of
steps for the lettering that changes by language. Colors are exact fractions, so nothing is rounded.

    stet build
    tmp/main flatten examples/rooftop.comic tmp/rooftop.flat
    tmp/main compare examples/rooftop.comic tmp/rooftop.flat

`flatten EPISODE OUT` compares both versions, saves the plates and the steps in OUT, and prints:

    before: 20 layers, with 3 for lettering
    after: 7 layers, with 3 for lettering
    identical: every pixel, with 4 made-up 4x4 images for each lettering

OUT is in the same language as the episode. It lists the plates, each with the names of the patches
that went into it, and then the steps:

    draw "plate-1"
    lettering "대사 1" 100 100 260 100
    lettering "대사 2" 460 780 240 80
    lettering "쿵" 0 1000 500 260 multiply mask {
      draw "plate-2"
    }
    draw "plate-3"
    draw "plate-4" multiply

`compare FIRST SECOND` compares any two files, and shows a pixel that differs. Each lettering gets a
blank, a solid, a translucent and a speckled image, repeated across its area.

The exit code is 0 for success, 1 if `compare` finds a difference, and 2 for a mistake in a file or
in the command line.

## The language

A file is UTF-8, and `//` starts a comment. It has `page WIDTH HEIGHT`, then any plates, and then the
layers from the bottom up. An AREA is `X Y WIDTH HEIGHT`, in whole pixels from the top left.

| Write | For |
|-|-|
| `patch "name" AREA COLOR` | A fixed rectangle. The name is optional. |
| `lettering "name" AREA` | Anything translatable, such as speech or a sound effect. It shows only inside AREA. |
| `group "name" { layers }` | Layers that are painted on a clear sheet, and then drawn as one. The name is optional. |
| `plate "name" { tile AREA COLOR … }` | Merged art. It isn't a layer by itself. |
| `draw "name"` | A layer that draws a plate. |

These settings may follow a layer, in any order. A group's come before its `{`.

| Setting | Meaning |
|-|-|
| `cover` or `multiply` | How it blends with what's below. The default is `cover`. |
| `opacity NUMBER` | Fades it. |
| `mask { layers }` | Shows it only as much as these layers are opaque. They may include lettering. |

A NUMBER is from 0 to 1, as in `2/3`, `0.5` or `40%`. A COLOR is `#rrggbb`, `#rrggbbaa`, or four
NUMBERs as in `rgba(1/9 0 1/3 1)`.

## How it flattens

1. A group is opened if its layers give the same picture without it. That includes most panels with
   a hard-edged mask, but not a group that's faded or has a soft mask (src/ungroup.stet).
2. Each layer sinks past those that it doesn't overlap, or that multiply when it does too, so that
   fixed layers come together in runs (src/merge.stet).
3. Each run is baked into a plate of rectangles (src/plates.stet).

The time depends on the layers, and not on the size of the page. 12,000 layers take about 2 seconds.
116,000 take 20 seconds in panels, and over a minute if they spill into each other all the way down.

## What's proved, and what isn't

Proved, for every episode, whenever flattening finishes:
- Each pixel of the page is exactly the same after flattening, for any lettering. src/shade.stet has
  the blending formulas, and src/art.stet says how layers make a picture.
- The function that moves a layer is only called if each layer that it passes either doesn't overlap
  it, or multiplies when it does too.
- Only art with no lettering is baked. Each lettering is still there afterward, with its name and
  its area, as many times as it was used.

Checked on every run:
- Reading and writing the text aren't proved. So `flatten` reads its own output back and compares it
  with the episode, and saves nothing if they differ.
- The proof doesn't trust the library's greatest common divisor: each division by it is checked to
  leave no remainder.

Only tested:
- That the text is read and written correctly, against a plain model on generated episodes.
- That layers which could merge do. The result is short, but isn't always the shortest possible.
- That a plate's tiles don't overlap, and that `compare` agrees with painting every pixel.
- That the episode is never overwritten, and that a crash leaves the old OUT or the new one.
