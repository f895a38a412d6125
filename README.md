# comicflat

A webcomic's episode is drawn in thousands of layers, but only its speech and sound effects, the
*lettering*, change from one language to the next. comicflat is a command that saves a publisher
from rebuilding all of those layers for each translation. It merges the fixed art ahead of time into
a few *plates*, and leaves a short list of steps that put the lettering between them. It can then
render those steps with any language's lettering, as PNG slices that are ready to publish. Colors
are exact fractions until that last step, so the slices are the same as the layers would give.

## From an episode to a translation

An episode is a text file that lists its layers from the bottom up. Each has an area, as
`X Y WIDTH HEIGHT`. In this one, examples/short.comic, Mina stands in front of a sound effect:

    page 600 400
    patch "sky" 0 0 600 400 #9fd3f0
    patch "balloon" 40 30 240 120 #ffffff
    lettering "대사 1" 60 40 200 100
    patch "roof" 0 340 600 60 #7a8499
    lettering "쿵" 80 180 400 150
    patch "Mina" 290 220 80 120 #d9534f

Build the program, and flatten the episode:

    $ stet build
    $ tmp/main flatten examples/short.comic tmp/short.flat
    before: 6 layers, with 2 for lettering
    after: 4 layers, with 2 for lettering
    identical: every pixel, with 4 made-up 4x4 images for each lettering

The last line says that both versions were compared, and gave the same picture. tmp/short.flat is in
the same language as the episode. The roof has joined the sky in the first plate, since it doesn't
overlap the speech, but Mina has to stay above the sound effect:

    // Made by comicflat flatten, which may replace this file.
    page 600 400

    // from sky, balloon, roof
    plate "plate-1" {
      tile 0 0 600 30 #9fd3f0
      tile 0 30 40 120 #9fd3f0
      tile 40 30 240 120 #ffffff
      tile 280 30 320 120 #9fd3f0
      tile 0 150 600 190 #9fd3f0
      tile 0 340 600 60 #7a8499
    }

    // from Mina
    plate "plate-2" {
      tile 290 220 80 120 #d9534f
    }

    draw "plate-1"
    lettering "대사 1" 60 40 200 100
    lettering "쿵" 80 180 400 150
    draw "plate-2"

A translation is a folder with a PNG for each lettering, under its name. examples/en has English:

| `대사 1.png` | `쿵.png` |
|-|-|
| ![WHAT A VIEW!](<examples/en/대사 1.png>) | ![BOOM!](examples/en/쿵.png) |

Render it to a new folder. This page is short, so it makes just one slice, tmp/short-en/001.png:

    $ tmp/main render tmp/short.flat examples/en tmp/short-en
    001.png 600x400 1c127331

Each further language takes only that one command. examples/rooftop.comic is a longer episode, with
panels, masks and shading, and it renders with the same folder.

## What's proved, and what's only tested

These are **proved**, for every episode:
- Flattening changes no pixel of the page, whatever the lettering.
- Lettering is never baked into a plate or lost. Each is still there afterward, with its name and its
  area, as many times as it was used.
- When layers are reordered for merging, two trade places only if they don't overlap, or if both
  multiply.
- `compare` says "identical" only if the pages are the same size, no pixel differs with any of its
  made-up images, and each lettering that both files have is in the same area.
- Each pixel that `render` gives to the PNG encoder is the episode's exact pixel, rounded once. So an
  episode and its flattened version have the same slices.
- No slice is made unless each lettering has an image that fits its area.
- `flatten` only saves over a file that it has just found to be empty, or to begin with its own
  "Made by" line, and not to be the episode. `render` only asks for a new folder, replacing nothing.

It's **checked on every run** that the text which `flatten` saves reads back as the very steps that
it made.

These are **only tested**:
- Reading an episode's text, finding each lettering's file, and decoding and encoding PNGs.
- That layers which could merge do, and that the result never has more layers than the episode. It
  isn't always the shortest possible.
- That a crash, a full disk or a second run at the same time leaves no half-written output.
- That a run finishes in time, with no panic. Memory was measured by hand.

[The fine print](#the-fine-print-on-proofs-and-tests) is at the end. The sections before it are for
looking things up.

## The language

A file is UTF-8, and `//` starts a comment. It has `page WIDTH HEIGHT`, then any plates, and then the
layers. An AREA is `X Y WIDTH HEIGHT`, in whole pixels from the top left.

| Write | For |
|-|-|
| `patch "name" AREA COLOR` | A fixed rectangle. The name is optional. |
| `lettering "name" AREA` | Anything translatable, such as speech or a sound effect. It shows only inside AREA. |
| `group "name" { layers }` | Layers that are painted on a clear sheet, and then drawn as one. The name is optional. |
| `plate "name" { tile AREA COLOR … }` | Merged art. It isn't a layer by itself. |
| `draw "name"` | A layer that draws a plate. |

These settings may follow a layer, in any order. A group's come before its `{`.

| Setting | Meaning |
|-|-|
| `cover` or `multiply` | How it blends with what's below. The default is `cover`. |
| `opacity NUMBER` | Fades it. |
| `mask { layers }` | Shows it only as much as these layers are opaque. They may include lettering. |

A NUMBER is from 0 to 1, as in `2/3`, `0.5` or `40%`. A COLOR is `#rrggbb`, `#rrggbbaa`, or four
NUMBERs as in `rgba(1/9 0 1/3 1)`. Two names are the same lettering only if they're spelled exactly
alike.

## The commands

The exit code is 0 for success, 1 if `compare` finds a difference, and 2 for a mistake in a file or
in the command line, anything that's refused, or a file that can't be read or saved. If the report
can't be printed, it's 101, or 141 for a closed pipe, and OUT has already been saved.

### `flatten EPISODE OUT`

This saves the plates and the steps in OUT, and prints the report above. A plate is exact text, and
not an image, and its comment lists the patches that went into it.

OUT's first line, `// Made by comicflat flatten, …`, is the *mark*. `flatten` only saves if OUT
doesn't exist, is empty, or has the mark as its whole first line. For a link, it's the file behind it
that counts. Any other file, or one that can't be read, is left alone:

    comicflat: rooftop.comic wasn't made by flatten, so choose another name or delete it first

The limits:
- A flattened file that has no mark, such as one from before there was a mark, is refused as OUT like
  any other. Every command still reads it.
- A file that's edited by hand and keeps the mark will be replaced. To keep it, delete that line.
- Nothing marks the end of a flattened file. If a broken copy cuts it short between two steps, it
  still renders, without the lost steps.
- With /dev/stdout as OUT, the report follows the steps in the same stream, so what comes out can't
  be read as an episode.
- Flattening a flattened file lists the old plates' names in place of the patches', as in
  `// from plate-1`.

### `compare FIRST SECOND`

This compares any two files, and shows a pixel that differs. There are four *trials*, in which each
lettering gets a made-up image that's blank, solid, translucent or speckled, repeated across its
area. They needn't be painted where both files come down to the same steps. If the pages' sizes and
their pixels are the same, it looks for a name that both files use with different areas, even one
that never shows, and shows the first by code point:

    different: lettering "쿵" is at 0 1000 500 260 against 30 1000 470 260

It doesn't try every image, and a name that only one file uses goes by pixels alone. So a version
that lacks a hidden or off-page lettering is "identical", though `render` asks only the other for
that image.

### `render EPISODE LETTERING OUT [--slice HEIGHT]`

This takes a layered or a flattened episode, and one language's folder. It makes the new folder OUT,
and prints each slice's name, its size and the CRC-32 of its pixels, as red, green, blue and alpha
bytes, row by row. After a correction, render to a new folder, and upload the slices whose CRC has
changed.

LETTERING needs an image for each lettering, even one that never shows, and other files are ignored.
A file with exactly the lettering's name comes first, even if it's damaged. If there's none, the
name's composed form (NFC) is tried, and then its decomposed form (NFD), as in files from some Macs.

An image is any 8-bit RGBA PNG that isn't interlaced. A byte v means v/255, and gamma and color
profiles are ignored. A smaller image is centered in its area, with any odd spare pixel at the right
or the bottom. If any lettering has a problem, nothing is made, and all of them are listed by name:

    comicflat: lettering "a/b" can't be a file's name
    comicflat: lettering "간판" can't be read as an 8-bit RGBA PNG
    comicflat: lettering "대사 1" has no image
    comicflat: lettering "쿵" is 520x200, but its area is 500x260

A pixel is rounded to the nearest bytes, with halves going up. If its alpha comes to 0, so do its
channels.

OUT appears whole or not at all. If anything is there already, even an empty folder or a link, it's
left alone:

    comicflat: out already exists, so choose another name or delete it first

A run that's killed leaves its unfinished work in `.partial-tree-of-NAME`, beside OUT, and the next
run to that OUT removes it.

The limits:
- HEIGHT is from 1 to 10,000, and is 1,280 by default. The last slice has what's left.
- A page may be up to 10,000 wide, and have up to 999 slices.
- An image may not be wider or taller than its area.
- A link that's in LETTERING may not lead out of it. LETTERING itself may be a link.

## How it flattens

1. A group is opened if its layers give the same picture without it. That includes most panels with
   a hard-edged mask, but not a group that's faded or has a soft mask (src/ungroup.stet). Each
   lettering that crosses a panel's edge then needs the mask, so a panel with many stays closed.
2. Each layer sinks past those that it doesn't overlap, or that multiply when it does too, so that
   fixed layers come together in runs (src/merge.stet).
3. Each run is baked into a plate of rectangles (src/bake.stet), unless it's too *intricate*.
4. Each step that's *buried* is left out, unless it has lettering (src/bury.stet).

src/flatten.stet runs the stages, and repeats the last three in each group or mask that remains.

Art is too intricate if its plate would have **over 10,000 tiles, and over 16 for each patch in it**.
That happens where many lines cross, since each crossing needs a tile. Such a run is split in two,
between its tall layers and its wide ones, and each part is flattened in the same way
(src/split.stet). So a crosshatch becomes two plates, one for each direction, and it takes more if
the directions take turns. A group or a mask that's too intricate stays, with its own plates. Each
tile of a plate that the episode draws counts as a patch, and one such plate is never split. If
splitting would leave more layers than the episode has, no group is opened.

A step is buried if every pixel of the page that it could paint lies under a fully opaque tile of a
later `draw` that covers, with no opacity or mask. Several tiles and several draws may share the
job, and the buried step's own blend doesn't matter. The same goes among the steps of a group or a
mask that remains. A plate that's no longer drawn isn't written, and the rest are numbered with no
gaps. These stay:
- A step that can show at even one pixel, however faintly. It isn't trimmed.
- A step that has lettering: a lettering, a `draw` that one masks, or a group with one in it.
- A step that's only covered from the other side of a group's braces.

Nothing is merged again afterward, so flattening the output may save a few more layers.

## Time and memory

Flattening's time depends on the layers, and not on the size of the page. These are for `flatten`,
with its comparison, on a page 800 wide:

| Episode | Time | Memory | Saved |
|-|-|-|-|
| 12,000 layers in panels | 1 s | 30 MB | 2 MB |
| 116,000 layers, in panels or spilling into each other | 10 s | 350 MB | 20 MB |
| A screentone of 400,000 dots, multiplied or not | 6 s | 570 MB | 22 MB |
| 256 faint washes over 5,000 patches and 220 letterings | 6 s | 20 MB | 1 MB |
| A crosshatch 96,000 tall, with lines every 8 pixels | 7 s | 60 MB | 0.4 MB |
| The same, with lines every 5 pixels | 14 s | 70 MB | 0.6 MB |

`compare` of that haze's two versions takes as long as flattening it. The flattened crosshatch renders
in 6 seconds and 13 MB, like the layered one. Some things cost more than the size of the file suggests:
- Each `draw` costs as much as its plate's tiles. 1,000 draws of 1,000 tiles take 300 MB.
- Comparing looks at each place where lines cross, and takes twice as long if they're in a faded group.
- Washes are only blended ahead with neighbors of the same blend. 100 that take turns to cover and to
  multiply take 15 seconds over those 5,000 patches.
- Comparing is slow where many letterings lie on top of each other, if the two files don't have the
  same steps there. 200 that all overlap, each with its own edges, then take 25 seconds. Buried ones
  count too, unless a single tile hides them: 3,000 in one pile, under a plate with 6,000 patches,
  take 3 seconds.

`render` holds all of the images and one slice in memory, at 4 bytes a pixel, so the largest slice
takes 400 MB. Its time goes mostly on pixels where the lettering changes, and grows with the steps
there. A flattened episode of 800 by 96,000, with 220 letterings of 300 by 200 that are all noise,
takes 10 seconds and 80 MB. With eight more steps over each lettering, it takes 40 seconds. Plain art
takes about 3 seconds for a billion pixels, so the largest page would take five minutes.

## The fine print on proofs and tests

The proofs start from the episode as it was parsed and the images as they were decoded, and are about
runs that finish. src/shade.stet has the blending formulas, and src/art.stet says how layers make a
picture. The claims take those on trust, along with `Area.has`, which says whether a pixel is in a
rectangle. "The library" is Stet's own, which does the reading and saving.

Also proved of flattening:
- Opening groups keeps the picture and the lettering. The rule on trading places isn't claimed of it.
- The search for buried steps leaves out each buried step that has no lettering, and keeps
  all the other steps, in order. So a step that can show is always kept. That the page and every
  group get this search is only tested.

Also proved of comparing:
- A pixel that's found to differ is on the page, and does differ in that trial. A lettering that's
  found to have moved has done so, is the first such by name, and is only reported if no pixel
  differs in any trial.
- Each lettering gets a made-up image for each trial. A blank one is clear all over, a solid one is
  opaque all over, and a translucent one has no clear or opaque pixel.
- What `compare` prints, and its exit code, come from comparing the two files that it was given.

Also proved of rendering:
- The slices cover the page from the top, with no gap or overlap, and all but the last are HEIGHT
  tall. A page is too large just when it's over 10,000 wide or needs over 999 slices.
- The exact pixels are those with each image centered in its area.
- One file is added for each slice, numbered from 1, and no slice's line is printed until the folder
  is saved.

Also proved of `flatten`'s file:
- It only saves OUT, once, and nothing else but `render` changes a file. By then the text to save has
  been compared with the episode and found identical.
- Its check of OUT also passes what has no contents to lose, like a folder, a pipe or a terminal.
  What another program writes there between that check and the end of the save isn't noticed.
- What's saved has the mark as its first line, and no marked file is taken for someone else's.

If a check on a run fails, the program panics with exit code 101 and saves nothing:
- Writing the text isn't proved, which is why it's read back (src/matching.stet). It's proved that a
  text which passes has, as this program reads it, the episode's pixels for any lettering, and all of
  its lettering, even any that never shows.
- The proof doesn't trust the library's greatest common divisor: each division by it is checked to
  leave no remainder.
- `render` checks that each decoded image has the size that its header gave, and that no lettering's
  name has two areas.

How the tested promises are tried:
- Generated episodes use each part of the language, and their pixels and lettering are compared with
  a plain model's, however their art is split. A lettering that the parser dropped from the episode
  would only be noticed here.
- PNGs are tried in both directions against Python's zlib, and images under names as they're spelled,
  composed and decomposed.
- Saves are cut short by a kill, a power loss and a failing disk. They leave the old OUT or the new.
- Long, deep and huge episodes are timed, as are screentones, hazes and crosshatches. An ordinary
  episode has to render in under a minute.

Also only tested:
- That what's written passes the check above.
- That art is split just when it's too intricate, and into few plates.
- That no buried step without lettering is left, on the page or in any group that remains. A plain
  model looks for them, pixel by pixel.
- That the plates which are written are just those that are drawn, numbered with no gaps.
- That a plate is written once, that its tiles don't overlap, and that its comment lists the right
  patches.
- That the made-up images vary by pixel and by lettering, and that a speckled one mixes clear,
  opaque and translucent pixels. They're random, so a particular one may lack one of the three.
- The counts that `flatten` prints, and how a difference's pixel, colors and areas are spelled.
- That a refused OUT gets its message and exit code, that a marked one does get replaced, and that
  OUT is looked at only after the flattening. Links, folders, pipes and unreadable files are tried.
- That the library sees through links and other spellings of the episode's path, and that its new
  folder replaces nothing.
- That each problem with lettering is reported in the right words and order, that a damaged PNG is
  refused, and that one which is sound and fits is taken.
- That each slice's file and printed line come from its pixels.
