# Notes

## Open questions
None.

## Rules that must always hold
1. Whatever lettering goes in its declared area, the flattened episode has exactly the pixels of
   the original. Nothing is rounded, and a step that can show at even one pixel is kept.
2. Two layers trade places only if they don't overlap, or if both multiply.
3. Lettering is never baked into a plate, and never lost: all of it is in the saved file, even if it
   can never show.
4. The flattened episode never has more layers than the original.
5. When two versions are reported to be identical, no pixel differed with the made-up lettering, and
   each lettering that both have is in the same area.
6. `flatten` never changes the episode's own file, or any file that has something in it and doesn't
   begin with the mark. Whatever it has saved, it will replace on a later run.
7. `render` never changes anything that's already there. All that it removes is a killed run's
   unfinished work on the same OUT.
8. OUT appears whole or not at all, even if the run fails or is killed.
9. Every pixel of every slice is the episode's exact pixel, rounded once. So an episode and its
   flattened version give the same slices, or the same problems with lettering.
10. No slice is made unless every lettering has an image that fits its area.
11. A folder gives the same slices whether its file names are composed or decomposed, unless two of
    them become one name.

## Other rules

### The language
- Multiplying uses the W3C compositing formula: over nothing, a multiplied layer shows as it is.
- A lettering's name may be used again, say for a shadow or a mask, but only with the same area. It
  stands for the same image each time.
- Where the tiles of a hand-written plate overlap, the later one replaces the earlier.
- A line ends at LF, CR LF, CR or any of Unicode's other line endings: VT, FF, NEL and the line and
  paragraph separators. That goes for a comment and for the mark's line too.
- Groups and masks nest at most 1,000 deep, so that the stack can't overflow. Edges fit in 64 bits.

### `flatten`
- Lettering counts as overlapping all of its declared area, even at opacity 0, unless a mask keeps
  it away from the other layer.
- Lettering that's well inside an outline of several patches may keep that mask.
- Art may reach off the page, and plates are cropped to it. A plate with nothing to show isn't drawn,
  unless it masks lettering or is masked by it.
- A patch that's painted over stays if it shares a plate with one that shows.
- Whether art is too intricate goes by all of its patches, including those in masks and those that
  are hidden or off the page. It's also too intricate if one part of its plate is over the limit.
- Plates with the same tiles and the same patch names are written once, and share a name.
- A patch with no name is listed under the name of the nearest group that has one. Groups that
  remain in the output lose their names, and the episode's comments aren't carried over.
- The mark's line may end with the file. Nothing may come before it, not even a byte-order mark, and
  what comes after it doesn't matter.
- OUT is looked at last, just before it's saved, so a mistake in the episode is reported first.
- An OUT that's a folder or a named pipe is refused. /dev/null, a terminal and a piped /dev/stdout
  have nothing to lose, and are written to. A disk's device counts as a file.

### `compare`
- The made-up images are the same on every run.

### `render`
- It stops at the first of these: a mistake in the episode, a page that's too large, problems with
  lettering, and something at OUT. The folder that's to hold OUT has to exist.
- While one `render` is saving an OUT, a second one to that OUT is refused as busy.
- An EPISODE or an OUT that's reached by a link inside LETTERING, and is outside it, is denied.
- LETTERING is only looked in for the episode's own names. If it's missing, each "has no image", and
  an episode with no lettering renders anyway. A link to nothing counts as no file. A name that's
  too long for the disk as the episode spells it "can't be read", unless another form of it is there.
- An image that's a link leading out of LETTERING "can't be read", even if another form of its name
  is there. The runtime adds a line of its own about the link, above the list of problems.
- An image is centered in its whole declared area, even if some of that is off the page.
- A PNG is damaged if any checksum is wrong, if it has too few or too many pixels, or if it's cut
  short. One that's both damaged and too large "can't be read". Spare bytes after its compressed
  pixels or after its end are ignored, and an animated one gives its still image.
