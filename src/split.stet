// Says when art is too intricate for one plate, and where a run of it is split. Lines that cross
// need a tile at each crossing, so one plate can be far larger than the layers that it stands for.
import ./area { Area }
import ./art { Art, Layer }
import ./measure { outlines }

// A plate may have this many tiles in all, or this many for each patch if that's more.
pub data Allowance { in_all: Size = 10_000, per_patch: Size = 16 }

// Each tile of a plate that's drawn counts as a patch.
pub fn Allowance.max_tiles(self, art: Art) -> Int { max(@in_all, @per_patch * outlines(art).size) }

// The total width and height of some patches, as far as they're on the page. These only guide a
// choice, so they needn't be exact.
data Lengths { across: F64 = 0, down: F64 = 0 }

// Returns how many of the run's layers go in its lower part. How often a part's edges cross goes
// with its total width times its total height, so this parts wide layers from tall ones.
pub fn lower_size(run: [Layer], page: Area) -> Int {
  require run.size > 1
  claim 0 < result < run.size

  var totals = List<Lengths>(), total = Lengths {}
  for layer in run {
    for area in outlines(layer.art) {
      if not area.overlaps(page) { continue }
      total.across += F64(min(area.right, page.right) - max(area.left, page.left))
      total.down += F64(min(area.bottom, page.bottom) - max(area.top, page.top))
    }

    totals.push(total)
  }

  // A tie goes to the middle, which keeps the recursion shallow.
  sizes = List.filled_by(run.size - 1, at => at + 1)
  best = sizes.min_by(size => {
    lower = totals[size - 1]
    upper_crossings = (total.across - lower.across) * (total.down - lower.down)
    (lower.across * lower.down + upper_crossings, (2 * size - run.size).abs())
  })

  best else panic("two layers can be parted")
}
