// The laws of blending that flattening relies on. Each holds for all exact colors.
import ./shade { Blend, Shade, Terms }

// A clear pixel changes nothing, and over a clear one the blend makes no difference.
pub proof fn clear_is_neutral(color: Shade, blend: Blend) {
  claim Shade.clear().over(color, blend) == color
  claim color.over(Shade.clear(), blend) == color

  unfold Shade.clear().terms.over(color.terms, blend)
  unfold color.terms.over(Shade.clear().terms, blend)
}

// Two layers with the same blend can be merged before the backdrop is known.
pub proof fn like_blends_merge(top: Shade, middle: Shade, below: Shade, blend: Blend) {
  claim top.over(middle, blend).over(below, blend) == top.over(middle.over(below, blend), blend)

  (a, b, c) = (top.terms, middle.terms, below.terms)
  terms_merge(a, b, c, blend)
  prove c.lowest() == below and a.lowest() == top
  shade.over_of_lowest(a.over(b, blend), c, blend)
  shade.over_of_lowest(a, b.over(c, blend), blend)
}

proof fn terms_merge(a: Terms, b: Terms, c: Terms, blend: Blend) {
  claim a.over(b, blend).over(c, blend) == a.over(b.over(c, blend), blend)

  cases blend
  unfold a.over(b, blend)
  unfold b.over(c, blend)
  unfold a.over(b, blend).over(c, blend)
  unfold a.over(b.over(c, blend), blend)
}

// Two layers that multiply can be drawn in either order.
pub proof fn multiplies_commute(first: Shade, second: Shade, below: Shade) {
  claim first.over(second.over(below, :multiply), :multiply)
    == second.over(first.over(below, :multiply), :multiply)

  unfold first.terms.over(second.terms, :multiply)
  unfold second.terms.over(first.terms, :multiply)
  prove first.over(second, :multiply) == second.over(first, :multiply)
  like_blends_merge(first, second, below, :multiply)
  like_blends_merge(second, first, below, :multiply)
}

pub proof fn opaque_hides(top: Shade, below: Shade) {
  require top.is_opaque()
  claim top.over(below, :cover) == top

  unfold top.terms.over(below.terms, :cover)
  prove top.terms.over(below.terms, :cover) == top.terms.times(below.terms.whole)
  shade.scale_is_ignored(top.terms, below.terms.whole)
}

pub proof fn opaque_stays(top: Shade, below: Shade, blend: Blend) {
  require top.is_opaque() or below.is_opaque()
  claim top.over(below, blend).is_opaque()

  unfold top.terms.over(below.terms, blend)
  unfold top.over(below, blend)
}

pub proof fn clear_masks(color: Shade) {
  claim color.through(Shade.clear()) == Shade.clear()
  claim Shade.clear().through(color) == Shade.clear()

  unfold color.terms.through(Shade.clear().terms)
  unfold Shade.clear().terms.through(color.terms)
  shade.scale_is_ignored(Shade.clear().terms, color.terms.whole)
}

pub proof fn opaque_mask_shows_all(color: Shade, mask: Shade) {
  require mask.is_opaque()
  claim color.through(mask) == color

  unfold color.terms.through(mask.terms)
  prove color.terms.through(mask.terms) == color.terms.times(mask.terms.whole)
  shade.scale_is_ignored(color.terms, mask.terms.whole)
}
