// The laws of blending that flattening relies on. Each holds for all exact colors.
part of shade

// A clear pixel changes nothing, and over a clear one the blend makes no difference.
pub proof fn clear_is_neutral(top: Shade, below: Shade, blend: Blend) {
  about top.over(below, blend)
  claim if top == Shade.clear() { top.over(below, blend) == below }
  claim if below == Shade.clear() { top.over(below, blend) == top }
}

// Two layers with the same blend can be merged before the backdrop is known.
pub proof fn like_blends_merge(top: Shade, middle: Shade, below: Shade, blend: Blend) {
  claim top.over(middle, blend).over(below, blend) == top.over(middle.over(below, blend), blend)

  (a, b, c) = (top.terms, middle.terms, below.terms)
  terms_merge(a, b, c, blend)
  prove c.lowest() == below and a.lowest() == top
  over_of_lowest(a.over(b, blend), c, blend)
  over_of_lowest(a, b.over(c, blend), blend)
}

proof fn terms_merge(a: Terms, b: Terms, c: Terms, blend: Blend) {
  claim a.over(b, blend).over(c, blend) == a.over(b.over(c, blend), blend)
}

// Two layers that multiply can be drawn in either order.
pub proof fn multiplies_commute(first: Shade, second: Shade, below: Shade) {
  claim first.over(second.over(below, :multiply), :multiply)
    == second.over(first.over(below, :multiply), :multiply)

  // With no backdrop, the formula is symmetric.
  prove first.over(second, :multiply) == second.over(first, :multiply)

  // Either order can be merged before it meets the backdrop.
  like_blends_merge(first, second, below, :multiply)
  like_blends_merge(second, first, below, :multiply)
}

pub proof fn opaque_hides(top: Shade, below: Shade) {
  about top.over(below, :cover)
  claim if top.is_opaque() { top.over(below, :cover) == top }

  if top.is_opaque() { scale_is_ignored(top.terms, below.terms.whole) }
}

pub proof fn opaque_stays(top: Shade, below: Shade, blend: Blend) {
  about top.over(below, blend)
  claim if top.is_opaque() or below.is_opaque() { top.over(below, blend).is_opaque() }
}

pub proof fn clear_masks(color: Shade, mask: Shade) {
  about color.through(mask)
  claim if color == Shade.clear() or mask == Shade.clear() { color.through(mask) == Shade.clear() }
}

pub proof fn opaque_mask_shows_all(color: Shade, mask: Shade) {
  about color.through(mask)
  claim if mask.is_opaque() { color.through(mask) == color }

  if mask.is_opaque() { scale_is_ignored(color.terms, mask.terms.whole) }
}
