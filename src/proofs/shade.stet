// Why it makes no difference when fractions are reduced.
part of shade

proof fn gcd_scales(a: Int, b: Int, factor: Int) {
  require a >= 0, b >= 0, factor > 0
  decreases b
  claim gcd(factor * a, factor * b) == factor * gcd(a, b)

  if b > 0 { gcd_scales(b, a % b, factor) }
}

proof fn gcd_divides(a: Int, b: Int) {
  require a >= 0, b >= 0, a > 0 or b > 0
  decreases b
  claim a % gcd(a, b) == 0 and b % gcd(a, b) == 0

  if b > 0 { gcd_divides(b, a % b) }
}

proof fn factor_divides(terms: Terms) {
  spec factor = common_factor(terms)
  claim terms.tone % factor == 0 and terms.alpha % factor == 0 and terms.whole % factor == 0

  gcd_divides(terms.alpha, terms.whole)
}

proof fn factor_scales(terms: Terms, factor: Int) {
  require factor > 0
  claim common_factor(terms.times(factor)) == factor * common_factor(terms)

  gcd_scales(terms.alpha, terms.whole, factor)
  gcd_scales(terms.tone, gcd(terms.alpha, terms.whole), factor)
}

proof fn blend_stays_in_range(top: Terms, below: Terms) {
  spec gap = top.whole - top.alpha
  claim 0
    <= top.tone * (below.whole - below.alpha) + top.tone * below.tone
    <= top.tone * below.whole
    <= top.alpha * below.whole
  claim 0 <= gap * below.tone <= gap * below.alpha <= gap * below.whole
}

pub proof fn scale_is_ignored(terms: Terms, factor: Int) {
  require factor > 0
  claim terms.times(factor).lowest() == terms.lowest()

  factor_scales(terms, factor)
  left = terms.times(factor).lowest().terms
  right = terms.lowest().terms
  both = factor * common_factor(terms)
  prove left.times(both) == right.times(both)
}

pub proof fn same_ratios_are_one_shade(a: Terms, b: Terms) {
  claim (a.lowest() == b.lowest()) == a.has_ratios_of(b)

  scale_is_ignored(a, b.whole)
  scale_is_ignored(b, a.whole)
}

proof fn over_scales(top: Terms, below: Terms, blend: Blend, j: Int, k: Int) {
  require j > 0, k > 0
  claim top.times(j).over(below.times(k), blend) == top.over(below, blend).times(j * k)
}

pub proof fn over_of_lowest(top: Terms, below: Terms, blend: Blend) {
  claim top.lowest().over(below.lowest(), blend) == top.over(below, blend).lowest()

  (j, k) = (common_factor(top), common_factor(below))
  over_scales(top.lowest().terms, below.lowest().terms, blend, j, k)
  scale_is_ignored(top.lowest().terms.over(below.lowest().terms, blend), j * k)
}

proof fn through_scales(terms: Terms, mask: Terms, j: Int, k: Int) {
  require j > 0, k > 0
  claim terms.times(j).through(mask.times(k)) == terms.through(mask).times(j * k)
}

pub proof fn through_of_lowest(terms: Terms, mask: Terms) {
  claim terms.lowest().through(mask.lowest()) == terms.through(mask).lowest()

  (j, k) = (common_factor(terms), common_factor(mask))
  through_scales(terms.lowest().terms, mask.lowest().terms, j, k)
  scale_is_ignored(terms.lowest().terms.through(mask.lowest().terms), j * k)
}
