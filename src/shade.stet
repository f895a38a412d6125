// What blending means, in exact fractions. The claims about pictures are stated in these terms, and
// none of this is built into the program.
//
// Red, green and blue never affect each other, so this describes one channel at a time.
part laws, proofs/shade

pub type Blend = cover | multiply

// One channel of a pixel, as two fractions with the denominator `whole`. `tone` is the channel's
// value times the pixel's alpha.
pub spec data Terms { tone: Int, alpha: Int, whole: Int }
  where 0 <= tone <= alpha <= whole and whole > 0

// The same in lowest terms, so that two shades are `==` just when their fractions are equal.
pub spec data Shade { terms: Terms } where common_factor(terms) == 1

spec fn gcd(a: Int, b: Int) -> Int {
  require a >= 0, b >= 0
  decreases b
  claim result >= 0 and (result > 0) == (a > 0 or b > 0)

  if b == 0 { a } else { gcd(b, a % b) }
}

spec fn common_factor(terms: Terms) -> Int {
  claim result > 0

  gcd(terms.tone, gcd(terms.alpha, terms.whole))
}

pub spec fn Terms.times(self, factor: Int) -> Terms {
  require factor > 0

  Terms { tone: factor * @tone, alpha: factor * @alpha, whole: factor * @whole }
}

// Both fractions are equal to the other's, in whatever terms.
pub spec fn Terms.has_ratios_of(self, other: Terms) -> Bool {
  @tone * other.whole == other.tone * @whole and @alpha * other.whole == other.alpha * @whole
}

pub spec fn Terms.lowest(self) -> Shade {
  opaque

  claim result.terms.times(common_factor(self)) == self

  factor = common_factor(self)
  proof factor_divides(self)
  terms = Terms { tone: @tone / factor, alpha: @alpha / factor, whole: @whole / factor }
  proof factor_scales(terms, factor)
  Shade { terms }
}

// The W3C's formulas for source-over compositing, with the blend modes normal and multiply.
pub spec fn Terms.over(self, below: Terms, blend: Blend) -> Terms {
  opaque
  gap = @whole - @alpha
  own_tone = match blend {
    :cover => @tone * below.whole
    :multiply => @tone * (below.whole - below.alpha) + @tone * below.tone
  }

  proof blend_stays_in_range(self, below)
  Terms {
    tone: own_tone + gap * below.tone,
    alpha: @alpha * below.whole + gap * below.alpha,
    whole: @whole * below.whole,
  }
}

// Only a mask's alpha counts.
pub spec fn Terms.through(self, mask: Terms) -> Terms {
  opaque
  Terms { tone: @tone * mask.alpha, alpha: @alpha * mask.alpha, whole: @whole * mask.whole }
}

pub spec fn Shade.clear() -> Shade { Shade { terms: Terms { tone: 0, alpha: 0, whole: 1 } } }

pub spec fn Shade.is_opaque(self) -> Bool { @terms.alpha == @terms.whole }

pub spec fn Shade.over(self, below: Shade, blend: Blend) -> Shade {
  opaque
  @terms.over(below.terms, blend).lowest()
}

pub spec fn Shade.through(self, mask: Shade) -> Shade {
  opaque
  @terms.through(mask.terms).lowest()
}
