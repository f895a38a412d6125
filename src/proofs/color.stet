part of color

proof fn solid_in_any_terms(value: Fraction, terms: Terms) {
  require terms.alpha == terms.whole, value.equals(terms.tone, terms.whole)
  claim terms.lowest() == value.solid_shade()

  spec whole = value.denominator.value()
  shade.same_ratios_are_one_shade(terms, Terms {
    tone: value.numerator.value(),
    alpha: whole,
    whole,
  })
}

proof fn mask_in_any_terms(opacity: Fraction, terms: Terms) {
  require terms.tone == 0, opacity.equals(terms.alpha, terms.whole)
  claim terms.lowest() == opacity.shade()

  shade.same_ratios_are_one_shade(terms, Terms {
    tone: 0,
    alpha: opacity.numerator.value(),
    whole: opacity.denominator.value(),
  })
}

proof fn bytes_are_255ths(value_byte: u8, alpha_byte: u8) {
  claim every value: Fraction {
    every alpha: Fraction {
      if value.equals(value_byte, 255) and alpha.equals(alpha_byte, 255) {
        value.solid_shade().through(alpha.shade()) == shade_of_bytes(value_byte, alpha_byte)
      }
    }
  } by {
    solid = Terms { tone: value_byte, alpha: 255, whole: 255 }
    mask = Terms { tone: 0, alpha: alpha_byte, whole: 255 }
    solid_in_any_terms(value, solid)
    mask_in_any_terms(alpha, mask)
    shade.through_of_lowest(solid, mask)
  }
}

proof fn nearest_in_lowest_terms(terms: Terms, value: Int, alpha: Int) {
  spec lowest = terms.lowest().terms
  claim is_nearest(alpha, terms.alpha, terms.whole) == is_nearest(alpha, lowest.alpha, lowest.whole)
  claim is_nearest(value, terms.tone, terms.alpha) == is_nearest(value, lowest.tone, lowest.alpha)
}
