// The color of one pixel. Nothing is rounded until it's turned into bytes, by `rounded`.
part proofs/color

import big { Nat }
import ./fraction { Fraction, divided }
import ./image { Pixel }
import ./shade { Blend, Shade, Terms }

pub type Channel = red | green | blue

// Each number is a numerator over `whole`, and the three channels are multiplied by alpha.
// Blending doesn't reduce them, so call `reduced` before comparing two colors with `==`.
pub type Color { red: Nat, green: Nat, blue: Nat, alpha: Nat, whole: Nat }
  // However colors are blended, no channel goes above 1.
  claim @red.value() <= @alpha.value()
  claim @green.value() <= @alpha.value()
  claim @blue.value() <= @alpha.value()
  claim @alpha.value() <= @whole.value() and @whole.value() > 0

spec fn Color.terms(self, channel: Channel) -> Terms {
  tone = match channel {
    :red => @red
    :green => @green
    :blue => @blue
  }

  Terms { tone: tone.value(), alpha: @alpha.value(), whole: @whole.value() }
}

pub spec fn Color.shade(self, channel: Channel) -> Shade {
  opaque
  @terms(channel).lowest()
}

pub fn Color.clear() -> Color {
  claim every channel: Channel { result.shade(channel) == Shade.clear() }

  zero = Nat.zero()
  Color { red: zero, green: zero, blue: zero, alpha: zero, whole: Nat.from_u64(1) }
}

// The channels are given as people write them, before they're multiplied by alpha.
pub fn Color.of(red: Fraction, green: Fraction, blue: Fraction, alpha: Fraction) -> Color {
  claim result.shade(:red) == red.solid_shade().through(alpha.shade())
  claim result.shade(:green) == green.solid_shade().through(alpha.shade())
  claim result.shade(:blue) == blue.solid_shade().through(alpha.shade())

  green_blue = green.denominator.mul(blue.denominator)
  red_blue = red.denominator.mul(blue.denominator)
  red_green = red.denominator.mul(green.denominator)
  whole = red.denominator.mul(green_blue)
  prove whole.value() == green.denominator.value() * red_blue.value()
  prove whole.value() == blue.denominator.value() * red_green.value()
  solid = Color {
    red: red.numerator.mul(green_blue),
    green: green.numerator.mul(red_blue),
    blue: blue.numerator.mul(red_green),
    alpha: whole,
    whole,
  }

  proof solid_in_any_terms(red, solid.terms(:red))
  proof solid_in_any_terms(green, solid.terms(:green))
  proof solid_in_any_terms(blue, solid.terms(:blue))
  solid.through(Color.of_opacity(alpha)).reduced()
}

// A mask that lets this much through.
pub fn Color.of_opacity(opacity: Fraction) -> Color {
  claim every channel: Channel { result.shade(channel) == opacity.shade() }

  Color { ..Color.clear(), alpha: opacity.numerator, whole: opacity.denominator }
}

spec fn shade_of_bytes(value: u8, alpha: u8) -> Shade {
  Terms { tone: value * alpha, alpha: 255 * alpha, whole: 255 * 255 }.lowest()
}

pub fn Color.of_bytes(red: u8, green: u8, blue: u8, alpha: u8) -> Color {
  claim result.shade(:red) == shade_of_bytes(red, alpha)
  claim result.shade(:green) == shade_of_bytes(green, alpha)
  claim result.shade(:blue) == shade_of_bytes(blue, alpha)

  proof bytes_are_255ths(red, alpha)
  proof bytes_are_255ths(green, alpha)
  proof bytes_are_255ths(blue, alpha)
  Color.of(
    Fraction.of_byte(red),
    Fraction.of_byte(green),
    Fraction.of_byte(blue),
    Fraction.of_byte(alpha),
  )
}

spec fn byte_of(pixel: Pixel, channel: Channel) -> u8 {
  match channel {
    :red => pixel.red
    :green => pixel.green
    :blue => pixel.blue
  }
}

pub spec fn shade_of(pixel: Pixel, channel: Channel) -> Shade {
  shade_of_bytes(byte_of(pixel, channel), pixel.alpha)
}

// This has the value that `of_bytes` gives. It isn't reduced, so it's much quicker to make.
pub fn Color.of_pixel(pixel: Pixel) -> Color {
  claim every channel: Channel { result.shade(channel) == shade_of(pixel, channel) }

  alpha = u64(pixel.alpha)
  Color {
    red: Nat.from_u64(pixel.red * alpha),
    green: Nat.from_u64(pixel.green * alpha),
    blue: Nat.from_u64(pixel.blue * alpha),
    alpha: Nat.from_u64(255 * alpha),
    whole: Nat.from_u64(255 * 255),
  }
}

// 255 times the fraction is at least `byte` - 1/2, and is less than `byte` + 1/2.
spec fn is_nearest(byte: Int, numerator: Int, denominator: Int) -> Bool {
  (2 * byte - 1) * denominator <= 2 * 255 * numerator < (2 * byte + 1) * denominator
}

// The pixel's alpha and this channel are the exact ones, rounded once.
pub spec fn is_rounding_of(pixel: Pixel, channel: Channel, exact: Shade) -> Bool {
  is_nearest(pixel.alpha, exact.terms.alpha, exact.terms.whole)
    and if pixel.alpha == 0 {
      byte_of(pixel, channel) == 0
    } else {
      is_nearest(byte_of(pixel, channel), exact.terms.tone, exact.terms.alpha)
    }
}

// There's only one rounding, so two versions that have the same exact pixels have the same bytes.
pub proof fn rounding_is_unique(exact: Color, one: Pixel, other: Pixel) {
  require every channel: Channel { is_rounding_of(one, channel, exact.shade(channel)) }
  require every channel: Channel { is_rounding_of(other, channel, exact.shade(channel)) }
  claim one == other
}

pub fn Color.rounded(self) -> Pixel {
  claim every channel: Channel { is_rounding_of(result, channel, @shade(channel)) } by {
    nearest_in_lowest_terms(@terms(channel), byte_of(result, channel), result.alpha)
  }

  // Solid art never turns translucent, and nothing appears where the page is clear.
  claim if @is_opaque() { result.alpha == 255 }
  claim if @is_clear() { result == image.clear }

  alpha = nearest_byte(@alpha, @whole)
  if alpha == 0 { return image.clear }
  Pixel {
    red: nearest_byte(@red, @alpha),
    green: nearest_byte(@green, @alpha),
    blue: nearest_byte(@blue, @alpha),
    alpha,
  }
}

// Returns the nearest number of 255ths to the fraction, with halves going up.
fn nearest_byte(numerator: Nat, denominator: Nat) -> u8 {
  claim is_nearest(result, numerator.value(), denominator.value())

  halves = numerator.mul(Nat.from_u64(510)).div_rem(denominator) else panic("a denominator isn't 0")
  count = halves.quotient.to_u64() else panic("a fraction is at most 1")
  u8((count + 1) / 2)
}

// Returns red, green, blue and alpha, as `of` takes them.
pub fn Color.parts(self) -> List<Fraction> {
  if @is_clear() { return List.filled(4, Fraction.of_byte(0)) }
  [
    Fraction.of(@red, @alpha),
    Fraction.of(@green, @alpha),
    Fraction.of(@blue, @alpha),
    Fraction.of(@alpha, @whole),
  ].map(part => part else panic("no channel is above 1"))
}

pub spec fn Color.equals(self, other: Color) -> Bool {
  every channel: Channel { @shade(channel) == other.shade(channel) }
}

// Compares the values, which needn't be in lowest terms.
pub fn Color.is_same_as(self, other: Color) -> Bool {
  claim result == @equals(other)

  prove every channel: Channel {
    (@shade(channel) == other.shade(channel)) == @terms(channel).has_ratios_of(other.terms(channel))
  } by {
    shade.same_ratios_are_one_shade(@terms(channel), other.terms(channel))
  }

  @alpha.mul(other.whole).compare(other.alpha.mul(@whole)) == 0
    and Channel.all.all(
      channel => @tone(channel).mul(other.whole).compare(other.tone(channel).mul(@whole)) == 0
    )
}

pub fn Color.is_clear(self) -> Bool {
  claim every channel: Channel { result == (@shade(channel) == Shade.clear()) }

  @alpha.is_zero()
}

pub fn Color.is_opaque(self) -> Bool {
  claim every channel: Channel { result == @shade(channel).is_opaque() }

  @alpha.compare(@whole) == 0
}

// Returns the color that results from drawing this one on `below`.
pub fn Color.over(self, below: Color, blend: Blend) -> Color {
  claim every channel: Channel {
    result.shade(channel) == @shade(channel).over(below.shade(channel), blend)
  }

  // Most blends have a clear side, and these save their arithmetic.
  if below.is_clear() { return self }
  if @is_clear() { return below }

  alpha = @alpha.mul(below.whole).add(@gap().mul(below.alpha))
  whole = @whole.mul(below.whole)
  prove every channel: Channel {
    @terms(channel).over(below.terms(channel), blend).alpha == alpha.value()
      and @terms(channel).over(below.terms(channel), blend).whole == whole.value()
  }

  mixed = Color {
    red: @tone_over(below, :red, blend),
    green: @tone_over(below, :green, blend),
    blue: @tone_over(below, :blue, blend),
    alpha,
    whole,
  }

  prove every channel: Channel {
    mixed.shade(channel) == @shade(channel).over(below.shade(channel), blend)
  } by {
    prove mixed.terms(channel) == @terms(channel).over(below.terms(channel), blend)
    shade.over_of_lowest(@terms(channel), below.terms(channel), blend)
  }

  mixed
}

fn Color.tone_over(self, below: Color, channel: Channel, blend: Blend) -> Nat {
  claim result.value() == @terms(channel).over(below.terms(channel), blend).tone

  own_tone = match blend {
    :cover => @tone(channel).mul(below.whole)
    :multiply => @tone(channel).mul(below.gap().add(below.tone(channel)))
  }

  own_tone.add(@gap().mul(below.tone(channel)))
}

fn Color.tone(self, channel: Channel) -> read Nat {
  match channel {
    :red => @red
    :green => @green
    :blue => @blue
  }
}

// The numerator of 1 minus alpha.
fn Color.gap(self) -> Nat {
  claim result.value() == @whole.value() - @alpha.value()

  @whole.checked_sub(@alpha) else panic("alpha is at most 1")
}

// Returns what shows of this color through a mask, of which only the alpha counts.
pub fn Color.through(self, mask: Color) -> Color {
  claim every channel: Channel {
    result.shade(channel) == @shade(channel).through(mask.shade(channel))
  }

  shown = Color {
    red: @red.mul(mask.alpha),
    green: @green.mul(mask.alpha),
    blue: @blue.mul(mask.alpha),
    alpha: @alpha.mul(mask.alpha),
    whole: @whole.mul(mask.whole),
  }

  prove every channel: Channel {
    shown.shade(channel) == @shade(channel).through(mask.shade(channel))
  } by {
    shade.through_of_lowest(@terms(channel), mask.terms(channel))
  }

  shown
}

// Returns the same color in lowest terms.
pub fn Color.reduced(self) -> Color {
  claim every channel: Channel { result.shade(channel) == @shade(channel) }

  factor = @whole.gcd(@alpha).gcd(@red).gcd(@green).gcd(@blue)
  lowest = Color {
    red: divided(@red, factor),
    green: divided(@green, factor),
    blue: divided(@blue, factor),
    alpha: divided(@alpha, factor),
    whole: divided(@whole, factor),
  }

  prove every channel: Channel { lowest.shade(channel) == @shade(channel) } by {
    shade.scale_is_ignored(lowest.terms(channel), factor.value())
  }

  lowest
}
