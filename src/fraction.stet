// Exact numbers from 0 to 1, which are what channels and opacities are written in.
import big { Nat }
import ./shade { Shade, Terms }

// These are always in lowest terms, so `==` compares their values.
pub type Fraction { pub readonly numerator: Nat, pub readonly denominator: Nat }
  claim @numerator.value() <= @denominator.value() and @denominator.value() > 0

// A mask that lets this much through.
pub spec fn Fraction.shade(self) -> Shade {
  opaque
  Terms { tone: 0, alpha: @numerator.value(), whole: @denominator.value() }.lowest()
}

// An opaque pixel whose channel has this value.
pub spec fn Fraction.solid_shade(self) -> Shade {
  opaque
  Terms {
    tone: @numerator.value(),
    alpha: @denominator.value(),
    whole: @denominator.value(),
  }.lowest()
}

pub spec fn Fraction.equals(self, numerator: Int, denominator: Int) -> Bool {
  @numerator.value() * denominator == numerator * @denominator.value()
}

// Returns none if the quotient isn't a number from 0 to 1.
pub fn Fraction.of(numerator: Nat, denominator: Nat) -> Fraction? {
  claim (result is none) == (denominator.value() == 0 or numerator.value() > denominator.value())
  claim if result is some(fraction) { fraction.equals(numerator.value(), denominator.value()) }

  if denominator.is_zero() or numerator.compare(denominator) > 0 { return none }
  factor = numerator.gcd(denominator)
  Fraction { numerator: divided(numerator, factor), denominator: divided(denominator, factor) }
}

pub fn Fraction.of_byte(byte: u8) -> Fraction {
  claim result.equals(byte, 255)

  Fraction.of(Nat.from_u64(byte), Nat.from_u64(255)) else panic("a byte is at most 255")
}

pub fn Fraction.is_one(self) -> Bool { @numerator == @denominator }

// Returns the number of 255ths that this is, if that's a whole number.
pub fn Fraction.to_byte(self) -> u8? {
  (numerator, denominator) = (try @numerator.to_u64(), try @denominator.to_u64())
  if 255 % denominator == 0 { u8(numerator * (255 / denominator)) } else { none }
}

pub fn Fraction.text(self) -> Text {
  if @denominator.to_u64() == 1 { "{@numerator}" } else { "{@numerator}/{@denominator}" }
}

// Divides by a number that's known to be a factor.
pub fn divided(number: Nat, factor: Nat) -> Nat {
  claim factor.value() > 0 and result.value() * factor.value() == number.value()

  division = number.div_rem(factor) else panic("a factor isn't 0")
  if not division.remainder.is_zero() { panic("a factor leaves no remainder") }
  division.quotient
}

test "a fraction is reduced, and is never above 1" {
  expect Fraction.of(Nat.from_u64(1), Nat.from_u64(5)) == Fraction.of_byte(51)
  expect Fraction.of(Nat.zero(), Nat.from_u64(7)) == Fraction.of_byte(0)
  expect Fraction.of(Nat.from_u64(6), Nat.from_u64(5)) is none
  expect Fraction.of(Nat.zero(), Nat.zero()) is none
}
