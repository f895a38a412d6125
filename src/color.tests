fn share(numerator: u64, denominator: u64) -> Fraction {
  Fraction.of(Nat.from_u64(numerator), Nat.from_u64(denominator)) else panic("it's above 1")
}

fn red(alpha: u8) -> Color { Color.of_bytes(255, 0, 0, alpha) }
fn blue(alpha: u8) -> Color { Color.of_bytes(0, 0, 255, alpha) }

test "covering mixes by alpha" {
  expect red(255).over(blue(255), :cover).reduced() == red(255)
  expect red(51).over(blue(255), :cover).reduced() == Color.of_bytes(51, 0, 204, 255)
  expect red(85).over(blue(85), :cover).reduced()
    == Color.of(share(3, 5), share(0, 1), share(2, 5), share(5, 9))
}

test "multiplying darkens what's there, and shows as it is over nothing" {
  gray = Color.of_bytes(85, 85, 85, 255)
  expect red(255).over(gray, :multiply).reduced() == Color.of_bytes(85, 0, 0, 255)
  expect gray.over(gray, :multiply).reduced()
    == Color.of(share(1, 9), share(1, 9), share(1, 9), share(1, 1))
  expect red(85).over(blue(85), :multiply).reduced()
    == Color.of(share(2, 5), share(0, 1), share(2, 5), share(5, 9))
  expect red(51).over(Color.clear(), :multiply).reduced() == red(51)
}

test "only a mask's alpha counts" {
  expect red(255).through(blue(51)).reduced() == red(51)
  expect red(255).through(blue(0)).reduced() == Color.clear()
}

test "a hundred faint layers are never rounded to opaque" {
  var color = Color.clear()
  for _ in 0..100 { color = red(254).over(color, :cover) }
  expect not color.is_opaque() and not color.is_clear()
  expect color.reduced().whole == Nat.from_u64(255).pow(100)
}

test "colors are the same only if each channel and the alpha are, in whatever terms" {
  color = Color.of_bytes(10, 20, 30, 40)
  unreduced = color.through(Color.of_bytes(9, 9, 8, 255))
  expect unreduced != color and unreduced.is_same_as(color) and color.is_same_as(unreduced)
  for other in [
    Color.of_bytes(11, 20, 30, 40),
    Color.of_bytes(10, 21, 30, 40),
    Color.of_bytes(10, 20, 31, 40),
  ] {
    expect not unreduced.is_same_as(other) and not other.is_same_as(unreduced)
  }

  // Black's channels are 0 whatever its alpha, so only the alpha tells these apart.
  expect not Color.of_bytes(0, 0, 0, 40).is_same_as(Color.of_bytes(0, 0, 0, 41))
  expect Color.of_bytes(1, 2, 3, 0).is_same_as(Color.clear())
}

fn gray_of(value: Fraction, alpha: Fraction) -> Color { Color.of(value, value, value, alpha) }

test "a color goes to the nearest bytes, with halves going up" {
  expect gray_of(share(1, 2), share(1, 2)).rounded()
    == Pixel { red: 128, green: 128, blue: 128, alpha: 128 }
  expect gray_of(share(1, 510), share(1, 510)).rounded()
    == Pixel { red: 1, green: 1, blue: 1, alpha: 1 }
  expect gray_of(share(1, 511), share(509, 510)).rounded()
    == Pixel { red: 0, green: 0, blue: 0, alpha: 255 }

  // A float couldn't tell this from a half.
  just_under_half = share(u64(1) << 62, (u64(1) << 63) + 1)
  expect gray_of(just_under_half, just_under_half).rounded()
    == Pixel { red: 127, green: 127, blue: 127, alpha: 127 }
}

test "a color whose alpha comes to 0 loses its channels" {
  expect gray_of(share(1, 1), share(1, 511)).rounded() == image.clear
  expect Color.clear().rounded() == image.clear
}

test "a pixel's color is exact, and rounds to the same pixel" (pixel: Pixel) {
  color = Color.of_pixel(pixel)
  expect color.reduced() == Color.of_bytes(pixel.red, pixel.green, pixel.blue, pixel.alpha)
  expect color.rounded() == if pixel.alpha == 0 { image.clear } else { pixel }
}
