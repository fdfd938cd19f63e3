// Colors as the eye sees them: how alike two are, and how well one stands out from another.

import colors

pub data Rgb { red: u8, green: u8, blue: u8 }

pub type HexColor = Int where 0 <= it <= 0xff_ffff

// Takes a color as 0xRRGGBB.
pub fn Rgb.new(hex: HexColor) -> Rgb {
  Rgb { red: u8(hex >> 16), green: u8((hex >> 8) & 0xff), blue: u8(hex & 0xff) }
}

// The light that each level of a channel gives, out of 65,535.
const light: List<u16> = List.filled_by(256, level => {
  u16((colors.srgb_to_linear(F64(level) / 255.0) * 65_535.0).round().to_int_clamped(0, 65_535))
})

// Returns WCAG's contrast ratio in hundredths, from 100 for none to 2,100 for black and white.
pub fn contrast(a: Rgb, b: Rgb) -> Int {
  (first, second) = (a.brightness(), b.brightness())
  100 * max(first, second) / min(first, second)
}

// WCAG's relative luminance with its 5% for glare, where white's luminance is 655,350,000.
fn Rgb.brightness(self) -> Int {
  2126 * Int(light[@red]) + 7152 * Int(light[@green]) + 722 * Int(light[@blue]) + 500 * 65_535
}

// A color's place in a space where the nearest color is the best substitute.
//
// It's Oklab, with colors pushed away from the grays. In Oklab itself a pastel red and a pastel
// green are both nearest to gray, among 16 colors, and an error would look like a success.
pub type Point { lightness: F64, a: F64, b: F64 }

// A color is pushed further as its chroma grows from a mere tint to a clear hue.
const tint_chroma = 0.02
const clear_chroma = 0.06
const full_push = 0.5

internal fn Rgb.point(self) -> Point {
  (lightness, a, b) = colors.rgb(@red, @green, @blue).to_oklab()
  chroma = (a * a + b * b).sqrt()
  if chroma <= tint_chroma { return Point { lightness, a, b } }
  push = full_push * (min(chroma, clear_chroma) - tint_chroma) / (clear_chroma - tint_chroma)
  scale = (chroma + push) / chroma
  Point { lightness, a: a * scale, b: b * scale }
}

pub fn Point.squared_distance(self, other: Point) -> F64 {
  (lightness, a, b) = (@lightness - other.lightness, @a - other.a, @b - other.b)
  lightness * lightness + a * a + b * b
}
