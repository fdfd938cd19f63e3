// Colors as the eye sees them: how alike two are, and how well one stands out from another.

import colors

pub data Rgb { red: u8, green: u8, blue: u8 }

pub type HexColor = Int where 0 <= it <= 0xff_ffff

// Takes a color as 0xRRGGBB.
pub fn Rgb.new(hex: HexColor) -> Rgb {
  Rgb { red: u8(hex >> 16), green: u8((hex >> 8) & 0xff), blue: u8(hex & 0xff) }
}

// The light that each level of a channel gives, out of 65,535.
const light: List<u16> = List.filled_by(256, level => {
  u16((colors.srgb_to_linear(F64(level) / 255.0) * 65_535.0).round().to_int_clamped(0, 65_535))
})

// Returns WCAG's contrast ratio in hundredths, from 100 for none to 2,100 for black and white.
pub fn contrast(a: Rgb, b: Rgb) -> Int {
  claim 100 <= result <= 2100
  claim if a == b { result == 100 }

  // It's rounded down, so that a pair just short of a ratio doesn't pass for it.
  spec darker = min(a.brightness(), b.brightness())
  spec lighter = max(a.brightness(), b.brightness())
  claim result * darker <= 100 * lighter < (result + 1) * darker

  (first, second) = (a.brightness(), b.brightness())
  100 * max(first, second) / min(first, second)
}

// WCAG's relative luminance with its 5% for glare, where white's luminance is 655,350,000.
internal fn Rgb.brightness(self) -> Int {
  2126 * Int(light[@red]) + 7152 * Int(light[@green]) + 722 * Int(light[@blue]) + 500 * 65_535
}

// The most that two colors differ in red, in green or in blue.
internal fn Rgb.distance(self, other: Rgb) -> Int {
  red = (Int(@red) - other.red).abs()
  green = (Int(@green) - other.green).abs()
  blue = (Int(@blue) - other.blue).abs()
  max(red, max(green, blue))
}

// How far a gray's red, green and blue may be from each other.
const gray_spread = 32

internal fn Rgb.is_gray(self) -> Bool {
  max(@red, max(@green, @blue)) - min(@red, min(@green, @blue)) <= gray_spread
}

// A color in Oklab, where distances match how different colors look. Chroma is the distance from
// gray, and the hue is its direction, as a vector of length 1.
pub type Point { lightness: F64, chroma: F64, hue: (F64, F64) }

// Below this chroma, a color reads as a tinted gray. Within the margin of it, it passes for either.
const least_hue_chroma = 0.05
const chroma_margin = 0.02

// Lightness runs from 0 to 1, and this makes 30 degrees of hue count like a third of that.
const hue_weight = 0.4

internal fn Rgb.point(self) -> Point {
  (lightness, a, b) = colors.rgb(@red, @green, @blue).to_oklab()
  chroma = (squared(a) + squared(b)).sqrt()
  Point { lightness, chroma, hue: if chroma > 0.0 { (a / chroma, b / chroma) } else { (1.0, 0.0) } }
}

// How badly `other` would stand in for this color.
//
// Hue carries a color's meaning, so it counts in full even for a pale one. By plain distance, a
// pastel red and a pastel green would both turn gray among 16 colors.
pub fn Point.mismatch(self, other: Point) -> F64 {
  shade_gap = squared(@lightness - other.lightness) + squared(@chroma - other.chroma)
  hue_gap = squared(@hue.0 - other.hue.0) + squared(@hue.1 - other.hue.1)
  if @chroma < least_hue_chroma {
    // For a gray, any other gray is better than a hue.
    gains_hue = other.chroma > least_hue_chroma + chroma_margin
    shade_gap + if gains_hue { 1.0 } else { @chroma * other.chroma * hue_gap }
  } else {
    // For a hue, gray counts as 45 degrees off, so that green turns gray sooner than red.
    loses_hue = other.chroma < least_hue_chroma - chroma_margin
    shade_gap + hue_weight * if loses_hue { 0.6 } else { hue_gap }
  }
}

fn squared(x: F64) -> F64 { x * x }
