test "contrast matches WCAG's published ratios" {
  expect contrast(Rgb(0x000000), Rgb(0xffffff)) == 2100
  expect contrast(Rgb(0xffffff), Rgb(0x767676)) == 454
  expect contrast(Rgb(0xff0000), Rgb(0xffffff)) == 399
  expect contrast(Rgb(0x0000ff), Rgb(0xffffff)) == 859
  expect contrast(Rgb(0x123456), Rgb(0x123456)) == 100
}

// These three are WCAG 2's definitions, in floating point. They share nothing with the package.
fn wcag_light(level: u8) -> F64 {
  share = F64(level) / 255.0
  if share <= 0.04045 { share / 12.92 } else { ((share + 0.055) / 1.055).pow(2.4) }
}

fn wcag_luminance(color: Rgb) -> F64 {
  0.2126 * wcag_light(color.red)
    + 0.7152 * wcag_light(color.green)
    + 0.0722 * wcag_light(color.blue)
}

fn wcag_contrast(a: Rgb, b: Rgb) -> F64 {
  ratio = (wcag_luminance(a) + 0.05) / (wcag_luminance(b) + 0.05)
  if ratio < 1.0 { 1.0 / ratio } else { ratio }
}

// Each brightness is off by at most half a unit of light, in at least 5% of 65,535.
const rounding = 0.00031

fn matches_wcag(a: Rgb, b: Rgb) -> Bool {
  hundredths = 100.0 * wcag_contrast(a, b)
  (hundredths * (1.0 - rounding)).floor() <= F64(contrast(a, b)) <= hundredths * (1.0 + rounding)
}

test "each level of a channel gives the light that WCAG says" {
  for level in 0..256 {
    expect F64(light[level]) == (wcag_light(u8(level)) * 65_535.0).round()
  }
}

test "contrast is WCAG's for any two colors" (a: Rgb, b: Rgb) { expect matches_wcag(a, b) }

test "contrast is WCAG's for each level of each channel, on black and on white" {
  channel = each(0x010000, 0x000100, 0x000001, 0x010101)
  background = Rgb(each(0x000000, 0xffffff))
  for level in 0..256 { expect matches_wcag(Rgb(channel * level), background) }
}
