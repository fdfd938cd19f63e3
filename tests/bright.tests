// On eight colors, bright text comes out as bold text in its base color.

import restyle { Attributes, Options, Palette, Restyler, Rgb, Target, rewrite }

fn eight(attributes: Attributes = Attributes.basic()) -> Target {
  Target { palette: Palette.ansi8(), attributes }
}

fn basic(palette: Palette) -> Target { Target { palette, attributes: Attributes.basic() } }

fn each_option() -> Options { Options { keep_emphasis: each(false, true) } }

test "the added bold lasts as long as the bright color" {
  expect rewrite("\x1b[31ma\x1b[91mb\x1b[31mc", eight(), each_option())
    == "\x1b[31ma\x1b[1mb\x1b[22mc\x1b[0m"
}

test "a bright color counts in its long form too" {
  expect rewrite("\x1b[38;5;10mok\x1b[39m done", eight(), each_option())
    == "\x1b[1;32mok \x1b[0mdone"
}

test "the input's own bold and the added one don't end each other" {
  options = each_option()
  expect rewrite("\x1b[1;93ma\x1b[22mb\x1b[33mc", eight(), options)
    == "\x1b[1;33mab\x1b[22mc\x1b[0m"
  expect rewrite("\x1b[1;96ma\x1b[36mb", eight(), options) == "\x1b[1;36mab\x1b[0m"
}

test "bright text keeps its background" {
  options = each_option()
  expect rewrite("\x1b[97;44ma", eight(), options) == "\x1b[1;37;44ma\x1b[0m"
  expect rewrite("\x1b[90;47ma", eight(), options) == "\x1b[1;30;47ma\x1b[0m"
}

test "a bright background or underline gets its usual substitute, and no bold" {
  expect rewrite("\x1b[30;103ma", eight()) == "\x1b[30;43ma\x1b[0m"
  expect rewrite("\x1b[4;58;5;8ma", eight(Attributes.all())) == "\x1b[4;58:5:7ma\x1b[0m"
}

test "no other text color gains bold" {
  expect rewrite("\x1b[38;{each("5;196", "2;255;0;0")}ma", eight()) == "\x1b[31ma\x1b[0m"
}

test "no other target adds bold" {
  expect rewrite("\x1b[91ma", eight(Attributes {})) == "\x1b[31ma\x1b[0m"
  expect rewrite("\x1b[91ma", Target(:ansi16)) == "\x1b[91ma\x1b[0m"
  expect rewrite("\x1b[91ma", Target(:no_color)) == "a"
}

test "a caller's palette counts if it has just eight colors, however they look" {
  numbered = [Rgb(0), Rgb(0x00ffff), Rgb(0xff0000)] + List.filled(6, Rgb(0xffffff))
  (text, background) = (Rgb(0xffffff), Rgb(0))
  expect rewrite("\x1b[91ma", basic(Palette(numbered[..8], text, background)))
    == "\x1b[1;31ma\x1b[0m"
  expect rewrite("\x1b[91ma", basic(Palette(numbered[..each(7, 9)], text, background)))
    == "\x1b[32ma\x1b[0m"
  expect rewrite("\x1b[91ma", basic(Palette(numbered[..8], text, background, has_true_color: true)))
    == "\x1b[38;2;255;0;0ma\x1b[0m"
}

test "colors that are swapped for inverse count as swapped" {
  expect rewrite("\x1b[7;92ma", eight()) == "\x1b[1;7;32ma\x1b[0m"

  only_bold = eight(Attributes { bold: true })
  expect rewrite("\x1b[7;30;103ma", only_bold) == "\x1b[1;33;40ma\x1b[0m"
  expect rewrite("\x1b[7;93;40ma", only_bold) == "\x1b[30;43ma\x1b[0m"
}

test "each line that stands alone gets the bold again" {
  (text, expected) = ("\x1b[95ma\nb", "\x1b[1;35ma\x1b[0m\n\x1b[1;35mb\x1b[0m")
  options = Options { ..each_option(), standalone_lines: true }
  expect rewrite(text, eight(), options) == expected

  var restyler = Restyler(eight(), options), output = List<u8>()
  for byte in text.bytes { output.append(restyler.feed_bytes([byte])) }
  expect concat([output, restyler.finish()]) == expected.bytes
}

test "bright text isn't given a base color that's its background's" {
  options = each_option()
  expect rewrite("\x1b[90ma", eight(), options) == "\x1b[1;37ma\x1b[0m"
  expect rewrite("\x1b[91;41ma", eight(), options) == "\x1b[1;37;41ma\x1b[0m"
  expect rewrite("\x1b[97;47ma", eight(), options) == "\x1b[1;30;47ma\x1b[0m"
}

test "bright text isn't given a base color that's too hard to read" {
  near_black = Palette([Rgb(0x101010)] + List.filled(7, Rgb(0xc0c0c0)), Rgb(0xffffff), Rgb(0))
  expect rewrite("\x1b[90ma", basic(near_black)) == "\x1b[1;31ma\x1b[0m"

  // xterm's blue has a contrast of 2.2 to 1 on black, and 9.4 to 1 on white.
  expect rewrite("\x1b[94ma", eight()) == "\x1b[1;35ma\x1b[0m"
  expect rewrite("\x1b[94ma", basic(Palette.ansi8(:light))) == "\x1b[1;34ma\x1b[0m"
}

test "bright text that's hidden on purpose keeps its background's color" {
  expect rewrite("\x1b[91;101ma", eight()) == "\x1b[1;31;41ma\x1b[0m"
  expect rewrite("\x1b[90;100ma", eight()) == "\x1b[1;37;47ma\x1b[0m"
}

test "bright text gets its base color on a background that emphasis chose" {
  expect rewrite("\x1b[41ma\x1b[90;101mb", eight(), Options { keep_emphasis: true })
    == "\x1b[41ma\x1b[1;30;47mb\x1b[0m"
}
