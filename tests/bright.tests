// On eight colors, bright text comes out as bold text in its base color, if that can be read.

import restyle { Attributes, Palette, Rgb, Target, rewrite }
import ./support/helpers { each_emphasis, keep, rewrite_bytewise, target_with }

const eight = target_with(Palette.ansi8())

test "the added bold lasts as long as the bright color" {
  expect rewrite("\x1b[31ma\x1b[91mb\x1b[31mc", eight, each_emphasis())
    == "\x1b[31ma\x1b[1mb\x1b[22mc\x1b[0m"
}

test "a bright color counts in its long form too" {
  expect rewrite("\x1b[38;5;10mok\x1b[39m done", eight, each_emphasis())
    == "\x1b[1;32mok \x1b[0mdone"
}

test "the input's own bold and the added one don't end each other" {
  options = each_emphasis()
  expect rewrite("\x1b[1;93ma\x1b[22mb\x1b[33mc", eight, options) == "\x1b[1;33mab\x1b[22mc\x1b[0m"
  expect rewrite("\x1b[1;96ma\x1b[36mb", eight, options) == "\x1b[1;36mab\x1b[0m"
}

test "bright text keeps its background" {
  options = each_emphasis()
  expect rewrite("\x1b[97;44ma", eight, options) == "\x1b[1;37;44ma\x1b[0m"
  expect rewrite("\x1b[90;47ma", eight, options) == "\x1b[1;30;47ma\x1b[0m"
}

test "a bright background or underline gets its usual substitute, and no bold" {
  expect rewrite("\x1b[30;103ma", eight) == "\x1b[30;43ma\x1b[0m"
  expect rewrite("\x1b[4;58;5;8ma", target_with(Palette.ansi8(), Attributes.all()))
    == "\x1b[4;58:5:7ma\x1b[0m"
}

test "no other text color gains bold" {
  expect rewrite("\x1b[38;{each("5;196", "2;255;0;0")}ma", eight) == "\x1b[31ma\x1b[0m"
}

test "no other target adds bold" {
  expect rewrite("\x1b[91ma", target_with(Palette.ansi8(), Attributes {})) == "\x1b[31ma\x1b[0m"
  expect rewrite("\x1b[91ma", Target(:ansi16)) == "\x1b[91ma\x1b[0m"
  expect rewrite("\x1b[91ma", Target(:no_color)) == "a"
}

test "a caller's palette counts if it has just eight colors, however they look" {
  numbered = [Rgb(0), Rgb(0x00ffff), Rgb(0xff0000)] + List.filled(6, Rgb(0xffffff))
  (text, background) = (Rgb(0xffffff), Rgb(0))
  expect rewrite("\x1b[91ma", target_with(Palette(numbered[..8], text, background)))
    == "\x1b[1;31ma\x1b[0m"
  expect rewrite("\x1b[91ma", target_with(Palette(numbered[..each(7, 9)], text, background)))
    == "\x1b[32ma\x1b[0m"
  expect rewrite(
    "\x1b[91ma",
    target_with(Palette(numbered[..8], text, background, has_true_color: true)),
  ) == "\x1b[38;2;255;0;0ma\x1b[0m"
}

test "colors that are swapped for inverse count as swapped" {
  expect rewrite("\x1b[7;92ma", eight) == "\x1b[1;7;32ma\x1b[0m"

  only_bold = target_with(Palette.ansi8(), Attributes { bold: true })
  expect rewrite("\x1b[7;30;103ma", only_bold) == "\x1b[1;33;40ma\x1b[0m"
  expect rewrite("\x1b[7;93;40ma", only_bold) == "\x1b[30;43ma\x1b[0m"
}

test "each line that stands alone gets the bold again" {
  (text, expected) = ("\x1b[95ma\nb", "\x1b[1;35ma\x1b[0m\n\x1b[1;35mb\x1b[0m")
  options = each_emphasis(standalone_lines: true)
  expect rewrite(text, eight, options) == expected
  expect rewrite_bytewise(text, eight, options) == expected.bytes
}

test "bright text isn't given a base color that's its background's, or bold without it" {
  options = each_emphasis()
  expect rewrite("\x1b[90ma", eight, options) == "\x1b[37ma\x1b[0m"
  expect rewrite("\x1b[91;41ma", eight, options) == "\x1b[37;41ma\x1b[0m"
  expect rewrite("\x1b[97;47ma", eight, options) == "\x1b[30;47ma\x1b[0m"
}

test "bright text isn't given a base color that's too hard to read, or bold without it" {
  near_black = Palette([Rgb(0x101010)] + List.filled(7, Rgb(0xc0c0c0)), Rgb(0xffffff), Rgb(0))
  expect rewrite("\x1b[90ma", target_with(near_black)) == "\x1b[31ma\x1b[0m"
  expect rewrite("\x1b[97;48;5;22ma", eight) == "\x1b[30;42ma\x1b[0m"
}

// The Linux console's red has a contrast of 2.7 to 1 on black, and its blue has 1.6 to 1.
test "on the Linux console, an error doesn't look like a warning" {
  numbered = [0x000000, 0xaa0000, 0x00aa00, 0xaa5500, 0x0000aa, 0xaa00aa, 0x00aaaa, 0xaaaaaa]
  console = target_with(Palette(numbered.map(hex => Rgb(hex)), Rgb(0xaaaaaa), Rgb(0)))
  options = each_emphasis()
  expect rewrite("\x1b[31ma\x1b[91mb\x1b[93mc", console, options)
    == "\x1b[31ma\x1b[1mb\x1b[33mc\x1b[0m"
  expect rewrite("\x1b[94ma\x1b[95mb", console, options) == "\x1b[35ma\x1b[1mb\x1b[0m"
}

test "a gray timestamp doesn't look like a heading, unless the input made it bold" {
  options = each_emphasis()
  expect rewrite("\x1b[90m12:00\x1b[0m up \x1b[97mDone", eight, options)
    == "\x1b[37m12:00 \x1b[0mup \x1b[1;37mDone\x1b[0m"
  expect rewrite("\x1b[1;90ma", eight, options) == "\x1b[1;37ma\x1b[0m"
}

// xterm's blue has a contrast of 2.2 to 1 on black, and 9.4 to 1 on white.
test "a contrast of 2 to 1 is enough for a base color, and for no other" {
  expect rewrite("\x1b[34ma\x1b[94mb\x1b[95mc", eight) == "\x1b[34ma\x1b[1mb\x1b[35mc\x1b[0m"
  expect rewrite("\x1b[94ma", target_with(Palette.ansi8(:light))) == "\x1b[1;34ma\x1b[0m"
  expect rewrite("\x1b[94ma", target_with(Palette.ansi8(), Attributes {})) == "\x1b[35ma\x1b[0m"
  expect rewrite("\x1b[38;2;92;92;255ma", eight) == "\x1b[35ma\x1b[0m"
}

// These grays have 2.00 and 1.99 to 1 on black.
test "a base color that's just short of 2 to 1 isn't used" {
  (hex, expected) = each((0x3f3f43, "1;30"), (0x3f3f3f, "31"))
  palette = Palette([Rgb(hex)] + List.filled(7, Rgb(0xc0c0c0)), Rgb(0xffffff), Rgb(0))
  expect rewrite("\x1b[90ma", target_with(palette)) == "\x1b[{expected}ma\x1b[0m"
}

// Color 7 has 2.2 to 1 on the others, where white had 3.2 to 1.
test "a background isn't given up if the base color can be read on it" {
  palette = Palette(List.filled(7, Rgb(0x909090)) + [Rgb(0xd8d8d8)], Rgb(0xffffff), Rgb(0))
  expect rewrite("\x1b[97;41ma", target_with(palette)) == "\x1b[1;37;41ma\x1b[0m"
  expect rewrite("\x1b[97;41ma", Target { palette, attributes: Attributes {} }) == "a"
}

test "bright text that's hidden on purpose keeps its background's color, and gains no bold" {
  options = each_emphasis()
  expect rewrite("\x1b[91;101ma", eight, options) == "\x1b[31;41ma\x1b[0m"
  expect rewrite("\x1b[90;100ma", eight, options) == "\x1b[37;47ma\x1b[0m"
  expect rewrite("\x1b[1;91;101ma", eight, options) == "\x1b[1;31;41ma\x1b[0m"
}

test "bright text gets its base color on a background that emphasis chose" {
  expect rewrite("\x1b[41ma\x1b[90;101mb", eight, keep) == "\x1b[41ma\x1b[1;30;47mb\x1b[0m"
}

test "bright text that loses its base color on a background that emphasis chose isn't bold" {
  text = "\x1b[41ma\x1b[97;101mb"
  expect rewrite(text, eight) == "\x1b[41ma\x1b[1;37mb\x1b[0m"
  expect rewrite(text, eight, keep) == "\x1b[41ma\x1b[30;47mb\x1b[0m"
}

test "the added bold is saved and restored with the bright color" {
  text = "\x1b[91ma\x1b7\x1b[0mb\x1b8c"
  expect rewrite(text, eight) == "\x1b[1;31ma\x1b7\x1b[0mb\x1b8c\x1b[0m"
  expect rewrite(text, Target { ..eight, has_other_codes: false })
    == "\x1b[1;31ma\x1b[0mb\x1b[1;31mc\x1b[0m"
}

test "a repeat that's written out in a bright color gets the bold" {
  expect rewrite("\x1b[31m-\x1b[91m\x1b[2b", Target { ..eight, has_other_codes: false })
    == "\x1b[31m-\x1b[1m--\x1b[0m"
}
