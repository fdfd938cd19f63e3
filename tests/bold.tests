// Some terminals draw bold text in colors 0 to 7 as its bright twin, 8 to 15, but only if the color
// was set in its short form.

import restyle { Attributes, Palette, Rgb, Target, rewrite }
import ./support/helpers { each_emphasis, keep, target_with }

const only_bold = Attributes { bold: true }

test "with 256 colors, bold text on its bright twin keeps its long form" {
  target = Target(each(:ansi256, :true_color))
  text = each("\x1b[1;38;5;0;48;5;8ma", "\x1b[100m\x1b[38:5:0m\x1b[1ma")
  expect rewrite(text, target) == "\x1b[1;38;5;0;100ma\x1b[0m"
  expect rewrite("\x1b[1;7;38;5;7;107ma", target) == "\x1b[1;7;38;5;7;107ma\x1b[0m"
}

test "with 256 colors, bold text keeps its long form on any other background too" {
  target = Target(each(:ansi256, :true_color))
  text = each("\x1b[1;38;5;0;48;5;244ma", "\x1b[1;38;5;0;47ma", "\x1b[1;38;5;1;41ma")
  expect rewrite(text, target) == "{text}\x1b[0m"
  expect rewrite("\x1b[38;5;1ma\x1b[1mb", target) == "\x1b[31ma\x1b[1;38;5;1mb\x1b[0m"
  expect rewrite("\x1b[1;30ma\x1b[38;5;0mb", target) == "\x1b[1;30ma\x1b[38;5;0mb\x1b[0m"
}

test "it keeps it on a background's substitute, and on one that emphasis chose" {
  options = each_emphasis()
  expect rewrite("\x1b[1;38;5;0;48;2;128;128;128ma", Target(:ansi256), options)
    == "\x1b[1;38;5;0;48;5;244ma\x1b[0m"
}

test "it keeps it on a chosen background that isn't the usual substitute" {
  text = "\x1b[48;2;0;40;0ma\x1b[1;38;5;7m\x1b[48;2;0;96;0mb"
  expect rewrite(text, Target(:ansi256), keep) == "\x1b[48;5;22ma\x1b[1;38;5;7;48;5;28mb\x1b[0m"
}

// White has a contrast of 3.2 to 1 on this gray, and on this red.
test "with fewer, it gets a color that can be read" {
  expect rewrite("\x1b[1;38;5;0;48;5;8ma", Target(:ansi16)) == "\x1b[1;37;100ma\x1b[0m"
  expect rewrite("\x1b[1;38;5;1;48;5;9ma", Target(:ansi16)) == "\x1b[1;37;101ma\x1b[0m"
}

test "a swap for inverse doesn't put bold text on its bright twin in a short form" {
  text = "\x1b[1;7;90;40ma"
  expect rewrite(text, target_with(Palette.ansi16(), only_bold)) == "\x1b[1;37;100ma\x1b[0m"
  expect rewrite(text, target_with(Palette.ansi256(), only_bold)) == "\x1b[1;38;5;0;100ma\x1b[0m"
}

test "a short form that the input asked for is kept" {
  text = each("\x1b[1;30;100ma", "\x1b[1;30;48;5;8ma", "\x1b[1;38;5;0;100;30ma")
  expect rewrite(text, Target(each(:ansi16, :ansi256))) == "\x1b[1;30;100ma\x1b[0m"
}

test "everywhere else, a long form is shortened" {
  target = Target(each(:ansi16, :ansi256))
  expect rewrite("\x1b[38;5;0;48;5;8ma", target) == "\x1b[30;100ma\x1b[0m"
  expect rewrite("\x1b[1;38;5;0;48;5;8ma", Target { ..target, attributes: Attributes {} })
    == "\x1b[30;100ma\x1b[0m"
  expect rewrite("\x1b[1;38;5;9ma", target) == "\x1b[1;91ma\x1b[0m"
}

test "with fewer than 256 colors, bold text off its twin gets the short form" {
  expect rewrite("\x1b[1;38;5;1ma", Target(:ansi16)) == "\x1b[1;31ma\x1b[0m"
  expect rewrite("\x1b[1;38;5;0;48;5;7ma", Target(:ansi16)) == "\x1b[1;30;47ma\x1b[0m"
  expect rewrite("\x1b[1;30ma\x1b[38;5;0mb", Target(:ansi16)) == "\x1b[1;30mab\x1b[0m"
}

test "off its twin, text gets no long form that it wasn't given" {
  expect rewrite("\x1b[1;31ma", Target(:true_color)) == "\x1b[1;31ma\x1b[0m"
  expect rewrite("\x1b[1;7;38;5;7;48;5;0ma", target_with(Palette.ansi256(), only_bold))
    == "\x1b[1;30;47ma\x1b[0m"
}

test "the form changes along with the weight, and not the background" {
  expect rewrite("\x1b[38;5;0;100ma\x1b[1mb\x1b[47mc\x1b[100md\x1b[30me", Target(:ansi256))
    == "\x1b[30;100ma\x1b[1;38;5;0mb\x1b[47mc\x1b[100md\x1b[30me\x1b[0m"
}

test "the input's form is saved and restored with its style" {
  target = Target { ..Target(:ansi256), has_other_codes: false }
  expect rewrite("\x1b[1;38;5;0;100m\x1b7\x1b[30m\x1b8a", target) == "\x1b[1;38;5;0;100ma\x1b[0m"
}

test "true color stands in for the long form on a smaller palette" {
  numbered = List.filled_by(16, number => Rgb(0x111111 * number))
  palette = Palette(numbered, Rgb(0xffffff), Rgb(0), has_true_color: true)
  expect rewrite("\x1b[1;38;5;1;101ma", target_with(palette, only_bold))
    == "\x1b[1;38;2;17;17;17;101ma\x1b[0m"
}

test "if no other color can be read on the twin, both become the defaults" {
  numbered = [Rgb(0)] + List.filled(8, Rgb(0x808080))
  palette = Palette(numbered, Rgb(0xffffff), Rgb(0))
  expect rewrite("\x1b[1;38;5;0;100ma", target_with(palette, only_bold)) == "\x1b[1ma\x1b[0m"
}
