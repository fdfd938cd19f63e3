// With emphasis kept, a gray stands in for dim and strikethrough.

import restyle { Attributes, Palette, Rgb, Target, Theme, rewrite }
import ./support/helpers { keep, target_with }

test "dim or struck text in the default color gets a gray" {
  (text, theme) = ("a\x1b[2mb\x1b[22;9mc\x1b[31md", each(Theme.all))
  expect rewrite(text, Target(:ansi16, theme), keep) == "a\x1b[90mbc\x1b[31md\x1b[0m"
  expect rewrite(text, Target(:ansi16, theme)) == "abc\x1b[31md\x1b[0m"
}

test "with no gray between the text and its background, it's as usual" {
  expect rewrite("a\x1b[2mb\x1b[22;9mc\x1b[31md", Target(:no_color), keep) == "abcd"
  expect rewrite("\x1b[2ma", target_with(Palette.ansi8()), keep) == "a"
}

test "only an attribute that the target lacks calls for a gray" {
  expect rewrite("\x1b[2mb", Target(:ansi256), keep) == "\x1b[2mb\x1b[0m"

  target = Target { palette: Palette.ansi16(), attributes: Attributes { dim: true } }
  expect rewrite("\x1b[2ma\x1b[9mb", target, keep) == "\x1b[2ma\x1b[90mb\x1b[0m"
}

// Color 8 has a contrast of 2.3 to 1 on this blue.
test "a gray has to be readable on the background" {
  expect rewrite("\x1b[2;40ma\x1b[44mb", Target(:ansi16), keep) == "\x1b[90;40ma\x1b[39;44mb\x1b[0m"
}

// On white, halfway is too faint, so the gray is the lightest that can be read.
test "the gray is the nearest to halfway in brightness" {
  expect rewrite("\x1b[2ma", target_with(Palette.ansi256()), keep) == "\x1b[38;5;248ma\x1b[0m"
  expect rewrite("\x1b[2ma", target_with(Palette.ansi256(:light)), keep) == "\x1b[38;5;246ma\x1b[0m"

  exact = Palette([], Rgb(0xffffff), Rgb(0), has_true_color: true)
  expect rewrite("\x1b[2ma", target_with(exact), keep) == "\x1b[38;2;188;188;188ma\x1b[0m"
}

test "a gray may be tinted by up to 32" {
  (hex, expected) = each((0x8080a0, "\x1b[30ma\x1b[0m"), (0x8080a1, "a"), (0xa18090, "a"))
  palette = Palette([Rgb(hex)], Rgb(0xffffff), Rgb(0))
  expect rewrite("\x1b[2ma", target_with(palette), keep) == expected
}

test "bold text doesn't get a gray on its bright twin" {
  target =
    target_with(Palette([Rgb(0x606060)] + List.filled(8, Rgb(0xffffff)), Rgb(0), Rgb(0xffffff)))
  expect rewrite("\x1b[2;100ma\x1b[1mb", target, keep) == "\x1b[30;100ma\x1b[1;39mb\x1b[0m"
}

test "text whose colors are swapped isn't in the default text color" {
  target = Target { palette: Palette.ansi16(), attributes: Attributes {} }
  expect rewrite("\x1b[2;7ma", target, keep) == "\x1b[30;47ma\x1b[0m"
}

test "a space needs no gray" {
  expect rewrite("a\x1b[2m \x1b[0mb", Target(:ansi16), keep) == "a b"
}
