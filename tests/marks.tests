// With emphasis kept, inverse or an underline stands in for a background where no color will do.

import restyle { Attributes, Options, Palette, Rgb, Target, rewrite }
import ./support/helpers { keep, rewrite_bytewise, target_with }

const diff = "\x1b[48;2;0;40;0ma\x1b[48;2;0;96;0mb\x1b[48;2;0;40;0mc\x1b[K"

test "a highlight gets the first mark that the target has" {
  text = "one \x1b[30;46mtwo\x1b[0m three"
  expect rewrite(text, Target(:no_color), keep) == "one \x1b[7mtwo\x1b[0m three"
  expect rewrite(text, target_with(Palette.no_color(), Attributes { underline: true }), keep)
    == "one \x1b[4mtwo\x1b[0m three"
  expect rewrite(text, Target(:plain), keep) == "one two three"
  expect rewrite(text, Target(:no_color)) == "one two three"
}

test "neighbors that were apart differ in their marks" {
  expect rewrite(diff, Target(:no_color), keep) == "\x1b[7ma\x1b[4;27mb\x1b[24;7mc\x1b[K\x1b[0m"
  expect rewrite(diff, Target(:no_color), Options { ..keep, emphasis_gap: 64 })
    == "a\x1b[7mb\x1b[0mc\x1b[K"
  expect rewrite("\x1b[44ma\x1b[46mb\x1b[41mc", Target(:no_color), keep)
    == "\x1b[7ma\x1b[4;27mb\x1b[24;7mc\x1b[0m"
}

test "the theme says which backgrounds are highlights" {
  text = "\x1b[107ma\x1b[40mb"
  expect rewrite(text, Target(:no_color), keep) == "\x1b[7ma\x1b[0mb"
  expect rewrite(text, Target(:no_color, :light), keep) == "a\x1b[7mb\x1b[0m"
}

test "a character that has its mark's attribute anyway gets the other too" {
  expect rewrite("\x1b[44ma\x1b[7mb\x1b[27mc", Target(:no_color), keep)
    == "\x1b[7ma\x1b[4mb\x1b[24mc\x1b[0m"
  expect rewrite("\x1b[44ma\x1b[46mb\x1b[{each(3, 4)}mc", Target(:no_color), keep)
    == "\x1b[7ma\x1b[4;27mb\x1b[7mc\x1b[0m"
  expect rewrite(
    "\x1b[44ma\x1b[7mb",
    target_with(Palette.no_color(), Attributes { inverse: true }),
    keep,
  ) == "\x1b[7mab\x1b[0m"
}

test "a mark leaves an underline's shape alone" {
  expect rewrite("\x1b[44;4:3ma\x1b[46mb", target_with(Palette.no_color(), Attributes.all()), keep)
    == "\x1b[4:3;7mab\x1b[0m"
}

test "if no choice will do, a stretch is written as usual" {
  expect rewrite(
    "\x1b[44ma\x1b[46mb\x1b[41mc",
    target_with(Palette.no_color(), Attributes { inverse: true }),
    keep,
  ) == "\x1b[7ma\x1b[0mb\x1b[7mc\x1b[0m"
}

test "an underline stands in for inverse, by way of the swapped background" {
  expect rewrite("a\x1b[7mb", target_with(Palette.no_color(), Attributes { underline: true }), keep)
    == "a\x1b[4mb\x1b[0m"
}

test "a space shows its mark, and an erase doesn't" {
  expect rewrite("\x1b[44m \x1b[0ma", Target(:no_color), keep) == "\x1b[7m \x1b[0ma"
  expect rewrite("\x1b[44m\x1b[K\x1b[0ma", Target(:no_color), keep) == "\x1b[Ka"
}

test "a rectangle shows its mark if it's filled, and not if it's erased" {
  expect rewrite("\x1b[44m\x1b[32;1;1;3;9$x", Target(:no_color), keep)
    == "\x1b[7m\x1b[32;1;1;3;9$x\x1b[0m"
  expect rewrite("\x1b[44m\x1b[1;1;3;9$z", Target(:no_color), keep) == "\x1b[1;1;3;9$z"
}

test "a stretch that starts with an erase is compared with what came before that" {
  expect rewrite("\x1b[44m\x1b[Ka\x1b[46m\x1b[Kb", Target(:no_color), keep)
    == "\x1b[K\x1b[7ma\x1b[K\x1b[4;27mb\x1b[0m"
}

test "a stretch that follows an erase has no mark before it" {
  expect rewrite("\x1b[44ma\x1b[K\x1b[46mb", Target(:no_color), keep) == "\x1b[7ma\x1b[Kb\x1b[0m"
}

test "marked text is readable on the default background" {
  palette = Palette([Rgb(0), Rgb(0xc0c0c0)], Rgb(0xffffff), Rgb(0))
  target = target_with(palette)
  expect rewrite("\x1b[30;107ma", target, Options { ..keep, emphasis_gap: 200 })
    == "\x1b[7;31ma\x1b[0m"
}

test "each line that stands alone gets its mark" {
  (text, options) = ("\x1b[44ma\nb", Options { ..keep, standalone_lines: true })
  expected = "\x1b[7ma\x1b[0m\n\x1b[7mb\x1b[0m"
  expect rewrite(text, Target(:no_color), options) == expected
  expect rewrite_bytewise(text, Target(:no_color), options) == expected.bytes
}
