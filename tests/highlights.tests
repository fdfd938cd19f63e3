// With emphasis kept, a background stays apart from the default and from the one before it.

import restyle { Attributes, Options, Palette, Rgb, Target, rewrite }
import ./support/helpers { keep }

// The backgrounds of a diff's added line, and of a changed word in it.
const line = "\x1b[48;2;0;40;0m"
const word = "\x1b[48;2;0;96;0m"

fn gray(level: Int) -> Text { "\x1b[48;2;{level};{level};{level}m" }

test "a changed word doesn't merge with its line" {
  text = "{line}a{word}b{line}c\x1b[K"
  expect rewrite(text, Target(:ansi256)) == "\x1b[48;5;22mabc\x1b[K\x1b[0m"
  expect rewrite(text, Target(:ansi256), keep)
    == "\x1b[48;5;22ma\x1b[48;5;28mb\x1b[48;5;22mc\x1b[K\x1b[0m"
  expect rewrite(text, Target(:ansi16), keep) == "\x1b[30;42ma\x1b[102mb\x1b[42mc\x1b[K\x1b[0m"
}

test "a highlight doesn't merge with the default background" {
  expect rewrite("{gray(31)}a", Target(:ansi16), keep) == "\x1b[40ma\x1b[0m"
  expect rewrite("{gray(32)}a", Target(:ansi16), keep) == "\x1b[100ma\x1b[0m"
  expect rewrite("{gray(31)}a", Target(:ansi256), keep) == "\x1b[48;5;234ma\x1b[0m"
  expect rewrite("{gray(32)}a", Target(:ansi256), keep) == "\x1b[48;5;235ma\x1b[0m"
}

test "the caller can set the gap" {
  (emphasis_gap, color) = each((1, 100), (31, 100), (32, 40), (255, 40))
  expect rewrite("{gray(31)}a", Target(:ansi16), Options { ..keep, emphasis_gap })
    == "\x1b[{color}ma\x1b[0m"
}

test "a background that the target has is written as it is" {
  expect rewrite("\x1b[42ma{word}b", Target(:ansi16), keep) == "\x1b[42ma\x1b[30;102mb\x1b[0m"
  expect rewrite("{word}a\x1b[42mb", Target(:ansi16), keep) == "\x1b[30;42ma\x1b[39mb\x1b[0m"
  expect rewrite("\x1b[40ma", Target(:ansi16), keep) == "\x1b[40ma\x1b[0m"
}

test "a stretch goes on through other controls and codes" {
  between = each("\t", "\x1b[2A", "\x1b[K", "\x1b[41m{word}", "\x1b[0m{word}")
  expect rewrite("{line}a{word}b{between} ", Target(:ansi256), keep)
    .ends_with("\x1b[48;5;28mb{if between.ends_with("m") { "" } else { between }} \x1b[0m")
}

test "a line's first stretch has nothing before it" {
  ending = each("\n", "\r", "\x0b", "\x0c")
  expect rewrite("{line}a{ending}{word}b", Target(:ansi256), keep)
    == "\x1b[48;5;22ma{ending}b\x1b[0m"
}

test "a space and an erase count as characters" {
  blank = each(" ", "\x1b[K")
  expect rewrite("{line}{blank}{word}{blank}", Target(:ansi256), keep)
    == "\x1b[48;5;22m{blank}\x1b[48;5;28m{blank}\x1b[0m"
}

test "an address counts as characters in the style that it's written in" {
  link = "\x1b]8;;x:a\x07a\x1b[0m\x1b]8;;\x07"
  expect rewrite("{line}{link}{word}b", Target(:ansi256), keep)
    == "\x1b[48;5;22ma\x1b[0m (x:a)\x1b[48;5;22mb\x1b[0m"
}

test "a line ends with a background only if the next would start with it" {
  expect rewrite("{line}a{word}b\nc{line}\nd", Target(:ansi256), keep)
    == "\x1b[48;5;22ma\x1b[48;5;28mb\nc\x1b[0m\n\x1b[48;5;22md\x1b[0m"
}

test "an erase that isn't sent doesn't come between two stretches" {
  target = Target { ..Target(:ansi256), has_other_codes: false }
  expect rewrite("{line}a\x1b[0m\x1b[K{word}b", target, keep)
    == "\x1b[48;5;22ma\x1b[48;5;28mb\x1b[0m"
}

test "a switch to the alternate screen is an erase between stretches, in a line that stands alone" {
  options = Options { ..keep, standalone_lines: true }
  expect rewrite("{line}a\x1b[0m\x1b[?1049h{word}b", Target(:ansi256), options)
    == "\x1b[48;5;22ma\x1b[0m\x1b[?1049h\x1b[48;5;22mb\x1b[0m"
  expect rewrite("{line}a\x1b[0m\x1b7{word}b", Target(:ansi256), options)
    == "\x1b[48;5;22ma\x1b[0m\x1b7\x1b[48;5;28mb\x1b[0m"
}

test "a character goes by its swapped colors, and an erase by its own" {
  target = Target { palette: Palette.ansi256(), attributes: Attributes {} }
  expect rewrite("{line}a\x1b[7;38;2;0;96;0m \x1b[K", target, keep)
    == "\x1b[48;5;22ma\x1b[38;5;234;48;5;28m \x1b[48;5;22m\x1b[K\x1b[0m"
}

test "a color on which no text can be read is passed over" {
  palette = Palette([Rgb(0x909090), Rgb(0x606060)], Rgb(0xe5e5e5), Rgb(0))
  target = Target { palette, attributes: Attributes {} }
  expect rewrite("{gray(144)}a", target, keep) == "\x1b[41ma\x1b[0m"
}

test "a stretch keeps its color behind text that has no readable substitute" {
  palette = Palette([Rgb(0x0000c0)], Rgb(0xffffff), Rgb(0))
  (text, target) = ("\x1b[44ma\x1b[93mb", Target { palette, attributes: Attributes {} })
  expect rewrite(text, target) == "\x1b[40ma\x1b[0mb"
  expect rewrite(text, target, keep) == "\x1b[40mab\x1b[0m"
}

test "text that's hidden on purpose stays hidden on the chosen color" {
  expect rewrite("{line}a{word}\x1b[38;2;0;96;0mb", Target(:ansi256), keep)
    == "\x1b[48;5;22ma\x1b[38;5;28;48;5;28mb\x1b[0m"
}

test "faded text's gray goes by the chosen background" {
  target = Target { palette: Palette.ansi256(), attributes: Attributes {} }
  expect rewrite("{line}\x1b[2ma{word}b", target, keep)
    == "\x1b[38;5;145;48;5;22ma\x1b[38;5;252;48;5;28mb\x1b[0m"
}

test "a background gets what it got last time" {
  text = "{line}a{word}b{line}c\x1b[K\x1b[0m\n{word}d"
  expect rewrite(text, Target(:ansi256), keep).ends_with("\n\x1b[48;5;28md\x1b[0m")
  expect rewrite(text, Target(:ansi16), keep).ends_with("\n\x1b[30;102md\x1b[0m")
  expect rewrite(text, Target(:no_color), keep).ends_with("\n\x1b[4;27md\x1b[0m")
}

test "what it got last time is replaced if it won't do" {
  expect rewrite("{word}a\n{line}b{word}c\n{word}d", Target(:ansi256), keep)
    == "\x1b[48;5;22ma\nb\x1b[48;5;28mc\nd\x1b[0m"
}

test "the 16 most recently used backgrounds are remembered" {
  (count, color) = each((14, 28), (15, 22))
  others =
    List.filled_by(count, level => "{gray(level)}x\x1b[4{level % 8}my{gray(level)}z").join("")
  text = "{line}a{word}b{line}c\x1b[K{others}\x1b[0m\n{word}d"
  expect rewrite(text, Target(:ansi256), keep).ends_with("\n\x1b[48;5;{color}md\x1b[0m")
}

test "a background is used by a character on it, and not by its code alone" {
  (use, color) = each(("x", 28), ("\x1b[K", 28), ("", 22))
  others = List.filled_by(15, level => "{gray(level)}x").join("")
  text = "{line}a{word}b{others}\n{word}{use}{gray(20)}x\x1b[0m\n{word}d"
  expect rewrite(text, Target(:ansi256), keep).ends_with("\n\x1b[48;5;{color}md\x1b[0m")
}

test "two codes for one color are one background" {
  expect rewrite("\x1b[44ma\x1b[48;5;22mb\n\x1b[48;2;0;95;0mc", Target(:no_color), keep)
    == "\x1b[7ma\x1b[4;27mb\nc\x1b[0m"
}
