// A code that sets ($r) or reverses ($t) a rectangle's attributes is passed on whole, or dropped.

import restyle { Attributes, Palette, Rgb, Target, rewrite }
import ./support/helpers { full, target_with }

fn code(ending: Str) -> Text { "\x1b[1;1;5;5{ending}" }

test "a code that could turn on what the target lacks is dropped" {
  text = code(each(";9;31$r", ";5$t", ";0$t"))
  expect rewrite(text, Target(:no_color)) == ""
  expect rewrite(text, Target(:true_color)) == text
}

test "a code that only turns on what the target has is passed on" {
  text = code(each(";1;4$r", ";1;4;7$t"))
  expect rewrite(text, Target(each(:no_color, :true_color))) == text
  expect rewrite(text, Target { ..full(), has_other_codes: false }) == ""
}

test "a code gets no substitutes" {
  eight = target_with(Palette.ansi8())
  expect rewrite(code(each(";91$r", ";3$r")), eight) == ""
}

test "a code is passed on though it gives text the color of its background's substitute" {
  expect rewrite("\x1b[30;48;5;196ma\x1b[1;1;1;1;91$r", Target(:ansi16))
    == "\x1b[30;101ma\x1b[1;1;1;1;91$r\x1b[0m"
}

test "any target may have things turned off" {
  text = code(each("$r", ";$r", ";0$r", ";22;23;24;4:0;25;27;28;29;39;49;55;59$r", ";25$t"))
  expect rewrite(text, Target { palette: Palette.no_color(), attributes: Attributes {} }) == text
}

test "what's turned on counts even if it's turned off again" {
  expect rewrite(code(each(";9;29$r", ";31;0$r", ";5;5$t")), Target(:no_color)) == ""
}

test "reversing 0 or no attribute takes bold, underline, blink and inverse" {
  text = each(code("$t"), code(";$t"), code(";1;0$t"), "\x1b[$t", "\x1b[1;1$t")
  four = Attributes { bold: true, underline: true, blink: true, inverse: true }
  three = each(
    Attributes { ..four, bold: false },
    Attributes { ..four, underline: false },
    Attributes { ..four, blink: false },
    Attributes { ..four, inverse: false },
  )
  expect rewrite(text, Target { palette: Palette.no_color(), attributes: four }) == text
  expect rewrite(text, Target { ..full(), attributes: three }) == ""
}

test "a code with a parameter that isn't known is dropped" {
  unknown = each("11", "256", "4:9", "3:1", "38", "38;5", "38;5;256", "38;2;1;2", "38;7;1")
  expect rewrite(code(";1;{unknown}${each("r", "t")}"), full()) == ""
  expect rewrite("\x1b[1;1:9;5;5;1$r", full()) == ""
}

test "a rectangle's edges and a color's arguments aren't taken for attributes" {
  text = each("\x1b[9;31;300;5;1$r", "\x1b[;;;;1$t", code(";38;5;9$r"), code(";48;5;0$t"))
  expect rewrite(text, Target(:ansi16)) == text
}

test "past 15, a smaller palette doesn't have the color that a number means" {
  palette = Palette(List.filled(88, Rgb(0x808080)), Rgb(0xffffff), Rgb(0))
  expect rewrite(code(";38;5;20$r"), Target { ..full(), palette }) == ""
}

test "the text around it keeps its style, whether or not it's passed on" {
  text = code(";0;9$r")
  expect rewrite("\x1b[1ma{text}b", full()) == "\x1b[1ma{text}b\x1b[0m"
  expect rewrite("\x1b[1ma{text}b", Target(:no_color)) == "\x1b[1mab\x1b[0m"
}
