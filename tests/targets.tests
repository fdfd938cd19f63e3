import restyle { Attributes, Palette, Target, Theme, rewrite }
import ./support/helpers { full }

test "each kind of terminal gets the colors that it has" {
  text = "\x1b[1;38;2;255;135;0ma"
  expect rewrite(text, Target(:true_color)) == "{text}\x1b[0m"
  expect rewrite(text, Target(:ansi256)) == "\x1b[1;38;5;208ma\x1b[0m"
  expect rewrite(text, Target(:ansi16)) == "\x1b[1;91ma\x1b[0m"
  expect rewrite(text, Target(:no_color)) == "\x1b[1ma\x1b[0m"
  expect rewrite(text, Target(:plain)) == "a"
}

test "each kind of terminal goes by its theme" {
  theme = each(Theme.all)
  palette = Target(each(:plain, :no_color, :ansi16, :ansi256, :true_color), theme).palette
  expect palette.default_text == theme.text and palette.default_background == theme.background
}

test "styles that come out the same need no code between them" {
  expect rewrite("\x1b[38;5;196ma\x1b[5;38;2;250;0;0mb", Target(:ansi16)) == "\x1b[91mab\x1b[0m"
}

test "a plain underline stands in for italics and for fancy underlines" {
  fancy = each("3", "21", "4:3", "4;58;5;1")
  expect rewrite("\x1b[{fancy}ma", Target(:ansi16)) == "\x1b[4ma\x1b[0m"
}

test "the end of italics doesn't end a real underline" {
  expect rewrite("\x1b[3;4ma\x1b[23mb\x1b[24mc", Target(:ansi16)) == "\x1b[4mab\x1b[0mc"
}

test "an underline's color waits for an underline" {
  expect rewrite("\x1b[58;5;1ma\x1b[4:3mb", full()) == "a\x1b[4:3;58:5:1mb\x1b[0m"
}

test "colors are swapped for a terminal that can't invert" {
  target = Target { palette: Palette.ansi16(), attributes: Attributes {} }
  expect rewrite("\x1b[7ma\x1b[31mb\x1b[27mc", target) == "\x1b[30;47ma\x1b[41mb\x1b[31;49mc\x1b[0m"
}

test "concealed text shows on a terminal that can't conceal" {
  expect rewrite("\x1b[8ma", Target(:ansi16)) == "a"
}

test "swapping doesn't merge a default with a color that looks like it" {
  target = Target { palette: Palette.ansi8(), attributes: Attributes {} }
  expect rewrite("\x1b[38;2;0;0;0;7ma", target) == "\x1b[37ma\x1b[0m"
}

test "a background that stands in for inverse isn't on when a line scrolls in" {
  target = Target { palette: Palette.ansi16(), attributes: Attributes {} }
  expect rewrite("\x1b[7ma\nb", target) == "\x1b[30;47ma\x1b[0m\n\x1b[30;47mb\x1b[0m"
}
