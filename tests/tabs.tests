// A pager draws a tab as spaces, so in lines that stand alone it's styled as a space is.

import restyle { Options, Target, rewrite }
import ./support/helpers { close, full, open, standalone }

test "git's mark on bad whitespace neither vanishes from a tab nor spreads to one" {
  text = each("a\x1b[41m\t\x1b[0m\n", "\x1b[41m \x1b[0m\tb\n")
  expect standalone(text, Target(:true_color)) == text
}

test "a tab gets a code only if it would show on a space" {
  headings = "\x1b[4mName\x1b[0m\t\x1b[4mAge"
  expect standalone(headings, Target(:true_color)) == "{headings}\x1b[0m"
  expect standalone("\x1b[31ma\x1b[0m\t\x1b[31mb", Target(:true_color)) == "\x1b[31ma\tb\x1b[0m"
}

test "a tab is in a link just where the input put it in one" {
  text = each("{open("http://a")}x{close}\ty", "x{open("http://a")}\t{close}y")
  expect standalone(text, full()) == text
}

test "a tab counts as a space for emphasis" {
  options = Options { standalone_lines: true, keep_emphasis: true }
  expect rewrite("\x1b[44m\tx", Target(:no_color), options) == "\x1b[7m\tx\x1b[0m"
  expect rewrite("\x1b[44ma\x1b[0m\t\x1b[46mb", Target(:no_color), options)
    == "\x1b[7ma\x1b[0m\t\x1b[7mb\x1b[0m"
}

test "a tab in the middle of a code gets the style from before that code" {
  expect standalone("\x1b[41m\x1b[4\t2ma") == "\x1b[41m\t\x1b[42ma\x1b[0m"
}

test "a tab is never repeated, and isn't part of a link's text" {
  expect standalone("a\t\x1b[2b\n\t\x1b[2b", Target(:plain)) == "a\taa\n\t"
  expect standalone(
    "{open("http://a")}\t{close}{open("http://a")}http://a\t{close}",
    Target(:plain),
  ) == "\thttp://a\t"
}

test "a tab gets its style in a link whose address is spelled out" {
  expect standalone("\x1b]8;;x:a\x07x:a\x1b[41m\t\x1b[0m\nb", Target(:ansi16))
    == "x:a\x1b[41m\t\x1b[0m\nb (x:a)"
}

test "where lines don't stand alone, a tab gets no code" {
  expect rewrite("a\x1b[41m\t\x1b[0m\n", Target(:true_color)) == "a\t\n"
  expect rewrite("{open("http://a")}x{close}\ty", full()) == "{open("http://a")}x\t{close}y"
}
