// tmux ignores a style code with more than 63 bytes of parameters.

import restyle { rewrite }
import ./support/helpers { full, standalone }

const start = "1;3;4:3;9;53;38;2;220;220;170;48;2;100;100;140"

fn with_underline_color(levels: Str) -> Text {
  "\x1b[1;3;4:3;9;53m\x1b[38;2;220;220;170m\x1b[48;2;100;100;140m\x1b[58;2;{levels}m"
}

test "changes that need 64 bytes come as two codes" {
  expect rewrite("{with_underline_color("255;100;100")}a", full())
    == "\x1b[{start}m\x1b[58:2::255:100:100ma\x1b[0m"
}

test "changes that need 63 bytes come as one" {
  parameters = "{start};58:2::255:100:10"
  expect parameters.size == 63
  expect rewrite("{with_underline_color("255;100;10")}a", full()) == "\x1b[{parameters}ma\x1b[0m"
}

test "only the first of two codes has the reset" {
  expect rewrite("\x1b[8mx\x1b[!p{with_underline_color("255;100;10")}a", full())
    == "\x1b[8mx\x1b[!p\x1b[0;{start}m\x1b[58:2::255:100:10ma\x1b[0m"
}

test "each line that stands alone gets both codes" {
  codes = "\x1b[{start}m\x1b[58:2::255:100:100m"
  expect standalone("{with_underline_color("255;100;100")}a\nb")
    == "{codes}a\x1b[0m\n{codes}b\x1b[0m"
}
