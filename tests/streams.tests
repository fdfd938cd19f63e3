import restyle { Options, Restyler, rewrite }
import ./support/helpers { full }

test "text without codes is left alone" {
  text = each("", "plain", "tab\tbell\x07 é 漢字\r\n")
  expect rewrite(text, full()) == text
}

test "codes that change nothing are dropped" {
  expect rewrite("\x1b[0m\x1b[31m\x1b[39ma\x1b[1m", full()) == "a"
  expect rewrite("\x1b[31ma\x1b[0m\x1b[31mb\x1b[0m\x1b[0m", full()) == "\x1b[31mab\x1b[0m"
}

test "codes are merged, and wait for a visible character" {
  expect rewrite("\x1b[1m\n\x1b[32m\t\x1b[31ma", full()) == "\n\t\x1b[1;31ma\x1b[0m"
  expect rewrite("\x1b[31ma\x1b[m\n\x1b[31mb\x1b[m\n", full()) == "\x1b[31ma\nb\n\x1b[0m"
}

test "a space gets a code only if it would show" {
  expect rewrite("\x1b[1;31m \x1b[0m", full()) == " "
  expect rewrite("\x1b[31ma\x1b[0m \x1b[31mb", full()) == "\x1b[31ma b\x1b[0m"

  mark = each("4", "7", "9", "41", "53")
  expect rewrite("\x1b[{mark}m \x1b[0m ", full()) == "\x1b[{mark}m \x1b[0m "
}

test "a background that has ended doesn't bleed into the next line" {
  expect rewrite("\x1b[41ma\x1b[0m\r\nb", full()) == "\x1b[41ma\x1b[0m\r\nb"
  expect rewrite("\x1b[41ma\nb", full()) == "\x1b[41ma\nb\x1b[0m"
}

test "a private code that ends in m isn't a style" {
  expect rewrite("\x1b[>4;2ma", full()) == "\x1b[>4;2ma"
}

test "a chunk may end inside a code or a character, and text isn't held back" {
  var restyler = Restyler(full())
  expect restyler.feed("a\x1b[3") == "a"
  expect restyler.feed("1m") == ""
  expect restyler.feed_bytes([0xc3]) == concat(["\x1b[31m", [0xc3]])
  expect restyler.feed_bytes([0xa9]) == [0xa9]
  expect restyler.feed("\x1b[4") == ""
  expect restyler.finish() == "\x1b[0m"
}

test "a caller can limit the size of a code" {
  expect rewrite("a\x1b]0;a long title\x07b", full(), Options { max_code_size: 8 }) == "ab"
}

test "text may finish a code whose first bytes weren't UTF-8" {
  var restyler = Restyler(full())
  expect restyler.feed_bytes(concat(["\x1b]0;", [0xff]])).is_empty()
  expect restyler.feed("\x07a") == "\x1b]0;\u{fffd}\x07a"
}
