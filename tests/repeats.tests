// What a target without other codes gets for a code that repeats a character.

import restyle { Options, Target, rewrite }
import ./support/helpers { rewrite_bytewise }

fn plain(text: Str) -> Text { rewrite(text, Target(:plain)) }

fn plain_bytewise(stream: [u8]) -> List<u8> { rewrite_bytewise(stream, Target(:plain)) }

test "a repeat is written out, unless the target has other codes" {
  expect plain("10\x1b[8b") == "1000000000"
  expect rewrite("10\x1b[8b", Target(:ansi16)) == "10\x1b[8b"
}

test "the count is the code's first number, and is at least 1" {
  expect plain("a\x1b[b\x1b[0b") == "aaa"
  expect plain("a\x1b[{each("", "00", "1", ";5")}b") == "aa"
  expect plain("a\x1b[{each("3", "3;5", "3:5", "0000000000000000000000003")}b") == "aaaa"
}

test "a repeat draws at most 1,000 characters" {
  expect plain("-\x1b[999b") == "-".repeat(1000)

  count = each("1000", "1001", "65535", "99999999999999999999999")
  expect plain("-\x1b[{count}b") == "-".repeat(1001)
}

test "the last code point is repeated whole" {
  expect plain("─\x1b[3b|") == "────|"
  expect plain_bytewise("─\x1b[3b|") == "────|".bytes
  expect plain("e\u{301}\x1b[b") == "e\u{301}\u{301}"
}

test "a control isn't the character that's repeated" {
  control = each("\t", "\x00", "\x7f")
  expect plain("é{control}\x1b[2b") == "é{control}éé"
}

test "the characters get the style that's set at the repeat" {
  target = Target { ..Target(:ansi16), has_other_codes: false }
  expect rewrite("\x1b[31m=\x1b[32m\x1b[2b", target) == "\x1b[31m=\x1b[32m==\x1b[0m"
}

test "the characters count toward a link's text being its address" {
  expect plain("\x1b]8;;http://www.a\x1b\\http://w\x1b[2b.a\x1b]8;;\x1b\\") == "http://www.a"
}

test "the address of a link that's left open comes after the characters" {
  expect plain("\x1b]8;; \x1b\\!\x1b[0b") == "!! (%20)"
}

test "a repeat is dropped at the start of a line, and after an address" {
  expect plain("\x1b[3ba\n\x1b[3bb") == "a\nb"
  expect plain("\x1b]8;;x:a\x07-\x1b]8;;\x07\x1b[5b") == "- (x:a)"
}

test "a repeat is dropped after bytes that aren't UTF-8" {
  bad: List<u8> = each(
    [0xff],
    [0x80],
    [0xe2, 0x94],              // cut short
    [0xc3, 0xa9, 0xa9],        // too long
    [0xc0, 0xaf],              // overlong
    [0xed, 0xa0, 0x80],        // a surrogate
    [0xf4, 0x90, 0x80, 0x80],  // past the last code point
    [0xc3, '\t', 0xa9],
  )
  expect plain_bytewise(concat(["a", bad, "\x1b[2b"])) == concat(["a", bad])
  expect plain_bytewise(concat([bad, "é\x1b[2b"])) == concat([bad, "ééé"])
}

test "bytes with a code between them aren't one character" {
  expect plain_bytewise(concat([[0xc3], "\x1b[m", [0xa9], "\x1b[2b"])) == "é".bytes
}

test "a code that only looks like a repeat, or is over the limit, draws nothing" {
  expect plain("a\x1b{each("b", "[?2b", "[2 b", "[2B", "[2\x18", "]2b\x07")}") == "a"
  expect rewrite("a\x1b[2b\x1b[02b", Target(:plain), Options { max_code_size: 4 }) == "aaa"
}

test "any character is repeated as often as the code says" (
  before: [u8],
  character: Char,
  count: u16,
) {
  if Int(character) is 0..=31 | 127 { return }  // These are controls.
  start = concat([before, "\x18{character}"])   // CAN ends any code that's open.
  copies = "{character}".repeat(Int(count).clamp(1, 1000))
  expect plain_bytewise(concat([start, "\x1b[{count}b"])) == plain_bytewise(concat([start, copies]))
}
