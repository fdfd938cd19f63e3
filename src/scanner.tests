// Returns the text, with each code in angle brackets and its ESCs as carets.
fn scanned(input: Str, max_code_size: Size = 100) -> Text {
  var scanner = Scanner(max_code_size), out = List<u8>()
  for byte in input.bytes {
    match scanner.step(byte) {
      :literal => out.push(byte)
      :consumed => {}
      :end_of_code if scanner.is_too_long => {}
      :end_of_code => out.extend(concat(["<", scanner.code.replace("\x1b", "^"), ">"]))
    }
  }

  out.utf8_lossy()
}

test "each form of code is found" {
  expect scanned("a\x1b[1;31mé\x1b[?25l\x1b[2 q") == "a<^[1;31m>é<^[?25l><^[2 q>"
  expect scanned("\x1b7a\x1b(Bb\x1b([c") == "<^7>a<^(B>b<^([>c"
  expect scanned("\x1b]0;é\x07a\x1b]8;;\x1b\\b") == "<^]0;é\x07>a<^]8;;^\\>b"
}

test "a picture isn't ended by a bell, and loses its line breaks" {
  expect scanned("\x1bPq\x07#0\r\n~\x1b\\a") == "<^Pq#0~^\\>a"
}

test "a control inside a code comes out before it" {
  expect scanned("\x1b[3\n\x7f1ma") == "\n<^[31m>a"
}

test "a code that's broken off is dropped, and what follows is kept" {
  start = each("\x1b", "\x1b(", "\x1b[31", "\x1b]0;title", "\x1b]0;title\x1b")
  expect scanned("{start}\x1b[1ma") == "<^[1m>a"
  expect scanned("{start}\x18a") == "a"
  expect scanned("a{start}") == "a"
  expect scanned("\x1b[31ém") == "ém"
}

test "a code that's over the limit is dropped whole" {
  expect scanned("a\x1b[101mb\x1b[31mc\x1b]0;title\x07d", 5) == "ab<^[31m>cd"
  expect scanned("a\x1b]0;title\x07b", 0) == "ab"
}
