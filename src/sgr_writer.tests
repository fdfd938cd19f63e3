import ./sgr_reader

// Returns the code between the styles that two lists of parameters set.
fn code(from: Str, to: Str) -> Text {
  var out = List<u8>()
  write(edit out, sgr_reader.apply(plain, from), sgr_reader.apply(plain, to))
  out.utf8_lossy()
}

test "only what differs is written" {
  expect code("1;31", "31;1") == ""
  expect code("1;31", "1;32") == "\x1b[32m"
  expect code("1;31", "0") == "\x1b[0m"
}

test "a reset is used where it's briefer" { expect code("1;3;4;31", "32") == "\x1b[0;32m" }

test "dim is set again after bold is turned off" { expect code("1;2;31", "2;31") == "\x1b[22;2m" }

test "the first 16 colors take their short forms, unless the style has long text" {
  expect code("0", "37;48;5;8") == "\x1b[37;100m"
  expect code("37", "38;5;7;48;5;7") == "\x1b[38;5;7;47m"
  expect code("0", "38;5;15;48;5;16") == "\x1b[97;48;5;16m"
}

// Returns the style after the codes that lead from one style to another, as tmux reads them.
fn read_back(start: Style, from: Style?, to: Style) -> Style {
  var out = List<u8>(), current = start
  write(edit out, from, to)
  for code in out.split('m').filter(code => not code.is_empty()) {
    if code[2..].size <= 63 { current = sgr_reader.apply(current, code[2..]) }
  }

  current
}

test "where the style isn't known, the codes lead to the new one from any" (
  from: Style,
  to: Style,
) {
  expect read_back(from, none, to) == to
}

test "the codes that are written read back as the new style" (from: Style, to: Style) {
  expect read_back(from, from, to) == to
}
