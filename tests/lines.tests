import ./support/helpers { standalone }

test "a style that spans lines is ended and begun again" {
  end = each("\n", "\r\n", "\r", "\x0c")
  expect standalone("\x1b[1ma{end}\x1b[31mb") == "\x1b[1ma\x1b[0m{end}\x1b[1;31mb\x1b[0m"
}

test "lines that are empty or plain get no codes" {
  expect standalone("a\n\x1b[31m\n \nb\n\n") == "a\n\n \n\x1b[31mb\x1b[0m\n\n"
}
