// A claim only covers the calls that return, so this shows that they do.
test "the rules' functions run to their ends" {
  chunks = ["\x1b[3".bytes, "1m\x1b]8;;x:a\x07a".bytes, "\nb".bytes]
  expect cuts_make_no_difference(concat(chunks), chunks, Target(:ansi16), Options {})
  expect rewrite_chunks(chunks, Target(:ansi16), Options {}) == "\x1b[31ma (x:a)\nb\x1b[0m".bytes
}
