import restyle { Options, Target, rewrite }
import ./support/helpers { close, full, open, standalone }

fn spelled(text: Str) -> Text { rewrite(text, Target(:plain)) }

test "an address follows its link's text" {
  expect spelled("see {open("http://a/?b;c")}docs{close}.") == "see docs (http://a/?b;c)."
  expect spelled("\x1b]8;id=1;x:a\x07docs\x1b]8;;\x07") == "docs (x:a)"
}

test "a link also ends at the next link, or with the stream" {
  expect spelled("{open("x:a")}one{open("x:b")}, two") == "one (x:a), two (x:b)"
}

test "neither a reset nor opening it again ends a link" {
  expect spelled("{open("x:a")}o\x1b[0mn{open("x:a")}e{close}") == "one (x:a)"
}

test "only a text that's exactly the address makes it needless" {
  expect spelled("{open("x:a")}x:\x1b[1ma{close}") == "x:a"

  label = each("x:", "x:ab", "x:b")
  expect spelled("{open("x:a")}{label}{close}") == "{label} (x:a)"
}

test "a link with no text leaves nothing" {
  text = "a{open("x:a")}{close}b"
  expect spelled(text) == "ab" and rewrite(text, full()) == "ab"
}

test "only the first line of a link's text gets the address" {
  expect spelled("{open("x:a")}\n  \none\ntwo{close} {open("x:a")}3{close}")
    == "\n  \none (x:a)\ntwo 3 (x:a)"
  expect spelled("{open("x:a")}one\r\n{open("x:a")}two") == "one (x:a)\r\ntwo"
}

test "a link whose first line is its address gets none" {
  expect spelled("{open("x:a")}x:a\nmore") == "x:a\nmore"
}

test "a repeat on a link's later line is kept, and brings no address" {
  text = "{open("x:a")}a\nb\x1b[2b{close}\x1b[b"
  expect spelled(text) == "a (x:a)\nbbbb"
  expect rewrite(text, Target(:ansi16)) == "a (x:a)\nb\x1b[2b\x1b[b"
}

test "each line of a link's text that stands alone gets the address" {
  expect standalone("{open("x:a")}one\ntwo{close}", Target(:plain)) == "one (x:a)\ntwo (x:a)"
  expect standalone("{open("x:a")}one\r\n\ntwo\n  {close}", Target(:plain))
    == "one (x:a)\r\n\ntwo (x:a)\n  "
}

test "an address has the style that's set where the link ends" {
  target = Target(:ansi16)
  expect rewrite("\x1b[1m{open("x:a")}a{close}\x1b[m", target) == "\x1b[1ma (x:a)\x1b[0m"
  expect rewrite("{open("x:a")}\x1b[4ma\x1b[m{close}", target) == "\x1b[4ma\x1b[0m (x:a)"
}

test "an address can't smuggle controls into the text" {
  expect spelled("{open("x:\u{9b}2J\r\u{202e} %20")}a") == "a (x:%C2%9B2J%E2%80%AE%20%20)"
}

test "a terminal with links gets them, joined where they touch" {
  link = "\x1b]8;id=7;x:a\x1b\\"
  expect rewrite("{link}a{close}{link}b{close} c", full()) == "{link}ab{close} c"
  expect rewrite("{link}a{open("x:b")}b", full()) == "{link}a{open("x:b")}b{close}"
}

test "a line that stands alone opens and closes its own link" {
  expect standalone("{open("x:a")}a\nb{close}") == "{open("x:a")}a{close}\n{open("x:a")}b{close}"
}

test "a link's code that's over the limit ends the link before it" {
  options = Options { max_code_size: 30 }
  text = "{open("x:a")}one{open("x:{"b".repeat(40)}")} two{close}"
  expect rewrite(text, Target(:plain), options) == "one (x:a) two"
  expect rewrite(text, full(), options) == "{open("x:a")}one{close} two"
}

test "no other code that's dropped ends a link" {
  long = "b".repeat(40)
  dropped = each("\x1b]0;{long}\x07", "\x1b]88;;{long}\x07", "\x1b]8;;x:{long}\x18")
  expect rewrite("{open("x:a")}one{dropped} two", Target(:plain), Options { max_code_size: 30 })
    == "one two (x:a)"
}
