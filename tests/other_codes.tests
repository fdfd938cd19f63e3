import restyle { Target, rewrite }
import ./support/helpers { full, standalone }

test "other codes pass in their places, unless the target lacks them" {
  text = "a\x1b[2Ab\x1b]0;title\x07c\x1b(B\x1b[?25l\x1b[K"
  expect rewrite(text, Target(:no_color)) == text
  expect rewrite(text, Target(:plain)) == "abc"
}

test "the erases that grep and gcc write don't bring a style forward" {
  expect rewrite("\x1b[01;31m\x1b[Ka\x1b[m\x1b[K", full()) == "\x1b[K\x1b[1;31ma\x1b[K\x1b[0m"
}

test "an erase gets the background that it would have had" {
  expect rewrite("\x1b[1;44m\x1b[K\x1b[0m\x1b[J", full()) == "\x1b[44m\x1b[K\x1b[0m\x1b[J"
  expect rewrite("\x1b[44m\x1b[K", Target { ..full(), has_other_codes: false }) == ""
}

test "the alternate screen is cleared with the background that the input has" {
  text = each("\x1b[41ma\x1b[0m\x1b[?1049hb", "\x1b[44m\x1b[?1049hb\x1b[0m")
  expect rewrite(text, full()) == text
}

test "a repeated character gets its style" {
  expect rewrite("-\x1b[31m\x1b[9b", full()) == "-\x1b[31m\x1b[9b\x1b[0m"
}

// tmux would ignore the repeat, and so lose the spaces.
test "no needless code comes between a space and its repeat" {
  expect rewrite("a\x1b[31m \x1b[9bb", full()) == "a \x1b[9b\x1b[31mb\x1b[0m"
}

test "a repeat never draws the end of an address, or of another line" {
  expect rewrite("\x1b]8;;x:a\x07-\x1b]8;;\x07\x1b[5b", Target(:ansi16)) == "- (x:a)"
  expect standalone("-\n\x1b[5b") == "-\n"
}

test "a link's text isn't taken for its address on account of a repeat" {
  address = each("a", "aa", "ax")
  expect rewrite("\x1b]8;;{address}\x07a\x1b[5b", Target(:ansi16)) == "a\x1b[5b ({address})"
}

test "a link whose text is repeated spaces gets no address" {
  expect rewrite("\x1b]8;;x:a\x07 \x1b[5b", Target(:ansi16)) == " \x1b[5b"
}

test "a style is followed through a save and a restore" {
  (save, restore, in_case_ignored) = each(
    ("\x1b7", "\x1b8", ""),
    ("\x1b[s", "\x1b[u", "\x1b[0;31m"),
    ("\x1b[?1049h", "\x1b[?1049l", "\x1b[0;31m"),
  )
  text = "\x1b[31ma{save}\x1b[32mb{restore}c\x1b[32md"
  expect rewrite(text, full())
    == "\x1b[31ma{save}\x1b[32mb{restore}{in_case_ignored}c\x1b[32md\x1b[0m"
  expect rewrite(text, Target { ..full(), has_other_codes: false })
    == "\x1b[31ma\x1b[32mb\x1b[31mc\x1b[32md\x1b[0m"
}

test "a restore or a reset that changes no style is followed by no code" {
  text = each(
    "\x1b[31ma\x1b[sb\x1b[uc\x1b[ud\x1b[0m",
    "\x1b[31ma\x1b[?1048hb\x1b[?1048lc\x1b[0m",
    "a\x1b[?1049h\x1b[31mb\x1b[0mc\x1b[?1049ld\x1b[!pe",
  )
  expect rewrite(text, full()) == text
}

// xterm would bring back the red.
test "a style that was saved on one screen isn't relied on in the other" {
  switch = each("\x1b[?47", "\x1b[?1047")
  start = "\x1b[31ma\x1b7{switch}h\x1b[32mb\x1b7{switch}l\x1b8"
  expect rewrite("{start}c", full()) == "{start}\x1b[0;32mc\x1b[0m"
}

test "a style that was saved before it was written is written after the restore" {
  expect rewrite("\x1b[31m\x1b7a\x1b8b", full()) == "\x1b7\x1b[31ma\x1b8\x1b[31mb\x1b[0m"
}

test "a line that stands alone doesn't rely on a saved style" {
  expect standalone("\x1b[31ma\x1b7\n\x1b8b") == "\x1b[31ma\x1b[0m\x1b7\n\x1b8\x1b[31mb\x1b[0m"
}

test "resetting the terminal ends the style and the link" {
  (reset, in_case_ignored) = each(("\x1bc", ""), ("\x1b[!p", "\x1b[0m"))
  expect rewrite("\x1b[1ma{reset}b\x1b[1mc", full())
    == "\x1b[1ma{reset}{in_case_ignored}b\x1b[1mc\x1b[0m"
  expect rewrite("\x1b]8;;x:a\x07a{reset}b", Target(:ansi16)) == "a (x:a){reset}b"
}

test "a line that stands alone isn't left plain between a link and its address" {
  expect standalone("\x1b[1m\x1b]8;;x:a\x07a\x1bcb", Target(:ansi16))
    == "\x1b[1ma (x:a)\x1b[0m\x1bcb"
}

test "xterm's style stack is dropped" {
  expect rewrite(each("\x1b[#\{a\x1b[#}", "\x1b[#pa\x1b[#q"), full()) == "a"
}

// tmux ignores the first two of these, and the last if its alternate screen is turned off.
test "a style that has ended is turned off, though the terminal may ignore a restore or a reset" {
  (save, restore) =
    each(("", "\x1b[!p"), ("\x1b[?1048h", "\x1b[?1048l"), ("\x1b[?1049h", "\x1b[?1049l"))
  expect rewrite("{save}\x1b[41ma\x1b[0m{restore}\x1b[31mb", full())
    == "{save}\x1b[41ma{restore}\x1b[0;31mb\x1b[0m"
  expect rewrite("{save}\x1b[41ma\x1b[0m{restore}", full()) == "{save}\x1b[41ma{restore}\x1b[0m"
}

// tmux brings back the style from the first switch.
test "a style that has ended doesn't come back after two switches to the alternate screen" {
  expect rewrite("\x1b[31ma\x1b[0m\x1b[?1049hb\x1b[?1049hc\x1b[?1049ld", full())
    == "\x1b[31ma\x1b[?1049h\x1b[0mb\x1b[?1049hc\x1b[?1049l\x1b[0md"
}

// tmux clears part of the screen by filling a rectangle with spaces, on a terminal that can.
test "a rectangle isn't erased or filled with a background that has ended" {
  text = "\x1b[41ma\x1b[0m{each("\x1b[1;1;3;9$z", "\x1b[32;1;1;3;9$x")}"
  expect rewrite(text, full()) == text
}

test "a rectangle isn't filled with characters in their background's color" {
  expect rewrite("\x1b[31ma\x1b[0;41m\x1b[K\x1b[97;1;1;3;9$x", full())
    == "\x1b[31ma\x1b[41m\x1b[K\x1b[39m\x1b[97;1;1;3;9$x\x1b[0m"
}

// Shells write these under screen and tmux, straight after the reset that ends a prompt.
test "a window's title for screen or tmux is a code, and not text" {
  title = "\x1bkvim notes\x1b\\"
  text = "\x1b[31ma\x1b[0m{title}b"
  expect rewrite(text, full()) == "\x1b[31ma{title}\x1b[0mb"
  expect rewrite(text, Target(:plain)) == "ab"
}
