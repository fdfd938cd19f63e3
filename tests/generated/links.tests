// Checks on generated streams that text gets its own link or address, and no other.

import restyle { Gap, Options, Target, rewrite }
import ../support/generators { any_stream }
import ../support/helpers { each_emphasis, full }
import ../support/link_model { with_links_spelled_out, within_limit }
import ../support/screen { draw, link_in, tokens }
import ../support/terminals { Terminal }

test "each address comes once, straight after its text, and nothing else is added" (
  size: u8,
  terminal: Terminal,
  standalone_lines: Bool,
  gap: Gap,
) {
  (stream, options) = (any_stream(size), each_emphasis(gap, standalone_lines))
  spelled = with_links_spelled_out(stream, standalone_lines)
  for target in [Target(:plain), Target { ..terminal.target(), has_links: false }] {
    expect draw(rewrite(stream, target, options)).text() == draw(spelled).text()
  }

  screen = draw(rewrite(stream, Target { ..full(), has_links: false }, options))
  expect screen.seen(is_paged: standalone_lines) == draw(spelled).meant(standalone_lines)
}

test "where lines don't stand alone, no more addresses come out than went in" (
  size: u8,
  terminal: Terminal,
) {
  stream = "\x1b]8;;x:c\x07{any_stream(size)}"
  output = rewrite(stream, Target { ..terminal.target(), has_links: false })
  links = tokens(stream).filter_map(token => link_in(token))
  for address in ["a", "abc", "ax", "x:b", "x:c"] {
    openings = links.count(link => link.ends_with(";{address}"))
    expect output.count("({address})") <= openings
  }
}

// The codes in a generated stream have from 2 bytes to some 40.
type CodeLimit = Size where it <= 20

test "text never gets another link or its address, whatever the limit on codes" (
  size: u8,
  max_code_size: CodeLimit,
  standalone_lines: Bool,
) {
  (stream, options) = (any_stream(size), Options { standalone_lines, max_code_size })
  meant = within_limit(stream, max_code_size)
  expect draw(rewrite(stream, full(), options)).seen(is_paged: standalone_lines)
    == draw(meant).meant(standalone_lines)
  expect rewrite(stream, Target(:plain), options).bytes
    == draw(with_links_spelled_out(meant, standalone_lines)).text()
}
