// Checks on generated streams that text comes out whole and in order, however it's cut.

import restyle { Gap, Options, Restyler, Target, rewrite }
import sim
import ../support/generators { any_damaged_stream, any_stream }
import ../support/helpers { each_emphasis }
import ../support/screen { draw, line_ends, repeat_code, tokens }
import ../support/terminals { Terminal }

test "text keeps its order, and never gets its background's color" (
  size: u8,
  terminal: Terminal,
  standalone_lines: Bool,
  gap: Gap,
) {
  stream = any_stream(size)
  target = Target { ..terminal.target(), has_links: true }
  before = draw(stream).characters()
  after = draw(rewrite(stream, target, each_emphasis(gap, standalone_lines)))
    .seen()
    .filter(cell => cell.content is :byte(_))
  expect after.map(cell => cell.content) == before.map(cell => cell.content)
  for index, cell in after {
    source = before[index].style
    if source.get("text") != source.get("background") and cell.style.has("text") {
      expect cell.style.get("text") != cell.style.get("background")
    }
  }
}

fn rewrite_in_chunks(stream: Str, longest: Size, target: Target, options: Options) -> List<u8> {
  var restyler = Restyler(target, options), output = List<u8>(), at = 0
  while at < stream.size {
    end = min(at + Sim.below(longest + 1), stream.size)
    output.append(restyler.feed_bytes(stream.bytes[at..end]))
    at = end
  }

  concat([output, restyler.finish()])
}

test "the output doesn't depend on where chunks are cut" (
  size: u8,
  terminal: Terminal,
  options: Options,
) {
  stream = any_damaged_stream(size)
  expect rewrite_in_chunks(stream, each(1, 12), terminal.target(), options)
    == rewrite(stream, terminal.target(), options).bytes
}

test "without other codes, a repeat gives just what its characters would have" (
  size: u8,
  terminal: Terminal,
  standalone_lines: Bool,
  gap: Gap,
) {
  target = Target { ..terminal.target(), has_other_codes: false }
  options = each_emphasis(gap, standalone_lines)
  stream = any_stream(size)
  var restyler = Restyler(target, options), expected = "", last = ""
  for token in tokens(stream) {
    written = restyler.feed(if token == repeat_code { last.repeat(2) } else { token })
    expected.add(written)
    if token >= " " { last = token }
    if line_ends.has(token) or written.has(')') { last = "" }  // Only an address has one.
  }

  expected.add(restyler.finish())
  expect rewrite_in_chunks(stream, each(1, 12), target, options) == expected.bytes
}

// The proofs stop short of this, and `feed` would replace a broken character.
test "text that's cut between characters comes out as whole characters" (
  size: u8,
  terminal: Terminal,
  options: Options,
) {
  var by_text = Restyler(terminal.target(), options)
  var by_bytes = Restyler(terminal.target(), options)
  for characters in any_damaged_stream(size).char_list().chunks(each(1, 7)) {
    chunk = characters.map(character => "{character}").join("")
    expect by_text.feed(chunk).bytes == by_bytes.feed_bytes(chunk)
  }

  expect by_text.finish() == by_bytes.finish()
}

test "no damage gets an escape through to a plain target" (size: u8, noise: [u8]) {
  var restyler = Restyler(Target(:plain))
  stream = concat([any_damaged_stream(size), noise, any_damaged_stream(size)])
  expect not restyler.feed_bytes(stream).has(0x1b)
  expect not restyler.finish().has(0x1b)
}

test "rewriting the output changes nothing more" (size: u8, terminal: Terminal, gap: Gap) {
  options = each_emphasis(gap, standalone_lines: true)
  output = rewrite(any_damaged_stream(size), terminal.target(), options)
  again = rewrite(output, terminal.target(), options)

  // A second pass would take such a palette's own numbers for xterm's.
  expect again == output or terminal.renumbers()
}
