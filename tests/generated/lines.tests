// Checks the ends of lines, and lines that stand alone, on generated streams.

import restyle { Gap, Options, Target, rewrite }
import ../support/generators { any_stream }
import ../support/helpers { each_emphasis }
import ../support/link_model { with_links_reopened }
import ../support/screen { draw, repeat_code, tokens }
import ../support/terminals { Terminal }

// A terminal fills the line that scrolls in with its background.
test "a line ends with no background but the one that the input has" (
  size: u8,
  terminal: Terminal,
  gap: Gap,
) {
  stream = any_stream(size)
  after = backgrounds_at_line_ends(rewrite(stream, terminal.target(), each_emphasis(gap)))
  for index, written in backgrounds_at_line_ends(stream) {
    if terminal.keeps_color(written) { expect after[index] is none or after[index] == written }
  }
}

fn backgrounds_at_line_ends(stream: Str) -> List<Text?> {
  ends = draw(stream).cells.filter(cell => cell.is_line_end())
  ends.map(cell => cell.style.get("background"))
}

test "a line that stands alone looks as it did among the others" (
  size: u8,
  terminal: Terminal,
  gap: Gap,
) {
  // Only a line that stands alone styles a tab, or counts one in a stretch.
  options = each_emphasis(gap)
  stream = any_stream(size).replace("\t", if options.keep_emphasis { " " } else { "\t" })
  output = rewrite(stream, terminal.target(), Options { ..options, standalone_lines: true })
  screens = output.split_in(ascii_set("\n\x0b\x0c\r")).map(line => draw(line))
  expect screens.all(screen => screen.is_plain())

  together = rewrite(with_links_reopened(stream), terminal.target(), options)
  flowing = draw(together).meant(standalone_lines: true)
  expect screens.flat_map(screen => screen.seen()).filter(cell => cell.byte() != '\t')
    == flowing.filter(cell => cell.content is not :byte('\t'..='\r'))
}

test "in lines that stand alone, a tab gets just the codes that a space would" (
  size: u8,
  terminal: Terminal,
  gap: Gap,
) {
  // Repeats and addresses do tell the two apart.
  target = Target { ..terminal.target(), has_links: true }
  spaced = any_stream(size).replace(repeat_code, "").replace("\t", " ")
  tabbed = tokens(spaced).map(token => if token == " " { "\t" } else { token }).join("")
  options = each_emphasis(gap, standalone_lines: true)
  expect rewrite(tabbed, target, options).replace("\t", " ") == rewrite(spaced, target, options)
}
