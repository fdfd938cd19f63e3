// Checks on generated streams which styles a terminal shows, by drawing them on a model of one.

import restyle { Attributes, Gap, Options, Target, Theme, rewrite }
import ../support/generators { any_stream, any_stream_of_saves }
import ../support/helpers { each_emphasis, full }
import ../support/screen { Quirks, Style, draw }
import ../support/terminals { OwnPalette, Terminal }

test "a terminal is sent only what it has" (size: u8, terminal: Terminal, gap: Gap) {
  for cell in draw(rewrite(any_stream(size), terminal.target(), each_emphasis(gap))).cells {
    expect cell.style.settings.all((name, value) => terminal.has(name, value))
    expect terminal.color_count() == 256 or not cell.style.has_long_form
    expect terminal.has_links or cell.link == ""
    expect terminal.has_other_codes or cell.content is :byte(_)
  }
}

test "a terminal shows each attribute and pair of colors that it has as it was written" (
  size: u8,
  terminal: Terminal,
  standalone_lines: Bool,
) {
  has = terminal.attributes
  for (written, shown) in letters_before_and_after(size, terminal, Options { standalone_lines }) {
    is_swapped = written.has("inverse") and not has.inverse
    base = terminal.base_for_bold(written.get(if is_swapped { "background" } else { "text" }))
    is_spoiler = written.get("text") == written.get("background")
    gains_bold = base is not none and shown.get("text") == base and not is_spoiler
    expect shown.has("bold") == ((written.has("bold") and has.bold) or gains_bold)
    for name in ["dim", "italic", "blink", "inverse", "conceal", "strikethrough", "overline"] {
      expect shown.has(name) == (written.has(name) and terminal.has(name, "on"))
    }

    needs_underline = written.has("underline") or (written.has("italic") and not has.italic)
    expect shown.has("underline") == (needs_underline and has.underline)
    if written.get("underline") is some(shape) and terminal.has("underline", shape) {
      expect shown.get("underline") == shape
    }

    layers = ["text", "background"]
    needs_long_form = has.bold and written.is_bold_on_twin() and not written.is_lost_in_bold()
    if is_swapped or (needs_long_form and terminal.color_count() < 256) { continue }
    if layers.all(layer => terminal.keeps_color(written.get(layer))) {
      expect layers.all(layer => shown.get(layer) == written.get(layer))
    }
  }
}

test "bold text never gets a short form on its bright twin, unless it was written so" (
  size: u8,
  terminal: Terminal,
  standalone_lines: Bool,
  gap: Gap,
) {
  options = each_emphasis(gap, standalone_lines)
  for (written, shown) in letters_before_and_after(size, terminal, options) {
    if shown.is_lost_in_bold() {
      expect written.is_lost_in_bold() and shown.get("text") == written.get("text")
    }
  }
}

test "with 256 colors, bold text that keeps its color from 0 to 7 keeps its form" (
  size: u8,
  attributes: Attributes,
  theme: Theme,
  gap: Gap,
) {
  terminal = Terminal {
    colors: :ready_made(each(:ansi256, :true_color), theme),
    attributes: Attributes { ..attributes, bold: true },
    has_links: true,
    has_other_codes: true,
  }

  for (written, shown) in letters_before_and_after(size, terminal, each_emphasis(gap)) {
    if shown.get("text") == written.get("text") {
      expect shown.has_long_form == written.has_long_form
    } else {
      expect shown.has_long_form == shown.is_bold_on_twin()
    }
  }
}

test "text never looks like its background, though a caller's palette repeats colors" (
  size: u8,
  own: OwnPalette,
  attributes: Attributes,
  gap: Gap,
) {
  terminal = Terminal { colors: :own(own), attributes, has_links: true, has_other_codes: true }
  exact = Terminal { ..terminal, colors: :own(OwnPalette { ..own, has_true_color: true }) }
  for (written, shown) in letters_before_and_after(size, terminal, each_emphasis(gap)) {
    // The model doesn't know how xterm's numbers look.
    is_known = ["text", "background"].all(layer => exact.keeps_color(written.get(layer)))
    if is_known and not is_hidden(written, own) { expect not is_hidden(shown, own) }
  }
}

fn is_hidden(style: Style, own: OwnPalette) -> Bool {
  own.hex(style.get("text"), own.text) == own.hex(style.get("background"), own.background)
}

// Rewrites a generated stream, and returns each letter's style in the input and in the output.
fn letters_before_and_after(
  size: u8,
  terminal: Terminal,
  options: Options,
) -> List<(Style, Style)> {
  stream = any_stream(size)
  target = Target { ..terminal.target(), has_links: true }
  before = draw(stream).characters().filter(cell => cell.is_letter())
  output = rewrite(stream, target, options)
  after = draw(output).characters().filter(cell => cell.is_letter())
  List.filled_by(before.size, index => (before[index].style, after[index].style))
}

test "a terminal that lacks nothing shows what was written" (
  size: u8,
  standalone_lines: Bool,
  gap: Gap,
) {
  stream = any_stream(size)
  screen = draw(rewrite(stream, full(), each_emphasis(gap, standalone_lines)))
  expect screen.seen(is_paged: standalone_lines) == draw(stream).meant(standalone_lines)
  expect screen.is_plain()
}

test "the output looks the same however a terminal saves, restores and resets" (
  size: u8,
  quirks: Quirks,
  standalone_lines: Bool,
) {
  for stream in [any_stream(size), any_stream_of_saves(size)] {
    screen = draw(rewrite(stream, full(), Options { standalone_lines }), quirks)
    expect screen.seen(is_paged: standalone_lines) == draw(stream).meant(standalone_lines)
    expect screen.is_plain()
  }
}
