// Checks the rules in NOTES.md on generated streams, by drawing them on a model of a terminal.

import restyle { Attributes, Gap, Options, Restyler, Target, Theme, rewrite }
import sim
import ./support/generators {
  any_damaged_stream, any_rectangle_code, any_rich_style, any_stream, any_stream_of_saves,
}
import ./support/helpers { each_emphasis, full }
import ./support/screen {
  Quirks, Screen, Style, bare_switches, draw, is_style_code, line_ends, link_in, rectangle_settings,
  repeat_code, resets, restores, state_codes, tokens,
}
import ./support/terminals { OwnPalette, Terminal }

test "text keeps its order, and never gets its background's color" (
  size: u8,
  terminal: Terminal,
  standalone_lines: Bool,
  gap: Gap,
) {
  stream = any_stream(size)
  target = Target { ..terminal.target(), has_links: true }
  before = draw(stream).characters()
  after = draw(rewrite(stream, target, each_emphasis(gap, standalone_lines)))
    .seen()
    .filter(cell => cell.content is :byte(_))
  expect after.map(cell => cell.content) == before.map(cell => cell.content)
  for index, cell in after {
    source = before[index].style
    if source.get("text") != source.get("background") and cell.style.has("text") {
      expect cell.style.get("text") != cell.style.get("background")
    }
  }
}

// Returns the stream as its author would have written it for a terminal without links.
fn with_links_spelled_out(stream: Str, standalone_lines: Bool) -> Text {
  var spelled = "", link = "", label = "", repeatable = "", had_text = false
  for token in tokens(stream) + [""] {
    next_link = if resets.has(token) { "" } else { link_in(token) else link }
    if next_link != link or line_ends.has(token) or token == "" {
      address = if had_text and not standalone_lines { "" } else { address_after(label, link) }
      had_text = next_link == link and (had_text or not label.is_blank())
      label = ""
      spelled.add(address)
      if address != "" or line_ends.has(token) { repeatable = "" }
    }

    link = next_link
    written = if token == repeat_code { repeatable.repeat(2) } else { token }
    if link_in(token) is none { spelled.add(written) }
    if written >= " " { label.add(written) }
    if token >= " " { repeatable = token }
  }

  spelled
}

fn address_after(label: Str, link: Str) -> Text {
  address = link.cut(';').1 else return ""
  if label.is_blank() or label.trim_start() == address { return "" }
  " ({address.replace("é", "%C3%A9")})"
}

test "each address comes once, straight after its text, and nothing else is added" (
  size: u8,
  terminal: Terminal,
  standalone_lines: Bool,
  gap: Gap,
) {
  (stream, options) = (any_stream(size), each_emphasis(gap, standalone_lines))
  spelled = with_links_spelled_out(stream, standalone_lines)
  for target in [Target(:plain), Target { ..terminal.target(), has_links: false }] {
    expect draw(rewrite(stream, target, options)).text() == draw(spelled).text()
  }

  screen = draw(rewrite(stream, Target { ..full(), has_links: false }, options))
  expect screen.seen(is_paged: standalone_lines) == draw(spelled).meant(standalone_lines)
}

test "where lines don't stand alone, no more addresses come out than went in" (
  size: u8,
  terminal: Terminal,
) {
  stream = "\x1b]8;;x:c\x07{any_stream(size)}"
  output = rewrite(stream, Target { ..terminal.target(), has_links: false })
  links = tokens(stream).filter_map(token => link_in(token))
  for address in ["a", "abc", "ax", "x:b", "x:c"] {
    openings = links.count(link => link.ends_with(";{address}"))
    expect output.count("({address})") <= openings
  }
}

// The codes in a generated stream have from 2 bytes to some 40.
type CodeLimit = Size where it <= 20

// Returns the stream without the codes that are over the limit, though a link's still closes one.
fn within_limit(stream: Str, limit: CodeLimit) -> Text {
  tokens(stream)
    .map(token => if token[0] != 0x1b or token.size <= limit {
      "{token}"
    } else if link_in(token) is none {
      ""
    } else {
      "\x1b]8;;\x07"
    })
    .join("")
}

test "text never gets another link or its address, whatever the limit on codes" (
  size: u8,
  max_code_size: CodeLimit,
  standalone_lines: Bool,
) {
  (stream, options) = (any_stream(size), Options { standalone_lines, max_code_size })
  meant = within_limit(stream, max_code_size)
  expect draw(rewrite(stream, full(), options)).seen(is_paged: standalone_lines)
    == draw(meant).meant(standalone_lines)
  expect rewrite(stream, Target(:plain), options).bytes
    == draw(with_links_spelled_out(meant, standalone_lines)).text()
}

fn rewrite_in_chunks(stream: Str, longest: Size, target: Target, options: Options) -> List<u8> {
  var restyler = Restyler(target, options), output = List<u8>(), at = 0
  while at < stream.size {
    end = min(at + Sim.below(longest + 1), stream.size)
    output.append(restyler.feed_bytes(stream.bytes[at..end]))
    at = end
  }

  concat([output, restyler.finish()])
}

test "the output doesn't depend on where chunks are cut" (
  size: u8,
  terminal: Terminal,
  options: Options,
) {
  stream = any_damaged_stream(size)
  expect rewrite_in_chunks(stream, each(1, 12), terminal.target(), options)
    == rewrite(stream, terminal.target(), options).bytes
}

test "without other codes, a repeat gives just what its characters would have" (
  size: u8,
  terminal: Terminal,
  standalone_lines: Bool,
  gap: Gap,
) {
  target = Target { ..terminal.target(), has_other_codes: false }
  options = each_emphasis(gap, standalone_lines)
  stream = any_stream(size)
  var restyler = Restyler(target, options), expected = "", last = ""
  for token in tokens(stream) {
    written = restyler.feed(if token == repeat_code { last.repeat(2) } else { token })
    expected.add(written)
    if token >= " " { last = token }
    if line_ends.has(token) or written.has(')') { last = "" }  // Only an address has one.
  }

  expected.add(restyler.finish())
  expect rewrite_in_chunks(stream, each(1, 12), target, options) == expected.bytes
}

// The proofs stop short of this, and `feed` would replace a broken character.
test "text that's cut between characters comes out as whole characters" (
  size: u8,
  terminal: Terminal,
  options: Options,
) {
  var by_text = Restyler(terminal.target(), options)
  var by_bytes = Restyler(terminal.target(), options)
  for characters in any_damaged_stream(size).char_list().chunks(each(1, 7)) {
    chunk = characters.map(character => "{character}").join("")
    expect by_text.feed(chunk).bytes == by_bytes.feed_bytes(chunk)
  }

  expect by_text.finish() == by_bytes.finish()
}

test "a terminal is sent only what it has" (size: u8, terminal: Terminal, gap: Gap) {
  for cell in draw(rewrite(any_stream(size), terminal.target(), each_emphasis(gap))).cells {
    expect cell.style.settings.all((name, value) => terminal.has(name, value))
    expect terminal.color_count() == 256 or not cell.style.has_long_form
    expect terminal.has_links or cell.link == ""
    expect terminal.has_other_codes or cell.content is :byte(_)
  }
}

test "a rectangle's code is passed on just if the terminal has all that it could turn on" (
  size: u8,
  terminal: Terminal,
  standalone_lines: Bool,
  gap: Gap,
) {
  stream = any_stream(size) + List.filled_by(8, _ => any_rectangle_code()).join("")
  output = rewrite(stream, terminal.target(), each_emphasis(gap, standalone_lines))
  expected = tokens(stream).filter(token => {
    settings = rectangle_settings(token) else return false
    terminal.has_other_codes and settings.all(((name, value)) => {
      is_color = name is "text" | "background" | "underline_color"
      terminal.has(name, value) and (not is_color or terminal.keeps_color(value))
    })
  })

  expect tokens(output).filter(token => rectangle_settings(token) is not none) == expected
}

test "a terminal shows each attribute and pair of colors that it has as it was written" (
  size: u8,
  terminal: Terminal,
  standalone_lines: Bool,
) {
  has = terminal.attributes
  for (written, shown) in letters_before_and_after(size, terminal, Options { standalone_lines }) {
    is_swapped = written.has("inverse") and not has.inverse
    base = terminal.base_for_bold(written.get(if is_swapped { "background" } else { "text" }))
    is_spoiler = written.get("text") == written.get("background")
    gains_bold = base is not none and shown.get("text") == base and not is_spoiler
    expect shown.has("bold") == ((written.has("bold") and has.bold) or gains_bold)
    for name in ["dim", "italic", "blink", "inverse", "conceal", "strikethrough", "overline"] {
      expect shown.has(name) == (written.has(name) and terminal.has(name, "on"))
    }

    needs_underline = written.has("underline") or (written.has("italic") and not has.italic)
    expect shown.has("underline") == (needs_underline and has.underline)
    if written.get("underline") is some(shape) and terminal.has("underline", shape) {
      expect shown.get("underline") == shape
    }

    layers = ["text", "background"]
    needs_long_form = has.bold and written.is_bold_on_twin() and not written.is_lost_in_bold()
    if is_swapped or (needs_long_form and terminal.color_count() < 256) { continue }
    if layers.all(layer => terminal.keeps_color(written.get(layer))) {
      expect layers.all(layer => shown.get(layer) == written.get(layer))
    }
  }
}

test "bold text never gets a short form on its bright twin, unless it was written so" (
  size: u8,
  terminal: Terminal,
  standalone_lines: Bool,
  gap: Gap,
) {
  options = each_emphasis(gap, standalone_lines)
  for (written, shown) in letters_before_and_after(size, terminal, options) {
    if shown.is_lost_in_bold() {
      expect written.is_lost_in_bold() and shown.get("text") == written.get("text")
    }
  }
}

test "with 256 colors, bold text that keeps its color from 0 to 7 keeps its form" (
  size: u8,
  attributes: Attributes,
  theme: Theme,
  gap: Gap,
) {
  terminal = Terminal {
    colors: :ready_made(each(:ansi256, :true_color), theme),
    attributes: Attributes { ..attributes, bold: true },
    has_links: true,
    has_other_codes: true,
  }

  for (written, shown) in letters_before_and_after(size, terminal, each_emphasis(gap)) {
    if shown.get("text") == written.get("text") {
      expect shown.has_long_form == written.has_long_form
    } else {
      expect shown.has_long_form == shown.is_bold_on_twin()
    }
  }
}

test "text never looks like its background, though a caller's palette repeats colors" (
  size: u8,
  own: OwnPalette,
  attributes: Attributes,
  gap: Gap,
) {
  terminal = Terminal { colors: :own(own), attributes, has_links: true, has_other_codes: true }
  exact = Terminal { ..terminal, colors: :own(OwnPalette { ..own, has_true_color: true }) }
  for (written, shown) in letters_before_and_after(size, terminal, each_emphasis(gap)) {
    // The model doesn't know how xterm's numbers look.
    is_known = ["text", "background"].all(layer => exact.keeps_color(written.get(layer)))
    if is_known and not is_hidden(written, own) { expect not is_hidden(shown, own) }
  }
}

fn is_hidden(style: Style, own: OwnPalette) -> Bool {
  own.hex(style.get("text"), own.text) == own.hex(style.get("background"), own.background)
}

// Rewrites a generated stream, and returns each letter's style in the input and in the output.
fn letters_before_and_after(
  size: u8,
  terminal: Terminal,
  options: Options,
) -> List<(Style, Style)> {
  stream = any_stream(size)
  target = Target { ..terminal.target(), has_links: true }
  before = draw(stream).characters().filter(cell => cell.is_letter())
  output = rewrite(stream, target, options)
  after = draw(output).characters().filter(cell => cell.is_letter())
  List.filled_by(before.size, index => (before[index].style, after[index].style))
}

// A terminal fills the line that scrolls in with its background.
test "a line ends with no background but the one that the input has" (
  size: u8,
  terminal: Terminal,
  gap: Gap,
) {
  stream = any_stream(size)
  after = backgrounds_at_line_ends(rewrite(stream, terminal.target(), each_emphasis(gap)))
  for index, written in backgrounds_at_line_ends(stream) {
    if terminal.keeps_color(written) { expect after[index] is none or after[index] == written }
  }
}

fn backgrounds_at_line_ends(stream: Str) -> List<Text?> {
  ends = draw(stream).cells.filter(cell => cell.is_line_end())
  ends.map(cell => cell.style.get("background"))
}

test "no damage gets an escape through to a plain target" (size: u8, noise: [u8]) {
  var restyler = Restyler(Target(:plain))
  stream = concat([any_damaged_stream(size), noise, any_damaged_stream(size)])
  expect not restyler.feed_bytes(stream).has(0x1b)
  expect not restyler.finish().has(0x1b)
}

test "a terminal that lacks nothing shows what was written" (
  size: u8,
  standalone_lines: Bool,
  gap: Gap,
) {
  stream = any_stream(size)
  screen = draw(rewrite(stream, full(), each_emphasis(gap, standalone_lines)))
  expect screen.seen(is_paged: standalone_lines) == draw(stream).meant(standalone_lines)
  expect screen.is_plain()
}

test "the output looks the same however a terminal saves, restores and resets" (
  size: u8,
  quirks: Quirks,
  standalone_lines: Bool,
) {
  for stream in [any_stream(size), any_stream_of_saves(size)] {
    screen = draw(rewrite(stream, full(), Options { standalone_lines }), quirks)
    expect screen.seen(is_paged: standalone_lines) == draw(stream).meant(standalone_lines)
    expect screen.is_plain()
  }
}

// Follows whether terminals might differ on their style, though the model has just one.
type Doubt {
  is_open: Bool = false,
  has_met_style: Bool = false,  // at any save, restore or reset
  at_vt100_save: Bool? = none,  // whether it was open then, if nothing has spoiled that save
}

fn Doubt.follow(edit self, code: Str, before: Screen) {
  if is_style_code(code) { @is_open = false }
  if state_codes.has(code) and not before.style.is_plain() { @has_met_style = true }
  match code {
    "\x1b7" => @at_vt100_save = @is_open
    "\x1b8" => @is_open = @at_vt100_save else @has_met_style
    else => {
      if restores.has(code) or resets.has(code) { @is_open = @has_met_style and code != "\x1bc" }
      if state_codes.has(code) or bare_switches.has(code) { @at_vt100_save = none }
    }
  }
}

test "no style code has more than 63 bytes of parameters" (
  size: u8,
  terminal: Terminal,
  options: Options,
) {
  stream = "{any_stream(size)}{any_rich_style()}a"
  for token in tokens(rewrite(stream, each(full(), terminal.target()), options)) {
    if is_style_code(token) { expect parameters_of(token).size <= 63 }
  }
}

fn parameters_of(style_code: Str) -> Str { style_code[2..style_code.size - 1] }

// Style codes in a row count as one, but only if they wouldn't have fit in one.
fn with_long_codes_joined(output: [Text]) -> List<Text> {
  var joined = List<Text>()
  for token in output {
    if joined.last() is some(last) and is_style_code(last) and is_style_code(token) {
      parameters = "{parameters_of(last)};{parameters_of(token)}"
      expect parameters.size > 63
      joined[joined.size - 1] = "\x1b[{parameters}m"
    } else {
      joined.push(token)
    }
  }

  joined
}

test "each style code is needed by what comes straight after it" (
  size: u8,
  terminal: Terminal,
  gap: Gap,
) {
  standalone_lines = each(false, true)
  options = each_emphasis(gap, standalone_lines)
  target = each(full(), terminal.target())
  output = with_long_codes_joined(tokens(rewrite(any_stream(size), target, options)))
  var screen = Screen {}, doubt = Doubt {}
  for index, code in output {
    screen.cells.clear()
    var without = copy screen
    is_in_doubt = doubt.is_open
    doubt.follow(code, screen)
    screen.obey(code)
    if not is_style_code(code) { continue }

    // A code that settles a doubt has to be one that would be needed after any other style.
    if is_in_doubt and code.starts_with("\x1b[0") {
      without.style.settings["background"] = "unknown"
    }

    next = output.get(index + 1) else ""
    if next == "" or line_ends.has(next) or (standalone_lines and state_codes.has(next)) {
      expect code == "\x1b[0m" and not without.style.is_plain()
      expect next == "" or standalone_lines or without.style.has("background")
    } else {
      var styled = copy screen
      styled.obey(next)
      without.obey(next)
      expect styled.seen(is_paged: standalone_lines) != without.seen(is_paged: standalone_lines)
    }
  }
}

// Returns the stream with a link of its own for each line, which so gets its own address.
fn with_links_reopened(stream: Str) -> Text {
  var reopened = "", link = ""
  for token in tokens(stream) {
    link = if resets.has(token) { "" } else { link_in(token) else link }
    reopened.add(token)
    if line_ends.has(token) and link != "" { reopened.add("\x1b]8;;\x07\x1b]8;{link}\x07") }
  }

  reopened
}

test "a line that stands alone looks as it did among the others" (
  size: u8,
  terminal: Terminal,
  gap: Gap,
) {
  // Only a line that stands alone styles a tab, or counts one in a stretch.
  options = each_emphasis(gap)
  stream = any_stream(size).replace("\t", if options.keep_emphasis { " " } else { "\t" })
  output = rewrite(stream, terminal.target(), Options { ..options, standalone_lines: true })
  screens = output.split_in(ascii_set("\n\x0b\x0c\r")).map(line => draw(line))
  expect screens.all(screen => screen.is_plain())

  together = rewrite(with_links_reopened(stream), terminal.target(), options)
  flowing = draw(together).meant(standalone_lines: true)
  expect screens.flat_map(screen => screen.seen()).filter(cell => cell.byte() != '\t')
    == flowing.filter(cell => cell.content is not :byte('\t'..='\r'))
}

test "in lines that stand alone, a tab gets just the codes that a space would" (
  size: u8,
  terminal: Terminal,
  gap: Gap,
) {
  // Repeats and addresses do tell the two apart.
  target = Target { ..terminal.target(), has_links: true }
  spaced = any_stream(size).replace(repeat_code, "").replace("\t", " ")
  tabbed = tokens(spaced).map(token => if token == " " { "\t" } else { token }).join("")
  options = each_emphasis(gap, standalone_lines: true)
  expect rewrite(tabbed, target, options).replace("\t", " ") == rewrite(spaced, target, options)
}

test "rewriting the output changes nothing more" (size: u8, terminal: Terminal, gap: Gap) {
  options = each_emphasis(gap, standalone_lines: true)
  output = rewrite(any_damaged_stream(size), terminal.target(), options)
  again = rewrite(output, terminal.target(), options)

  // A second pass would take such a palette's own numbers for xterm's.
  expect again == output or terminal.renumbers()
}
