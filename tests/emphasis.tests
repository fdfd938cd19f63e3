// Checks emphasis and bright text on generated streams, against slow models that are written from
// their tickets.

import restyle { Attributes, Gap, Options, Palette, Rgb, Target, rewrite }
import ./support/generators { any_highlighted_stream }
import ./support/screen { Cell, Style, are_twins, draw }
import ./support/terminals { OwnPalette, Terminal }

// A cell of the input, and what it became with emphasis off and on.
data Outcome { written: Cell, usual: Style, shown: Style }

fn outcomes(stream: Str, terminal: Terminal, gap: Gap) -> List<Outcome> {
  target = Target { ..terminal.target(), has_links: true }
  written = draw(stream).cells.filter(cell => terminal.has_other_codes or cell.content is :byte(_))
  usual = draw(rewrite(stream, target)).seen()
  shown = draw(rewrite(stream, target, Options { keep_emphasis: true, emphasis_gap: gap })).seen()
  List.filled_by(written.size, at => Outcome {
    written: written[at],
    usual: usual[at].style,
    shown: shown[at].style,
  })
}

// The input's text color and background, which are swapped if that stands in for inverse.
fn Outcome.colors(self, terminal: Terminal) -> (Text?, Text?) {
  style = @written.style
  (text, background) = (style.get("text"), style.get("background"))
  if @written.is_erase() or not style.has("inverse") or terminal.attributes.inverse {
    return (text, background)
  }

  palette = terminal.target().palette
  new_text = background else exact(palette.default_background)
  new_background = text else exact(palette.default_text)
  if new_text == new_background { (text, background) } else { (new_text, new_background) }
}

fn exact(color: Rgb) -> Text { "2;{color.red};{color.green};{color.blue}" }

fn levels(color: Rgb) -> [Int; 3] { [Int(color.red), Int(color.green), Int(color.blue)] }

fn are_apart(a: Rgb, b: Rgb, gap: Gap) -> Bool {
  [0, 1, 2].any(channel => (levels(a)[channel] - levels(b)[channel]).abs() >= gap)
}

// WCAG's luminance with its 5% for glare, rounded as the package rounds it.
const light: List<Int> = List.filled_by(256, level => {
  share = F64(level) / 255.0
  linear = if share <= 0.04045 { share / 12.92 } else { ((share + 0.055) / 1.055).pow(2.4) }
  (linear * 65_535.0).round().to_int_clamped(0, 65_535)
})

fn brightness(color: Rgb) -> Int {
  2126 * light[color.red] + 7152 * light[color.green] + 722 * light[color.blue] + 500 * 65_535
}

fn contrast(a: Rgb, b: Rgb) -> Int {
  100 * max(brightness(a), brightness(b)) / min(brightness(a), brightness(b))
}

// A background as it's written, where none is the default, and the name of its mark, if any.
data Choice { color: Text? = none, mark: Text = "" }

data Neighbor { meant: Rgb, drawn: Rgb, mark: Text }

type Model {
  terminal: Terminal,
  gap: Gap,
  text: Rgb,
  background: Rgb,
  before: Neighbor? = none,
  stretch: Rgb? = none,             // its background, if the target lacks that
  used: List<(Rgb, Choice?)> = [],  // every use so far, with none for "as today"
}

fn Model.new(terminal: Terminal, gap: Gap) -> Model {
  palette = terminal.target().palette
  Model { terminal, gap, text: palette.default_text, background: palette.default_background }
}

// Returns what a cell should get, or none if it's written as it is without emphasis.
fn Model.next(edit self, outcome: Outcome) -> Choice? {
  if outcome.written.is_line_end() {
    @before = none
    @stretch = none
  }

  if outcome.written.is_control() { return none }
  setting = outcome.colors(@terminal).1
  meant = @terminal.meant(setting, @background)
  is_lacked = not @terminal.keeps_color(setting)
  var choice: Choice? = none
  if is_lacked {
    choice = if @stretch == meant { @last_time(meant) } else { @choose(meant) }
    @used.push((meant, choice))
  }

  got = choice else Choice { color: outcome.usual.get("background") }
  mark = if outcome.written.is_erase() { "" } else { got.mark }
  @before = Neighbor { meant, drawn: @terminal.drawn(got.color, @background), mark }
  @stretch = if is_lacked { meant } else { none }
  choice
}

fn Model.last_time(self, meant: Rgb) -> Choice? {
  var since = Set<Rgb>()
  for _, (background, choice) in reverse @used {
    if background == meant {
      return if since.size < 16 { choice } else { none }
    }

    since.add(background)
  }

  none
}

fn Model.choose(self, meant: Rgb) -> Choice? {
  if @last_time(meant) is some(choice) and @will_do(meant, choice) { return choice }

  var choices = List<Choice>()
  if @terminal.has("background", exact(meant)) {
    choices.push(Choice { color: exact(meant) })
  } else if @terminal.color_count() == 0 {
    choices.push(Choice {})
  }

  colors = @terminal.substitutes().filter(color => @will_do(meant, Choice { color }))
  if @nearest(meant, colors.filter(color => @bears_text(color))) is some(color) {
    choices.push(Choice { color })
  }

  for mark in ["inverse", "underline"] {
    if @terminal.has(mark, "on") { choices.push(Choice { mark }) }
  }

  choices.first_where(choice => @will_do(meant, choice))
}

fn Model.will_do(self, meant: Rgb, choice: Choice) -> Bool {
  drawn = @terminal.drawn(choice.color, @background)
  is_highlight = are_apart(meant, @background, @gap)
  if is_highlight and choice.mark == "" and not are_apart(drawn, @background, @gap) { return false }
  if @before is some(before) and are_apart(meant, before.meant, @gap) {
    return are_apart(drawn, before.drawn, @gap) or choice.mark != before.mark
  }

  true
}

fn Model.bears_text(self, color: Text) -> Bool {
  behind = @terminal.drawn(color, @background)
  floor = min(300, contrast(@text, @background))
  if @terminal.has("text", "2;0;0;0") { return true }
  if @text != behind and contrast(@text, behind) >= floor { return true }
  @terminal.substitutes().any(text => {
    drawn = @terminal.drawn(text, @text)
    drawn != behind and contrast(drawn, behind) >= floor and not are_twins(text, color)
  })
}

// The nearest is the one that a terminal with just these colors gets without emphasis.
fn Model.nearest(self, meant: Rgb, colors: [Text]) -> Text? {
  palette = Palette(
    colors.map(color => @terminal.drawn(color, @text)),
    @text,
    @background,
  ) catch _ {
    panic("the defaults differ")
  }

  output = rewrite("\x1b[48;{exact(meant)}m\x1b[K", Target { palette, attributes: Attributes {} })
  number = (try draw(output).cells[0].style.get("background")).trim_prefix("5;").to_int()
  colors[try number]
}

test "each stretch gets the first choice that will do" (size: u8, terminal: Terminal, own: Gap) {
  gap = each(32, own)
  var model = Model(terminal, gap)
  for outcome in outcomes(any_highlighted_stream(size), terminal, gap) {
    (usual, shown) = (outcome.usual, outcome.shown)
    choice = model.next(outcome) else Choice { color: usual.get("background") }
    expect shown.get("background") == choice.color
    if outcome.written.is_erase() { continue }

    for (mark, other) in [("inverse", "underline"), ("underline", "inverse")] {
      is_second = choice.mark == other and usual.has(other) and terminal.has(mark, "on")
      expect shown.has(mark) == (usual.has(mark) or choice.mark == mark or is_second)
    }
  }
}

fn is_faded(outcome: Outcome, terminal: Terminal) -> Bool {
  outcome.colors(terminal).0 is none and ["dim", "strikethrough"].any(name => {
    outcome.written.style.has(name) and not terminal.has(name, "on")
  })
}

// Returns the grays that faded text could get, as they're written.
fn Model.grays(self, shown: Style) -> List<Text> {
  behind = @terminal.drawn(shown.get("background"), @background)
  neutral = List.filled_by(256, level => exact(Rgb(0x010101 * level)))
  colors = @terminal.substitutes() + neutral.filter(color => @terminal.has("text", color))
  colors.filter(color => {
    gray = @terminal.drawn(color, @text)
    (from_text, from_behind) =
      (brightness(gray) - brightness(@text), brightness(gray) - brightness(behind))
    levels(gray).all(a => levels(gray).all(b => a - b <= 32))
      and from_text.sign() * from_behind.sign() == -1
      and contrast(gray, behind) >= 300
      and not (shown.has("bold") and are_twins(color, shown.get("background")))
  })
}

test "faded text gets the gray that's nearest to halfway" (size: u8, terminal: Terminal) {
  model = Model(terminal, 32)
  for outcome in outcomes(any_highlighted_stream(size), terminal, 32) {
    if not outcome.written.is_letter() or not is_faded(outcome, terminal) { continue }
    behind = terminal.drawn(outcome.shown.get("background"), model.background)
    ends = brightness(model.text) + brightness(behind)
    grays = model.grays(outcome.shown)
    best = grays.min_by(gray => (2 * brightness(terminal.drawn(gray, model.text)) - ends).abs())
    if best is some(gray) {
      expect outcome.shown.get("text") == gray
    } else if outcome.shown.get("background") == outcome.usual.get("background") {
      expect outcome.shown.get("text") == outcome.usual.get("text")
    }
  }
}

test "emphasis hides no text, and changes nothing but what stands in for a loss" (
  size: u8,
  terminal: Terminal,
  gap: Gap,
) {
  model = Model(terminal, gap)
  for outcome in outcomes(any_highlighted_stream(size), terminal, gap)
      .filter(outcome => outcome.written.is_letter()) {
    (usual, shown) = (outcome.usual, outcome.shown)
    if not model.hides(usual) { expect not model.hides(shown) }

    var free: List<Text> = if is_faded(outcome, terminal) { ["text"] } else { [] }
    var may_change_form = false
    if not terminal.keeps_color(outcome.colors(terminal).1) {
      // On the usual substitute, text gets its usual color too.
      if not shown.has("background") or shown.get("background") != usual.get("background") {
        free += ["text", "background"]
        may_change_form = shown.get("text") != usual.get("text")
        if terminal.base_for_bold(outcome.colors(terminal).0) is not none { free.push("bold") }
      }

      for mark in ["inverse", "underline"] {
        if not usual.has(mark) { free.push(mark) }
      }
    }

    expect may_change_form or shown.has_long_form == usual.has_long_form
    expect shown.is_lost_in_bold() == usual.is_lost_in_bold()
    for name in usual.settings.keys() + shown.settings.keys() {
      expect free.has(name) or shown.get(name) == usual.get(name)
    }
  }
}

fn Model.hides(self, style: Style) -> Bool {
  style.is_lost_in_bold()
    or @terminal.drawn(style.get("text"), @text)
      == @terminal.drawn(style.get("background"), @background)
}

// Few generated terminals have eight colors and bold, so these are made to.
fn with_eight_colors(terminal: Terminal) -> Terminal {
  Terminal {
    ..terminal,
    attributes: Attributes { ..terminal.attributes, bold: true },
    colors: match terminal.colors {
      :ready_made(_, theme) => :ready_made(:ansi8, theme)
      :own(own) => :own(OwnPalette { ..own, size: :eight, has_true_color: false })
    },
  }
}

// Whether bright text can be read in its base color, on this background.
fn Model.can_read(self, base: Text, written: (Text?, Text?), background: Text?) -> Bool {
  original = contrast(@terminal.meant(written.0, @text), @terminal.meant(written.1, @background))
  floor = min(200, min(original, contrast(@text, @background)))
  (drawn, behind) = (@terminal.drawn(base, @text), @terminal.drawn(background, @background))
  drawn != behind and contrast(drawn, behind) >= floor
}

// The color that a background gets, unless it's given up.
fn Model.substitute(self, background: Text?, choice: Choice?) -> Text? {
  if choice is some(chosen) { return chosen.color }
  if @terminal.keeps_color(background) { return background }
  @nearest(@terminal.meant(background, @background), @terminal.substitutes())
}

// Returns what a letter should get, given what it gets on the same terminal without bold.
fn Model.with_bold(self, outcome: Outcome, unbolded: Style, choice: Choice?) -> Style {
  var expected = copy unbolded
  if outcome.written.style.has("bold") { expected.settings["bold"] = "on" }
  colors = outcome.colors(@terminal)
  base = @terminal.base_for_bold(colors.0) else return expected
  background = @substitute(colors.1, choice)
  if colors.0 == colors.1 or not @can_read(base, colors, background) { return expected }

  expected.settings["bold"] = "on"
  expected.settings["text"] = base
  if background is some(color) { expected.settings["background"] = color }
  expected
}

test "bright text gets its base color and bold together, if that can be read, and no other does" (
  size: u8,
  any_terminal: Terminal,
  gap: Gap,
) {
  terminal = with_eight_colors(any_terminal)
  without_bold = Terminal {
    ..terminal,
    attributes: Attributes { ..terminal.attributes, bold: false },
  }

  stream = any_highlighted_stream(size)
  plainer = outcomes(stream, without_bold, gap)
  var model = Model(terminal, gap), plainer_model = Model(without_bold, gap)
  for at, outcome in outcomes(stream, terminal, gap) {
    (choice, plainer_choice) = (model.next(outcome), plainer_model.next(plainer[at]))
    if not outcome.written.is_letter() { continue }
    expect outcome.usual == model.with_bold(outcome, plainer[at].usual, none)

    // A background that only a base color can be read on is given up without bold, and so the
    // stretches after it may get other choices there.
    var unbolded = copy if choice == plainer_choice { plainer[at].shown } else { outcome.shown }
    _ = unbolded.settings.swap_remove("bold")
    expect outcome.shown == model.with_bold(outcome, unbolded, choice)
  }
}
