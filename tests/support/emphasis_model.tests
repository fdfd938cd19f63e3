// A slow model of what keeping emphasis does, written from the rules in README.md and NOTES.md.
// *Usual* means as it is without emphasis.

import restyle { Attributes, Gap, Options, Palette, Rgb, Target, rewrite }
import ./screen { Cell, Style, are_twins, draw }
import ./terminals { Terminal }

// A cell of the input, and what it became with emphasis off and on.
pub data Outcome { written: Cell, usual: Style, shown: Style }

pub fn outcomes(stream: Str, terminal: Terminal, gap: Gap) -> List<Outcome> {
  target = Target { ..terminal.target(), has_links: true }
  written = draw(stream).cells.filter(cell => terminal.has_other_codes or cell.content is :byte(_))
  usual = draw(rewrite(stream, target)).seen()
  shown = draw(rewrite(stream, target, Options { keep_emphasis: true, emphasis_gap: gap })).seen()
  List.filled_by(written.size, at => Outcome {
    written: written[at],
    usual: usual[at].style,
    shown: shown[at].style,
  })
}

// The input's text color and background, which are swapped if that stands in for inverse.
pub fn Outcome.colors(self, terminal: Terminal) -> (Text?, Text?) {
  style = @written.style
  (text, background) = (style.get("text"), style.get("background"))
  if @written.is_erase() or not style.has("inverse") or terminal.attributes.inverse {
    return (text, background)
  }

  palette = terminal.target().palette
  new_text = background else exact(palette.default_background)
  new_background = text else exact(palette.default_text)
  if new_text == new_background { (text, background) } else { (new_text, new_background) }
}

fn exact(color: Rgb) -> Text { "2;{color.red};{color.green};{color.blue}" }

fn levels(color: Rgb) -> [Int; 3] { [Int(color.red), Int(color.green), Int(color.blue)] }

fn are_apart(a: Rgb, b: Rgb, gap: Gap) -> Bool {
  [0, 1, 2].any(channel => (levels(a)[channel] - levels(b)[channel]).abs() >= gap)
}

// WCAG's luminance with its 5% for glare, rounded as the package rounds it.
const light: List<Int> = List.filled_by(256, level => {
  share = F64(level) / 255.0
  linear = if share <= 0.04045 { share / 12.92 } else { ((share + 0.055) / 1.055).pow(2.4) }
  (linear * 65_535.0).round().to_int_clamped(0, 65_535)
})

pub fn brightness(color: Rgb) -> Int {
  2126 * light[color.red] + 7152 * light[color.green] + 722 * light[color.blue] + 500 * 65_535
}

pub fn contrast(a: Rgb, b: Rgb) -> Int {
  100 * max(brightness(a), brightness(b)) / min(brightness(a), brightness(b))
}

// A background as it's written, where none is the default, and the name of its mark, if any.
pub data Choice { color: Text? = none, mark: Text = "" }

data Neighbor { meant: Rgb, drawn: Rgb, mark: Text }

pub type Model {
  pub readonly terminal: Terminal,
  gap: Gap,
  pub readonly text: Rgb,
  pub readonly background: Rgb,
  before: Neighbor? = none,
  stretch: Rgb? = none,             // its background, if the target lacks that
  used: List<(Rgb, Choice?)> = [],  // every use so far, with none if it was as usual
}

pub fn Model.new(terminal: Terminal, gap: Gap) -> Model {
  palette = terminal.target().palette
  Model { terminal, gap, text: palette.default_text, background: palette.default_background }
}

// Returns what a cell should get, or none if it's written as it is without emphasis.
pub fn Model.next(edit self, outcome: Outcome) -> Choice? {
  if outcome.written.is_line_end() {
    @before = none
    @stretch = none
  }

  if outcome.written.is_control() { return none }
  setting = outcome.colors(@terminal).1
  meant = @terminal.meant(setting, @background)
  is_lacked = not @terminal.keeps_color(setting)
  var choice: Choice? = none
  if is_lacked {
    choice = if @stretch == meant { @last_time(meant) } else { @choose(meant) }
    @used.push((meant, choice))
  }

  got = choice else Choice { color: outcome.usual.get("background") }
  mark = if outcome.written.is_erase() { "" } else { got.mark }
  @before = Neighbor { meant, drawn: @terminal.drawn(got.color, @background), mark }
  @stretch = if is_lacked { meant } else { none }
  choice
}

fn Model.last_time(self, meant: Rgb) -> Choice? {
  var since = Set<Rgb>()
  for _, (background, choice) in reverse @used {
    if background == meant {
      return if since.size < 16 { choice } else { none }
    }

    since.add(background)
  }

  none
}

fn Model.choose(self, meant: Rgb) -> Choice? {
  if @last_time(meant) is some(choice) and @will_do(meant, choice) { return choice }

  var choices = List<Choice>()
  if @terminal.has("background", exact(meant)) {
    choices.push(Choice { color: exact(meant) })
  } else if @terminal.color_count() == 0 {
    choices.push(Choice {})
  }

  colors = @terminal.substitutes().filter(color => @will_do(meant, Choice { color }))
  if @nearest(meant, colors.filter(color => @bears_text(color))) is some(color) {
    choices.push(Choice { color })
  }

  for mark in ["inverse", "underline"] {
    if @terminal.has(mark, "on") { choices.push(Choice { mark }) }
  }

  choices.first_where(choice => @will_do(meant, choice))
}

fn Model.will_do(self, meant: Rgb, choice: Choice) -> Bool {
  drawn = @terminal.drawn(choice.color, @background)
  is_highlight = are_apart(meant, @background, @gap)
  if is_highlight and choice.mark == "" and not are_apart(drawn, @background, @gap) { return false }
  if @before is some(before) and are_apart(meant, before.meant, @gap) {
    return are_apart(drawn, before.drawn, @gap) or choice.mark != before.mark
  }

  true
}

fn Model.bears_text(self, color: Text) -> Bool {
  behind = @terminal.drawn(color, @background)
  floor = min(300, contrast(@text, @background))
  if @terminal.has("text", "2;0;0;0") { return true }
  if @text != behind and contrast(@text, behind) >= floor { return true }
  @terminal.substitutes().any(text => {
    drawn = @terminal.drawn(text, @text)
    drawn != behind and contrast(drawn, behind) >= floor and not are_twins(text, color)
  })
}

// The nearest is the one that a terminal with just these colors gets without emphasis.
pub fn Model.nearest(self, meant: Rgb, colors: [Text]) -> Text? {
  palette = Palette(
    colors.map(color => @terminal.drawn(color, @text)),
    @text,
    @background,
  ) catch _ {
    panic("the defaults differ")
  }

  output = rewrite("\x1b[48;{exact(meant)}m\x1b[K", Target { palette, attributes: Attributes {} })
  number = (try draw(output).cells[0].style.get("background")).trim_prefix("5;").to_int()
  colors[try number]
}

pub fn is_faded(outcome: Outcome, terminal: Terminal) -> Bool {
  outcome.colors(terminal).0 is none and ["dim", "strikethrough"].any(name => {
    outcome.written.style.has(name) and not terminal.has(name, "on")
  })
}

// Returns the grays that faded text could get, as they're written.
pub fn Model.grays(self, shown: Style) -> List<Text> {
  behind = @terminal.drawn(shown.get("background"), @background)
  neutral = List.filled_by(256, level => exact(Rgb(0x010101 * level)))
  colors = @terminal.substitutes() + neutral.filter(color => @terminal.has("text", color))
  colors.filter(color => {
    gray = @terminal.drawn(color, @text)
    (from_text, from_behind) =
      (brightness(gray) - brightness(@text), brightness(gray) - brightness(behind))
    levels(gray).all(a => levels(gray).all(b => a - b <= 32))
      and from_text.sign() * from_behind.sign() == -1
      and contrast(gray, behind) >= 300
      and not (shown.has("bold") and are_twins(color, shown.get("background")))
  })
}

pub fn Model.hides(self, style: Style) -> Bool {
  style.is_lost_in_bold()
    or @terminal.drawn(style.get("text"), @text)
      == @terminal.drawn(style.get("background"), @background)
}
