// A slow model of a terminal, written from ECMA-48 and xterm's manual. It shares nothing with the
// package, and only reads codes that are well formed.

// Each setting that's on, such as "bold" => "on" or "text" => "5;208".
pub type Settings = Map<Text, Text>

pub data Style {
  settings: Settings = Map(),

  // Whether the text has a color from 0 to 7 that was set as in 38;5;0, and not as in 30. That only
  // matters to bold text, so in a cell it's false for any other.
  has_long_form: Bool = false,
}

pub fn Style.has(self, name: Str) -> Bool { @settings.has(name) }
pub fn Style.get(self, name: Str) -> Text? { @settings.get(name) }
pub fn Style.is_plain(self) -> Bool { @settings.is_empty() }

pub fn Style.is_bold_on_twin(self) -> Bool {
  @has("bold") and are_twins(@get("text"), @get("background"))
}

// Whether a terminal that brightens bold text in a short form would hide this text.
pub fn Style.is_lost_in_bold(self) -> Bool { @is_bold_on_twin() and not @has_long_form }

// Whether text has one of colors 0 to 7, on the color that a terminal may brighten that to.
pub fn are_twins(text: Text?, background: Text?) -> Bool {
  dark_numbers.any(number => text == "5;{number}" and background == "5;{number + 8}")
}

const dark_numbers = [0, 1, 2, 3, 4, 5, 6, 7]

pub type Content =
  | byte(u8)  // of a character or a control
  | erase
  | cleared_screen  // on the way into the alternate one
  | fill(is_space: Bool)

// Something that was drawn, with the style and the link that it came under.
pub data Cell { content: Content, style: Style, link: Text }

pub fn Cell.byte(self) -> u8? {
  if @content is :byte(byte) { byte } else { none }
}

pub fn Cell.is_erase(self) -> Bool { @content is :erase | :cleared_screen }
pub fn Cell.is_line_end(self) -> Bool { @content is :byte('\n'..='\r') }
pub fn Cell.is_control(self) -> Bool { @content is :byte(0..=31) }

// Whether it shows its text color, as a space or an erase may not.
pub fn Cell.is_letter(self) -> Bool { @content is :byte('!'..=255) | :fill(false) }

// What switching to the alternate screen does with the style.
pub type Switching =
  | saves_apart     // in a slot of its own
  | saves_once      // the same, unless it's there already, as tmux does
  | saves_cursor    // in the cursor's slot, of which each screen has one, as xterm does
  | has_one_screen  // nothing

// The ways in which real terminals differ over saving, restoring and resetting.
pub data Quirks {
  switching: Switching = :saves_apart,
  lacks_s_and_u: Bool = false,
  lacks_mode_1048: Bool = false,
  lacks_soft_reset: Bool = false,
}

fn Quirks.ignores(self, code: Str) -> Bool {
  (@lacks_s_and_u and code is "\x1b[s" | "\x1b[u")
    or (@lacks_mode_1048 and code.contains("1048"))
    or (@lacks_soft_reset and code == "\x1b[!p")
}

pub data Screen {
  quirks: Quirks = Quirks {},
  cells: List<Cell> = [],
  style: Style = Style {},
  saved: Style = Style {},     // with the cursor
  main_screen: Style? = none,  // on leaving it for the alternate one
  is_alternate: Bool = false,
  saved_out_of_sight: Style = Style {},  // with the other screen's cursor
  link: Text = "",
  last_character: Text = "",  // on this line
}

pub const line_ends: List<Text> = ["\n", "\x0b", "\x0c", "\r"]

// The codes that erase, insert, delete or scroll, and so fill cells with the background.
pub const erases: List<Text> = codes("[K [2J [?J [?1K [3X [@ [P [L [M [2S [T [2^ D E M")
  + ["\x1b[2 @", "\x1b[2 A"]         // scrolling sideways
  + codes("[2'} [2'~ 6 9")           // inserting and deleting columns
  + codes("[1;1;3;9$z [1;1;3;9$\{")  // rectangles
  + codes("[?3h [?3;4l [?1047l")     // modes that clear the screen

// These fill a rectangle with spaces, and with a letter.
pub const fills: List<Text> = codes("[32;1;1;3;9$x [97;1;1;3;9$x")

// Draws the last character twice more.
pub const repeat_code = "\x1b[2b"

const cursor_saves: List<Text> = codes("7 [s [?1048h")
const cursor_restores: List<Text> = codes("8 [u [?1048l")
const screen_saves: List<Text> = codes("[?1049h [?25;1049h")
const screen_restores: List<Text> = codes("[?1049l [?1049;25l")
pub const resets: List<Text> = codes("c [!p")

pub const restores: List<Text> = cursor_restores + screen_restores
pub const state_codes: List<Text> = cursor_saves + screen_saves + restores + resets

// These switch screens without saving or restoring.
pub const bare_switches: List<Text> = codes("[?47h [?47l [?1047h [?1047l")

fn codes(endings: Str) -> List<Text> { endings.words().map(ending => "\x1b{ending}") }

const switches: List<(Text, Int, Int)> = [
  ("bold", 1, 22),
  ("dim", 2, 22),
  ("italic", 3, 23),
  ("underline", 4, 24),
  ("blink", 5, 25),
  ("inverse", 7, 27),
  ("conceal", 8, 28),
  ("strikethrough", 9, 29),
  ("overline", 53, 55),
]

const color_settings: List<(Text, Int)> = [
  ("text", 30),
  ("background", 40),
  ("underline_color", 50),
]

pub fn draw(stream: Str, quirks: Quirks = Quirks {}) -> Screen {
  var screen = Screen { quirks }
  for token in tokens(stream) { screen.obey(token) }
  screen
}

// Splits a stream into its codes and its single characters.
pub fn tokens(stream: Str) -> List<Text> {
  var found = List<Text>(), token = ""
  for character in stream.chars {
    token.push_char(character)
    if is_complete(token) { found.push(replace(edit token, "")) }
  }

  if token != "" { panic("an unfinished code") }
  found
}

fn is_complete(token: Str) -> Bool {
  if token.starts_with("\x1b]") { return token.ends_with("\x07") or token.ends_with("\x1b\\") }
  if token.starts_with("\x1bk") { return token.ends_with("\x1b\\") }
  if token.starts_with("\x1b[") { return token.size > 2 and token[token.size - 1] >= '@' }
  token[0] != 0x1b or token[token.size - 1] >= '0'
}

pub fn is_style_code(token: Str) -> Bool {
  token.starts_with("\x1b[") and token.ends_with("m") and token[2] is not '<'..='?'
}

// For a code that sets or reverses a rectangle's attributes, returns each setting that it could
// turn on.
pub fn rectangle_settings(token: Str) -> List<(Text, Text)>? {
  parameters = try (token.strip_suffix("$r") else token.strip_suffix("$t"))
  given = parameters.split(';').list()[4..]
  fields: List<Str> = if given.is_empty() { ["0"] } else { copy given }
  var found = List<(Text, Text)>(), at = 0
  while at < fields.size {
    var screen = Screen {}
    if fields[at] == "0" and token.ends_with("t") {
      screen.obey("\x1b[1;4;5;7m")
      at += 1
    } else {
      at += screen.style.select(fields[at..])
    }

    for name, value in screen.style.settings { found.push((name, value)) }
  }

  found
}

// For a link's code, returns "parameters;address", or "" if it closes one.
pub fn link_in(token: Str) -> Text? {
  link = (try token.strip_prefix("\x1b]8;")).trim_suffix("\x07").trim_suffix("\x1b\\")
  if link.ends_with(";") { "" } else { "{link}" }
}

pub fn Screen.is_plain(self) -> Bool { @style.is_plain() and @link == "" }

pub fn Screen.text(self) -> List<u8> { @cells.filter_map(cell => cell.byte()) }

pub fn Screen.characters(self) -> List<Cell> { @cells.filter(cell => cell.content is :byte(_)) }

// The cells, without the settings that make no difference to them. A terminal skips over a tab, but
// a pager draws it as spaces.
pub fn Screen.seen(self, is_paged: Bool = false) -> List<Cell> {
  @cells.map(cell => {
    is_marked =
      ["underline", "inverse", "strikethrough", "overline"].any(name => cell.style.has(name))
    var style = copy cell.style
    if not style.has("underline") { _ = style.settings.swap_remove("underline_color") }
    var background = Style { settings: cell.style.settings }
    background.settings.retain((name, _) => name == "background")
    drawn: Content = if is_paged and cell.byte() == '\t' { :byte(' ') } else { cell.content }
    match drawn {
      :byte(0..=31) => Cell { ..cell, style: Style {}, link: "" }
      :byte(' ') if not is_marked => Cell { ..cell, style: background }
      :byte(_) => Cell { ..cell, style }
      :erase | :cleared_screen => Cell { ..cell, style: background, link: "" }
      :fill(true) if not is_marked => Cell { ..cell, style: background, link: "" }
      :fill(_) => Cell { ..cell, style, link: "" }
    }
  })
}

// The cells that the output should show for this input. A line that stands alone may be paged. It's
// left plain before it switches screens, and so clears with no color.
pub fn Screen.meant(self, standalone_lines: Bool) -> List<Cell> {
  @seen(is_paged: standalone_lines).map(cell => {
    is_cleared_plain = standalone_lines and cell.content == :cleared_screen
    if is_cleared_plain { Cell { ..cell, style: Style {} } } else { cell }
  })
}

fn Screen.put(edit self, content: Content) {
  style = Style { ..@style, has_long_form: @style.has_long_form and @style.has("bold") }
  @cells.push(Cell { content, style, link: @link })
}

pub fn Screen.obey(edit self, token: Str) {
  if token[0] != 0x1b {
    for byte in token.bytes { @put(:byte(byte)) }
    if token >= " " { @last_character = token }
    if line_ends.has(token) { @last_character = "" }
  } else if link_in(token) is some(link) {
    @link = link
  } else if is_style_code(token) {
    fields = token[2..token.size - 1].split(';').list()
    var at = 0
    while at < fields.size { at += @style.select(fields[at..]) }
  } else if not @quirks.ignores(token) {
    @obey_other(token)
  }
}

fn Screen.obey_other(edit self, code: Str) {
  if erases.has(code) { @put(:erase) }
  if fills.has(code) { @put(:fill(is_space: code == fills[0])) }
  if code == repeat_code {
    for byte in @last_character.repeat(2).bytes { @put(:byte(byte)) }
  }

  if cursor_saves.has(code) { @saved = @style }
  if cursor_restores.has(code) { @style = @saved }
  if screen_saves.has(code) {
    @enter_alternate_screen()
    @put(:cleared_screen)
  }

  if screen_restores.has(code) { @leave_alternate_screen() }
  if bare_switches.has(code) { @switch_screens(code.ends_with("h")) }
  if resets.has(code) {
    @style = Style {}
    @saved = Style {}
    @link = ""
  }
}

fn Screen.enter_alternate_screen(edit self) {
  match @quirks.switching {
    :saves_apart => @main_screen = @style
    :saves_once => if not @is_alternate { @main_screen = @style }
    :saves_cursor => @saved = @style
    :has_one_screen => {}
  }

  @switch_screens(true)
}

fn Screen.leave_alternate_screen(edit self) {
  @switch_screens(false)
  if @quirks.switching == :saves_cursor { @style = @saved }
  if @main_screen is some(style) { @style = style }
}

fn Screen.switch_screens(edit self, is_alternate: Bool) {
  if @quirks.switching == :saves_cursor and is_alternate != @is_alternate {
    swap(edit @saved, edit @saved_out_of_sight)
  }

  @is_alternate = is_alternate
}

// Obeys the first parameter, and returns how many fields it took.
fn Style.select(edit self, fields: [Str]) -> Int {
  (head, arguments) = fields[0].cut(':')
  number = head.to_int() else panic("a parameter that isn't a number")
  if number == 0 { self = Style {} }
  for (name, on, off) in switches {
    if number == on { @settings[name] = arguments else "on" }
    if number == off { _ = @settings.swap_remove(name) }
  }

  var count = 1
  for (name, base) in color_settings {
    if base < 50 and base <= number < base + 8 { @settings[name] = "5;{number - base}" }
    if base + 60 <= number < base + 68 { @settings[name] = "5;{number - base - 52}" }
    if number == base + 9 { _ = @settings.swap_remove(name) }
    if number != base + 8 { continue }
    if arguments is some(color) {
      @settings[name] = color.replace("::", ":").replace(":", ";")
    } else {
      count = if fields[1] == "5" { 3 } else { 5 }
      @settings[name] = fields[1..count].join(";")
    }
  }

  if number is 30..=39 | 90..=97 {
    @has_long_form = number == 38 and dark_numbers.any(dark => @get("text") == "5;{dark}")
  }

  count
}
