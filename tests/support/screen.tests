// A slow model of a terminal, written from ECMA-48 and xterm's manual. It shares nothing with the
// package, and only reads codes that are well formed.

// Each setting that's on, such as "bold" => "on" or "text" => "5;208". A screen also has
// "short_form" if its text color was set by 30 to 37, and a cell has "lost_in_bold" if that hides
// it. A cell that's bold in one of those colors, and wasn't set so, has "long_form".
pub type Settings = Map<Text, Text>

// A character, a line end, an erase (K), the clearing of the alternate screen (J) or a fill with
// spaces (S) or letters (F), with the settings and the link that it came under.
pub data Cell { byte: u8, settings: Settings, link: Text }

// What switching to the alternate screen does with the style.
pub type Switching =
  | saves_apart     // in a slot of its own
  | saves_once      // the same, unless it's there already, as tmux does
  | saves_cursor    // in the cursor's slot, of which each screen has one, as xterm does
  | has_one_screen  // nothing

// The ways in which real terminals differ over saving, restoring and resetting.
pub data Quirks {
  switching: Switching = :saves_apart,
  lacks_s_and_u: Bool = false,
  lacks_mode_1048: Bool = false,
  lacks_soft_reset: Bool = false,
}

fn Quirks.ignores(self, code: Str) -> Bool {
  (@lacks_s_and_u and code is "\x1b[s" | "\x1b[u")
    or (@lacks_mode_1048 and code.contains("1048"))
    or (@lacks_soft_reset and code == "\x1b[!p")
}

pub data Screen {
  quirks: Quirks = Quirks {},
  cells: List<Cell> = [],
  settings: Settings = Map(),
  saved: Settings = Map(),        // with the cursor
  main_screen: Settings? = none,  // on leaving it for the alternate one
  is_alternate: Bool = false,
  saved_out_of_sight: Settings = Map(),  // with the other screen's cursor
  link: Text = "",
  last_character: Text = "",  // on this line
}

pub const line_ends: List<Text> = ["\n", "\x0b", "\x0c", "\r"]

// The codes that erase, insert, delete or scroll, and so fill cells with the background.
pub const erases: List<Text> = codes("[K [2J [?J [?1K [3X [@ [P [L [M [2S [T [2^ D E M")
  + ["\x1b[2 @", "\x1b[2 A"]         // scrolling sideways
  + codes("[2'} [2'~ 6 9")           // inserting and deleting columns
  + codes("[1;1;3;9$z [1;1;3;9$\{")  // rectangles
  + codes("[?3h [?3;4l [?1047l")     // modes that clear the screen

// These fill a rectangle with spaces, and with a letter.
pub const fills: List<Text> = codes("[32;1;1;3;9$x [97;1;1;3;9$x")

// Draws the last character twice more.
pub const repeat_code = "\x1b[2b"

const cursor_saves: List<Text> = codes("7 [s [?1048h")
const cursor_restores: List<Text> = codes("8 [u [?1048l")
const screen_saves: List<Text> = codes("[?1049h [?25;1049h")
const screen_restores: List<Text> = codes("[?1049l [?1049;25l")
pub const resets: List<Text> = codes("c [!p")

pub const restores: List<Text> = cursor_restores + screen_restores
pub const state_codes: List<Text> = cursor_saves + screen_saves + restores + resets

// These switch screens without saving or restoring.
pub const bare_switches: List<Text> = codes("[?47h [?47l [?1047h [?1047l")

fn codes(endings: Str) -> List<Text> { endings.words().map(ending => "\x1b{ending}") }

const switches: List<(Text, Int, Int)> = [
  ("bold", 1, 22),
  ("dim", 2, 22),
  ("italic", 3, 23),
  ("underline", 4, 24),
  ("blink", 5, 25),
  ("inverse", 7, 27),
  ("conceal", 8, 28),
  ("strikethrough", 9, 29),
  ("overline", 53, 55),
]

const color_settings: List<(Text, Int)> = [
  ("text", 30),
  ("background", 40),
  ("underline_color", 50),
]

pub fn draw(stream: Str, quirks: Quirks = Quirks {}) -> Screen {
  var screen = Screen { quirks }
  for token in tokens(stream) { screen.obey(token) }
  screen
}

// Splits a stream into its codes and its single characters.
pub fn tokens(stream: Str) -> List<Text> {
  var found = List<Text>(), token = ""
  for character in stream.chars {
    token.push_char(character)
    if is_complete(token) { found.push(replace(edit token, "")) }
  }

  if token != "" { panic("an unfinished code") }
  found
}

fn is_complete(token: Str) -> Bool {
  if token.starts_with("\x1b]") { return token.ends_with("\x07") or token.ends_with("\x1b\\") }
  if token.starts_with("\x1bk") { return token.ends_with("\x1b\\") }
  if token.starts_with("\x1b[") { return token.size > 2 and token[token.size - 1] >= '@' }
  token[0] != 0x1b or token[token.size - 1] >= '0'
}

pub fn is_style_code(token: Str) -> Bool {
  token.starts_with("\x1b[") and token.ends_with("m") and token[2] is not '<'..='?'
}

// For a code that sets or reverses a rectangle's attributes, returns each setting that it could
// turn on.
pub fn rectangle_settings(token: Str) -> List<(Text, Text)>? {
  parameters = try (token.strip_suffix("$r") else token.strip_suffix("$t"))
  given = parameters.split(';').list()[4..]
  fields: List<Str> = if given.is_empty() { ["0"] } else { copy given }
  var found = List<(Text, Text)>(), at = 0
  while at < fields.size {
    var screen = Screen {}
    if fields[at] == "0" and token.ends_with("t") {
      screen.obey("\x1b[1;4;5;7m")
      at += 1
    } else {
      at += screen.select(fields[at..])
    }

    for name, value in screen.settings {
      if name != "short_form" { found.push((name, value)) }
    }
  }

  found
}

// For a link's code, returns "parameters;address", or "" if it closes one.
pub fn link_in(token: Str) -> Text? {
  link = (try token.strip_prefix("\x1b]8;")).trim_suffix("\x07").trim_suffix("\x1b\\")
  if link.ends_with(";") { "" } else { "{link}" }
}

pub fn Screen.is_plain(self) -> Bool { @settings.is_empty() and @link == "" }

pub fn Screen.text(self) -> List<u8> { @characters().map(cell => cell.byte) }

pub fn Screen.characters(self) -> List<Cell> { @cells.filter(cell => not cell.is_erase()) }

pub fn Cell.is_erase(self) -> Bool { @byte is 'F' | 'J' | 'K' | 'S' }

// The cells, without the settings that make no difference to them. A terminal skips over a tab, but
// a pager draws it as spaces.
pub fn Screen.seen(self, is_paged: Bool = false) -> List<Cell> {
  @cells.map(cell => {
    is_marked =
      ["underline", "inverse", "strikethrough", "overline"].any(name => cell.settings.has(name))
    var settings = copy cell.settings
    if not settings.has("underline") { _ = settings.swap_remove("underline_color") }
    var background = copy cell.settings
    background.retain((name, _) => name == "background")
    drawn = if is_paged and cell.byte == '\t' { ' ' } else { cell.byte }
    match drawn {
      0..=31 => Cell { ..cell, settings: Map(), link: "" }
      'J' | 'K' => Cell { ..cell, settings: background, link: "" }
      'S' if not is_marked => Cell { ..cell, settings: background, link: "" }
      'F' | 'S' => Cell { ..cell, settings, link: "" }
      ' ' if not is_marked => Cell { ..cell, settings: background }
      else => Cell { ..cell, settings }
    }
  })
}

fn Screen.put(edit self, byte: u8) {
  var settings = copy @settings
  is_short = settings.swap_remove("short_form") is not none
  if is_short and is_bold_on_twin(settings) { settings["lost_in_bold"] = "on" }
  is_dark = [0, 1, 2, 3, 4, 5, 6, 7].any(number => settings.get("text") == "5;{number}")
  if settings.has("bold") and is_dark and not is_short { settings["long_form"] = "on" }
  @cells.push(Cell { byte, settings, link: @link })
}

// Whether text is bold in one of colors 0 to 7, on the color that a terminal may brighten that to.
pub fn is_bold_on_twin(settings: Settings) -> Bool {
  settings.has("bold") and [0, 1, 2, 3, 4, 5, 6, 7].any(number => {
    settings.get("text") == "5;{number}" and settings.get("background") == "5;{number + 8}"
  })
}

pub fn Screen.obey(edit self, token: Str) {
  if token[0] != 0x1b {
    for byte in token.bytes { @put(byte) }
    if token >= " " { @last_character = token }
    if line_ends.has(token) { @last_character = "" }
  } else if link_in(token) is some(link) {
    @link = link
  } else if is_style_code(token) {
    fields = token[2..token.size - 1].split(';').list()
    var at = 0
    while at < fields.size { at += @select(fields[at..]) }
  } else if not @quirks.ignores(token) {
    @obey_other(token)
  }
}

fn Screen.obey_other(edit self, code: Str) {
  if erases.has(code) { @put('K') }
  if fills.has(code) {
    @put(if code == fills[0] { 'S' } else { 'F' })
  }

  if code == repeat_code {
    for byte in @last_character.repeat(2).bytes { @put(byte) }
  }

  if cursor_saves.has(code) { @saved = @settings }
  if cursor_restores.has(code) { @settings = @saved }
  if screen_saves.has(code) {
    @enter_alternate_screen()
    @put('J')
  }

  if screen_restores.has(code) { @leave_alternate_screen() }
  if bare_switches.has(code) { @switch_screens(code.ends_with("h")) }
  if resets.has(code) {
    @settings = Map()
    @saved = Map()
    @link = ""
  }
}

fn Screen.enter_alternate_screen(edit self) {
  match @quirks.switching {
    :saves_apart => @main_screen = @settings
    :saves_once => if not @is_alternate { @main_screen = @settings }
    :saves_cursor => @saved = @settings
    :has_one_screen => {}
  }

  @switch_screens(true)
}

fn Screen.leave_alternate_screen(edit self) {
  @switch_screens(false)
  if @quirks.switching == :saves_cursor { @settings = @saved }
  if @main_screen is some(settings) { @settings = settings }
}

fn Screen.switch_screens(edit self, is_alternate: Bool) {
  if @quirks.switching == :saves_cursor and is_alternate != @is_alternate {
    swap(edit @saved, edit @saved_out_of_sight)
  }

  @is_alternate = is_alternate
}

// Obeys the first parameter, and returns how many fields it took.
fn Screen.select(edit self, fields: [Str]) -> Int {
  (head, arguments) = fields[0].cut(':')
  number = head.to_int() else panic("a parameter that isn't a number")
  if number == 0 { @settings = Map() }
  for (name, on, off) in switches {
    if number == on { @settings[name] = arguments else "on" }
    if number == off { _ = @settings.swap_remove(name) }
  }

  if number is 30..=37 { @settings["short_form"] = "on" }
  if number is 38 | 39 | 90..=97 { _ = @settings.swap_remove("short_form") }
  for (name, base) in color_settings {
    if base < 50 and base <= number < base + 8 { @settings[name] = "5;{number - base}" }
    if base + 60 <= number < base + 68 { @settings[name] = "5;{number - base - 52}" }
    if number == base + 9 { _ = @settings.swap_remove(name) }
    if number != base + 8 { continue }
    if arguments is some(color) {
      @settings[name] = color.replace("::", ":").replace(":", ";")
      return 1
    }

    count = if fields[1] == "5" { 3 } else { 5 }
    @settings[name] = fields[1..count].join(";")
    return count
  }

  1
}
