// Which bytes of a stream are its text, by the grammar of ECMA-48, to which screen and tmux add a
// title. Claims read both the input and the output with this, and it shares nothing with the
// scanner.

pub type Place =
  | text
  | escape         // after ESC
  | intermediates  // after ESC and punctuation
  | sequence       // after ESC [
  | command        // after ESC ], where a bell is a terminator too
  | string         // after ESC and one of P, X, ^, _ and k
  | terminator     // after ESC in a command or a string

pub spec fn next_place(place: Place, byte: u8) -> Place {
  if byte is 0x18 | 0x1a { return :text }
  if byte == 0x1b {
    return if place is :command | :string { :terminator } else { :escape }
  }

  match (place, byte) {
    (:text, _) | (:command, 0x07) => :text
    (:command | :string, _) => place
    (:escape | :terminator, 0x00..=0x1f | 0x7f) => :escape
    (:escape | :terminator, 0x20..=0x2f) => :intermediates
    (:escape | :terminator, '[') => :sequence
    (:escape | :terminator, ']') => :command
    (:escape | :terminator, 'P' | 'X' | '^' | '_' | 'k') => :string
    (:intermediates, 0x00..=0x2f | 0x7f) | (:sequence, 0x00..=0x3f | 0x7f) => place
    else => :text
  }
}

// Text includes controls such as a newline, which a terminal obeys even inside most codes.
pub spec fn is_text(place: Place, byte: u8) -> Bool {
  match place {
    :text => byte != 0x1b
    :command | :string => false
    else => byte >= 0x80 or (byte < 0x20 and byte is not 0x18 | 0x1a | 0x1b)
  }
}

pub spec fn place_after(start: Place, bytes: [u8]) -> Place {
  last = bytes.last() else return start
  next_place(place_after(start, bytes[..bytes.size - 1]), last)
}

pub spec fn text_from(start: Place, bytes: [u8]) -> [u8] {
  last = bytes.last() else return []
  before = bytes[..bytes.size - 1]
  text_from(start, before) + if is_text(place_after(start, before), last) { [last] } else { [] }
}

pub spec fn text_of(stream: [u8]) -> [u8] { text_from(:text, stream) }

// Whether a stream leaves no code unfinished.
pub spec fn is_whole(stream: [u8]) -> Bool { place_after(:text, stream) == :text }

// Whether a whole stream stays whole as it grows, and gains just this text.
pub spec fn gains(before: [u8], after: [u8], text: [u8]) -> Bool {
  not is_whole(before) or (is_whole(after) and text_of(after) == text_of(before) + text)
}

pub spec fn has_no_controls(bytes: [u8]) -> Bool {
  every byte in bytes { byte >= 0x20 }
}

// Follows a code that begins with ESC [. This is none outside one, and once it's over the limit.
pub spec fn next_sequence(place: Place, sequence: [u8]?, byte: u8, limit: Int) -> [u8]? {
  if next_place(place, byte) != :sequence { return none }
  if place != :sequence { return sequence_with([0x1b], byte, limit) }
  if byte is 0x00..=0x1f | 0x7f { sequence } else { sequence_with(sequence, byte, limit) }
}

pub spec fn sequence_with(sequence: [u8]?, byte: u8, limit: Int) -> [u8]? {
  before = try sequence
  if before.size < limit { before + [byte] } else { none }
}

// How many characters a code draws. A repeat is ESC [, numbers and b, and its first number counts.
pub spec fn repeat_count(code: [u8]) -> Int {
  claim 0 <= result <= 1000

  if code.size < 3 or code[0] != 0x1b or code[1] != '[' or code[code.size - 1] != 'b' { return 0 }
  numbers = code[2..code.size - 1]
  if any byte in numbers { byte is not '0'..=';' } { return 0 }
  first = numbers[..numbers.find_where(byte => byte > '9') else numbers.size]
  min(max(value_of_digits(first, 10), 1), 1000)
}

pub proof fn reads_in_parts(start: Place, first: [u8], second: [u8]) {
  spec middle = place_after(start, first)
  claim place_after(start, first + second) == place_after(middle, second)
  claim text_from(start, first + second) == text_from(start, first) + text_from(middle, second)

  if second.size > 0 { reads_in_parts(start, first, second[..second.size - 1]) }
}

pub proof fn characters_are_text(before: [u8], characters: [u8]) {
  require has_no_controls(characters)

  claim gains(before, before + characters, characters)

  if characters.size > 0 {
    characters_are_text(before, characters[..characters.size - 1])
  }
}

pub proof fn a_style_code_has_no_text(before: [u8], parameters: [u8]) {
  require every byte in parameters { '0' <= byte <= ';' }

  claim gains(before, before + "\x1b[".bytes + parameters + ['m'], [])

  stays_inside(:sequence, parameters)
  reads_in_parts(:text, before + "\x1b[".bytes, parameters)
}

pub proof fn a_command_has_no_text(before: [u8], body: [u8]) {
  require has_no_controls(body)

  claim gains(before, before + "\x1b]".bytes + body + "\x1b\\".bytes, [])

  stays_inside(:command, body)
  reads_in_parts(:text, before, "\x1b]".bytes)
  reads_in_parts(:text, before + "\x1b]".bytes, body)
  reads_in_parts(:text, before + "\x1b]".bytes + body, "\x1b\\".bytes)
}

proof fn stays_inside(place: Place, bytes: [u8]) {
  require every byte in bytes {
    next_place(place, byte) == place and not is_text(place, byte)
  }

  claim place_after(place, bytes) == place and text_from(place, bytes) == []
}
