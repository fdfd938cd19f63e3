// What a whole escape code means for the style of the text around it.

import ./grammar { repeat_count }
import ./links { Link, is_clean }
import ./repeats
import ./scanner { has_no_inner_controls }

pub type Meaning =
  | style(parameters: [u8])
  | rectangle_style(parameters: [u8], reverses: Bool)
  | link(Link?)
  | repeat(count: Size)  // draws the last character again, in the current style
  | ignored
  | other(Effect)

// What a code that isn't about style has to do with it all the same.
pub type Effect =
  | nothing
  | erases                 // fills cells with the current background
  | fills(is_space: Bool)  // fills a rectangle with a character, in the current style
  | saves(SaveKind)
  | restores(SaveKind)
  | switches_screens(erases: Bool)  // without saving or restoring
  | resets(is_soft: Bool)

// A terminal saves its style along with the cursor, and on switching to the alternate screen.
pub type SaveKind =
  | vt100  // ESC 7 and ESC 8
  | sco    // ESC [ s and ESC [ u
  | mode_1048
  | screen  // mode 1049

const parameter_bytes = ascii_set("0123456789:;")
const link_start = "\x1b]8;"

pub inline fn meaning(code: [u8]) -> Meaning {
  claim if has_no_inner_controls(code) and result is :link(link) { is_clean(link) }
  claim if result is :repeat(count) { count == repeat_count(code) } else { repeat_count(code) == 0 }

  if code.strip_prefix("\x1b[?") is some(rest) { return :other(private_effect(rest)) }
  if code.strip_prefix("\x1b[") is some(rest) { return sequence_meaning(rest) }
  if code.strip_prefix(link_start) is some(rest) { return :link(read_link(rest)) }
  match code {
    [_, '7'] => :other(:saves(:vt100))
    [_, '8'] => :other(:restores(:vt100))
    [_, 'c'] => :other(:resets(is_soft: false))
    [_, '6' | '9' | 'D' | 'E' | 'M'] => :other(:erases)  // These may scroll.
    else => :other(:nothing)
  }
}

// Only the start of a code that's over the limit is kept. It's ignored, but a link still ends the
// open one, which its text would otherwise join.
pub fn meaning_if_too_long(start: [u8]) -> Meaning {
  if start.starts_with(link_start) { :link(none) } else { :ignored }
}

fn sequence_meaning(sequence: [u8]) -> Meaning {
  (parameters, command) = split_parameters(sequence)
  match command {
    ['m'] => :style(parameters)
    ['$', 'r'] => :rectangle_style(parameters, reverses: false)
    ['$', 't'] => :rectangle_style(parameters, reverses: true)
    // Few terminals have xterm's style stack, and there would be no knowing if one had obeyed it.
    ['#', '{' | '}' | 'p' | 'q'] => :ignored
    ['@' | 'J' | 'K' | 'L' | 'M' | 'P' | 'S' | 'T' | 'X' | '^'] => :other(:erases)
    [' ', '@' | 'A'] | ['\'', '}' | '~'] => :other(:erases)  // These shift columns.
    ['$', 'z' | '{'] => :other(:erases)
    ['$', 'x'] => :other(:fills(is_space: parameters.starts_with("32;")))
    ['b'] => :repeat(repeats.count(parameters))
    ['s'] if parameters.is_empty() => :other(:saves(:sco))
    ['u'] if parameters.is_empty() => :other(:restores(:sco))
    ['!', 'p'] => :other(:resets(is_soft: true))
    else => :other(:nothing)
  }
}

fn private_effect(sequence: [u8]) -> Effect {
  (modes, command) = split_parameters(sequence)
  match command {
    ['J' | 'K'] => :erases
    ['h'] if save_kind(modes) is some(kind) => :saves(kind)
    ['l'] if save_kind(modes) is some(kind) => :restores(kind)
    ['l'] if has_mode(modes, 1047) => :switches_screens(erases: true)
    ['h' | 'l'] if has_mode(modes, 47) or has_mode(modes, 1047) => :switches_screens(erases: false)
    ['h' | 'l'] if has_mode(modes, 3) => :erases  // A change of width clears the screen.
    else => :nothing
  }
}

fn save_kind(modes: [u8]) -> SaveKind? {
  if has_mode(modes, 1049) { :screen } else if has_mode(modes, 1048) { :mode_1048 } else { none }
}

fn has_mode(modes: [u8], number: u64) -> Bool {
  modes.split(';').any(mode => mode.to_u64() == number)
}

fn split_parameters(sequence: [u8]) -> ([u8], [u8]) {
  size = sequence.skip(0, parameter_bytes)
  (sequence[..size], sequence[size..])
}

// Reads "parameters;address" and its terminator. With no address, the code closes a link.
fn read_link(rest: [u8]) -> Link? {
  body = try (rest.strip_suffix("\x07") else rest.strip_suffix("\x1b\\"))
  (parameters, after) = body.cut(';')
  address = try after
  if address.is_empty() { none } else { Link { parameters, address } }
}
