// Tells escape codes from text, by the grammar of ECMA-48. ESC k opens a string too, since it's a
// window's title in screen and tmux.
//
// A code is held back until it's whole, and one that's broken off is dropped. If part of one were
// passed on, it could join with what follows, and swallow text or make a different code.

import ./grammar {
  Place, is_text, is_whole, next_place, next_sequence, place_after, sequence_with, text_of,
}

const bell = 0x07
const cancel = 0x18
const substitute = 0x1a
const escape = 0x1b
const delete = 0x7f

type State =
  | text
  | opened         // after ESC
  | intermediates  // after ESC and punctuation, as in ESC ( B
  | parameters     // after ESC [
  | string         // in a link, a title or a picture
  | string_ending  // after ESC in a string

// What a byte turned out to be. A literal is part of a character, or a control such as a tab.
pub type Event = literal | consumed | end_of_code

pub type Scanner {
  pub readonly max_code_size: Size,
  state: State = :text,
  opener: u8 = 0,  // the byte after the code's ESC
  pub readonly is_too_long: Bool = false,
  pub readonly code: List<u8> = [],  // after :end_of_code, all of it unless it's too long
}
  claim @code.size <= @max_code_size

pub fn Scanner.new(max_code_size: Size) -> Scanner { Scanner { max_code_size } }

pub inline fn Scanner.step(edit self, byte: u8) -> Event {
  claim @place() == next_place((old self).place(), byte)
  claim (result == :literal) == is_text((old self).place(), byte)
  claim if (old self).is_sound() { @is_sound() }
  claim if (old self).is_sound() and result == :end_of_code and not @is_too_long {
    is_whole(@code) and text_of(@code) == [] and has_no_inner_controls(@code)
  }

  // A code that begins with ESC [ is held just as the grammar reads it.
  spec before = (old self).sequence()
  claim if (old self).is_sound() {
    @sequence() == next_sequence((old self).place(), before, byte, @max_code_size)
  }

  claim if (old self).is_sound() and result == :end_of_code {
    if sequence_with(before, byte, @max_code_size) is some(whole) {
      not @is_too_long and @code == whole
    } else {
      @is_too_long or not @code.starts_with("\x1b[")
    }
  }

  claim if result == :consumed and byte == 'b' { before is none }

  if @state == :text and byte != escape { :literal } else { @step_in_code(byte) }
}

pub spec fn Scanner.place(self) -> Place {
  match @state {
    :text => :text
    :opened => :escape
    :intermediates => :intermediates
    :parameters => :sequence
    :string => if @opener == ']' { :command } else { :string }
    :string_ending => :terminator
  }
}

pub spec fn Scanner.sequence(self) -> [u8]? {
  if @state == :parameters and not @is_too_long { @code[..] } else { none }
}

// Whether the part of a code that's held would by itself bring a terminal to the same place.
pub spec fn Scanner.is_sound(self) -> Bool {
  if @state == :text { return true }
  if @is_too_long {
    return @code.size == @max_code_size and (@state != :opened or @code.is_empty())
  }

  end = if @state == :string_ending { @code.size - 1 } else { @code.size }
  place_after(:text, @code) == @place()
    and text_of(@code) == []
    and (if @state == :opened {
      @code == [escape]
    } else {
      @code.size >= 2 and (@code[1] == '[') == (@state == :parameters)
    })
    and every at in 1..end { @code[at] >= ' ' }
}

// Whether a code's only controls are its opening ESC and its terminator.
pub spec fn has_no_inner_controls(code: [u8]) -> Bool {
  every at in 1..code.size - 1 {
    code[at] >= ' ' or (at == code.size - 2 and code[at + 1] == '\\')
  }
}

pub fn is_control(byte: u8) -> Bool { byte < ' ' or byte == delete }

fn Scanner.step_in_code(edit self, byte: u8) -> Event {
  if @state == :string_ending {
    if byte == '\\' { return @end_with(byte) }
    @open()  // That ESC broke the string off, and began another code.
  }

  if byte == cancel or byte == substitute {
    @state = :text
    return :consumed
  }

  if @state == :string { @step_in_string(byte) } else { @step_in_sequence(byte) }
}

fn Scanner.step_in_sequence(edit self, byte: u8) -> Event {
  if byte == escape {
    @open()
    return :consumed
  }

  if @state == :opened { @opener = byte }
  match byte {
    0x00..=0x1f => :literal  // A terminal obeys a control even in the middle of a code.
    0x20..=0x3f if @state == :parameters => @continue_with(byte, :parameters)
    0x20..=0x2f => @continue_with(byte, :intermediates)
    '[' if @state == :opened => @continue_with(byte, :parameters)
    ']' | 'P' | 'X' | '^' | '_' | 'k' if @state == :opened => @continue_with(byte, :string)
    0x30..=0x7e => @end_with(byte)
    0x7f => :consumed
    else => {
      @state = :text
      :literal
    }
  }
}

fn Scanner.step_in_string(edit self, byte: u8) -> Event {
  if byte == escape { return @continue_with(byte, :string_ending) }
  if byte == bell and @opener == ']' { return @end_with(byte) }

  // Terminals ignore these, but a pager would cut the code in two at a newline.
  if is_control(byte) { :consumed } else { @continue_with(byte, :string) }
}

fn Scanner.open(edit self) {
  @code.clear()
  @is_too_long = false
  @keep(escape)
  @state = :opened
}

fn Scanner.continue_with(edit self, byte: u8, state: State) -> Event {
  @keep(byte)
  @state = state
  :consumed
}

fn Scanner.end_with(edit self, byte: u8) -> Event {
  @keep(byte)
  @state = :text
  :end_of_code
}

fn Scanner.keep(edit self, byte: u8) {
  if @code.size < @max_code_size { @code.push(byte) } else { @is_too_long = true }
}
