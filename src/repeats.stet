// What a code that repeats a character draws.

import ./grammar { has_no_controls }

// Without a limit, eight bytes could ask for 65,535 characters.
const max_count = 1000

const digits = ascii_set("0123456789")

pub fn count(parameters: [u8]) -> Size {
  first = parameters[..parameters.skip(0, digits)]
  (first.parse_size_clamped() else 0).clamp(1, max_count)
}

// The last character on a line. Every byte of text passes through this and few are repeated, so it
// just keeps the last four, with zeros in front if there are fewer.
pub type LastCharacter {
  ending: u32 = 0,    // the bytes that end with it
  unbroken: u32 = 0,  // the same, unless a control or a code has come since
}

pub const no_character = LastCharacter {}

// Takes in a byte of text that isn't a control.
pub inline fn LastCharacter.after(self, byte: u8) -> LastCharacter {
  ending = (@unbroken <<% 8) | u32(byte)
  LastCharacter { ending, unbroken: ending }
}

// A control or a code leaves the character in place, but no later byte can be part of it.
pub inline fn LastCharacter.closed(self) -> LastCharacter { LastCharacter { ..self, unbroken: 0 } }

pub fn LastCharacter.last_byte(self) -> u8? {
  if @ending == 0 { none } else { u8.wrap(@ending) }
}

// Returns the character `times` over, or nothing if there's none or it isn't valid UTF-8.
pub fn LastCharacter.repeated(self, times: Size) -> List<u8> {
  claim result == @bytes().repeat(times) and has_no_controls(result)

  @ending.be_bytes()[4 - @size()..].repeat(times)
}

pub spec fn LastCharacter.bytes(self) -> [u8] { @ending.be_bytes()[4 - @size()..] }

fn LastCharacter.size(self) -> Int {
  claim never panics
  claim 0 <= result <= 4 and has_no_controls(@ending.be_bytes()[4 - result..])

  bytes = @ending.be_bytes()
  start = bytes.find_last_where(byte => byte is not 0x80..=0xbf) else return 0
  (_, size) = bytes.decode_char(start) else return 0
  if bytes[start] >= ' ' and start + size == 4 { size } else { 0 }
}

// Whatever came before a character, it's the one that's repeated.
pub proof fn keeps_character_whole(before: LastCharacter, character: [u8]) {
  require character.decode_char(0) is some((_, size)) and size == character.size
  require character[0] >= ' '

  claim after_each(before, character).closed().bytes() == character

  ends_with_each(before, character)
}

proof fn ends_with_each(start: LastCharacter, bytes: [u8]) {
  require 1 <= bytes.size <= 4

  claim after_each(start, bytes).ending.be_bytes()[4 - bytes.size..] == bytes

  earlier = bytes[..bytes.size - 1]
  if earlier.size > 0 { ends_with_each(start, earlier) }
  shifts_bytes(after_each(start, earlier), bytes[bytes.size - 1])
}

proof fn shifts_bytes(last: LastCharacter, byte: u8) {
  claim last.after(byte).ending.be_bytes()[..] == last.unbroken.be_bytes()[1..] + [byte]
}

spec fn after_each(start: LastCharacter, bytes: [u8]) -> LastCharacter {
  last = bytes.last() else return start
  after_each(start, bytes[..bytes.size - 1]).after(last)
}
