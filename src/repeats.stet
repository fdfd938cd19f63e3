// What a code that repeats a character draws.

// Without a limit, eight bytes could ask for 65,535 characters.
const max_count = 1000

const digits = ascii_set("0123456789")

pub fn count(parameters: [u8]) -> Size {
  first = parameters[..parameters.skip(0, digits)]
  (first.parse_size_clamped() else 0).clamp(1, max_count)
}

// The last character on a line. Every byte of text passes through this and few are repeated, so it
// just keeps the last four, with zeros in front if there are fewer.
pub type LastCharacter {
  ending: u32 = 0,    // the bytes that end with it
  unbroken: u32 = 0,  // the same, unless a control or a code has come since
}

pub const no_character = LastCharacter {}

// Takes in a byte of text that isn't a control.
pub inline fn LastCharacter.after(self, byte: u8) -> LastCharacter {
  ending = (@unbroken <<% 8) | u32(byte)
  LastCharacter { ending, unbroken: ending }
}

// A control or a code leaves the character in place, but no later byte can be part of it.
pub inline fn LastCharacter.closed(self) -> LastCharacter { LastCharacter { ..self, unbroken: 0 } }

pub fn LastCharacter.last_byte(self) -> u8? {
  if @ending == 0 { none } else { u8.wrap(@ending) }
}

// Returns none if there's no character, or it isn't valid UTF-8.
pub fn LastCharacter.decoded(self) -> Char? {
  bytes = @ending.be_bytes()
  start = try bytes.find_last_where(byte => byte is not 0x80..=0xbf)
  (character, size) = try bytes.decode_char(start)
  if bytes[start] != 0 and start + size == 4 { character } else { none }
}
