// What a whole escape code means for the style of the text around it.

import ./links { Link }

pub type Meaning = style(parameters: [u8]) | link(Link?) | other

const parameter_bytes = ascii_set("0123456789:;")

pub fn meaning(code: [u8]) -> Meaning {
  if code.strip_prefix("\x1b]8;") is some(rest) { return :link(read_link(rest)) }
  sequence = code.strip_prefix("\x1b[") else return :other
  size = sequence.skip(0, parameter_bytes)
  if sequence[size..] == "m" { :style(sequence[..size]) } else { :other }
}

// Reads "parameters;address" and its terminator. With no address, the code closes a link.
fn read_link(rest: [u8]) -> Link? {
  body = try (rest.strip_suffix("\x07") else rest.strip_suffix("\x1b\\"))
  (parameters, after) = body.cut(';')
  address = try after
  if address.is_empty() { none } else { Link { parameters, address } }
}
