// What a whole escape code means for the style of the text around it.

pub type Meaning = style(parameters: [u8]) | other

const parameter_bytes = ascii_set("0123456789:;")

pub fn meaning(code: [u8]) -> Meaning {
  sequence = code.strip_prefix("\x1b[") else return :other
  size = sequence.skip(0, parameter_bytes)
  if sequence[size..] == "m" { :style(sequence[..size]) } else { :other }
}
