// How a style code is spelled, for claims about the bytes that are written.

import ./rgb { Rgb }
import ./style { Change, Color }

pub spec fn code_for(changes: [Change]) -> [u8] { "\x1b[".bytes + parameters_for(changes) + ['m'] }

pub spec fn parameters_for(changes: [Change]) -> [u8] {
  claim are_parameters(result)

  last = changes.last() else return []
  if changes.size == 1 { return parameter_for(last) }
  parameters_for(changes[..changes.size - 1]) + [';'] + parameter_for(last)
}

pub spec fn parameter_for(change: Change) -> [u8] {
  opaque

  claim are_parameters(result)

  match change {
    :reset => "0".bytes
    :bold => "1".bytes
    :dim => "2".bytes
    :normal_weight => "22".bytes
    :italic(on) => (if on { "3" } else { "23" }).bytes
    :underline(:off) => "24".bytes
    :underline(:single) => "4".bytes
    :underline(shape) => "4:".bytes + signed_decimal(Int(shape))
    :blink(on) => (if on { "5" } else { "25" }).bytes
    :inverse(on) => (if on { "7" } else { "27" }).bytes
    :conceal(on) => (if on { "8" } else { "28" }).bytes
    :strikethrough(on) => (if on { "9" } else { "29" }).bytes
    :overline(on) => (if on { "53" } else { "55" }).bytes
    :text(color) => color_parameter(color, 30)
    :long_text(number) => "38;5;".bytes + signed_decimal(number)
    :background(color) => color_parameter(color, 40)
    :underline_color(:default) => "59".bytes
    :underline_color(:numbered(number)) => "58:5:".bytes + signed_decimal(number)
    :underline_color(:exact(rgb)) => "58:2::".bytes + levels(rgb, ':')
  }
}

pub spec fn color_parameter(color: Color, black: u8) -> [u8] {
  opaque

  claim are_parameters(result)

  match color {
    :default => signed_decimal(black + 9)
    :numbered(number) if number < 8 => signed_decimal(black + number)
    :numbered(number) if number < 16 => signed_decimal(black + 52 + number)
    :numbered(number) => signed_decimal(black + 8) + ";5;".bytes + signed_decimal(number)
    :exact(rgb) => signed_decimal(black + 8) + ";2;".bytes + levels(rgb, ';')
  }
}

spec fn levels(rgb: Rgb, separator: u8) -> [u8] {
  signed_decimal(rgb.red)
    + [separator]
    + signed_decimal(rgb.green)
    + [separator]
    + signed_decimal(rgb.blue)
}

// Whether these are all digits, colons and semicolons.
pub spec fn are_parameters(bytes: [u8]) -> Bool {
  every byte in bytes { '0' <= byte <= ';' }
}
