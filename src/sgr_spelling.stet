// How a style code is spelled, for claims about the bytes that are written.

import ./grammar { a_style_code_has_no_text, gains }
import ./rgb { Rgb }
import ./style { Change, Color }

// Style codes in a row, one for each list of parameters.
pub spec fn codes_for(lists: [[u8]]) -> [u8] {
  last = lists.last() else return []
  codes_for(lists[..lists.size - 1]) + "\x1b[".bytes + last + ['m']
}

// The parameters of each code that these changes take. A change joins the last code if it fits.
pub spec fn parameters_for(changes: [Change]) -> [[u8]] {
  claim every list in result { are_parameters(list) and list.size <= 63 }
  claim result.is_empty() == changes.is_empty()

  change = changes.last() else return []
  next = parameter_for(change)
  lists = parameters_for(changes[..changes.size - 1])
  if lists.last() is some(last) and last.size + 1 + next.size <= 63 {
    lists[..lists.size - 1] + [last + [';'] + next]
  } else {
    lists + [next]
  }
}

pub proof fn codes_have_no_text(before: [u8], lists: [[u8]]) {
  require every list in lists { are_parameters(list) }

  claim gains(before, before + codes_for(lists), [])

  last = lists.last() else return
  codes_have_no_text(before, lists[..lists.size - 1])
  a_style_code_has_no_text(before + codes_for(lists[..lists.size - 1]), last)
}

pub spec fn parameter_for(change: Change) -> [u8] {
  opaque

  claim are_parameters(result) and result.size <= 18

  match change {
    :reset => "0".bytes
    :bold => "1".bytes
    :dim => "2".bytes
    :normal_weight => "22".bytes
    :italic(on) => (if on { "3" } else { "23" }).bytes
    :underline(:off) => "24".bytes
    :underline(:single) => "4".bytes
    :underline(shape) => "4:".bytes + signed_decimal(Int(shape))
    :blink(on) => (if on { "5" } else { "25" }).bytes
    :inverse(on) => (if on { "7" } else { "27" }).bytes
    :conceal(on) => (if on { "8" } else { "28" }).bytes
    :strikethrough(on) => (if on { "9" } else { "29" }).bytes
    :overline(on) => (if on { "53" } else { "55" }).bytes
    :text(color) => color_parameter(color, 30)
    :long_text(number) => "38;5;".bytes + signed_decimal(number)
    :background(color) => color_parameter(color, 40)
    :underline_color(:default) => "59".bytes
    :underline_color(:numbered(number)) => "58:5:".bytes + signed_decimal(number)
    :underline_color(:exact(rgb)) => "58:2::".bytes + levels(rgb, ':')
  }
}

pub spec fn color_parameter(color: Color, black: u8) -> [u8] {
  opaque

  claim are_parameters(result) and result.size <= 18

  match color {
    :default => signed_decimal(black + 9)
    :numbered(number) if number < 8 => signed_decimal(black + number)
    :numbered(number) if number < 16 => signed_decimal(black + 52 + number)
    :numbered(number) => signed_decimal(black + 8) + ";5;".bytes + signed_decimal(number)
    :exact(rgb) => signed_decimal(black + 8) + ";2;".bytes + levels(rgb, ';')
  }
}

spec fn levels(rgb: Rgb, separator: u8) -> [u8] {
  signed_decimal(rgb.red)
    + [separator]
    + signed_decimal(rgb.green)
    + [separator]
    + signed_decimal(rgb.blue)
}

// Whether these are all digits, colons and semicolons.
pub spec fn are_parameters(bytes: [u8]) -> Bool {
  every byte in bytes { '0' <= byte <= ';' }
}
