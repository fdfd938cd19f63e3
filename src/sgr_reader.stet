// Reads style codes, which ECMA-48 calls SGR (Select Graphic Rendition).

import ./rgb { Rgb }
import ./style { Change, Color, Style, Underline }

// Returns the style after a code with these parameters, such as "1;38;5;208". As on a terminal, a
// parameter that's unknown or out of range does nothing, and the others still apply.
pub fn apply(start: Style, parameters: [u8]) -> Style {
  claim terminates

  var current = start
  _ = read_while(parameters, found => {
    if found is some(change) { current = current.after(change) }
    true
  })

  current
}

// Whether each of these parameters is known, and makes a change that `suits` accepts.
pub fn makes_only(parameters: [u8], suits: pure fn(Change) -> Bool) -> Bool {
  read_while(parameters, found => found is some(change) and suits(change))
}

// Gives `goes_on` each parameter's change, or none if it isn't known, until that returns false.
// Returns whether it never did.
fn read_while(parameters: [u8], goes_on: fn(Change?) -> Bool) -> Bool {
  var fields = Fields { rest: parameters, separator: ';' }
  while fields.next() is some(field) {
    decreases if fields.rest is some(rest) { rest.size + 1 } else { 0 }

    if not goes_on(read_change(field, edit fields)) { return false }
  }

  true
}

// The fields that haven't been read. An empty `rest` still holds one field, which is empty.
type Fields { rest: [u8]?, separator: u8 }

fn Fields.next(edit self) -> [u8]? {
  (field, rest) = (try @rest).cut(@separator)
  @rest = rest
  field
}

fn Fields.next_number(edit self) -> u8? {
  field = try @next()
  if field.is_empty() { 0 } else { u8.of(try field.to_u64()) }
}

// A color's arguments are either inside its field, after colons, or in the fields that follow.
fn read_change(field: [u8], edit following: Fields) -> Change? {
  var parts = Fields { rest: field, separator: ':' }
  number = try parts.next_number()
  has_arguments = parts.rest is not none
  match number {
    38 | 48 | 58 => {
      color = try if has_arguments { read_color(edit parts) } else { read_color(edit following) }
      match number {
        38 if color is :numbered(dark) and dark < 8 => :long_text(dark)
        38 => :text(color)
        48 => :background(color)
        else => :underline_color(color)
      }
    }
    4 if has_arguments => :underline(try Underline.all.get(try parts.next_number()))
    else => if has_arguments { none } else { simple_change(number) }
  }
}

fn read_color(edit arguments: Fields) -> Color? {
  match arguments.next_number() {
    some(5) => :numbered(try arguments.next_number())
    some(2) => :exact(try read_rgb(edit arguments))
    else => {
      // There's no telling where an unknown kind's arguments end, and they aren't attributes.
      arguments.rest = none
      none
    }
  }
}

fn read_rgb(edit arguments: Fields) -> Rgb? {
  // With colons, the standard puts a color space first, but many programs leave it out.
  if arguments.separator == ':' and (try arguments.rest).count(byte => byte == ':') >= 3 {
    _ = arguments.next()
  }

  // All three are read even if one is bad, so that the others aren't taken for attributes.
  red = arguments.next_number()
  green = arguments.next_number()
  blue = arguments.next_number()
  Rgb { red: try red, green: try green, blue: try blue }
}

fn simple_change(number: u8) -> Change? {
  match number {
    0 => :reset
    1 => :bold
    2 => :dim
    3 => :italic(true)
    4 => :underline(:single)
    5 | 6 => :blink(true)
    7 => :inverse(true)
    8 => :conceal(true)
    9 => :strikethrough(true)
    21 => :underline(:double)
    22 => :normal_weight
    23 => :italic(false)
    24 => :underline(:off)
    25 => :blink(false)
    27 => :inverse(false)
    28 => :conceal(false)
    29 => :strikethrough(false)
    30..=37 => :text(:numbered(number - 30))
    39 => :text(:default)
    40..=47 => :background(:numbered(number - 40))
    49 => :background(:default)
    53 => :overline(true)
    55 => :overline(false)
    59 => :underline_color(:default)
    90..=97 => :text(:numbered(number - 90 + 8))
    100..=107 => :background(:numbered(number - 100 + 8))
    else => none
  }
}
