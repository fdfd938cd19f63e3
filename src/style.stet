// The style that a terminal draws in, and the changes that style codes make to it.

import ./rgb { Rgb }

// A color as a code names it. The default is one color for text, and another for a background.
pub type Color = default | numbered(u8) | exact(Rgb)

// The colors that have a bright twin, whose number is 8 more.
pub type DarkColor = u8 where it < 8

pub fn Color.is_bright(self) -> Bool { self is :numbered(8..=15) }

// The dark twin of a bright color. Any other is its own base.
pub fn Color.base(self) -> Color {
  if self is :numbered(number) and @is_bright() { :numbered(number - 8) } else { self }
}

// These are in the order of their codes, from 4:0 to 4:5.
pub type Underline = off | single | double | curly | dotted | dashed

pub data Style {
  text: Color = :default,
  background: Color = :default,
  underline_color: Color = :default,
  underline: Underline = :off,
  bold: Bool = false,
  dim: Bool = false,
  italic: Bool = false,
  blink: Bool = false,
  inverse: Bool = false,
  conceal: Bool = false,
  strikethrough: Bool = false,
  overline: Bool = false,

  // Whether the text is a dark color that's spelled as in 38;5;0, and not as in 30. Some terminals
  // brighten bold text only for the short form.
  has_long_text: Bool = false,
} where not has_long_text or text is :numbered(0..=7)

pub const plain = Style {}

// What one parameter of a style code does. Bold and dim can only be turned off together.
pub type Change =
  | reset
  | bold
  | dim
  | normal_weight
  | italic(Bool)
  | underline(Underline)
  | blink(Bool)
  | inverse(Bool)
  | conceal(Bool)
  | strikethrough(Bool)
  | overline(Bool)
  | text(Color)
  | long_text(DarkColor)
  | background(Color)
  | underline_color(Color)

pub inline fn Style.after(self, change: Change) -> Style {
  match change {
    :reset => plain
    :bold => Style { ..self, bold: true }
    :dim => Style { ..self, dim: true }
    :normal_weight => Style { ..self, bold: false, dim: false }
    :italic(italic) => Style { ..self, italic }
    :underline(underline) => Style { ..self, underline }
    :blink(blink) => Style { ..self, blink }
    :inverse(inverse) => Style { ..self, inverse }
    :conceal(conceal) => Style { ..self, conceal }
    :strikethrough(strikethrough) => Style { ..self, strikethrough }
    :overline(overline) => Style { ..self, overline }
    :text(text) => Style { ..self, text, has_long_text: false }
    :long_text(number) => Style { ..self, text: :numbered(number), has_long_text: true }
    :background(background) => Style { ..self, background }
    :underline_color(underline_color) => Style { ..self, underline_color }
  }
}
