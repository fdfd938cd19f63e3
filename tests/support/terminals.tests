// The terminals that tests generate, and what each of them has.

import restyle { Attributes, Palette, Rgb, Target, Theme }

pub type Depth = no_color | ansi8 | ansi16 | ansi256 | true_color

// With so few shades, a palette's colors often match each other, its defaults and the input's.
pub table Shade | hex: Int {
  black         | 0x000000
  near_black    | 0x000100
  red           | 0xc80000
  green         | 0x00d200
  gray          | 0xd2d2d2
  white         | 0xffffff
}

pub table PaletteSize | count: Int {
  empty               | 0
  one                 | 1
  four                | 4
  eight               | 8
  nine                | 9
  sixteen             | 16
  seventeen           | 17
  rxvt                | 88
  nearly_full         | 255
  full                | 256
}

// A caller's own palette, whose numbered colors go round the shades.
pub data OwnPalette {
  size: PaletteSize,
  shades: [Shade; 5],
  text: Shade,
  background: Shade,
  has_true_color: Bool,
} where text != background

pub type Colors = ready_made(Depth, Theme) | own(OwnPalette)

pub data Terminal { colors: Colors, attributes: Attributes, has_links: Bool, has_other_codes: Bool }

pub fn Terminal.target(self) -> Target {
  palette = match @colors {
    :ready_made(:no_color, theme) => Palette.no_color(theme)
    :ready_made(:ansi8, theme) => Palette.ansi8(theme)
    :ready_made(:ansi16, theme) => Palette.ansi16(theme)
    :ready_made(:ansi256, theme) => Palette.ansi256(theme)
    :ready_made(:true_color, theme) => Palette.true_color(theme)
    :own(own) => Palette(
      List.filled_by(own.size.count, number => Rgb(own.shades[number % 5].hex)),
      Rgb(own.text.hex),
      Rgb(own.background.hex),
      own.has_true_color,
    )
  }

  Target {
    palette,
    attributes: @attributes,
    has_links: @has_links,
    has_other_codes: @has_other_codes,
  }
}

pub fn Terminal.color_count(self) -> Int {
  match @colors {
    :ready_made(depth, _) => [0, 8, 16, 256, 256][Int(depth)]
    :own(own) => own.size.count
  }
}

// Whether its numbers past 15 mean other colors than they do in the input.
pub fn Terminal.renumbers(self) -> Bool { 16 < @color_count() < 256 }

// The base color of text in this color, if the terminal shows it as bold for being bright.
pub fn Terminal.base_for_bold(self, text: Text?) -> Text? {
  number = try number_of(try text)
  is_eight_with_bold = @attributes.bold and @color_count() == 8 and not @has_color("2;0;0;0")
  if is_eight_with_bold and 8 <= number <= 15 { "5;{number - 8}" } else { none }
}

fn number_of(color: Str) -> Int? { (try color.strip_prefix("5;")).to_int() }

fn Terminal.has_color(self, color: Str) -> Bool {
  if number_of(color) is some(number) { return number < @color_count() }
  match @colors {
    :ready_made(depth, _) => depth == :true_color
    :own(own) => own.has_true_color
  }
}

// Whether a color in the input, or with none the default, needs no substitute.
pub fn Terminal.keeps_color(self, setting: Text?) -> Bool {
  color = setting else return true
  @has_color(color) and not (@renumbers() and number_of(color) is some(16..=255))
}

// How a color that the palette has looks, as 0xRRGGBB.
pub fn OwnPalette.hex(self, setting: Text?, default: Shade) -> Int {
  color = setting else return default.hex
  if number_of(color) is some(number) { @shades[number % 5].hex } else { hex_of(color) }
}

fn hex_of(color: Str) -> Int {
  var hex = 0
  for level in color.trim_prefix("2;").split(';') {
    hex = hex * 256 + (level.to_int() else panic("a level that isn't a number"))
  }

  hex
}

// Of 256 colors, the first 16 are never substitutes.
pub fn Terminal.substitutes(self) -> List<Text> {
  first = if @color_count() == 256 { 16 } else { 0 }
  List.filled_by(@color_count() - first, index => "5;{first + index}")
}

// How a color in the output looks.
pub fn Terminal.drawn(self, setting: Text?, default: Rgb) -> Rgb {
  color = setting else return default
  if @colors is :own(own) { Rgb(own.hex(color, own.text)) } else { as_in_xterm(color) }
}

// How a color in the input was meant to look.
pub fn Terminal.meant(self, setting: Text?, default: Rgb) -> Rgb {
  color = setting else return default
  if @keeps_color(color) { @drawn(color, default) } else { as_in_xterm(color) }
}

const xterm_first_16 = [
  0x000000, 0xcd0000, 0x00cd00, 0xcdcd00, 0x0000ee, 0xcd00cd, 0x00cdcd, 0xe5e5e5,
  0x7f7f7f, 0xff0000, 0x00ff00, 0xffff00, 0x5c5cff, 0xff00ff, 0x00ffff, 0xffffff,
]

fn as_in_xterm(color: Str) -> Rgb {
  number = number_of(color) else return Rgb(hex_of(color))
  if number < 16 { return Rgb(xterm_first_16[number]) }
  if number >= 232 { return Rgb(0x010101 * (10 * number - 2312)) }
  (cell, levels) = (number - 16, [0, 95, 135, 175, 215, 255])
  Rgb(0x10000 * levels[cell / 36] + 0x100 * levels[cell / 6 % 6] + levels[cell % 6])
}

pub fn Terminal.has(self, name: Str, value: Str) -> Bool {
  match name {
    "text" | "background" => @has_color(value)
    "underline_color" => @attributes.underline_color and @has_color(value)
    "underline" => @attributes.underline and (value == "on" or @attributes.underline_shapes)
    "bold" => @attributes.bold
    "dim" => @attributes.dim
    "italic" => @attributes.italic
    "blink" => @attributes.blink
    "inverse" => @attributes.inverse
    "conceal" => @attributes.conceal
    "strikethrough" => @attributes.strikethrough
    "overline" => @attributes.overline
    else => false
  }
}
