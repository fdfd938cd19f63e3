// The colors that a terminal has, and the nearest of them to any other.

import ./rgb { Point, Rgb }
import ./style { Color }

// The colors that a terminal uses where no code has set one.
pub table Theme | text: Rgb     | background: Rgb {
  dark          | Rgb(0xe5e5e5) | Rgb(0x000000)
  light         | Rgb(0x000000) | Rgb(0xffffff)
}

pub type Palette {
  pub readonly default_text: Rgb,
  pub readonly default_background: Rgb,
  has_true_color: Bool,
  numbered: List<Rgb>,
  substitutes: List<Substitute>,
}
  claim @default_text != @default_background
  claim every substitute in @substitutes { substitute.number < @numbered.size }

type Substitute { number: u8, point: Point }

pub type PaletteError = too_many_colors | same_defaults

pub PaletteError is Shown {
  fn text(self) -> Text {
    match self {
      :too_many_colors => "a palette can't have more than 256 numbered colors"
      :same_defaults => "a palette's default text and background colors have to differ"
    }
  }
}

const xterm_first_16 = [
  0x000000, 0xcd0000, 0x00cd00, 0xcdcd00, 0x0000ee, 0xcd00cd, 0x00cdcd, 0xe5e5e5,
  0x7f7f7f, 0xff0000, 0x00ff00, 0xffff00, 0x5c5cff, 0xff00ff, 0x00ffff, 0xffffff,
]

const cube_levels: [u8; 6] = [0, 95, 135, 175, 215, 255]
const xterm: List<Rgb> = List.filled_by(256, number => xterm_color(u8(number)))

// After the first 16 come a cube of 6 by 6 by 6 colors, and 24 grays.
fn xterm_color(number: u8) -> Rgb {
  if number < 16 { return Rgb(xterm_first_16[number]) }
  if number >= 232 { return Rgb(0x010101 * (8 + 10 * Int(number - 232))) }
  cell = number - 16
  Rgb { red: cube_levels[cell / 36], green: cube_levels[cell / 6 % 6], blue: cube_levels[cell % 6] }
}

// These five have xterm's colors.
pub fn Palette.no_color(theme: Theme = :dark) -> Palette { standard([], theme) }
pub fn Palette.ansi8(theme: Theme = :dark) -> Palette { standard(xterm[..8], theme) }
pub fn Palette.ansi16(theme: Theme = :dark) -> Palette { standard(xterm[..16], theme) }
pub fn Palette.ansi256(theme: Theme = :dark) -> Palette { standard(xterm, theme) }

pub fn Palette.true_color(theme: Theme = :dark) -> Palette {
  build(xterm, theme.text, theme.background, has_true_color: true)
}

// Describes a terminal whose colors you know. `numbered` starts at color 0.
pub fn Palette.new(
  numbered: [Rgb],
  text: Rgb,
  background: Rgb,
  has_true_color: Bool = false,
) -> Palette fails PaletteError {
  claim fails == (numbered.size > 256 or text == background)

  // The other claims go by `has` and `drawn`, and these tie them to what the caller described.
  claim if succeeds {
    result.default_text == text and result.default_background == background
  }

  claim if succeeds {
    every exact: Rgb { result.has(:exact(exact)) == has_true_color }
  }

  claim if succeeds {
    every number: u8 {
      if number < numbered.size {
        result.has(:numbered(number)) and result.drawn(:numbered(number), text) == numbered[number]
      } else {
        not result.has(:numbered(number))
      }
    }
  }

  if numbered.size > 256 { fail :too_many_colors }
  if text == background { fail :same_defaults }
  build(numbered, text, background, has_true_color)
}

fn standard(numbered: [Rgb], theme: Theme) -> Palette {
  require numbered.size <= 256

  build(numbered, theme.text, theme.background, has_true_color: false)
}

fn build(numbered: [Rgb], text: Rgb, background: Rgb, has_true_color: Bool) -> Palette {
  require numbered.size <= 256 and text != background

  // Users often change the first 16 colors, so they aren't relied on where there are 240 others.
  first = if numbered.size == 256 { 16 } else { 0 }
  var substitutes = List<Substitute>()
  for number in first..numbered.size {
    substitutes.push(Substitute { number: u8(number), point: numbered[number].point() })
  }

  Palette {
    default_text: text,
    default_background: background,
    has_true_color,
    numbered,
    substitutes,
  }
}

// Whether the terminal understands the code for this color.
internal fn Palette.has(self, color: Color) -> Bool {
  match color {
    :default => true
    :numbered(number) => number < @numbered.size
    :exact(_) => @has_true_color
  }
}

// Whether a color in the input means the same on this terminal. Past 15, the input's numbers are
// xterm's, which a palette of 88 colors, say, uses for others.
internal fn Palette.keeps(self, color: Color) -> Bool {
  @has(color) and (color is not :numbered(16..=255) or @has_all_256())
}

internal fn Palette.has_all_256(self) -> Bool { @numbered.size == 256 }

internal fn Palette.has_only_8(self) -> Bool { @numbered.size == 8 and not @has_true_color }

internal fn Palette.has_no_color(self) -> Bool { @substitutes.is_empty() and not @has_true_color }

// How a color in the input was meant to look, given how the default does.
internal fn Palette.intended(self, color: Color, default: Rgb) -> Rgb {
  if color is :numbered(number) and not @keeps(color) {
    xterm[number]
  } else {
    @drawn(color, default)
  }
}

// How a color in the output looks, given how the default does.
internal fn Palette.drawn(self, color: Color, default: Rgb) -> Rgb {
  match color {
    :default => default
    :numbered(number) => @numbered.get(number) else panic("only the palette's colors are drawn")
    :exact(exact) => exact
  }
}

// Returns the color that's most like `goal`, of those that the terminal has and `suits` accepts.
internal fn Palette.nearest(self, goal: Rgb, suits: pure fn(Color) -> Bool) -> Color? {
  claim if result is some(color) {
    color != :default and @has(color) and not @has_no_color() and suits(color)
  }

  claim if result is none {
    not (@has_true_color and suits(:exact(goal)))
      and every substitute in @substitutes { not suits(:numbered(substitute.number)) }
  }

  if @has_true_color and suits(:exact(goal)) { return :exact(goal) }
  point = goal.point()
  var best: u8? = none, least = F64.infinity()
  for substitute in @substitutes {
    number = substitute.number
    mismatch = point.mismatch(substitute.point)
    if (mismatch < least or best is none) and suits(:numbered(number)) {
      best = number
      least = mismatch
    }
  }

  :numbered(try best)
}

// Whether this is one of the colors that `nearest` tries.
internal spec fn Palette.may_stand_in(self, color: Color, goal: Rgb) -> Bool {
  match color {
    :default => false
    :numbered(number) => any substitute in @substitutes { substitute.number == number }
    :exact(exact) => @has_true_color and exact == goal
  }
}

// Returns any color that the terminal has and `suits` accepts, the default first. Black and white
// stand for all of true color, since no other has more contrast.
internal fn Palette.first_text(self, suits: pure fn(Color) -> Bool) -> Color? {
  claim if result is some(color) { @has(color) and suits(color) } else { not suits(:default) }

  if suits(:default) { return :default }
  if @has_true_color and suits(:exact(Rgb(0x000000))) { return :exact(Rgb(0x000000)) }
  if @has_true_color and suits(:exact(Rgb(0xffffff))) { return :exact(Rgb(0xffffff)) }
  :numbered((try @substitutes.first_where(each => suits(:numbered(each.number)))).number)
}

// The substitutes that are gray, and with true color, every neutral gray too.
internal fn Palette.grays(self) -> List<Color> {
  claim every gray in result {
    gray != :default and @has(gray) and @drawn(gray, @default_text).is_gray()
  }

  var grays = List<Color>()
  for substitute in @substitutes {
    if @numbered[substitute.number].is_gray() { grays.push(:numbered(substitute.number)) }
  }

  if @has_true_color {
    for level in 0..256 { grays.push(:exact(Rgb(0x010101 * level))) }
  }

  grays
}
