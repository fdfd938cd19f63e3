// What a terminal supports.

import colors { ColorSupport }
import ./palette { Palette, Theme }
import ./style { Change, Style, plain }

// The attributes that a terminal can show. `Attributes {}` is none of them.
pub data Attributes {
  bold: Bool = false,
  dim: Bool = false,
  italic: Bool = false,
  underline: Bool = false,
  underline_shapes: Bool = false,  // double, curly, dotted and dashed
  underline_color: Bool = false,
  blink: Bool = false,
  inverse: Bool = false,
  conceal: Bool = false,
  strikethrough: Bool = false,
  overline: Bool = false,
}

// Those that nearly every terminal has.
pub fn Attributes.basic() -> Attributes {
  Attributes { bold: true, underline: true, inverse: true }
}

// Those that nearly every terminal in a window has.
pub fn Attributes.common() -> Attributes {
  Attributes {
    ..Attributes.basic(),
    dim: true,
    italic: true,
    blink: true,
    conceal: true,
    strikethrough: true,
  }
}

pub fn Attributes.all() -> Attributes {
  Attributes {
    ..Attributes.common(),
    underline_shapes: true,
    underline_color: true,
    overline: true,
  }
}

pub data Target {
  palette: Palette,
  attributes: Attributes,

  // Whether it has hyperlinks. If not, a link's text is followed by its address in parentheses.
  has_links: Bool = false,

  // Whether it's sent the codes that aren't styles or links, such as those that move the cursor.
  has_other_codes: Bool = true,
}

// A cautious target, for when you only know how many colors a terminal has.
pub fn Target.new(support: ColorSupport, theme: Theme = :dark) -> Target {
  match support {
    :plain => Target {
      palette: Palette.no_color(theme),
      attributes: Attributes {},
      has_other_codes: false,
    }
    :no_color => Target { palette: Palette.no_color(theme), attributes: Attributes.basic() }
    :ansi16 => Target { palette: Palette.ansi16(theme), attributes: Attributes.basic() }
    :ansi256 => Target { palette: Palette.ansi256(theme), attributes: Attributes.common() }
    :true_color => Target { palette: Palette.true_color(theme), attributes: Attributes.common() }
  }
}

// Whether the terminal has whatever this change turns on.
internal fn Target.can_make(self, change: Change) -> Bool {
  claim if result { @supports(plain.after(change)) }

  has = @attributes
  match change {
    :reset | :normal_weight | :underline(:off) | :underline_color(:default) => true
    :bold => has.bold
    :dim => has.dim
    :italic(on) => has.italic or not on
    :underline(shape) => has.underline and (has.underline_shapes or shape == :single)
    :blink(on) => has.blink or not on
    :inverse(on) => has.inverse or not on
    :conceal(on) => has.conceal or not on
    :strikethrough(on) => has.strikethrough or not on
    :overline(on) => has.overline or not on
    :text(color) | :background(color) => @palette.keeps(color)
    :long_text(number) => @palette.keeps(:numbered(number))
    :underline_color(color) => has.underline_color and @palette.keeps(color)
  }
}

internal spec fn Target.supports(self, style: Style) -> Bool {
  has = @attributes
  @palette.has(style.text)
    and @palette.has(style.background)
    and @palette.has(style.underline_color)
    and (has.underline or style.underline == :off)
    and (has.underline_shapes or style.underline is :off | :single)
    and (has.underline_color or style.underline_color == :default)
    and (has.bold or not style.bold)
    and (has.dim or not style.dim)
    and (has.italic or not style.italic)
    and (has.blink or not style.blink)
    and (has.inverse or not style.inverse)
    and (has.conceal or not style.conceal)
    and (has.strikethrough or not style.strikethrough)
    and (has.overline or not style.overline)
}
