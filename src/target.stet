// What a terminal supports, and the style that stands in there for any other.

import colors { ColorSupport }
import ./palette { Palette, Theme }
import ./readable { Look, Pair }
import ./rgb { Rgb, contrast }
import ./style { Change, Color, Style, Underline, plain }

// The attributes that a terminal can show. `Attributes {}` is none of them.
pub data Attributes {
  bold: Bool = false,
  dim: Bool = false,
  italic: Bool = false,
  underline: Bool = false,
  underline_shapes: Bool = false,  // double, curly, dotted and dashed
  underline_color: Bool = false,
  blink: Bool = false,
  inverse: Bool = false,
  conceal: Bool = false,
  strikethrough: Bool = false,
  overline: Bool = false,
}

// Those that nearly every terminal has.
pub fn Attributes.basic() -> Attributes {
  Attributes { bold: true, underline: true, inverse: true }
}

// Those that nearly every terminal in a window has.
pub fn Attributes.common() -> Attributes {
  Attributes {
    ..Attributes.basic(),
    dim: true,
    italic: true,
    blink: true,
    conceal: true,
    strikethrough: true,
  }
}

pub fn Attributes.all() -> Attributes {
  Attributes {
    ..Attributes.common(),
    underline_shapes: true,
    underline_color: true,
    overline: true,
  }
}

pub data Target {
  palette: Palette,
  attributes: Attributes,

  // Whether it has hyperlinks. If not, a link's text is followed by its address in parentheses.
  has_links: Bool = false,

  // Whether it's sent the codes that aren't styles or links, such as those that move the cursor.
  has_other_codes: Bool = true,
}

// A cautious target, for when you only know how many colors a terminal has.
pub fn Target.new(support: ColorSupport, theme: Theme = :dark) -> Target {
  match support {
    :plain => Target {
      palette: Palette.no_color(theme),
      attributes: Attributes {},
      has_other_codes: false,
    }
    :no_color => Target { palette: Palette.no_color(theme), attributes: Attributes.basic() }
    :ansi16 => Target { palette: Palette.ansi16(theme), attributes: Attributes.basic() }
    :ansi256 => Target { palette: Palette.ansi256(theme), attributes: Attributes.common() }
    :true_color => Target { palette: Palette.true_color(theme), attributes: Attributes.common() }
  }
}

internal fn Target.adapt(self, source: Style) -> Style {
  claim @supports(result)
  claim @keeps_switches(source, result) and @has_right_weight(source, result)

  claim @has_base_color(
    source,
    result,
    readable.fit_alone(@palette, @colors_to_fit(source).background),
  )

  // An underline is never lost, and only italics that the terminal lacks can add one.
  claim if @attributes.underline {
    (result.underline != :off)
      == (source.underline != :off or (source.italic and not @attributes.italic))
  }

  // Its shape and color are kept where they can be, and are never made up.
  claim if @attributes.underline and @attributes.underline_shapes and source.underline != :off {
    result.underline == source.underline
  } else {
    result.underline is :off | :single
  }

  claim if source.underline_color == :default or result.underline == :off {
    result.underline_color == :default
  } else if @attributes.underline_color and @palette.keeps(source.underline_color) {
    result.underline_color == source.underline_color
  }

  spec is_swapped = source.inverse and not @attributes.inverse
  spec lacks_long_text = is_bold_on_twin(source)
    and source.has_long_text
    and @attributes.bold
    and @palette.has(source.background)
    and not @palette.has_all_256()
  claim if not is_swapped and not lacks_long_text {
    colors_of(result)
      == readable.fit(@palette, colors_of(source), @base_for_bold(source) is not none)
  } else if not is_swapped {
    result.background == source.background
      or (result.text, result.background) == (:default, :default)
  }

  // Bold text gets a short form on its bright twin only if the input wrote it so.
  claim if is_bold_on_twin(result) and not result.has_long_text {
    colors_of(result) == colors_of(source) and not source.has_long_text
  }

  claim @has_right_form(source, result)

  // Text never gets its background's color, going by either their codes or their looks.
  claim if source.text != source.background {
    result.text != result.background or result.text == :default
  }

  spec meant = readable.intended(@palette, colors_of(source))
  claim if meant.text != meant.background { @drawn(result).text != @drawn(result).background }

  // The floor on contrast holds even where the colors are swapped.
  spec usual = contrast(@palette.default_text, @palette.default_background)
  claim @drawn(result).contrast()
    >= min(@floor_for(source, result.text), min(meant.contrast(), usual))

  // Given the colors to do it with, the swap looks just as inverse would.
  claim if source.inverse
      and not @attributes.inverse
      and @palette.has(:exact(meant.text))
      and @palette.keeps(source.text)
      and @palette.keeps(source.background) {
    @drawn(result) == Look { text: meant.background, background: meant.text }
  }

  has = @attributes
  fitted = readable.fit(@palette, @colors_to_fit(source), @prefers_base(source))
  needs_long_text = @would_hide_bold(source, fitted)
  has_long_text =
    (needs_long_text and @palette.has_all_256()) or @keeps_long_text(source, fitted.text)
  pair = if needs_long_text and not has_long_text {
    readable.recolor_for_bold(@palette, fitted)
  } else {
    fitted
  }

  underline = has.underline_for(source)
  shows_underline_color = has.underline_color and underline != :off
  Style {
    text: pair.text,
    background: pair.background,
    underline_color: if shows_underline_color {
      readable.fit_alone(@palette, source.underline_color)
    } else {
      :default
    },
    underline,
    bold: @is_bold(source, pair.text),
    dim: source.dim and has.dim,
    italic: source.italic and has.italic,
    blink: source.blink and has.blink,
    inverse: source.inverse and has.inverse,
    conceal: source.conceal and has.conceal,
    strikethrough: source.strikethrough and has.strikethrough,
    overline: source.overline and has.overline,
    has_long_text,
  }
}

// Whether the terminal has whatever this change turns on.
internal fn Target.can_make(self, change: Change) -> Bool {
  claim if result { @supports(plain.after(change)) }

  has = @attributes
  match change {
    :reset | :normal_weight | :underline(:off) | :underline_color(:default) => true
    :bold => has.bold
    :dim => has.dim
    :italic(on) => has.italic or not on
    :underline(shape) => has.underline and (has.underline_shapes or shape == :single)
    :blink(on) => has.blink or not on
    :inverse(on) => has.inverse or not on
    :conceal(on) => has.conceal or not on
    :strikethrough(on) => has.strikethrough or not on
    :overline(on) => has.overline or not on
    :text(color) | :background(color) => @palette.keeps(color)
    :long_text(number) => @palette.keeps(:numbered(number))
    :underline_color(color) => has.underline_color and @palette.keeps(color)
  }
}

// On eight colors, bold in the base color stands in for bright text.
internal fn Target.prefers_base(self, source: Style) -> Bool {
  @attributes.bold and @palette.has_only_8() and @colors_to_fit(source).text.is_bright()
}

// Whether the source's text is bold if it gets this color. In any but its base color, added bold
// would pass it off as another bright color, and on text that's hidden on purpose it may show it.
internal fn Target.is_bold(self, source: Style, text: Color) -> Bool {
  if source.bold { return @attributes.bold }
  is_hidden_on_purpose = source.text == source.background
  @prefers_base(source) and text == @colors_to_fit(source).text.base() and not is_hidden_on_purpose
}

// Whether the source's text keeps its long form if it gets this color. Brightened, the short form
// could match any background.
internal fn Target.keeps_long_text(self, source: Style, text: Color) -> Bool {
  source.has_long_text and text == source.text and @is_bold(source, text) and @palette.has_all_256()
}

// Whether the short form of this pair's text could hide it, where the input didn't ask for that.
fn Target.would_hide_bold(self, source: Style, pair: Pair) -> Bool {
  is_as_asked = pair.text == source.text and not source.has_long_text
  source.bold and @attributes.bold and readable.vanishes_in_bold(pair) and not is_as_asked
}

// Where the terminal can't invert, the colors are swapped for it.
internal fn Target.swaps_colors(self, source: Style) -> Bool {
  source.inverse and not @attributes.inverse
}

// In a swap, a default has no code on the other side, so it goes by its look.
internal fn Target.colors_to_fit(self, source: Style) -> Pair {
  as_written = Pair { text: source.text, background: source.background }
  if not @swaps_colors(source) { return as_written }
  text = spelled_out(source.background, @palette.default_background)
  background = spelled_out(source.text, @palette.default_text)

  // A default may look just like the other color, and that mustn't pass for hiding on purpose.
  if text == background { as_written } else { Pair { text, background } }
}

fn spelled_out(color: Color, default: Rgb) -> Color {
  if color == :default { :exact(default) } else { color }
}

// An underline stands in for italics, as it does in manual pages.
fn Attributes.underline_for(self, source: Style) -> Underline {
  if not @underline { return :off }
  if source.underline == :off {
    return if source.italic and not @italic { :single } else { :off }
  }

  if @underline_shapes { source.underline } else { :single }
}

internal spec fn colors_of(look: Style) -> Pair {
  Pair { text: look.text, background: look.background }
}

internal spec fn is_bold_on_twin(look: Style) -> Bool {
  look.bold
    and look.text is :numbered(text)
    and look.background is :numbered(background)
    and text < 8
    and background == text + 8
}

spec fn Target.drawn(self, look: Style) -> Look { readable.drawn(@palette, colors_of(look)) }

internal spec fn Target.supports(self, look: Style) -> Bool {
  has = @attributes
  @palette.has(look.text)
    and @palette.has(look.background)
    and @palette.has(look.underline_color)
    and (has.underline or look.underline == :off)
    and (has.underline_shapes or look.underline is :off | :single)
    and (has.underline_color or look.underline_color == :default)
    and (has.bold or not look.bold)
    and (has.dim or not look.dim)
    and (has.italic or not look.italic)
    and (has.blink or not look.blink)
    and (has.inverse or not look.inverse)
    and (has.conceal or not look.conceal)
    and (has.strikethrough or not look.strikethrough)
    and (has.overline or not look.overline)
}

// The base color of this style's text, if that's bright and the terminal has bold and eight colors.
internal spec fn Target.base_for_bold(self, source: Style) -> Color? {
  text = if source.inverse and not @attributes.inverse { source.background } else { source.text }
  has_eight = @palette.has(:numbered(7))
    and not @palette.has(:numbered(8))
    and not @palette.has(:exact(@palette.default_text))
  if @attributes.bold and has_eight and text is :numbered(number) and 8 <= number <= 15 {
    :numbered(number - 8)
  } else {
    none
  }
}

// Such text is in its base color on this background, if it can be read there.
internal spec fn Target.has_base_color(
  self,
  source: Style,
  look: Style,
  background: Color,
) -> Bool {
  text = @base_for_bold(source) else return true
  in_base = Pair { text, background }
  not readable.may_replace(@palette, @colors_to_fit(source), in_base) or colors_of(look) == in_base
}

// Whether this is such text's own base color, where the text wasn't hidden on purpose.
spec fn Target.is_own_base(self, source: Style, text: Color) -> Bool {
  @base_for_bold(source) == text and source.text != source.background
}

// The contrast that's enough for text in this color, in hundredths.
internal spec fn Target.floor_for(self, source: Style, text: Color) -> Int {
  if @is_own_base(source, text) { 200 } else { 300 }
}

// Text is bold where the input made it so, or where it's bright and gets its own base color.
internal spec fn Target.has_right_weight(self, source: Style, look: Style) -> Bool {
  look.bold == ((source.bold and @attributes.bold) or @is_own_base(source, look.text))
}

// On a terminal that knows it, bold text keeps the long form that it was given along with its
// color. The only other text that gets that form is on its bright twin after a swap for inverse.
internal spec fn Target.has_right_form(self, source: Style, look: Style) -> Bool {
  needs_it = if look.text == source.text {
    source.has_long_text
  } else {
    @swaps_colors(source) and is_bold_on_twin(look)
  }

  look.has_long_text == (@palette.has_all_256() and look.bold and needs_it)
}

// Each other on-or-off attribute that the terminal has is just as the input set it.
spec fn Target.keeps_switches(self, source: Style, look: Style) -> Bool {
  has = @attributes
  (not has.dim or look.dim == source.dim)
    and (not has.italic or look.italic == source.italic)
    and (not has.blink or look.blink == source.blink)
    and (not has.inverse or look.inverse == source.inverse)
    and (not has.conceal or look.conceal == source.conceal)
    and (not has.strikethrough or look.strikethrough == source.strikethrough)
    and (not has.overline or look.overline == source.overline)
}
