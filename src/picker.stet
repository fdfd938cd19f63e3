// Picks the style that stands in for the input's on a terminal.

import ./readable { Pair }
import ./rgb { Rgb }
import ./style { Color, Style, Underline }
import ./style_rules as rules { colors_of }
import ./target { Attributes, Target }

pub fn pick(target: Target, source: Style) -> Style {
  claim target.supports(result)
  claim rules.keeps_switches(target, source, result)
  claim rules.has_right_underline(target, source, result)
  claim rules.has_right_underline_color(target, source, result)
  claim rules.has_right_weight(target, source, result)
  claim rules.has_right_form(target, source, result)
  claim rules.avoids_short_form_on_twin(source, result)

  spec colors = colors_of(result)
  spec behind = readable.fit_alone(target.palette, colors_to_fit(target, source).background)
  claim rules.keeps_readable(target, source, colors)
  claim rules.has_base_color(target, source, colors, behind)
  claim rules.swaps_like_inverse(target, source, colors)

  // Only a swap, or a long form that the terminal lacks, changes the colors that were fitted.
  spec is_bright = rules.base_for_bold(target, source) is not none
  claim rules.is_swapped(target, source)
    or if rules.lacks_long_form(target, source) {
      result.background == source.background or colors == readable.defaults
    } else {
      colors == readable.fit(target.palette, colors_of(source), is_bright)
    }

  has = target.attributes
  fitted = readable.fit(target.palette, colors_to_fit(target, source), prefers_base(target, source))
  needs_long_text = would_hide_bold(target, source, fitted)
  has_long_text = (needs_long_text and target.palette.has_all_256())
    or keeps_long_text(target, source, fitted.text)
  pair = if needs_long_text and not has_long_text {
    readable.recolor_for_bold(target.palette, fitted)
  } else {
    fitted
  }

  underline = underline_for(has, source)
  shows_underline_color = has.underline_color and underline != :off
  Style {
    text: pair.text,
    background: pair.background,
    underline_color: if shows_underline_color {
      readable.fit_alone(target.palette, source.underline_color)
    } else {
      :default
    },
    underline,
    bold: is_bold(target, source, pair.text),
    dim: source.dim and has.dim,
    italic: source.italic and has.italic,
    blink: source.blink and has.blink,
    inverse: source.inverse and has.inverse,
    conceal: source.conceal and has.conceal,
    strikethrough: source.strikethrough and has.strikethrough,
    overline: source.overline and has.overline,
    has_long_text,
  }
}

// On eight colors, bold in the base color stands in for bright text.
pub fn prefers_base(target: Target, source: Style) -> Bool {
  target.attributes.bold
    and target.palette.has_only_8()
    and colors_to_fit(target, source).text.is_bright()
}

// Whether the source's text is bold if it gets this color. In any but its base color, added bold
// would pass it off as another bright color, and on text that's hidden on purpose it may show it.
pub fn is_bold(target: Target, source: Style, text: Color) -> Bool {
  if source.bold { return target.attributes.bold }
  is_hidden_on_purpose = source.text == source.background
  prefers_base(target, source)
    and text == colors_to_fit(target, source).text.base()
    and not is_hidden_on_purpose
}

// Whether the source's text keeps its long form if it gets this color. Brightened, the short form
// could match any background.
pub fn keeps_long_text(target: Target, source: Style, text: Color) -> Bool {
  source.has_long_text
    and text == source.text
    and is_bold(target, source, text)
    and target.palette.has_all_256()
}

// Whether the short form of this pair's text could hide it, where the input didn't ask for that.
fn would_hide_bold(target: Target, source: Style, pair: Pair) -> Bool {
  is_as_asked = pair.text == source.text and not source.has_long_text
  source.bold and target.attributes.bold and readable.vanishes_in_bold(pair) and not is_as_asked
}

// Where the terminal can't invert, the colors are swapped for it.
pub fn swaps_colors(target: Target, source: Style) -> Bool {
  source.inverse and not target.attributes.inverse
}

// In a swap, a default has no code on the other side, so it goes by its look.
pub fn colors_to_fit(target: Target, source: Style) -> Pair {
  as_written = Pair { text: source.text, background: source.background }
  if not swaps_colors(target, source) { return as_written }
  text = spelled_out(source.background, target.palette.default_background)
  background = spelled_out(source.text, target.palette.default_text)

  // A default may look just like the other color, and that mustn't pass for hiding on purpose.
  if text == background { as_written } else { Pair { text, background } }
}

fn spelled_out(color: Color, default: Rgb) -> Color {
  if color == :default { :exact(default) } else { color }
}

// An underline stands in for italics, as it does in manual pages.
fn underline_for(has: Attributes, source: Style) -> Underline {
  if not has.underline { return :off }
  if source.underline == :off {
    return if source.italic and not has.italic { :single } else { :off }
  }

  if has.underline_shapes { source.underline } else { :single }
}
