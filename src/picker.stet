// Picks the style that stands in for the input's on a terminal. Text gets its color, its weight and
// its form here, whether or not emphasis has chosen its background.

import ./palette { Palette }
import ./readable { Pair, defaults, vanishes_in_bold }
import ./rgb { Rgb }
import ./style { Color, Style, Underline }
import ./style_rules as rules { colors_of }
import ./target { Attributes, Target }

// `chosen` is a background to use in place of the usual substitute.
pub fn pick(target: Target, source: Style, chosen: Color? = none) -> Style {
  proved require may_choose(target, source, chosen)

  claim target.supports(result)
  claim rules.keeps_switches(target, source, result)
  claim rules.has_right_underline(target, source, result)
  claim rules.has_right_underline_color(target, source, result)
  claim rules.has_right_weight(target, source, result)
  claim rules.has_right_form(target, source, result)
  claim rules.avoids_short_form_on_twin(source, result)
  claim result.underline_color == decorations_for(target, source).underline_color

  spec colors = colors_of(result)
  spec behind = background_for(target.palette, colors_to_fit(target, source).background, chosen)
  claim rules.keeps_readable(target, source, colors)
  claim rules.has_base_color(target, source, colors, behind)
  claim rules.swaps_like_inverse(target, source, colors)
  claim result.background == behind or (colors == defaults and chosen is none)

  // The fitted colors only change for want of a long form, which a swap can call for too.
  spec may_be_recolored = rules.lacks_long_form(target, source) or rules.is_swapped(target, source)
  claim colors == fit(target, source, chosen).colors or (may_be_recolored and chosen is none)

  fitted = fit(target, source, chosen)
  bold = fitted.gains_bold or (source.bold and target.attributes.bold)

  // Only a palette of 256 has long forms. Without one, text that would vanish gets another color.
  needs_long_form = bold and needs_long_form_in_bold(source, fitted.colors)
  has_long_text = needs_long_form and target.palette.has_all_256()
  pair = if needs_long_form and not has_long_text and vanishes_in_bold(fitted.colors) {
    readable.recolor_for_bold(target.palette, fitted.colors)
  } else {
    fitted.colors
  }

  Style {
    ..decorations_for(target, source),
    text: pair.text,
    background: pair.background,
    bold,
    has_long_text,
  }
}

// A background is only chosen for one that the target lacks, and only if text can be read on it.
spec fn may_choose(target: Target, source: Style, chosen: Color?) -> Bool {
  background = chosen else return true
  target.palette.has(background)
    and readable.any_text_on(target.palette, background) is not none
    and not target.palette.keeps(colors_to_fit(target, source).background)
}

// The colors that a style gets, and whether bold has to stand in for its text's brightness.
type Fit { colors: Pair, gains_bold: Bool = false }

fn fit(target: Target, source: Style, chosen: Color?) -> Fit {
  proved require may_choose(target, source, chosen)

  spec given = colors_to_fit(target, source)
  spec got = result.colors
  spec behind = background_for(target.palette, given.background, chosen)
  claim target.palette.has(got.text) and target.palette.has(got.background)
  claim if target.palette.keeps(given.text) and target.palette.keeps(given.background) {
    got == given
  }

  // A background is the one that an erase gets, unless it's given up. A chosen one never is.
  claim got.background == behind or (got == defaults and chosen is none)

  // Only text that's hidden on purpose is hidden by a substitute, and it stays so.
  claim if given.text == given.background {
    got == Pair { text: behind, background: behind }
  } else if chosen is not none {
    rules.shows_text(target.palette, got)
  }

  // No substitute is one that bold would hide.
  claim if vanishes_in_bold(got) { got == given }

  claim rules.keeps_readable(target, source, got)
  claim rules.has_base_color(target, source, got, behind)
  claim result.gains_bold == rules.is_own_base(target, source, got.text)

  palette = target.palette
  colors = colors_to_fit(target, source)
  if palette.keeps(colors.text) and palette.keeps(colors.background) { return Fit { colors } }

  background = background_for(palette, colors.background, chosen)
  is_hidden_on_purpose = colors.text == colors.background
  if is_hidden_on_purpose { return Fit { colors: Pair { text: background, background } } }

  // Bold comes only with the base color. In any other, it would pass for another bright color.
  if shows_bright_as_bold(target) and readable.base_on(palette, colors, background) is some(text) {
    return Fit { colors: Pair { text, background }, gains_bold: true }
  }

  if readable.text_on(palette, colors, background) is some(text) {
    return Fit { colors: Pair { text, background } }
  }

  // No color like the text's can be read there, but a stretch has to keep its chosen background.
  if chosen is none { return Fit { colors: defaults } }
  text = readable.any_text_on(palette, background)
    else panic("a background is only chosen if some text can be read on it")
  Fit { colors: Pair { text, background } }
}

// A background is picked by itself, so that it stays even behind text of many colors.
pub fn background_for(palette: Palette, background: Color, chosen: Color?) -> Color {
  chosen else readable.fit_alone(palette, background)
}

// On eight colors, bold in the base color stands in for bright text.
fn shows_bright_as_bold(target: Target) -> Bool {
  target.attributes.bold and target.palette.has_only_8()
}

// Whether bold text should avoid its color's short form, which a terminal may brighten. Text that
// keeps its color goes by the form that it was given. Other text is only at risk on its twin.
fn needs_long_form_in_bold(source: Style, fitted: Pair) -> Bool {
  if fitted.text == source.text { source.has_long_text } else { vanishes_in_bold(fitted) }
}

// Where the terminal can't invert, the colors are swapped for it.
pub fn swaps_colors(target: Target, source: Style) -> Bool {
  source.inverse and not target.attributes.inverse
}

// In a swap, a default has no code on the other side, so it goes by its look.
pub fn colors_to_fit(target: Target, source: Style) -> Pair {
  as_written = Pair { text: source.text, background: source.background }
  if not swaps_colors(target, source) { return as_written }
  text = spelled_out(source.background, target.palette.default_background)
  background = spelled_out(source.text, target.palette.default_text)

  // A default may look just like the other color, and that mustn't pass for hiding on purpose.
  if text == background { as_written } else { Pair { text, background } }
}

fn spelled_out(color: Color, default: Rgb) -> Color {
  if color == :default { :exact(default) } else { color }
}

// The attributes other than bold, which don't depend on the colors that text gets.
fn decorations_for(target: Target, source: Style) -> Style {
  has = target.attributes
  underline = underline_for(has, source)
  shows_underline_color = has.underline_color and underline != :off
  Style {
    underline_color: if shows_underline_color {
      readable.fit_alone(target.palette, source.underline_color)
    } else {
      :default
    },
    underline,
    dim: source.dim and has.dim,
    italic: source.italic and has.italic,
    blink: source.blink and has.blink,
    inverse: source.inverse and has.inverse,
    conceal: source.conceal and has.conceal,
    strikethrough: source.strikethrough and has.strikethrough,
    overline: source.overline and has.overline,
  }
}

// An underline stands in for italics, as it does in manual pages.
fn underline_for(has: Attributes, source: Style) -> Underline {
  if not has.underline { return :off }
  if source.underline == :off {
    return if source.italic and not has.italic { :single } else { :off }
  }

  if has.underline_shapes { source.underline } else { :single }
}
