// Picks the style that stands in for the input's on a terminal.

import ./readable { Look, Pair }
import ./rgb { Rgb, contrast }
import ./style { Color, Style, Underline }
import ./style_rules {
  base_for_bold, colors_of, floor_for, has_base_color, has_right_form, has_right_weight,
  is_bold_on_twin, keeps_switches,
}
import ./target { Attributes, Target }

pub fn pick(target: Target, source: Style) -> Style {
  claim target.supports(result)
  claim keeps_switches(target, source, result) and has_right_weight(target, source, result)

  claim has_base_color(
    target,
    source,
    result,
    readable.fit_alone(target.palette, colors_to_fit(target, source).background),
  )

  // An underline is never lost, and only italics that the terminal lacks can add one.
  claim if target.attributes.underline {
    (result.underline != :off)
      == (source.underline != :off or (source.italic and not target.attributes.italic))
  }

  // Its shape and color are kept where they can be, and are never made up.
  claim if target.attributes.underline
      and target.attributes.underline_shapes
      and source.underline != :off {
    result.underline == source.underline
  } else {
    result.underline is :off | :single
  }

  claim if source.underline_color == :default or result.underline == :off {
    result.underline_color == :default
  } else if target.attributes.underline_color and target.palette.keeps(source.underline_color) {
    result.underline_color == source.underline_color
  }

  spec is_swapped = source.inverse and not target.attributes.inverse
  spec lacks_long_text = is_bold_on_twin(source)
    and source.has_long_text
    and target.attributes.bold
    and target.palette.has(source.background)
    and not target.palette.has_all_256()
  claim if not is_swapped and not lacks_long_text {
    colors_of(result)
      == readable.fit(target.palette, colors_of(source), base_for_bold(target, source) is not none)
  } else if not is_swapped {
    result.background == source.background
      or (result.text, result.background) == (:default, :default)
  }

  // Bold text gets a short form on its bright twin only if the input wrote it so.
  claim if is_bold_on_twin(result) and not result.has_long_text {
    colors_of(result) == colors_of(source) and not source.has_long_text
  }

  claim has_right_form(target, source, result)

  // Text never gets its background's color, going by either their codes or their looks.
  claim if source.text != source.background {
    result.text != result.background or result.text == :default
  }

  spec meant = readable.intended(target.palette, colors_of(source))
  claim if meant.text != meant.background {
    readable.drawn(target.palette, colors_of(result)).text
      != readable.drawn(target.palette, colors_of(result)).background
  }

  // The floor on contrast holds even where the colors are swapped.
  spec usual = contrast(target.palette.default_text, target.palette.default_background)
  claim readable.drawn(target.palette, colors_of(result)).contrast()
    >= min(floor_for(target, source, result.text), min(meant.contrast(), usual))

  // Given the colors to do it with, the swap looks just as inverse would.
  claim if source.inverse
      and not target.attributes.inverse
      and target.palette.has(:exact(meant.text))
      and target.palette.keeps(source.text)
      and target.palette.keeps(source.background) {
    readable.drawn(target.palette, colors_of(result))
      == Look { text: meant.background, background: meant.text }
  }

  has = target.attributes
  fitted = readable.fit(target.palette, colors_to_fit(target, source), prefers_base(target, source))
  needs_long_text = would_hide_bold(target, source, fitted)
  has_long_text = (needs_long_text and target.palette.has_all_256())
    or keeps_long_text(target, source, fitted.text)
  pair = if needs_long_text and not has_long_text {
    readable.recolor_for_bold(target.palette, fitted)
  } else {
    fitted
  }

  underline = underline_for(has, source)
  shows_underline_color = has.underline_color and underline != :off
  Style {
    text: pair.text,
    background: pair.background,
    underline_color: if shows_underline_color {
      readable.fit_alone(target.palette, source.underline_color)
    } else {
      :default
    },
    underline,
    bold: is_bold(target, source, pair.text),
    dim: source.dim and has.dim,
    italic: source.italic and has.italic,
    blink: source.blink and has.blink,
    inverse: source.inverse and has.inverse,
    conceal: source.conceal and has.conceal,
    strikethrough: source.strikethrough and has.strikethrough,
    overline: source.overline and has.overline,
    has_long_text,
  }
}

// On eight colors, bold in the base color stands in for bright text.
pub fn prefers_base(target: Target, source: Style) -> Bool {
  target.attributes.bold
    and target.palette.has_only_8()
    and colors_to_fit(target, source).text.is_bright()
}

// Whether the source's text is bold if it gets this color. In any but its base color, added bold
// would pass it off as another bright color, and on text that's hidden on purpose it may show it.
pub fn is_bold(target: Target, source: Style, text: Color) -> Bool {
  if source.bold { return target.attributes.bold }
  is_hidden_on_purpose = source.text == source.background
  prefers_base(target, source)
    and text == colors_to_fit(target, source).text.base()
    and not is_hidden_on_purpose
}

// Whether the source's text keeps its long form if it gets this color. Brightened, the short form
// could match any background.
pub fn keeps_long_text(target: Target, source: Style, text: Color) -> Bool {
  source.has_long_text
    and text == source.text
    and is_bold(target, source, text)
    and target.palette.has_all_256()
}

// Whether the short form of this pair's text could hide it, where the input didn't ask for that.
fn would_hide_bold(target: Target, source: Style, pair: Pair) -> Bool {
  is_as_asked = pair.text == source.text and not source.has_long_text
  source.bold and target.attributes.bold and readable.vanishes_in_bold(pair) and not is_as_asked
}

// Where the terminal can't invert, the colors are swapped for it.
pub fn swaps_colors(target: Target, source: Style) -> Bool {
  source.inverse and not target.attributes.inverse
}

// In a swap, a default has no code on the other side, so it goes by its look.
pub fn colors_to_fit(target: Target, source: Style) -> Pair {
  as_written = Pair { text: source.text, background: source.background }
  if not swaps_colors(target, source) { return as_written }
  text = spelled_out(source.background, target.palette.default_background)
  background = spelled_out(source.text, target.palette.default_text)

  // A default may look just like the other color, and that mustn't pass for hiding on purpose.
  if text == background { as_written } else { Pair { text, background } }
}

fn spelled_out(color: Color, default: Rgb) -> Color {
  if color == :default { :exact(default) } else { color }
}

// An underline stands in for italics, as it does in manual pages.
fn underline_for(has: Attributes, source: Style) -> Underline {
  if not has.underline { return :off }
  if source.underline == :off {
    return if source.italic and not has.italic { :single } else { :off }
  }

  if has.underline_shapes { source.underline } else { :single }
}
