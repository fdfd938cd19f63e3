// Picks colors for text and its background together, so that the text stays readable.

import ./palette { Palette }
import ./rgb { Rgb, contrast }
import ./style { Color }

// WCAG's lowest ratio, 3 to 1. Its usual 4.5 would rule out xterm's own red on black.
pub const enough_contrast = 300

// Bright text's base color needs only 2 to 1, since another hue would change what the text means.
const enough_for_base = 200

pub data Pair { text: Color, background: Color }

// A pair as it looks on the screen.
pub data Look { text: Rgb, background: Rgb }

pub const defaults = Pair { text: :default, background: :default }

// `prefers_base` is for bright text, which then gets its base color wherever that can be read.
pub fn fit(palette: Palette, source: Pair, prefers_base: Bool = false) -> Pair {
  claim palette.has(result.text) and palette.has(result.background)
  claim if palette.keeps(source.text) and palette.keeps(source.background) { result == source }

  // A background is the one that an erase gets, unless it's given up.
  claim result.background == fit_alone(palette, source.background) or result == defaults

  claim if source.text == source.background {
    result.text == result.background and result.background == fit_alone(palette, source.background)
  }

  spec in_base = Pair {
    text: source.text.base(),
    background: fit_alone(palette, source.background),
  }

  claim if prefers_base
      and not palette.keeps(source.text)
      and may_replace(palette, source, in_base) {
    result == in_base
  }

  // No substitute is one that bold would hide.
  claim if vanishes_in_bold(result) { result == source }

  // Text never gets its background's color, going by either their codes or their looks.
  claim if source.text != source.background {
    result.text != result.background or result == defaults
  }

  claim if intended(palette, source).text != intended(palette, source).background {
    drawn(palette, result).text != drawn(palette, result).background
  }

  claim drawn(palette, result).contrast() >= floor_for(source, result, prefers_base)
    or drawn(palette, result).contrast() >= intended(palette, source).contrast()
    or drawn(palette, result).contrast() >= drawn(palette, defaults).contrast()

  if palette.keeps(source.text) and palette.keeps(source.background) { return source }

  // The background is picked by itself, so that it stays even behind text of many colors.
  background = fit_alone(palette, source.background)
  is_hidden_on_purpose = source.text == source.background
  if is_hidden_on_purpose { return Pair { text: background, background } }
  text = text_on(palette, source, background, prefers_base) else return defaults
  Pair { text, background }
}

// Like `fit`, on a background that's been chosen, and so can't be given up.
pub fn fit_on(palette: Palette, source: Pair, background: Color, prefers_base: Bool) -> Pair {
  proved require palette.has(background) and any_text_on(palette, background) is not none

  claim result.background == background
    and palette.has(result.text)
    and not vanishes_in_bold(result)

  spec in_base = Pair { text: source.text.base(), background }
  claim if prefers_base and may_replace(palette, source, in_base) { result == in_base }

  spec floor = min(intended(palette, source).contrast(), drawn(palette, defaults).contrast())
  claim if source.text == source.background {
    result.text == background
  } else {
    drawn(palette, result).text != drawn(palette, result).background
      and drawn(palette, result).contrast() >= min(floor_for(source, result, prefers_base), floor)
  }

  is_hidden_on_purpose = source.text == source.background
  if is_hidden_on_purpose { return Pair { text: background, background } }
  text = text_on(palette, source, background, prefers_base)
    else any_text_on(palette, background)
    else panic("a background is only chosen if some text can be read on it")
  Pair { text, background }
}

// Returns a color that any text could be read in, on this background.
pub fn any_text_on(palette: Palette, background: Color) -> Color? {
  require palette.has(background)

  needed = min(enough_contrast, drawn(palette, defaults).contrast())
  palette.first_text(text => is_readable(palette, Pair { text, background }, needed))
}

// Picks a color for a background or an underline, which needn't stand out from anything.
pub fn fit_alone(palette: Palette, color: Color) -> Color {
  claim palette.has(result)
  claim if palette.keeps(color) {
    result == color
  } else {
    (result == :default) == palette.has_no_color()
  }

  if palette.keeps(color) { return color }
  palette.nearest(palette.intended(color, palette.default_background), _ => true) else :default
}

// Replaces the text color of a pair that would vanish in bold, for a palette without long forms.
pub fn recolor_for_bold(palette: Palette, pair: Pair) -> Pair {
  require palette.has(pair.text) and palette.has(pair.background) and vanishes_in_bold(pair)

  goal = drawn(palette, pair).text
  if palette.has(:exact(goal)) { return Pair { ..pair, text: :exact(goal) } }

  // Twins often have little contrast, so matching theirs is a last resort.
  clear = palette.nearest(goal, text => is_clear_in_bold(palette, Pair { ..pair, text }))
  text =
    clear else text_on(palette, pair, pair.background, prefers_base: false) else return defaults
  Pair { ..pair, text }
}

// Returns the color most like the source's text that can be read on the new background.
fn text_on(palette: Palette, source: Pair, background: Color, prefers_base: Bool) -> Color? {
  require palette.has(background)

  goal = intended(palette, source)
  at_most = min(goal.contrast(), drawn(palette, defaults).contrast())
  (preferred, enough) = if prefers_base {
    (source.text.base(), enough_for_base)
  } else {
    (source.text, enough_contrast)
  }

  if palette.keeps(preferred)
      and is_readable(palette, Pair { text: preferred, background }, min(enough, at_most)) {
    return preferred
  }

  needed = min(enough_contrast, at_most)
  palette.nearest(goal.text, text => is_readable(palette, Pair { text, background }, needed))
}

fn is_readable(palette: Palette, pair: Pair, needed_contrast: Int) -> Bool {
  look = drawn(palette, pair)
  look.text != look.background and look.contrast() >= needed_contrast and not vanishes_in_bold(pair)
}

spec fn floor_for(source: Pair, fitted: Pair, prefers_base: Bool) -> Int {
  if prefers_base and fitted.text == source.text.base() { 200 } else { 300 }
}

// Whether a pair with bright text's base color can be read well enough to stand in for the source,
// whose text wasn't hidden on purpose.
pub spec fn may_replace(palette: Palette, source: Pair, pair: Pair) -> Bool {
  usual = contrast(palette.default_text, palette.default_background)
  source.text != source.background
    and palette.keeps(pair.text)
    and not vanishes_in_bold(pair)
    and drawn(palette, pair).text != drawn(palette, pair).background
    and drawn(palette, pair).contrast()
      >= min(200, min(intended(palette, source).contrast(), usual))
}

// Whether a pair has enough contrast both if the terminal brightens its text and if it doesn't.
fn is_clear_in_bold(palette: Palette, pair: Pair) -> Bool {
  brightened = match pair.text {
    :numbered(number) if number < 8 and palette.has(:numbered(number + 8)) => :numbered(number + 8)
    else => pair.text
  }

  is_readable(palette, pair, enough_contrast)
    and is_readable(palette, Pair { ..pair, text: brightened }, enough_contrast)
}

// Many terminals draw bold text in colors 0 to 7 as 8 to 15.
pub fn vanishes_in_bold(pair: Pair) -> Bool {
  pair.text is :numbered(number) and number < 8 and pair.background == :numbered(number + 8)
}

pub fn Look.contrast(self) -> Int { contrast(@text, @background) }

pub fn intended(palette: Palette, pair: Pair) -> Look {
  Look {
    text: palette.intended(pair.text, palette.default_text),
    background: palette.intended(pair.background, palette.default_background),
  }
}

pub fn drawn(palette: Palette, pair: Pair) -> Look {
  Look {
    text: palette.drawn(pair.text, palette.default_text),
    background: palette.drawn(pair.background, palette.default_background),
  }
}
