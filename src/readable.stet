// Finds the colors in a palette that text can be read in.

import ./palette { Palette }
import ./rgb { Rgb, contrast }
import ./style { Color }

// WCAG's lowest ratio, 3 to 1. Its usual 4.5 would rule out xterm's own red on black.
pub const enough_contrast = 300

// Bright text's base color needs only 2 to 1, since another hue would change what the text means.
const enough_for_base = 200

pub data Pair { text: Color, background: Color }

// A pair as it looks on the screen.
pub data Look { text: Rgb, background: Rgb }

pub const defaults = Pair { text: :default, background: :default }

// Returns the color most like the source's text that can be read on the new background.
pub fn text_on(palette: Palette, source: Pair, background: Color) -> Color? {
  require palette.has(background)

  goal = intended(palette, source)
  needed = needed_contrast(palette, goal, enough_contrast)
  if palette.keeps(source.text) and is_readable(palette, Pair { ..source, background }, needed) {
    return source.text
  }

  palette.nearest(goal.text, text => is_readable(palette, Pair { text, background }, needed))
}

// Returns the base color of the source's text, if that's bright and can be read so on the new
// background.
pub fn base_on(palette: Palette, source: Pair, background: Color) -> Color? {
  require palette.has(background) and palette.has_only_8()

  if not source.text.is_bright() { return none }
  text = source.text.base()
  needed = needed_contrast(palette, intended(palette, source), enough_for_base)
  if is_readable(palette, Pair { text, background }, needed) { text } else { none }
}

// A substitute needn't have more contrast than the input's pair, or the terminal's default pair.
fn needed_contrast(palette: Palette, source: Look, enough: Int) -> Int {
  min(enough, min(source.contrast(), drawn(palette, defaults).contrast()))
}

// Returns a color that any text could be read in, on this background.
pub fn any_text_on(palette: Palette, background: Color) -> Color? {
  require palette.has(background)

  needed = min(enough_contrast, drawn(palette, defaults).contrast())
  palette.first_text(text => is_readable(palette, Pair { text, background }, needed))
}

// Picks a color for a background or an underline, which needn't stand out from anything.
pub fn fit_alone(palette: Palette, color: Color) -> Color {
  claim palette.has(result)
  claim if palette.keeps(color) {
    result == color
  } else {
    (result == :default) == palette.has_no_color()
  }

  if palette.keeps(color) { return color }
  palette.nearest(palette.intended(color, palette.default_background), _ => true) else :default
}

// Replaces the text color of a pair that would vanish in bold, for a palette without long forms.
pub fn recolor_for_bold(palette: Palette, pair: Pair) -> Pair {
  require palette.has(pair.text) and palette.has(pair.background) and vanishes_in_bold(pair)

  goal = drawn(palette, pair).text
  if palette.has(:exact(goal)) { return Pair { ..pair, text: :exact(goal) } }

  // Twins often have little contrast, so matching theirs is a last resort.
  clear = palette.nearest(goal, text => is_clear_in_bold(palette, Pair { ..pair, text }))
  text = clear else text_on(palette, pair, pair.background) else return defaults
  Pair { ..pair, text }
}

fn is_readable(palette: Palette, pair: Pair, needed: Int) -> Bool {
  look = drawn(palette, pair)
  look.text != look.background and look.contrast() >= needed and not vanishes_in_bold(pair)
}

// Whether a pair has enough contrast both if the terminal brightens its text and if it doesn't.
fn is_clear_in_bold(palette: Palette, pair: Pair) -> Bool {
  brightened = match pair.text {
    :numbered(number) if number < 8 and palette.has(:numbered(number + 8)) => :numbered(number + 8)
    else => pair.text
  }

  is_readable(palette, pair, enough_contrast)
    and is_readable(palette, Pair { ..pair, text: brightened }, enough_contrast)
}

// Many terminals draw bold text in colors 0 to 7 as 8 to 15.
pub fn vanishes_in_bold(pair: Pair) -> Bool {
  pair.text is :numbered(number) and number < 8 and pair.background == :numbered(number + 8)
}

pub fn Look.contrast(self) -> Int { contrast(@text, @background) }

pub fn intended(palette: Palette, pair: Pair) -> Look {
  Look {
    text: palette.intended(pair.text, palette.default_text),
    background: palette.intended(pair.background, palette.default_background),
  }
}

pub fn drawn(palette: Palette, pair: Pair) -> Look {
  Look {
    text: palette.drawn(pair.text, palette.default_text),
    background: palette.drawn(pair.background, palette.default_background),
  }
}
