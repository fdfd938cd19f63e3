// The rules for a picked style, as claims state them. Throughout, `source` is the input's style,
// and `picked` is the one that stands in for it.

import ./palette { Palette }
import ./readable { Look, Pair, drawn, intended }
import ./rgb { contrast }
import ./style { Color, Style }
import ./target { Target }

// Text never gets its background's color, going by either their codes or their looks, and it keeps
// the floor on contrast.
pub spec fn keeps_readable(target: Target, source: Style, picked: Pair) -> Bool {
  meant = intended(target.palette, colors_of(source))
  (source.text == source.background or picked.text != picked.background or picked.text == :default)
    and (meant.text == meant.background or shows_text(target.palette, picked))
    and meets_floor(target, source, picked)
}

// The floor on contrast is 3 to 1, or 2 to 1 for bright text in its own base color. It's lower only
// where the input's pair or the terminal's default pair has less.
pub spec fn meets_floor(target: Target, source: Style, picked: Pair) -> Bool {
  palette = target.palette
  enough = if is_own_base(target, source, picked.text) { 200 } else { 300 }
  source_contrast = intended(palette, colors_of(source)).contrast()
  default_contrast = contrast(palette.default_text, palette.default_background)
  drawn(palette, picked).contrast() >= min(enough, min(source_contrast, default_contrast))
}

pub spec fn shows_text(palette: Palette, picked: Pair) -> Bool {
  drawn(palette, picked).text != drawn(palette, picked).background
}

// Given the colors to do it with, a swap looks just as inverse would.
pub spec fn swaps_like_inverse(target: Target, source: Style, picked: Pair) -> Bool {
  palette = target.palette
  meant = intended(palette, colors_of(source))
  has_colors = palette.has(:exact(meant.text))
    and palette.keeps(source.text)
    and palette.keeps(source.background)
  not (is_swapped(target, source) and has_colors)
    or drawn(palette, picked) == Look { text: meant.background, background: meant.text }
}

// Bright text on eight colors is in its base color on this background, if it can be read there.
pub spec fn has_base_color(target: Target, source: Style, picked: Pair, background: Color) -> Bool {
  text = base_for_bold(target, source) else return true
  in_base = Pair { text, background }
  can_be_read = shows_text(target.palette, in_base) and meets_floor(target, source, in_base)
  not (is_own_base(target, source, text) and can_be_read) or picked == in_base
}

// Text is bold where the input made it so, or where it's bright and gets its own base color.
pub spec fn has_right_weight(target: Target, source: Style, picked: Style) -> Bool {
  picked.bold
    == ((source.bold and target.attributes.bold) or is_own_base(target, source, picked.text))
}

// On a terminal that knows it, bold text keeps the long form that it was given along with its
// color. The only other text that gets that form is on its bright twin after a swap for inverse.
pub spec fn has_right_form(target: Target, source: Style, picked: Style) -> Bool {
  needs_it = if picked.text == source.text {
    source.has_long_text
  } else {
    is_swapped(target, source) and is_bold_on_twin(picked)
  }

  picked.has_long_text == (target.palette.has_all_256() and picked.bold and needs_it)
}

// Bold text gets a short form on its bright twin only if the input wrote it so.
pub spec fn avoids_short_form_on_twin(source: Style, picked: Style) -> Bool {
  is_as_written = colors_of(picked) == colors_of(source) and not source.has_long_text
  not is_bold_on_twin(picked) or picked.has_long_text or is_as_written
}

// Whether the terminal has this style's colors, but not the long form that its bold text needs.
pub spec fn lacks_long_form(target: Target, source: Style) -> Bool {
  is_bold_on_twin(source)
    and source.has_long_text
    and target.attributes.bold
    and target.palette.has(source.background)
    and not target.palette.has_all_256()
}

// An underline is never lost, and only italics that the terminal lacks can add one. Its shape is
// kept where it can be, and is never made up.
pub spec fn has_right_underline(target: Target, source: Style, picked: Style) -> Bool {
  has = target.attributes
  needs_one = source.underline != :off or (source.italic and not has.italic)
  has_right_shape = if has.underline and has.underline_shapes and source.underline != :off {
    picked.underline == source.underline
  } else {
    picked.underline is :off | :single
  }

  has_right_shape and (not has.underline or (picked.underline != :off) == needs_one)
}

// An underline's color is kept where it can be, and is never made up.
pub spec fn has_right_underline_color(target: Target, source: Style, picked: Style) -> Bool {
  if source.underline_color == :default or picked.underline == :off {
    return picked.underline_color == :default
  }

  has_color = target.attributes.underline_color and target.palette.keeps(source.underline_color)
  not has_color or picked.underline_color == source.underline_color
}

// Each other on-or-off attribute that the terminal has is just as the input set it.
pub spec fn keeps_switches(target: Target, source: Style, picked: Style) -> Bool {
  has = target.attributes
  (not has.dim or picked.dim == source.dim)
    and (not has.italic or picked.italic == source.italic)
    and (not has.blink or picked.blink == source.blink)
    and (not has.inverse or picked.inverse == source.inverse)
    and (not has.conceal or picked.conceal == source.conceal)
    and (not has.strikethrough or picked.strikethrough == source.strikethrough)
    and (not has.overline or picked.overline == source.overline)
}

pub spec fn colors_of(style: Style) -> Pair {
  Pair { text: style.text, background: style.background }
}

pub spec fn is_swapped(target: Target, source: Style) -> Bool {
  source.inverse and not target.attributes.inverse
}

pub spec fn is_bold_on_twin(style: Style) -> Bool {
  style.bold
    and style.text is :numbered(text)
    and style.background is :numbered(background)
    and text < 8
    and background == text + 8
}

// The base color of this style's text, if that's bright and the terminal has bold and eight colors.
pub spec fn base_for_bold(target: Target, source: Style) -> Color? {
  palette = target.palette
  text = if is_swapped(target, source) { source.background } else { source.text }
  has_eight = palette.has(:numbered(7))
    and not palette.has(:numbered(8))
    and not palette.has(:exact(palette.default_text))
  if target.attributes.bold and has_eight and text is :numbered(number) and 8 <= number <= 15 {
    :numbered(number - 8)
  } else {
    none
  }
}

// Whether this is such text's own base color, where the text wasn't hidden on purpose.
pub spec fn is_own_base(target: Target, source: Style, text: Color) -> Bool {
  base_for_bold(target, source) == text and source.text != source.background
}
