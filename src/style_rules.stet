// The rules for the style that stands in for the input's, as claims state them.

import ./picker { colors_to_fit, swaps_colors }
import ./readable { Pair }
import ./style { Color, Style }
import ./target { Target }

pub spec fn colors_of(look: Style) -> Pair { Pair { text: look.text, background: look.background } }

pub spec fn is_bold_on_twin(look: Style) -> Bool {
  look.bold
    and look.text is :numbered(text)
    and look.background is :numbered(background)
    and text < 8
    and background == text + 8
}

// The base color of this style's text, if that's bright and the terminal has bold and eight colors.
pub spec fn base_for_bold(target: Target, source: Style) -> Color? {
  text = if source.inverse and not target.attributes.inverse {
    source.background
  } else {
    source.text
  }

  has_eight = target.palette.has(:numbered(7))
    and not target.palette.has(:numbered(8))
    and not target.palette.has(:exact(target.palette.default_text))
  if target.attributes.bold and has_eight and text is :numbered(number) and 8 <= number <= 15 {
    :numbered(number - 8)
  } else {
    none
  }
}

// Such text is in its base color on this background, if it can be read there.
pub spec fn has_base_color(target: Target, source: Style, look: Style, background: Color) -> Bool {
  text = base_for_bold(target, source) else return true
  in_base = Pair { text, background }
  not readable.may_replace(target.palette, colors_to_fit(target, source), in_base)
    or colors_of(look) == in_base
}

// Whether this is such text's own base color, where the text wasn't hidden on purpose.
spec fn is_own_base(target: Target, source: Style, text: Color) -> Bool {
  base_for_bold(target, source) == text and source.text != source.background
}

// The contrast that's enough for text in this color, in hundredths.
pub spec fn floor_for(target: Target, source: Style, text: Color) -> Int {
  if is_own_base(target, source, text) { 200 } else { 300 }
}

// Text is bold where the input made it so, or where it's bright and gets its own base color.
pub spec fn has_right_weight(target: Target, source: Style, look: Style) -> Bool {
  look.bold == ((source.bold and target.attributes.bold) or is_own_base(target, source, look.text))
}

// On a terminal that knows it, bold text keeps the long form that it was given along with its
// color. The only other text that gets that form is on its bright twin after a swap for inverse.
pub spec fn has_right_form(target: Target, source: Style, look: Style) -> Bool {
  needs_it = if look.text == source.text {
    source.has_long_text
  } else {
    swaps_colors(target, source) and is_bold_on_twin(look)
  }

  look.has_long_text == (target.palette.has_all_256() and look.bold and needs_it)
}

// Each other on-or-off attribute that the terminal has is just as the input set it.
pub spec fn keeps_switches(target: Target, source: Style, look: Style) -> Bool {
  has = target.attributes
  (not has.dim or look.dim == source.dim)
    and (not has.italic or look.italic == source.italic)
    and (not has.blink or look.blink == source.blink)
    and (not has.inverse or look.inverse == source.inverse)
    and (not has.conceal or look.conceal == source.conceal)
    and (not has.strikethrough or look.strikethrough == source.strikethrough)
    and (not has.overline or look.overline == source.overline)
}
