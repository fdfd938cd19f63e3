// Adds what emphasis calls for to a picked style: a chosen background or a mark, and a gray for
// faded text. The *usual* style is the one that's picked without emphasis.

import ./faded
import ./picker { colors_to_fit, swaps_colors }
import ./readable
import ./style { Color, Style }
import ./style_rules as rules { colors_of, is_bold_on_twin, shows_text }
import ./target { Target }

// What stands in for a background.
pub type Choice =
  | as_usual  // what it would get without emphasis
  | color(Color)
  | mark(Mark)  // on the default background

pub type Mark = inverse | underline

pub fn Choice.as_mark(self) -> Mark? {
  if self is :mark(mark) { mark } else { none }
}

// The background that this puts in place of the usual substitute, if any.
fn Choice.background(self) -> Color? {
  match self {
    :as_usual => none
    :color(color) => color
    :mark(_) => :default
  }
}

pub fn has_mark(target: Target, mark: Mark) -> Bool {
  match mark {
    :inverse => target.attributes.inverse
    :underline => target.attributes.underline
  }
}

// Whether the target can show this choice, with text that can be read on it.
pub spec fn offers(target: Target, choice: Choice) -> Bool {
  match choice {
    :as_usual => true
    :color(color) => target.palette.has(color)
      and (color == :default) == target.palette.has_no_color()
      and readable.any_text_on(target.palette, color) is not none
    :mark(mark) => has_mark(target, mark)
  }
}

pub fn adapt(target: Target, source: Style, choice: Choice) -> Style {
  proved require offers(target, choice)
  proved require choice == :as_usual
    or not target.palette.keeps(colors_to_fit(target, source).background)

  claim target.supports(result)
  claim rules.has_right_weight(target, source, result)
  claim rules.has_right_form(target, source, result)
  claim rules.keeps_readable(target, source, colors_of(result))

  // Only the colors, the bold that goes with a base color, and the marks can differ from the usual.
  spec usual = picker.pick(target, source)
  claim without_colors(usual) == Style {
    ..without_colors(result),
    bold: usual.bold,
    inverse: usual.inverse,
    underline: usual.underline,
  }

  claim result.background == match choice {
    :as_usual => usual.background
    :color(color) => color
    :mark(_) => :default
  }

  spec behind = for_erase(target, colors_to_fit(target, source).background, choice)
  claim rules.has_base_color(target, source, colors_of(result), behind)

  // A line may end with it, since it's the one that an erase gets.
  claim result.background == :default
    or swaps_colors(target, source)
    or (source.background != :default
      and result.background == for_erase(target, source.background, choice))

  // A mark always shows, and brings the other only if it would have shown anyway.
  spec has = target.attributes
  spec is_underlined = usual.underline != :off
  claim result.inverse
    == (usual.inverse
      or choice == :mark(:inverse)
      or (choice == :mark(:underline) and is_underlined and has.inverse))

  spec needs_underline =
    choice == :mark(:underline) or (choice == :mark(:inverse) and usual.inverse and has.underline)
  claim result.underline
    == if needs_underline and not is_underlined { :single } else { usual.underline }

  // Faded text gets its gray if there is one, and other text on its usual background is as usual.
  spec fades = colors_to_fit(target, source).text == :default
    and ((source.dim and not has.dim) or (source.strikethrough and not has.strikethrough))
  claim if fades and faded.gray_on(target.palette, result.background, result.bold) is some(gray) {
    result.text == gray
  } else if choice == :as_usual {
    result == usual
  }

  // Given the colors to do it with, a swap for inverse is left as it is.
  claim if swaps_colors(target, source)
      and target.palette.has(:exact(target.palette.default_text))
      and target.palette.keeps(source.text)
      and target.palette.keeps(source.background) {
    result == usual
  }

  // Text shows wherever it does in the usual style.
  claim if is_bold_on_twin(result) { result == usual }
  claim if shows_text(target.palette, colors_of(usual)) {
    shows_text(target.palette, colors_of(result))
  }

  unmarked = picker.pick(target, source, choice.background())
  picked = if choice is :mark(mark) { with_mark(target, unmarked, mark) } else { unmarked }
  if faded.is_faded(target, source) { faded.with_gray(target, picked) } else { picked }
}

// The color that an erase with this background gets.
pub fn for_erase(target: Target, background: Color, choice: Choice) -> Color {
  claim if offers(target, choice) { target.palette.has(result) }

  picker.background_for(target.palette, background, choice.background())
}

// A character that shows the mark's attribute anyway gets the other mark's too.
fn with_mark(target: Target, picked: Style, mark: Mark) -> Style {
  is_underlined = picked.underline != :off
  gains_inverse = has_mark(target, :inverse) and (mark == :inverse or is_underlined)
  gains_underline = has_mark(target, :underline) and (mark == :underline or picked.inverse)
  Style {
    ..picked,
    inverse: picked.inverse or gains_inverse,
    underline: if gains_underline and not is_underlined { :single } else { picked.underline },
  }
}

spec fn without_colors(style: Style) -> Style {
  Style { ..style, text: :default, has_long_text: false, background: :default }
}
