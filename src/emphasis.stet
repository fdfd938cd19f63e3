// The style that stands in for the input's where emphasis is kept.

import ./readable
import ./style { Color, Style }
import ./target { Target }

// What stands in for a background.
pub type Choice =
  | as_usual  // what it would get without emphasis
  | color(Color)
  | mark(Mark)  // on the default background

pub type Mark = inverse | underline

pub fn Choice.as_mark(self) -> Mark? {
  if self is :mark(mark) { mark } else { none }
}

pub fn has_mark(target: Target, mark: Mark) -> Bool {
  match mark {
    :inverse => target.attributes.inverse
    :underline => target.attributes.underline
  }
}

pub fn adapt(target: Target, source: Style, choice: Choice) -> Style {
  look = match choice {
    :as_usual => target.adapt(source)
    :color(background) => on_background(target, source, background)
    :mark(mark) => with_mark(target, on_background(target, source, :default), mark)
  }

  if is_faded(target, source) { with_gray(target, look) } else { look }
}

// The color that an erase with this background gets.
pub fn for_erase(target: Target, background: Color, choice: Choice) -> Color {
  match choice {
    :as_usual => readable.fit_alone(target.palette, background)
    :color(color) => color
    :mark(_) => :default
  }
}

fn on_background(target: Target, source: Style, background: Color) -> Style {
  fitted = readable.fit_on(target.palette, target.colors_to_fit(source), background)
  target.with_colors(source, fitted)
}

// A character that shows the mark's attribute anyway gets the other mark's too.
fn with_mark(target: Target, look: Style, mark: Mark) -> Style {
  is_underlined = look.underline != :off
  gains_inverse = has_mark(target, :inverse) and (mark == :inverse or is_underlined)
  gains_underline = has_mark(target, :underline) and (mark == :underline or look.inverse)
  Style {
    ..look,
    inverse: look.inverse or gains_inverse,
    underline: if gains_underline and not is_underlined { :single } else { look.underline },
  }
}

// Whether text in the default color is dim or struck, and the target can't show that.
fn is_faded(target: Target, source: Style) -> Bool {
  has = target.attributes
  ((source.dim and not has.dim) or (source.strikethrough and not has.strikethrough))
    and target.colors_to_fit(source).text == :default
}

fn with_gray(target: Target, look: Style) -> Style {
  require target.palette.has(look.background)

  text = readable.gray_on(target.palette, look.background, look.bold) else return look
  Style { ..look, text, has_long_text: false }
}
