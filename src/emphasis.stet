// The style that stands in for the input's where emphasis is kept.

import ./readable
import ./style { Color, Style }
import ./target { Target }

// What stands in for a background.
pub type Choice =
  | as_usual  // what it would get without emphasis
  | color(Color)

pub fn adapt(target: Target, source: Style, choice: Choice) -> Style {
  look = match choice {
    :as_usual => target.adapt(source)
    :color(background) => on_background(target, source, background)
  }

  if is_faded(target, source) { with_gray(target, look) } else { look }
}

// The color that an erase with this background gets.
pub fn for_erase(target: Target, background: Color, choice: Choice) -> Color {
  match choice {
    :as_usual => readable.fit_alone(target.palette, background)
    :color(color) => color
  }
}

fn on_background(target: Target, source: Style, background: Color) -> Style {
  fitted = readable.fit_on(target.palette, target.colors_to_fit(source), background)
  target.with_colors(source, fitted)
}

// Whether text in the default color is dim or struck, and the target can't show that.
fn is_faded(target: Target, source: Style) -> Bool {
  has = target.attributes
  ((source.dim and not has.dim) or (source.strikethrough and not has.strikethrough))
    and target.colors_to_fit(source).text == :default
}

fn with_gray(target: Target, look: Style) -> Style {
  require target.palette.has(look.background)

  text = readable.gray_on(target.palette, look.background, look.bold) else return look
  Style { ..look, text, has_long_text: false }
}
