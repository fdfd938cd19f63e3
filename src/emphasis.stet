// The style that stands in for the input's where emphasis is kept.

import ./readable
import ./style { Style }
import ./target { Target }

pub fn adapt(target: Target, source: Style) -> Style {
  look = target.adapt(source)
  if is_faded(target, source) { with_gray(target, look) } else { look }
}

// Whether text in the default color is dim or struck, and the target can't show that.
fn is_faded(target: Target, source: Style) -> Bool {
  has = target.attributes
  ((source.dim and not has.dim) or (source.strikethrough and not has.strikethrough))
    and target.colors_to_fit(source).text == :default
}

fn with_gray(target: Target, look: Style) -> Style {
  require target.palette.has(look.background)

  text = readable.gray_on(target.palette, look.background, look.bold) else return look
  Style { ..look, text, has_long_text: false }
}
