// The gray that stands in for dim or struck text, where emphasis is kept.

import ./palette { Palette }
import ./picker { colors_to_fit }
import ./readable { Pair, drawn, enough_contrast, vanishes_in_bold }
import ./style { Color, Style }
import ./style_rules { colors_of, is_bold_on_twin, shows_text }
import ./target { Target }

// Whether text in the default color is dim or struck, and the target can't show that.
pub fn is_faded(target: Target, source: Style) -> Bool {
  has = target.attributes
  ((source.dim and not has.dim) or (source.strikethrough and not has.strikethrough))
    and colors_to_fit(target, source).text == :default
}

// Text stays as it is if no gray will do.
pub fn with_gray(target: Target, picked: Style) -> Style {
  proved require target.supports(picked)

  claim target.supports(result)
  claim if gray_on(target.palette, picked.background, picked.bold) is some(text) {
    result == Style { ..picked, text, has_long_text: false }
      and text != picked.background
      and not is_bold_on_twin(result)
      and shows_text(target.palette, colors_of(result))
      and drawn(target.palette, colors_of(result)).contrast() >= 300
  } else {
    result == picked
  }

  text = gray_on(target.palette, picked.background, picked.bold) else return picked
  Style { ..picked, text, has_long_text: false }
}

// Picks the gray that's nearest to halfway between the default text color and this background.
pub fn gray_on(palette: Palette, background: Color, is_bold: Bool) -> Color? {
  require palette.has(background)

  claim if result is some(text) {
    text != :default
      and palette.has(text)
      and palette.drawn(text, palette.default_text).is_gray()
      and may_be_faded(palette, Pair { text, background }, is_bold)
  }

  // No gray that would do is nearer to halfway.
  claim every text in palette.grays() {
    if may_be_faded(palette, Pair { text, background }, is_bold) {
      result is some(best)
        and off_halfway(palette, Pair { text: best, background })
          <= off_halfway(palette, Pair { text, background })
    }
  }

  grays = palette.grays().filter(text => may_be_faded(palette, Pair { text, background }, is_bold))
  grays.min_by(text => off_halfway(palette, Pair { text, background }))
}

// Whether text lies strictly between the default and its background in brightness, and can be read.
fn may_be_faded(palette: Palette, pair: Pair, is_bold: Bool) -> Bool {
  look = drawn(palette, pair)
  (unfaded, behind) = (palette.default_text.brightness(), look.background.brightness())
  min(unfaded, behind) < look.text.brightness() < max(unfaded, behind)
    and look.contrast() >= enough_contrast
    and not (is_bold and vanishes_in_bold(pair))
}

// This is twice the distance in brightness, which keeps it whole.
fn off_halfway(palette: Palette, pair: Pair) -> Int {
  look = drawn(palette, pair)
  (
    2 * look.text.brightness() - palette.default_text.brightness() - look.background.brightness()
  ).abs()
}
