// The gray that stands in for dim or struck text, where emphasis is kept.

import ./palette { Palette }
import ./readable { Pair, drawn, enough_contrast, vanishes_in_bold }
import ./style { Color }

// Picks the gray that's nearest to halfway between the default text color and this background.
pub fn gray_on(palette: Palette, background: Color, is_bold: Bool) -> Color? {
  require palette.has(background)

  claim if result is some(text) {
    text != :default
      and palette.has(text)
      and palette.drawn(text, palette.default_text).is_gray()
      and may_be_faded(palette, Pair { text, background }, is_bold)
  }

  // No gray that would do is nearer to halfway.
  claim every text in palette.grays() {
    if may_be_faded(palette, Pair { text, background }, is_bold) {
      result is some(best)
        and off_halfway(palette, Pair { text: best, background })
          <= off_halfway(palette, Pair { text, background })
    }
  }

  grays = palette.grays().filter(text => may_be_faded(palette, Pair { text, background }, is_bold))
  grays.min_by(text => off_halfway(palette, Pair { text, background }))
}

// Whether text lies strictly between the default and its background in brightness, and can be read.
fn may_be_faded(palette: Palette, pair: Pair, is_bold: Bool) -> Bool {
  look = drawn(palette, pair)
  (usual, background) = (palette.default_text.brightness(), look.background.brightness())
  min(usual, background) < look.text.brightness() < max(usual, background)
    and look.contrast() >= enough_contrast
    and not (is_bold and vanishes_in_bold(pair))
}

// This is twice the distance in brightness, which keeps it whole.
fn off_halfway(palette: Palette, pair: Pair) -> Int {
  look = drawn(palette, pair)
  (
    2 * look.text.brightness() - palette.default_text.brightness() - look.background.brightness()
  ).abs()
}
