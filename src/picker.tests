import ./readable { Look }
import ./rgb { contrast }

fn exact(hex: Int) -> Color { :exact(Rgb(hex)) }
fn pair(text: Color, background: Color = :default) -> Pair { Pair { text, background } }

fn colors_on(palette: Palette, source: Pair) -> Pair {
  target = Target { palette, attributes: Attributes {} }
  fit(target, Style { text: source.text, background: source.background }, none).colors
}

test "two shades of one color don't merge" {
  fitted = colors_on(Palette.ansi16(), pair(exact(0xd00000), exact(0xc00000)))
  expect fitted == pair(:numbered(9), :numbered(1))
}

test "text doesn't vanish into the default background" {
  expect colors_on(Palette.ansi16(), pair(exact(0x202020))) == pair(:numbered(8))
  expect colors_on(Palette.ansi8(), pair(:numbered(8))) == pair(:numbered(7))
  expect colors_on(Palette.ansi16(:light), pair(exact(0xfafafa))) == pair(:numbered(7))
}

test "default text changes only if its new background would hide it" {
  expect colors_on(Palette.ansi16(), pair(:default, exact(0x000080)))
    == pair(:default, :numbered(4))
  expect colors_on(Palette.ansi8(), pair(:default, exact(0x909090)))
    == pair(:numbered(0), :numbered(7))
}

test "a substitute isn't one that bold would turn into the background" {
  fitted = colors_on(Palette.ansi16(), pair(exact(0xe00000), :numbered(9)))
  expect fitted.background == :numbered(9) and fitted.text is not :numbered(1 | 9)
}

test "text that's hidden on purpose stays hidden" {
  spoiler = pair(exact(0x0000e0), exact(0x0000e0))
  expect colors_on(Palette.ansi16(), spoiler) == pair(:numbered(4), :numbered(4))
}

test "a palette with no readable pair falls back to its defaults" {
  green = Rgb(0x00ff00)
  palette = Palette(List.filled(each(0, 1, 16), green), green, Rgb(0))
  expect colors_on(palette, pair(exact(0xff0000), exact(0x0000ff))) == defaults
}

test "past 15, a number is xterm's and not a smaller palette's own" {
  var numbered = List.filled(88, Rgb(0x808080))
  numbered[28] = Rgb(0x00ff00)
  expect colors_on(Palette(numbered, Rgb(0xffffff), Rgb(0)), pair(:numbered(46)))
    == pair(:numbered(28))
}

test "true color stands in for a number that the palette lacks" {
  palette = Palette([], Rgb(0xffffff), Rgb(0), has_true_color: true)
  expect colors_on(palette, pair(:numbered(208))) == pair(exact(0xff8700))
}

test "green that can't be read turns gray, and not red" {
  expect colors_on(Palette.ansi16(:light), pair(exact(0x008000))) == pair(:numbered(8))
}

// The claims would let `fit` answer with the defaults whenever a color needs a substitute.
test "a background is given up only if no color can be read on it" (
  numbered: List<Rgb>,
  theme: Look,
  source: Pair,
) {
  palette = Palette(numbered, theme.text, theme.background) catch _ { return }
  background = readable.fit_alone(palette, source.background)
  if source.background != :default and not numbered.is_empty() { expect background != :default }
  if colors_on(palette, source).background == background { return }

  behind = palette.drawn(background, theme.background)
  floor = min(300, min(readable.intended(palette, source).contrast(), theme.contrast()))
  for number, color in numbered {
    is_unreliable = numbered.size == 256 and number < 16
    is_lost_in_bold = number < 8 and background == :numbered(u8(number + 8))
    expect is_unreliable or is_lost_in_bold or color == behind or contrast(color, behind) < floor
  }
}
