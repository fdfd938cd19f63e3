fn Palette.closest(self, hex: Int) -> Color? { @nearest(Rgb(hex), _ => true) }

test "the numbered colors are xterm's" {
  expect [16, 67, 208, 231, 232, 255].map(number => xterm[number])
    == [0x000000, 0x5f87af, 0xff8700, 0xffffff, 0x080808, 0xeeeeee].map(hex => Rgb(hex))
}

test "the first 16 colors are those that xterm's manual names" {
  named: [(u8, u8, u8); 16] = [
    (0, 0, 0),        // black
    (205, 0, 0),      // red3
    (0, 205, 0),      // green3
    (205, 205, 0),    // yellow3
    (0, 0, 238),      // blue2
    (205, 0, 205),    // magenta3
    (0, 205, 205),    // cyan3
    (229, 229, 229),  // gray90
    (127, 127, 127),  // gray50
    (255, 0, 0),      // red
    (0, 255, 0),      // green
    (255, 255, 0),    // yellow
    (92, 92, 255),    // rgb:5c/5c/ff
    (255, 0, 255),    // magenta
    (0, 255, 255),    // cyan
    (255, 255, 255),  // white
  ]

  expect xterm[..16] == named.map(((red, green, blue)) => Rgb { red, green, blue })
}

test "the other 240 are xterm's cube, with blue changing fastest, and then its grays" {
  levels = List.filled_by(6, step => u8(if step == 0 { 0 } else { 55 + 40 * step }))
  var expected = List<Rgb>()
  for red in levels {
    for green in levels {
      for blue in levels { expected.push(Rgb { red, green, blue }) }
    }
  }

  for gray in 8..=238 by 10 {
    expected.push(Rgb { red: u8(gray), green: u8(gray), blue: u8(gray) })
  }

  expect xterm[16..] == expected
}

test "each ready-made palette has its share of xterm's colors, and its theme's defaults" {
  (theme, text, background) = each((Theme.dark, 7, 0), (Theme.light, 0, 15))
  palettes = [
    Palette.no_color(theme),
    Palette.ansi8(theme),
    Palette.ansi16(theme),
    Palette.ansi256(theme),
    Palette.true_color(theme),
  ]
  for index, palette in palettes {
    expect palette.numbered == xterm[..[0, 8, 16, 256, 256][index]]
    expect palette.has_true_color == (index == 4)
    expect palette.default_text == xterm[text] and palette.default_background == xterm[background]
  }
}

test "a number in the input means the palette's own color, or else xterm's" {
  (size, own_count) = each((0, 0), (8, 8), (16, 16), (17, 16), (255, 16), (256, 256))
  own = Rgb(0x123456)
  palette = Palette(List.filled(size, own), Rgb(0xffffff), Rgb(0))
  for number in 0..256 {
    expect palette.intended(:numbered(u8(number)), Rgb(1))
      == if number < own_count { own } else { xterm[number] }
  }
}

test "a color that the palette has is its own nearest" {
  (small, large) = (Palette.ansi16(), Palette.ansi256())
  for number in 0..256 {
    palette = if number < 16 { small } else { large }
    expect palette.nearest(xterm[number], _ => true) == :numbered(u8(number))
  }
}

test "pale and dark colors keep their hue, and tinted grays stay gray" {
  palette = Palette.ansi16()
  expect palette.closest(0xe06c75) is some(:numbered(1 | 9))
  expect palette.closest(0x98c379) is some(:numbered(2 | 10))
  expect palette.closest(0xe5c07b) is some(:numbered(3 | 11))
  expect palette.closest(0x002800) == :numbered(2)
  expect palette.closest(0x5c6370) == :numbered(8)
  expect palette.closest(0x282c34) == :numbered(0)
}

test "a palette without colors has no nearest" {
  expect Palette.no_color().closest(0xff0000) is none
}

test "a palette that can't work is refused" {
  expect Palette(xterm + [Rgb(1)], Rgb(0xffffff), Rgb(0)) fails :too_many_colors
  expect Palette(xterm, Rgb(0), Rgb(0)) fails :same_defaults
}
