fn Palette.closest(self, hex: Int) -> Color? { @nearest(Rgb(hex), _ => true) }

test "the numbered colors are xterm's" {
  expect [16, 67, 208, 231, 232, 255].map(number => xterm[number])
    == [0x000000, 0x5f87af, 0xff8700, 0xffffff, 0x080808, 0xeeeeee].map(hex => Rgb(hex))
}

test "a color that the palette has is its own nearest" {
  (small, large) = (Palette.ansi16(), Palette.ansi256())
  for number in 0..256 {
    palette = if number < 16 { small } else { large }
    expect palette.nearest(xterm[number], _ => true) == :numbered(u8(number))
  }
}

test "pale and dark colors keep their hue, and tinted grays stay gray" {
  palette = Palette.ansi16()
  expect palette.closest(0xe06c75) is some(:numbered(1 | 9))
  expect palette.closest(0x98c379) is some(:numbered(2 | 10))
  expect palette.closest(0xe5c07b) is some(:numbered(3 | 11))
  expect palette.closest(0x002800) == :numbered(2)
  expect palette.closest(0x5c6370) == :numbered(8)
  expect palette.closest(0x282c34) == :numbered(0)
}

test "a palette without colors has no nearest" {
  expect Palette.no_color().closest(0xff0000) is none
}

test "a palette that can't work is refused" {
  expect Palette(xterm + [Rgb(1)], Rgb(0xffffff), Rgb(0)) fails :too_many_colors
  expect Palette(xterm, Rgb(0), Rgb(0)) fails :same_defaults
}
