test "bold text that's recolored on its twin can be read, brightened or not" {
  (palette, dark) = (Palette.ansi16(each(:dark, :light)), u8(each(0..8)))
  twins = Pair { text: :numbered(dark), background: :numbered(dark + 8) }
  recolored = recolor_for_bold(palette, twins)
  expect recolored.background == :numbered(dark + 8)

  :numbered(number) = recolored.text else panic("the text has no number")
  for text in [number, number | 8] {
    expect drawn(palette, Pair { ..recolored, text: :numbered(text) }).contrast() >= 300
  }
}

test "a twin is kept behind bold text that can only match the contrast that it had" {
  numbered = [Rgb(0x707070), Rgb(0x606060)] + List.filled(7, Rgb(0x808080))
  palette = Palette(numbered, Rgb(0xffffff), Rgb(0))
  expect recolor_for_bold(palette, Pair { text: :numbered(0), background: :numbered(8) })
    == Pair { text: :numbered(1), background: :numbered(8) }
}
