test "contrast matches WCAG's published ratios" {
  expect contrast(Rgb(0x000000), Rgb(0xffffff)) == 2100
  expect contrast(Rgb(0xffffff), Rgb(0x767676)) == 454
  expect contrast(Rgb(0xff0000), Rgb(0xffffff)) == 399
  expect contrast(Rgb(0x0000ff), Rgb(0xffffff)) == 859
  expect contrast(Rgb(0x123456), Rgb(0x123456)) == 100
}
