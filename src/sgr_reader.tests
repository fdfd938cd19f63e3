import ./style { plain }

const bold = Style { bold: true }

test "parameters apply from left to right" {
  expect apply(plain, "01;31;104")
    == Style { ..bold, text: :numbered(1), background: :numbered(12) }
  expect apply(plain, "31;0;1") == bold
  expect apply(plain, "1;2;22") == plain
}

test "an empty parameter is a zero" {
  expect apply(bold, each("", ";", "3;", "00")) == plain
  expect apply(plain, "38;5;") == Style { text: :numbered(0), has_long_text: true }
}

test "a color is read in each of its spellings" {
  orange = each("38;2;255;128;0", "38:2:255:128:0", "38:2::255:128:0", "38:2:1:255:128::0:0")
  expect apply(plain, "{orange};1")
    == Style { ..bold, text: :exact(Rgb { red: 255, green: 128, blue: 0 }) }
  expect apply(plain, each("48;5;208", "48:5:208")) == Style { background: :numbered(208) }
}

test "an underline has a shape and a color" {
  expect apply(plain, "4:3;58:5:1") == Style { underline: :curly, underline_color: :numbered(1) }
  expect apply(plain, "4;3") == Style { underline: :single, italic: true }
  expect apply(plain, "21") == Style { underline: :double }
  expect apply(plain, "4;4:0") == plain
}

test "rapid blink is blink" { expect apply(plain, each("5", "6")) == Style { blink: true } }

test "a bad parameter does nothing, and the next still applies" {
  bad = each(
    "11",
    "256",
    "99999999999999999999999",
    "4:9",
    "3:1",
    "38;5;256",
    "38;2;300;4;7",
    "38:9:3",
  )
  expect apply(plain, "{bad};1") == bold
}

test "the arguments of a short or unknown color aren't read as attributes" {
  expect apply(bold, each("38", "38;5", "38;2;3;4", "38;3;4;5;7", "38:2", "38:2:3:4")) == bold
}
