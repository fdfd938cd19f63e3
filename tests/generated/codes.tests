// Checks on generated streams that a terminal gets just the codes that it needs and can read.

import restyle { Gap, Options, rewrite }
import ../support/doubt { Doubt }
import ../support/generators { any_rectangle_code, any_rich_style, any_stream }
import ../support/helpers { each_emphasis, full }
import ../support/screen {
  Screen, is_style_code, line_ends, rectangle_settings, state_codes, tokens,
}
import ../support/terminals { Terminal }

test "a rectangle's code is passed on just if the terminal has all that it could turn on" (
  size: u8,
  terminal: Terminal,
  standalone_lines: Bool,
  gap: Gap,
) {
  stream = any_stream(size) + List.filled_by(8, _ => any_rectangle_code()).join("")
  output = rewrite(stream, terminal.target(), each_emphasis(gap, standalone_lines))
  expected = tokens(stream).filter(token => {
    settings = rectangle_settings(token) else return false
    terminal.has_other_codes and settings.all(((name, value)) => {
      is_color = name is "text" | "background" | "underline_color"
      terminal.has(name, value) and (not is_color or terminal.keeps_color(value))
    })
  })

  expect tokens(output).filter(token => rectangle_settings(token) is not none) == expected
}

test "no style code has more than 63 bytes of parameters" (
  size: u8,
  terminal: Terminal,
  options: Options,
) {
  stream = "{any_stream(size)}{any_rich_style()}a"
  for token in tokens(rewrite(stream, each(full(), terminal.target()), options)) {
    if is_style_code(token) { expect parameters_of(token).size <= 63 }
  }
}

fn parameters_of(style_code: Str) -> Str { style_code[2..style_code.size - 1] }

// Style codes in a row count as one, but only if they wouldn't have fit in one.
fn with_long_codes_joined(output: [Text]) -> List<Text> {
  var joined = List<Text>()
  for token in output {
    if joined.last() is some(last) and is_style_code(last) and is_style_code(token) {
      parameters = "{parameters_of(last)};{parameters_of(token)}"
      expect parameters.size > 63
      joined[joined.size - 1] = "\x1b[{parameters}m"
    } else {
      joined.push(token)
    }
  }

  joined
}

test "each style code is needed by what comes straight after it" (
  size: u8,
  terminal: Terminal,
  gap: Gap,
) {
  standalone_lines = each(false, true)
  options = each_emphasis(gap, standalone_lines)
  target = each(full(), terminal.target())
  output = with_long_codes_joined(tokens(rewrite(any_stream(size), target, options)))
  var screen = Screen {}, doubt = Doubt {}
  for index, code in output {
    screen.cells.clear()
    var without = copy screen
    is_in_doubt = doubt.is_open
    doubt.follow(code, screen)
    screen.obey(code)
    if not is_style_code(code) { continue }

    // A code that settles a doubt has to be one that would be needed after any other style.
    if is_in_doubt and code.starts_with("\x1b[0") {
      without.style.settings["background"] = "unknown"
    }

    next = output.get(index + 1) else ""
    if next == "" or line_ends.has(next) or (standalone_lines and state_codes.has(next)) {
      expect code == "\x1b[0m" and not without.style.is_plain()
      expect next == "" or standalone_lines or without.style.has("background")
    } else {
      var styled = copy screen
      styled.obey(next)
      without.obey(next)
      expect styled.seen(is_paged: standalone_lines) != without.seen(is_paged: standalone_lines)
    }
  }
}
