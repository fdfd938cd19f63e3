// Checks bright text on generated streams, against its slow model.

import restyle { Attributes, Gap }
import ../support/bright_model { with_bold }
import ../support/emphasis_model { Model, outcomes }
import ../support/generators { any_highlighted_stream }
import ../support/terminals { OwnPalette, Terminal }

// Few generated terminals have eight colors and bold, so these are made to.
fn with_eight_colors(terminal: Terminal) -> Terminal {
  Terminal {
    ..terminal,
    attributes: Attributes { ..terminal.attributes, bold: true },
    colors: match terminal.colors {
      :ready_made(_, theme) => :ready_made(:ansi8, theme)
      :own(own) => :own(OwnPalette { ..own, size: :eight, has_true_color: false })
    },
  }
}

test "bright text gets its base color and bold together, if that can be read, and no other does" (
  size: u8,
  any_terminal: Terminal,
  gap: Gap,
) {
  terminal = with_eight_colors(any_terminal)
  without_bold = Terminal {
    ..terminal,
    attributes: Attributes { ..terminal.attributes, bold: false },
  }

  stream = any_highlighted_stream(size)
  plainer = outcomes(stream, without_bold, gap)
  var model = Model(terminal, gap), plainer_model = Model(without_bold, gap)
  for at, outcome in outcomes(stream, terminal, gap) {
    (choice, plainer_choice) = (model.next(outcome), plainer_model.next(plainer[at]))
    if not outcome.written.is_letter() { continue }
    expect outcome.usual == with_bold(model, outcome, plainer[at].usual, none)

    // A background that only a base color can be read on is given up without bold, and so the
    // stretches after it may get other choices there.
    var unbolded = copy if choice == plainer_choice { plainer[at].shown } else { outcome.shown }
    _ = unbolded.settings.swap_remove("bold")
    expect outcome.shown == with_bold(model, outcome, unbolded, choice)
  }
}
