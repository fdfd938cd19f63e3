// A slow model of bright text on eight colors, written from the rules in README.md and NOTES.md.

import ./emphasis_model { Choice, Model, Outcome, contrast }
import ./screen { Style }

// Whether bright text can be read in its base color, on this background.
fn can_read(model: Model, base: Text, written: (Text?, Text?), background: Text?) -> Bool {
  original = contrast(
    model.terminal.meant(written.0, model.text),
    model.terminal.meant(written.1, model.background),
  )
  floor = min(200, min(original, contrast(model.text, model.background)))
  (drawn, behind) =
    (model.terminal.drawn(base, model.text), model.terminal.drawn(background, model.background))
  drawn != behind and contrast(drawn, behind) >= floor
}

// The color that a background gets, unless it's given up.
fn substitute(model: Model, background: Text?, choice: Choice?) -> Text? {
  if choice is some(chosen) { return chosen.color }
  if model.terminal.keeps_color(background) { return background }
  model.nearest(model.terminal.meant(background, model.background), model.terminal.substitutes())
}

// Returns what a letter should get, given what it gets on the same terminal without bold.
pub fn with_bold(model: Model, outcome: Outcome, unbolded: Style, choice: Choice?) -> Style {
  var expected = copy unbolded
  if outcome.written.style.has("bold") { expected.settings["bold"] = "on" }
  colors = outcome.colors(model.terminal)
  base = model.terminal.base_for_bold(colors.0) else return expected
  background = substitute(model, colors.1, choice)
  if colors.0 == colors.1 or not can_read(model, base, colors, background) { return expected }

  expected.settings["bold"] = "on"
  expected.settings["text"] = base
  if background is some(color) { expected.settings["background"] = color }
  expected
}
