// Checks emphasis on generated streams, against its slow model.

import restyle { Gap }
import ../support/emphasis_model { Choice, Model, brightness, is_faded, outcomes }
import ../support/generators { any_highlighted_stream }
import ../support/terminals { Terminal }

test "each stretch gets the first choice that will do" (size: u8, terminal: Terminal, own: Gap) {
  gap = each(32, own)
  var model = Model(terminal, gap)
  for outcome in outcomes(any_highlighted_stream(size), terminal, gap) {
    (usual, shown) = (outcome.usual, outcome.shown)
    choice = model.next(outcome) else Choice { color: usual.get("background") }
    expect shown.get("background") == choice.color
    if outcome.written.is_erase() { continue }

    for (mark, other) in [("inverse", "underline"), ("underline", "inverse")] {
      is_second = choice.mark == other and usual.has(other) and terminal.has(mark, "on")
      expect shown.has(mark) == (usual.has(mark) or choice.mark == mark or is_second)
    }
  }
}

test "faded text gets the gray that's nearest to halfway" (size: u8, terminal: Terminal) {
  model = Model(terminal, 32)
  for outcome in outcomes(any_highlighted_stream(size), terminal, 32) {
    if not outcome.written.is_letter() or not is_faded(outcome, terminal) { continue }
    behind = terminal.drawn(outcome.shown.get("background"), model.background)
    ends = brightness(model.text) + brightness(behind)
    grays = model.grays(outcome.shown)
    best = grays.min_by(gray => (2 * brightness(terminal.drawn(gray, model.text)) - ends).abs())
    if best is some(gray) {
      expect outcome.shown.get("text") == gray
    } else if outcome.shown.get("background") == outcome.usual.get("background") {
      expect outcome.shown.get("text") == outcome.usual.get("text")
    }
  }
}

test "emphasis hides no text, and changes nothing but what stands in for a loss" (
  size: u8,
  terminal: Terminal,
  gap: Gap,
) {
  model = Model(terminal, gap)
  for outcome in outcomes(any_highlighted_stream(size), terminal, gap)
      .filter(outcome => outcome.written.is_letter()) {
    (usual, shown) = (outcome.usual, outcome.shown)
    if not model.hides(usual) { expect not model.hides(shown) }

    var free: List<Text> = if is_faded(outcome, terminal) { ["text"] } else { [] }
    var may_change_form = false
    if not terminal.keeps_color(outcome.colors(terminal).1) {
      // On the usual substitute, text gets its usual color too.
      if not shown.has("background") or shown.get("background") != usual.get("background") {
        free += ["text", "background"]
        may_change_form = shown.get("text") != usual.get("text")
        if terminal.base_for_bold(outcome.colors(terminal).0) is not none { free.push("bold") }
      }

      for mark in ["inverse", "underline"] {
        if not usual.has(mark) { free.push(mark) }
      }
    }

    expect may_change_form or shown.has_long_form == usual.has_long_form
    expect shown.is_lost_in_bold() == usual.is_lost_in_bold()
    for name in usual.settings.keys() + shown.settings.keys() {
      expect free.has(name) or shown.get(name) == usual.get(name)
    }
  }
}
