// Codes that set or reverse the attributes of a rectangle that's already on the screen (DECCARA and
// DECRARA). The package doesn't know what's there, so it can't pick substitutes for them.

import ./sgr_reader
import ./style { Change }
import ./target { Target }

// The top, left, bottom and right come before the style's parameters.
const edge_count = 4

const reversed_by_zero: List<Change> = [:bold, :underline(:single), :blink(true), :inverse(true)]

// Whether all of a code's parameters are known, and the target has all that they could turn on.
pub fn suits(target: Target, parameters: [u8], reverses: Bool) -> Bool {
  var rest = parameters
  for _ in 0..edge_count {
    (edge, after) = rest.cut(';')
    if edge.has(':') { return false }
    rest = after else ""  // With no attributes, it reads as 0.
  }

  sgr_reader.makes_only(rest, change => if reverses and change == :reset {
    reversed_by_zero.all(reversed => target.can_make(reversed))
  } else {
    target.can_make(change)
  })
}
