// Follows the style that the input asks for, and catches the terminal up only when it would show.

import ./sgr_reader
import ./sgr_writer
import ./style { Style, plain }
import ./target { Target }

pub type Pen {
  pub readonly target: Target,
  source: Style = plain,      // what the input has set
  wanted: Style = plain,      // what stands in for that on the target
  shown: Style = plain,       // what the terminal was last told
  is_caught_up: Bool = true,  // saves comparing the last two for each character
}
  claim @wanted == @target.adapt(@source)
  claim @target.supports(@shown) and @target.supports(@wanted)
  claim @is_caught_up == (@shown == @wanted)

pub fn Pen.new(take target: Target) -> Pen { Pen { target } }

// Takes in a style code from the input.
pub fn Pen.apply(edit self, parameters: [u8]) {
  @source = sgr_reader.apply(@source, parameters)
  @wanted = @target.adapt(@source)
  @is_caught_up = @shown == @wanted
}

// Writes the code that a visible character needs, if any.
pub inline fn Pen.prepare_for(edit self, byte: u8, edit out: List<u8>) {
  claim @wanted == old @wanted and looks_same(byte, @shown, @wanted)
  claim if looks_same(byte, old @shown, @wanted) { out == old out }

  if not @is_caught_up and not looks_same(byte, @shown, @wanted) { @show(@wanted, edit out) }
}

// A terminal fills the line that scrolls in with its current background, so one that the input
// has ended can't be left on until the next character.
pub fn Pen.prepare_for_line_end(edit self, edit out: List<u8>) {
  if @shown.background != :default and @shown.background != @wanted.background { @lift(edit out) }
}

// Leaves the terminal plain. The style comes back with the next character that needs it.
pub fn Pen.lift(edit self, edit out: List<u8>) { @show(plain, edit out) }

pub spec fn Pen.is_lifted(self) -> Bool { @shown == plain }

fn Pen.show(edit self, next: Style, edit out: List<u8>) {
  proved require @target.supports(next)

  sgr_writer.write(edit out, @shown, next)
  @shown = next
  @is_caught_up = @shown == @wanted
}

fn looks_same(byte: u8, a: Style, b: Style) -> Bool {
  a == b
    or (byte == ' '
      and a.background == b.background
      and not marks_spaces(a)
      and not marks_spaces(b))
}

// Whether a space in this style shows more than its background.
fn marks_spaces(look: Style) -> Bool {
  look.inverse or look.underline != :off or look.strikethrough or look.overline
}
