// Follows the style that the input asks for, and catches the terminal up only when it would show.

import ./codes { Slot }
import ./grammar { gains }
import ./readable
import ./sgr_reader
import ./sgr_writer
import ./style { Style, plain }
import ./target { Target }

pub type Pen {
  pub readonly target: Target,
  source: Style = plain,      // what the input has set
  wanted: Style = plain,      // what stands in for that on the target
  shown: Style = plain,       // what the terminal was last told
  is_caught_up: Bool = true,  // saves comparing the last two for each character
  with_cursor: Saved? = none,
  with_screen: Saved? = none,
}
  claim @wanted == @target.adapt(@source)
  claim @target.supports(@shown) and @target.supports(@wanted)
  claim @is_caught_up == (@shown == @wanted)
  claim if @with_cursor is some(saved) { @target.supports(saved.shown) }
  claim if @with_screen is some(saved) { @target.supports(saved.shown) }

// What the input's terminal saved, and what the target did.
type Saved { source: Style = plain, shown: Style = plain }

pub fn Pen.new(take target: Target) -> Pen { Pen { target } }

// Takes in a style code from the input.
pub fn Pen.apply(edit self, parameters: [u8]) { @want(sgr_reader.apply(@source, parameters)) }

// Writes the code that a visible character needs, if any.
pub inline fn Pen.prepare_for(edit self, byte: u8, edit out: List<u8>) {
  claim @wanted == old @wanted and looks_same(byte, @shown, @wanted)
  claim if looks_same(byte, old @shown, @wanted) { out == old out }
  claim out == old out + sgr_writer.code_between(old @shown, @shown) and gains(old out, out, [])

  if not @is_caught_up and not looks_same(byte, @shown, @wanted) { @show(@wanted, edit out) }
}

// A terminal fills the line that scrolls in with its current background, so one that the input
// has ended, or that only stands in for inverse, can't be left on.
pub fn Pen.prepare_for_line_end(edit self, edit out: List<u8>) {
  claim @may_scroll()

  if @shown.background == :default { return }
  if @shown.background != @wanted.background or @target.swaps_colors(@source) { @lift(edit out) }
}

// Whether a line that scrolled in now would be blank, or else have the input's own background.
pub spec fn Pen.may_scroll(self) -> Bool {
  @shown.background == :default
    or (@source.background != :default
      and @shown.background == readable.fit_alone(@target.palette, @source.background))
}

// Erased cells are visible blanks, which take the background and nothing else.
pub fn Pen.prepare_for_erase(edit self, edit out: List<u8>) {
  background = readable.fit_alone(@target.palette, @source.background)
  @show(Style { ..@shown, background }, edit out)
}

pub fn Pen.save(edit self, slot: Slot) {
  saved = Saved { source: @source, shown: @shown }
  match slot {
    :cursor => @with_cursor = saved
    :screen => @with_screen = saved
  }
}

// If nothing was saved, restoring the cursor resets the style, and leaving the screen keeps it.
pub fn Pen.restore(edit self, slot: Slot) {
  match slot {
    :cursor => @return_to(@with_cursor else Saved {})
    :screen => if @with_screen is some(saved) { @return_to(saved) }
  }
}

pub fn Pen.reset(edit self) {
  @with_cursor = none
  @return_to(Saved {})
}

// Leaves the terminal plain. The style comes back with the next character that needs it.
pub fn Pen.lift(edit self, edit out: List<u8>) { @show(plain, edit out) }

pub spec fn Pen.is_lifted(self) -> Bool { @shown == plain }

fn Pen.return_to(edit self, saved: Saved) {
  proved require @target.supports(saved.shown)

  @want(saved.source)

  // The target only follows if it's sent the code.
  if @target.has_other_codes { @note_shown(saved.shown) }
}

fn Pen.want(edit self, source: Style) {
  if source == @source { return }
  @source = source
  @wanted = @target.adapt(source)
  @is_caught_up = @shown == @wanted
}

fn Pen.show(edit self, next: Style, edit out: List<u8>) {
  proved require @target.supports(next)

  sgr_writer.write(edit out, @shown, next)
  @note_shown(next)
}

fn Pen.note_shown(edit self, shown: Style) {
  proved require @target.supports(shown)

  @shown = shown
  @is_caught_up = @shown == @wanted
}

fn looks_same(byte: u8, a: Style, b: Style) -> Bool {
  a == b
    or (byte == ' '
      and a.background == b.background
      and not marks_spaces(a)
      and not marks_spaces(b))
}

// Whether a space in this style shows more than its background.
fn marks_spaces(look: Style) -> Bool {
  look.inverse or look.underline != :off or look.strikethrough or look.overline
}
