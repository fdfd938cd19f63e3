// Follows the style that the input asks for, and catches the terminal up only when it would show.

import ./codes { SaveKind }
import ./emphasis
import ./grammar { gains }
import ./readable
import ./saves { Save, Saves }
import ./sgr_reader
import ./sgr_writer
import ./style { Style, plain }
import ./target { Target }

pub type Pen {
  pub readonly target: Target,
  keeps_emphasis: Bool,

  // The input's side:
  source: Style = plain,       // what it has set
  with_cursor: Style = plain,  // what it has saved
  with_screen: Style? = none,

  // The terminal's side:
  wanted: Style = plain,      // what stands in for the source
  shown: Style? = plain,      // what it has, or none after a code that terminals differ on
  is_caught_up: Bool = true,  // saves comparing those two for each character
  saves: Saves = Saves(),
}
  claim @wanted == stand_in(@target, @keeps_emphasis, @source)
  claim @target.supports(@shown else plain) and @target.supports(@wanted)
  claim @is_caught_up == (@shown == @wanted)
  claim if @saves.latest is some(save) { @target.supports(save.shown else plain) }

pub fn Pen.new(take target: Target, keeps_emphasis: Bool) -> Pen { Pen { target, keeps_emphasis } }

// Takes in a style code from the input.
pub fn Pen.apply(edit self, parameters: [u8]) { @want(sgr_reader.apply(@source, parameters)) }

// Writes the code that a visible character needs, if any.
pub inline fn Pen.prepare_for(edit self, byte: u8, edit out: List<u8>) {
  claim @wanted == old @wanted and @is_ready_for(byte)
  claim if (old self).is_ready_for(byte) { out == old out }
  claim @shown is some(shown) and out == old out + sgr_writer.code_between(old @shown, shown)
  claim gains(old out, out, [])

  if not @is_caught_up and not @is_ready_for(byte) { @show(@wanted, edit out) }
}

// Whether this character would look right if it were written now.
pub fn Pen.is_ready_for(self, byte: u8) -> Bool {
  @shown is some(shown) and looks_same(byte, shown, @wanted)
}

// Whether the terminal was last told just the style that stands in for the input's.
pub spec fn Pen.shows_source(self) -> Bool { @shown == stand_in(@target, @keeps_emphasis, @source) }

// A terminal fills the line that scrolls in with its current background, so one that the input
// has ended, or that only stands in for inverse, can't be left on.
pub fn Pen.prepare_for_line_end(edit self, edit out: List<u8>) {
  claim @may_scroll()

  background = @shown?.background
  if background == :default { return }
  if background != @wanted.background or @target.swaps_colors(@source) { @lift(edit out) }
}

// Whether a line that scrolled in now would be blank, or else have the input's own background.
pub spec fn Pen.may_scroll(self) -> Bool {
  shown = @shown else return false
  shown.background == :default
    or (@source.background != :default
      and shown.background == readable.fit_alone(@target.palette, @source.background))
}

// Erased cells are visible blanks, which take the background and nothing else.
pub fn Pen.prepare_for_erase(edit self, edit out: List<u8>) {
  background = readable.fit_alone(@target.palette, @source.background)
  @show(Style { ..(@shown else plain), background }, edit out)
}

pub fn Pen.save(edit self, kind: SaveKind) {
  @saves.add(Save { kind, shown: @shown })
  if kind == :screen {
    @with_screen = @source
    @switch_screens()
  } else {
    @with_cursor = @source
  }
}

// If nothing was saved, restoring the cursor resets the style, and leaving the screen keeps it.
pub fn Pen.restore(edit self, kind: SaveKind) {
  source = if kind == :screen { @with_screen else @source } else { @with_cursor }
  @return_to(source, @saves.shown_after_restore(kind, @shown))
  if kind == :screen { @switch_screens() }
}

pub fn Pen.switch_screens(edit self) { @saves.forget_latest() }

// Not every terminal has a soft reset.
pub fn Pen.reset(edit self, is_soft: Bool) {
  @with_cursor = plain
  @saves.forget_latest()
  @return_to(plain, if is_soft and @shown != plain { none } else { plain })
}

// Leaves the terminal plain. The style comes back with the next character that needs it.
pub fn Pen.lift(edit self, edit out: List<u8>) { @show(plain, edit out) }

pub spec fn Pen.is_lifted(self) -> Bool { @shown == plain }

fn Pen.return_to(edit self, source: Style, shown: Style?) {
  proved require @target.supports(shown else plain)

  @want(source)

  // The target only follows if it's sent the code.
  if @target.has_other_codes { @note_shown(shown) }
}

fn Pen.want(edit self, source: Style) {
  if source == @source { return }
  @source = source
  @wanted = stand_in(@target, @keeps_emphasis, source)
  @is_caught_up = @shown == @wanted
}

fn Pen.show(edit self, next: Style, edit out: List<u8>) {
  proved require @target.supports(next)

  sgr_writer.write(edit out, @shown, next)
  @note_shown(next)
}

fn Pen.note_shown(edit self, shown: Style?) {
  proved require @target.supports(shown else plain)

  @shown = shown
  @is_caught_up = @shown == @wanted
}

fn stand_in(target: Target, keeps_emphasis: Bool, source: Style) -> Style {
  if keeps_emphasis { emphasis.adapt(target, source) } else { target.adapt(source) }
}

fn looks_same(byte: u8, a: Style, b: Style) -> Bool {
  a == b
    or (byte == ' '
      and a.background == b.background
      and not marks_spaces(a)
      and not marks_spaces(b))
}

// Whether a space in this style shows more than its background.
fn marks_spaces(look: Style) -> Bool {
  look.inverse or look.underline != :off or look.strikethrough or look.overline
}
