// Keeps the style that the input asks for, and catches the terminal up only when it would show.

import ./codes { SaveKind }
import ./emphasis { for_erase }
import ./grammar { gains }
import ./picker { colors_to_fit, swaps_colors }
import ./saves { Save, Saves }
import ./sgr_reader
import ./sgr_writer
import ./stretches { Gap }
import ./style { Style, plain }
import ./styles { Styles, character_cell }
import ./target { Target }

pub type Pen {
  pub readonly target: Target,
  styles: Styles,

  // What the input has saved:
  with_cursor: Style = plain,
  with_screen: Style? = none,

  // What the terminal has saved:
  saves: Saves = Saves(),
}
  claim @target.supports(@styles.shown else plain) and @target.supports(@styles.wanted)
  claim @styles.is_caught_up == (@styles.shown == @styles.wanted and @styles.is_recorded())
  claim is_wanted_right(@target, @styles)

  // A line may end with the wanted background, since it's the one that an erase gets.
  claim @styles.wanted.background == :default
    or swaps_colors(@target, @styles.source)
    or is_erase_background(@target, @styles, @styles.wanted)

  // Emphasis doesn't touch a style that the target has in full.
  claim if @target.supports(@styles.source)
      and @target.palette.keeps(@styles.source.text)
      and @target.palette.keeps(@styles.source.background) {
        @styles.wanted == picker.pick(@target, @styles.source)
      }

  claim every method { @keeps_emphasis() == (old self).keeps_emphasis() }
  claim if @saves.latest is some(save) { @target.supports(save.shown else plain) }

// Without emphasis, the wanted style is just the picked one. With it, that has the choice that the
// stretches make now.
spec fn is_wanted_right(target: Target, styles: Styles) -> Bool {
  (source, wanted) = (styles.source, styles.wanted)
  kept = styles.emphasis else return wanted == picker.pick(target, source)
  kept.stretches.suit(target)
    and kept.choice == kept.stretches.choice_for(target, colors_to_fit(target, source).background)
    and wanted == emphasis.adapt(target, source, kept.choice)
    and (not kept.is_recorded
      or kept.stretches.previous == character_cell(target, source, kept.choice, wanted))
}

// Whether the input has a background, and this style has the one that an erase would get for it.
spec fn is_erase_background(target: Target, styles: Styles, style: Style) -> Bool {
  styles.source.background != :default
    and style.background == for_erase(target, styles.source.background, styles.choice())
}

// Emphasis is kept only if there's a gap.
pub fn Pen.new(take target: Target, gap: Gap?) -> Pen {
  claim result.keeps_emphasis() == (gap is not none)

  Pen { target, styles: Styles(gap) }
}

pub spec fn Pen.keeps_emphasis(self) -> Bool { @styles.emphasis is not none }

// Takes in a style code from the input.
pub fn Pen.apply(edit self, parameters: [u8]) {
  @styles.set_source(@target, sgr_reader.apply(@styles.source, parameters))
}

// Writes the code that a visible character needs, if any.
pub inline fn Pen.prepare_for(edit self, byte: u8, edit out: List<u8>) {
  claim @styles.wanted == old @styles.wanted and @is_ready_for(byte) and @styles.is_recorded()
  claim if (old self).is_ready_for(byte) { out == old out }
  claim @styles.shown is some(shown)
    and out == old out + sgr_writer.code_between(old @styles.shown, shown)
  claim gains(old out, out, [])

  if not @styles.is_caught_up { @catch_up(byte, edit out) }
}

// Whether this character would look right if it were written now.
pub fn Pen.is_ready_for(self, byte: u8) -> Bool {
  @styles.shown is some(shown) and looks_same(byte, shown, @styles.wanted)
}

// Whether the terminal was last told just the style that stands in for the input's.
pub spec fn Pen.shows_source(self) -> Bool {
  @styles.shown
    == if @styles.emphasis is some(kept) {
      emphasis.adapt(@target, @styles.source, kept.choice)
    } else {
      picker.pick(@target, @styles.source)
    }
}

pub fn Pen.end_stretch(edit self) { @styles.record_line_end(@target) }

// A terminal fills the line that scrolls in with its current background, so one that the input
// has ended, or that only stands in for inverse, can't be left on.
pub fn Pen.prepare_for_line_end(edit self, edit out: List<u8>) {
  claim @may_scroll()

  background = @styles.shown?.background
  if background == :default { return }
  if background != @styles.wanted.background or swaps_colors(@target, @styles.source) {
    @lift(edit out)
  }
}

// Whether a line that scrolled in now would be blank, or else have the input's own background.
pub spec fn Pen.may_scroll(self) -> Bool {
  shown = @styles.shown else return false
  shown.background == :default
    or (not swaps_colors(@target, @styles.source) and is_erase_background(@target, @styles, shown))
}

// Erased cells are visible blanks, which take the background and nothing else.
pub fn Pen.prepare_for_erase(edit self, edit out: List<u8>) {
  erase = @styles.next_erase(@target)
  @styles.record_erase(@target, erase)
  @show(Style { ..(@styles.shown else plain), background: erase.background }, edit out)
}

// Counts an erase as part of a stretch, where the terminal mustn't be given its background.
pub fn Pen.record_erase(edit self) { @styles.record_erase(@target, @styles.next_erase(@target)) }

pub fn Pen.save(edit self, kind: SaveKind) {
  @saves.add(Save { kind, shown: @styles.shown })
  if kind == :screen {
    @with_screen = @styles.source
    @switch_screens()
  } else {
    @with_cursor = @styles.source
  }
}

// If nothing was saved, restoring the cursor resets the style, and leaving the screen keeps it.
pub fn Pen.restore(edit self, kind: SaveKind) {
  source = if kind == :screen { @with_screen else @styles.source } else { @with_cursor }
  @return_to(source, @saves.shown_after_restore(kind, @styles.shown))
  if kind == :screen { @switch_screens() }
}

pub fn Pen.switch_screens(edit self) { @saves.forget_latest() }

// Not every terminal has a soft reset.
pub fn Pen.reset(edit self, is_soft: Bool) {
  @with_cursor = plain
  @saves.forget_latest()
  @return_to(plain, if is_soft and @styles.shown != plain { none } else { plain })
}

// Leaves the terminal plain. The style comes back with the next character that needs it.
pub fn Pen.lift(edit self, edit out: List<u8>) { @show(plain, edit out) }

pub spec fn Pen.is_lifted(self) -> Bool { @styles.shown == plain }

fn Pen.return_to(edit self, source: Style, shown: Style?) {
  proved require @target.supports(shown else plain)

  @styles.set_source(@target, source)

  // The terminal only goes back too if it's sent the code.
  if @target.has_other_codes { @styles.set_shown(shown) }
}

fn Pen.catch_up(edit self, byte: u8, edit out: List<u8>) {
  claim @styles.shown is some(shown)
    and out == old out + sgr_writer.code_between(old @styles.shown, shown)
  claim gains(old out, out, [])

  before = @styles.shown
  if @advance(byte) { sgr_writer.write(edit out, before, @styles.wanted) }
}

// Takes in a character, and returns whether the terminal has to be told the wanted style for it.
// It isn't given the output, so that what it does can't depend on what a chunk has written so far.
fn Pen.advance(edit self, byte: u8) -> Bool {
  claim @styles.wanted == old @styles.wanted and @is_ready_for(byte) and @styles.is_recorded()
  claim result == not (old self).is_ready_for(byte)
  claim @styles.shown == if result { @styles.wanted } else { old @styles.shown }

  @styles.record_character(@target)
  if @is_ready_for(byte) { return false }
  @styles.set_shown(@styles.wanted)
  true
}

fn Pen.show(edit self, next: Style, edit out: List<u8>) {
  proved require @target.supports(next)

  sgr_writer.write(edit out, @styles.shown, next)
  @styles.set_shown(next)
}

fn looks_same(byte: u8, a: Style, b: Style) -> Bool {
  a == b
    or (byte == ' '
      and a.background == b.background
      and not marks_spaces(a)
      and not marks_spaces(b))
}

// Whether a space in this style shows more than its background.
fn marks_spaces(style: Style) -> Bool {
  style.inverse or style.underline != :off or style.strikethrough or style.overline
}
