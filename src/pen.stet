// Follows the style that the input asks for, and catches the terminal up only when it would show.

import ./codes { SaveKind }
import ./emphasis { Choice, offers }
import ./grammar { gains }
import ./picker { colors_to_fit, swaps_colors }
import ./saves { Save, Saves }
import ./sgr_reader
import ./sgr_writer
import ./stretches { Cell, Gap, Stretches }
import ./style { Color, Style, plain }
import ./target { Target }

pub type Pen {
  pub readonly target: Target,

  // The input's side:
  source: Style = plain,       // what it has set
  with_cursor: Style = plain,  // what it has saved
  with_screen: Style? = none,

  // The terminal's side:
  wanted: Style = plain,  // what stands in for the source
  shown: Style? = plain,  // what it has, or none after a code that terminals differ on
  is_caught_up: Bool,     // saves comparing those two, and following, for each character
  saves: Saves = Saves(),

  // For keeping emphasis:
  stretches: Stretches?,       // none if it isn't kept
  choice: Choice = :as_usual,  // what the next character's background gets
  is_followed: Bool,           // whether that character would tell the stretches nothing new
}
  claim @target.supports(@shown else plain) and @target.supports(@wanted)
  claim @is_caught_up == (@shown == @wanted and @is_followed)

  // Without emphasis, a style is adapted just as the target says.
  claim if @stretches is none {
    @choice == :as_usual and @wanted == picker.pick(@target, @source)
  }
  claim if @stretches is some(stretches) {
    stretches.suit(@target)
      and @choice == stretches.choice_for(@target, colors_to_fit(@target, @source).background)
      and @wanted == emphasis.adapt(@target, @source, @choice)
      and (not @is_followed or stretches.previous == next_cell(@target, @source, @choice, @wanted))
  }

  claim @wanted.background == :default
    or swaps_colors(@target, @source)
    or (@source.background != :default
      and @wanted.background == emphasis.for_erase(@target, @source.background, @choice))

  // Emphasis doesn't touch a style that the target has in full.
  claim if @target.supports(@source)
      and @target.palette.keeps(@source.text)
      and @target.palette.keeps(@source.background) {
        @wanted == picker.pick(@target, @source)
      }

  claim every method { @keeps_emphasis() == (old self).keeps_emphasis() }
  claim if @saves.latest is some(save) { @target.supports(save.shown else plain) }

// Emphasis is kept only if there's a gap.
pub fn Pen.new(take target: Target, gap: Gap?) -> Pen {
  claim result.keeps_emphasis() == (gap is not none)

  is_followed = gap is none
  Pen {
    target,
    stretches: gap.map(size => Stretches(size)),
    is_followed,
    is_caught_up: is_followed,
  }
}

pub spec fn Pen.keeps_emphasis(self) -> Bool { @stretches is not none }

// Takes in a style code from the input.
pub fn Pen.apply(edit self, parameters: [u8]) { @want(sgr_reader.apply(@source, parameters)) }

// Writes the code that a visible character needs, if any.
pub inline fn Pen.prepare_for(edit self, byte: u8, edit out: List<u8>) {
  claim @wanted == old @wanted and @is_ready_for(byte) and @is_followed
  claim if (old self).is_ready_for(byte) { out == old out }
  claim @shown is some(shown) and out == old out + sgr_writer.code_between(old @shown, shown)
  claim gains(old out, out, [])

  if not @is_caught_up { @catch_up(byte, edit out) }
}

// Whether this character would look right if it were written now.
pub fn Pen.is_ready_for(self, byte: u8) -> Bool {
  @shown is some(shown) and looks_same(byte, shown, @wanted)
}

// Whether the terminal was last told just the style that stands in for the input's.
pub spec fn Pen.shows_source(self) -> Bool {
  @shown
    == if @stretches is none {
      picker.pick(@target, @source)
    } else {
      emphasis.adapt(@target, @source, @choice)
    }
}

pub fn Pen.end_stretch(edit self) {
  if @stretches is not none { @follow(none) }
}

// A terminal fills the line that scrolls in with its current background, so one that the input
// has ended, or that only stands in for inverse, can't be left on.
pub fn Pen.prepare_for_line_end(edit self, edit out: List<u8>) {
  claim @may_scroll()

  background = @shown?.background
  if background == :default { return }
  if background != @wanted.background or swaps_colors(@target, @source) { @lift(edit out) }
}

// Whether a line that scrolled in now would be blank, or else have the input's own background.
pub spec fn Pen.may_scroll(self) -> Bool {
  shown = @shown else return false
  shown.background == :default
    or (@source.background != :default
      and not swaps_colors(@target, @source)
      and shown.background == emphasis.for_erase(@target, @source.background, @choice))
}

// Erased cells are visible blanks, which take the background and nothing else.
pub fn Pen.prepare_for_erase(edit self, edit out: List<u8>) {
  background = @follow_erase()
  @show(Style { ..(@shown else plain), background }, edit out)
}

// Counts an erase as part of a stretch, though it shows no mark, and returns its background.
pub fn Pen.follow_erase(edit self) -> Color {
  claim @target.palette.has(result)

  stretches = @stretches else return emphasis.for_erase(@target, @source.background, :as_usual)
  choice = stretches.choice_for(@target, @source.background)
  background = emphasis.for_erase(@target, @source.background, choice)
  @follow(Cell { ..Cell(@target.palette, @source.background, choice, background), mark: none })
  background
}

pub fn Pen.save(edit self, kind: SaveKind) {
  @saves.add(Save { kind, shown: @shown })
  if kind == :screen {
    @with_screen = @source
    @switch_screens()
  } else {
    @with_cursor = @source
  }
}

// If nothing was saved, restoring the cursor resets the style, and leaving the screen keeps it.
pub fn Pen.restore(edit self, kind: SaveKind) {
  source = if kind == :screen { @with_screen else @source } else { @with_cursor }
  @return_to(source, @saves.shown_after_restore(kind, @shown))
  if kind == :screen { @switch_screens() }
}

pub fn Pen.switch_screens(edit self) { @saves.forget_latest() }

// Not every terminal has a soft reset.
pub fn Pen.reset(edit self, is_soft: Bool) {
  @with_cursor = plain
  @saves.forget_latest()
  @return_to(plain, if is_soft and @shown != plain { none } else { plain })
}

// Leaves the terminal plain. The style comes back with the next character that needs it.
pub fn Pen.lift(edit self, edit out: List<u8>) { @show(plain, edit out) }

pub spec fn Pen.is_lifted(self) -> Bool { @shown == plain }

fn Pen.return_to(edit self, source: Style, shown: Style?) {
  proved require @target.supports(shown else plain)

  @want(source)

  // The target only follows if it's sent the code.
  if @target.has_other_codes { @note_shown(shown) }
}

fn Pen.want(edit self, source: Style) {
  if source == @source { return }
  @source = source
  if @stretches is some(stretches) {
    @choice = stretches.choice_for(@target, colors_to_fit(@target, source).background)
    @wanted = emphasis.adapt(@target, source, @choice)
    @is_followed = false
  } else {
    @wanted = picker.pick(@target, source)
  }

  @is_caught_up = @shown == @wanted and @is_followed
}

fn Pen.catch_up(edit self, byte: u8, edit out: List<u8>) {
  if not @is_followed { @follow_character() }
  if not @is_ready_for(byte) { @show(@wanted, edit out) }
}

fn Pen.follow_character(edit self) {
  claim @wanted == old @wanted and @shown == old @shown

  @follow(next_cell(@target, @source, @choice, @wanted))
  @is_followed = true
  @is_caught_up = @shown == @wanted
}

// Takes in a cell, or with none a line's end, which may change what the next character gets.
fn Pen.follow(edit self, cell: Cell?) {
  proved require offers(@target, cell?.choice else :as_usual)

  claim if @stretches is some(stretches) { stretches.previous == cell }
  claim identical(self, Pen {
    ..old self,
    stretches: @stretches,
    choice: @choice,
    wanted: @wanted,
    is_followed: @is_followed,
    is_caught_up: @is_caught_up,
  })

  edit stretches = @stretches else return
  stretches.follow(cell)
  choice = stretches.choice_for(@target, colors_to_fit(@target, @source).background)
  if choice != @choice { @wanted = emphasis.adapt(@target, @source, choice) }
  @choice = choice
  @is_followed = false
  @is_caught_up = false
}

fn Pen.show(edit self, next: Style, edit out: List<u8>) {
  proved require @target.supports(next)

  sgr_writer.write(edit out, @shown, next)
  @note_shown(next)
}

fn Pen.note_shown(edit self, shown: Style?) {
  proved require @target.supports(shown else plain)

  @shown = shown
  @is_caught_up = @shown == @wanted and @is_followed
}

fn next_cell(target: Target, source: Style, choice: Choice, wanted: Style) -> Cell {
  proved require target.palette.has(wanted.background)

  Cell(target.palette, colors_to_fit(target, source).background, choice, wanted.background)
}

fn looks_same(byte: u8, a: Style, b: Style) -> Bool {
  a == b
    or (byte == ' '
      and a.background == b.background
      and not marks_spaces(a)
      and not marks_spaces(b))
}

// Whether a space in this style shows more than its background.
fn marks_spaces(style: Style) -> Bool {
  style.inverse or style.underline != :off or style.strikethrough or style.overline
}
