// The input's style, the one that stands in for it, and the terminal's, kept in step.
//
// Pen states the claims about these. On this type, they'd have to hold partway through a change.

import ./emphasis { Choice, for_erase, offers }
import ./picker { colors_to_fit }
import ./stretches { Cell, Gap, Stretches }
import ./style { Color, Style, plain }
import ./target { Target }

pub type Styles {
  pub readonly source: Style = plain,  // what the input has set
  pub readonly wanted: Style = plain,  // what stands in for that

  // What the terminal has, or none after a code that terminals differ on.
  pub readonly shown: Style? = plain,

  // This is none unless emphasis is kept.
  pub readonly emphasis: Emphasis?,

  // Whether the next character needs no code and no record, which saves asking for each one.
  pub readonly is_caught_up: Bool = false,
}

pub data Emphasis {
  stretches: Stretches,
  choice: Choice = :as_usual,  // what the next character's background gets
  is_recorded: Bool = false,   // whether that character would tell the stretches nothing new
}

// What an erase's background gets, and the color that this comes to.
pub data Erase { choice: Choice, background: Color }

spec fn Erase.is_offered_by(self, target: Target) -> Bool {
  offers(target, @choice) and target.palette.has(@background)
}

// Emphasis is kept only if there's a gap.
pub fn Styles.new(gap: Gap?) -> Styles {
  var styles = Styles { emphasis: gap.map(size => Emphasis { stretches: Stretches(size) }) }
  styles.compare()
  styles
}

pub inline fn Styles.set_source(edit self, target: Target, source: Style) {
  proved require @suit(target)

  if source == @source { return }
  @source = source
  @update_wanted(target, has_new_source: true)
}

pub fn Styles.set_shown(edit self, shown: Style?) {
  @shown = shown
  @compare()
}

// A character starts a stretch or goes on with one, so the next gets the same choice.
pub fn Styles.record_character(edit self, target: Target) {
  proved require target.supports(@wanted)

  edit kept = @emphasis else return
  if kept.is_recorded { return }
  kept.stretches.record(character_cell(target, @source, kept.choice, @wanted))
  kept.is_recorded = true
  @compare()
}

// An erase goes by the input's own background, even where a character's is swapped.
pub fn Styles.next_erase(self, target: Target) -> Erase {
  claim if @suit(target) { result.is_offered_by(target) }

  background = @source.background
  choice: Choice = if @emphasis is some(kept) {
    kept.stretches.choice_for(target, background)
  } else {
    :as_usual
  }

  Erase { choice, background: for_erase(target, background, choice) }
}

// An erase is part of a stretch, though it shows no mark.
pub fn Styles.record_erase(edit self, target: Target, erase: Erase) {
  proved require @suit(target) and erase.is_offered_by(target)

  edit kept = @emphasis else return
  cell = Cell(target.palette, @source.background, erase.choice, erase.background)
  kept.stretches.record(Cell { ..cell, mark: none })
  @update_wanted(target, has_new_source: false)
}

pub fn Styles.record_line_end(edit self, target: Target) {
  proved require @suit(target)

  edit kept = @emphasis else return
  kept.stretches.record(none)
  @update_wanted(target, has_new_source: false)
}

// Works out what the next character gets, after a change to the source or to the stretches.
inline fn Styles.update_wanted(edit self, target: Target, has_new_source: Bool) {
  proved require @suit(target)

  claim @source == old @source and @shown == old @shown
  claim identical(@emphasis?.stretches, (old @emphasis)?.stretches)

  if edit @emphasis is some(kept) {
    choice = kept.stretches.choice_for(target, colors_to_fit(target, @source).background)
    if has_new_source or choice != kept.choice { @wanted = emphasis.adapt(target, @source, choice) }
    kept.choice = choice
    kept.is_recorded = false
  } else {
    @wanted = picker.pick(target, @source)
  }

  @compare()
}

fn Styles.compare(edit self) { @is_caught_up = @is_recorded() and @shown == @wanted }

pub fn Styles.is_recorded(self) -> Bool { @emphasis?.is_recorded else true }

// Whether the target offers each choice that emphasis may use again.
spec fn Styles.suit(self, target: Target) -> Bool {
  @emphasis is not some(kept) or kept.stretches.suit(target)
}

pub spec fn Styles.choice(self) -> Choice { @emphasis?.choice else :as_usual }

pub fn character_cell(target: Target, source: Style, choice: Choice, wanted: Style) -> Cell {
  proved require target.palette.has(wanted.background)

  Cell(target.palette, colors_to_fit(target, source).background, choice, wanted.background)
}
