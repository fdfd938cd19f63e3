// Chooses what stands in for a background that the target lacks, where emphasis is kept.
//
// A stretch is a run of characters on one line, with one background in the input. Its choice is
// made at its first character, since nothing is held back to see what follows.

import ./emphasis { Choice, Mark, has_mark, offers }
import ./palette { Palette }
import ./readable
import ./rgb { Rgb }
import ./style { Color }
import ./target { Target }

// Two colors are apart if their red, green or blue differ by at least this.
pub type Gap = Int where 1 <= it <= 255

const remembered_count = 16

pub type Stretches {
  gap: Gap,
  pub readonly previous: Cell? = none,  // on this line
  recent: List<Cell> = [],  // the latest on each background that the target lacks, oldest first
}

// The background of a character or an erase, in the input and on the terminal.
pub data Cell { meant: Rgb, is_lacked: Bool, choice: Choice, drawn: Rgb, mark: Mark? }

pub fn Cell.new(palette: Palette, background: Color, choice: Choice, written: Color) -> Cell {
  proved require palette.has(written)

  Cell {
    meant: palette.intended(background, palette.default_background),
    is_lacked: not palette.keeps(background),
    choice,
    drawn: palette.drawn(written, palette.default_background),
    mark: choice.as_mark(),
  }
}

pub fn Stretches.new(gap: Gap) -> Stretches { Stretches { gap } }

// Takes in a cell that was written, or with none, a line's end.
pub fn Stretches.record(edit self, cell: Cell?) {
  claim @previous == cell and @gap == old @gap
  claim every kept in @recent { kept == cell or (old @recent).has(kept) }

  @previous = cell
  latest = cell else return
  if not latest.is_lacked { return }
  @recent.retain(earlier => earlier.meant != latest.meant)
  if @recent.size == remembered_count { _ = @recent.remove(0) }
  @recent.push(latest)
}

// Whether the target offers each choice that may be used again.
pub spec fn Stretches.suit(self, target: Target) -> Bool {
  offers(target, @previous?.choice else :as_usual)
    and every cell in @recent { offers(target, cell.choice) }
}

// What a character with this background would get if it came next.
pub fn Stretches.choice_for(self, target: Target, background: Color) -> Choice {
  claim if @suit(target) { offers(target, result) }

  spec behind = target.palette.intended(background, target.palette.default_background)
  claim if target.palette.keeps(background) {
    result == :as_usual
  } else if @previous is some(cell) and cell.is_lacked and cell.meant == behind {
    result == cell.choice
  } else if result != :as_usual {
    @stays_apart(target.palette, behind, result)
  } else {
    // A stretch is only left as usual if no choice would keep it apart.
    every choice: Choice {
      if is_option(target, behind, choice) { not @stays_apart(target.palette, behind, choice) }
    }
  }

  palette = target.palette
  if palette.keeps(background) { return :as_usual }

  meant = palette.intended(background, palette.default_background)
  if @previous is some(cell) and cell.is_lacked and cell.meant == meant { return cell.choice }

  if @recent.first_where(cell => cell.meant == meant) is some(last)
      and @will_do(target, meant, last.choice) {
    return last.choice
  }

  if palette.nearest(meant, color => @will_do(target, meant, :color(color))) is some(color) {
    return :color(color)
  }

  // The default background is the usual substitute only on a target with no color.
  if palette.has_no_color() and @will_do(target, meant, :color(:default)) {
    return :color(:default)
  }

  if @will_do(target, meant, :mark(:inverse)) { return :mark(:inverse) }
  if @will_do(target, meant, :mark(:underline)) { return :mark(:underline) }
  :as_usual
}

fn Stretches.will_do(self, target: Target, meant: Rgb, choice: Choice) -> Bool {
  palette = target.palette
  default = palette.default_background
  match choice {
    :as_usual => false
    :color(color) => palette.has(color)
      and @keeps_apart(default, meant, palette.drawn(color, default), none)
      and readable.any_text_on(palette, color) is not none
    :mark(mark) => has_mark(target, mark) and @keeps_apart(default, meant, default, mark)
  }
}

// Whether what was apart from the default background, or from the cell before, would stay so.
fn Stretches.keeps_apart(self, default: Rgb, meant: Rgb, drawn: Rgb, mark: Mark?) -> Bool {
  if @are_apart(meant, default) and not @are_apart(drawn, default) and mark is none { return false }
  cell = @previous else return true
  not @are_apart(meant, cell.meant) or @are_apart(drawn, cell.drawn) or mark != cell.mark
}

fn Stretches.are_apart(self, a: Rgb, b: Rgb) -> Bool { a.distance(b) >= @gap }

// Whether this is one of the choices that a new stretch has.
spec fn is_option(target: Target, meant: Rgb, choice: Choice) -> Bool {
  offers(target, choice) and match choice {
    :as_usual => false
    :color(color) => color == :default or target.palette.may_stand_in(color, meant)
    :mark(_) => true
  }
}

// The rule for a choice, as the user would put it: what was apart stays apart, by color or by mark.
spec fn Stretches.stays_apart(self, palette: Palette, meant: Rgb, choice: Choice) -> Bool {
  default = palette.default_background
  drawn = if choice is :color(color) { palette.drawn(color, default) } else { default }
  from_default = differ_by(@gap, drawn, default) or choice is :mark(_)
  from_previous = @previous is not some(cell)
    or not differ_by(@gap, meant, cell.meant)
    or differ_by(@gap, drawn, cell.drawn)
    or choice.as_mark() != cell.mark
  (from_default or not differ_by(@gap, meant, default)) and from_previous
}

spec fn differ_by(gap: Int, a: Rgb, b: Rgb) -> Bool {
  not (-gap < a.red - b.red < gap
    and -gap < a.green - b.green < gap
    and -gap < a.blue - b.blue < gap)
}
