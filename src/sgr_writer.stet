// Writes the style code that takes a terminal from one style to another.

import ./grammar { gains }
import ./style { Change, Color, Style, plain }
import ./sgr_spelling {
  codes_for, codes_have_no_text, color_parameter, parameter_for, parameters_for,
}

// tmux ignores the whole of a code that has more.
const max_parameter_bytes = 63

// Appends a code, or several if one would be too long, or nothing if the styles are the same.
// `from` is none if it isn't known.
pub fn write(edit out: List<u8>, from: Style?, to: Style) {
  claim out == old out + code_between(from, to)
  claim gains(old out, out, [])

  if from == to { return }
  out.extend("\x1b[")
  var start = out.size
  list = changes(from, to)
  for index, change in list {
    invariant if parameters_for(list[..index]).last() is some(last) {
      out + ['m'] == old out + codes_for(parameters_for(list[..index]))
        and out.size == start + last.size
    } else {
      out == old out + "\x1b[".bytes and out.size == start
    }

    end = out.size
    if index > 0 { out.push(';') }
    write_change(edit out, change)

    // A change that turns out not to fit starts the next code.
    if out.size - start > max_parameter_bytes {
      out.truncate(end)
      out.extend("m\x1b[")
      start = out.size
      write_change(edit out, change)
    }
  }

  out.push('m')
  proof codes_have_no_text(old out, parameters_for(list))
}

pub spec fn code_between(from: Style?, to: Style) -> [u8] {
  opaque

  if from == to { [] } else { codes_for(parameters_for(changes(from, to))) }
}

// Starts with a reset where that's briefer than turning things off one by one.
fn changes(from: Style?, to: Style) -> List<Change> {
  claim after_all(from else plain, result) == to
  claim if from is none { result.first() == :reset }

  if to == plain { return [:reset] }
  start = from else plain
  var afresh = Route { start, end: plain, changes: [:reset] }
  afresh.extend_to(to)
  if from is none { return afresh.changes }

  var direct = Route { start, end: start }
  direct.extend_to(to)
  if afresh.changes.size < direct.changes.size { afresh.changes } else { direct.changes }
}

// Changes that lead from one style to another.
type Route { start: Style, end: Style, changes: List<Change> = [] }
  claim @end == after_all(@start, @changes)

fn Route.extend_to(edit self, goal: Style) {
  claim @start == old @start and @end == goal

  if (@end.bold and not goal.bold) or (@end.dim and not goal.dim) { @add(:normal_weight) }
  if goal.bold { @add(:bold) }
  if goal.dim { @add(:dim) }
  @add(:italic(goal.italic))
  @add(:underline(goal.underline))
  @add(:blink(goal.blink))
  @add(:inverse(goal.inverse))
  @add(:conceal(goal.conceal))
  @add(:strikethrough(goal.strikethrough))
  @add(:overline(goal.overline))
  @add(match goal.text {
    :numbered(number) if goal.has_long_text => :long_text(number)
    else => :text(goal.text)
  })

  @add(:background(goal.background))
  @add(:underline_color(goal.underline_color))
}

// Leaves out a change that would do nothing.
inline fn Route.add(edit self, change: Change) {
  claim @start == old @start and @end == (old @end).after(change)

  next = @end.after(change)
  if next == @end { return }
  @changes.push(change)
  @end = next
}

spec fn after_all(start: Style, list: [Change]) -> Style {
  last = list.last() else return start
  after_all(start, list[..list.size - 1]).after(last)
}

fn write_change(edit out: List<u8>, change: Change) {
  claim out == old out + parameter_for(change)

  match change {
    :reset => out.extend("0")
    :bold => out.extend("1")
    :dim => out.extend("2")
    :normal_weight => out.extend("22")
    :italic(on) => out.extend(if on { "3" } else { "23" })
    :underline(:off) => out.extend("24")
    :underline(:single) => out.extend("4")
    :underline(shape) => out.extend("4:{Int(shape)}")
    :blink(on) => out.extend(if on { "5" } else { "25" })
    :inverse(on) => out.extend(if on { "7" } else { "27" })
    :conceal(on) => out.extend(if on { "8" } else { "28" })
    :strikethrough(on) => out.extend(if on { "9" } else { "29" })
    :overline(on) => out.extend(if on { "53" } else { "55" })
    :text(color) => write_color(edit out, color, 30)
    :long_text(number) => out.extend("38;5;{number}")
    :background(color) => write_color(edit out, color, 40)
    :underline_color(:default) => out.extend("59")
    :underline_color(:numbered(number)) => out.extend("58:5:{number}")
    :underline_color(:exact(rgb)) => out.extend("58:2::{rgb.red}:{rgb.green}:{rgb.blue}")
  }
}

// `black` is the parameter for color 0. The first 16 colors take their short forms, which are the
// only ones that a terminal with no more colors knows.
fn write_color(edit out: List<u8>, color: Color, black: u8) {
  claim out == old out + color_parameter(color, black)

  base = Int(black)
  match color {
    :default => out.extend_number(base + 9, 10)
    :numbered(number) if number < 8 => out.extend_number(base + number, 10)
    :numbered(number) if number < 16 => out.extend_number(base + 60 + number - 8, 10)
    :numbered(number) => out.extend("{base + 8};5;{number}")
    :exact(rgb) => out.extend("{base + 8};2;{rgb.red};{rgb.green};{rgb.blue}")
  }
}
