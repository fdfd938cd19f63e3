// The streams that tests generate.

import sim
import ./screen { bare_switches, erases, fills, line_ends, repeat_code, state_codes }

// These do nothing to the style, though most look like a code that does.
const inert_codes: List<Text> = [
  "\x1b[?25l", "\x1b[2A", "\x1b[1;9s", "\x1b[>1u", "\x1b[97u", "\x1b[>4;2m", "\x1b[?104h", "\x1b(B",
  "\x1b#8", "\x1b[2 q", "\x1b[2*x", "\x1b[?3$p", "\x1b]0;a title\x07", "\x1bka title\x1b\\",
]

fn any_parameter() -> Text {
  layer = sim.one_of([38, 48, 58])
  match Sim.below(8) {
    0 => "0"
    1 => "{sim.one_of([1, 2, 3, 4, 5, 7, 8, 9, 53])}"
    2 => "{sim.one_of([22, 23, 24, 25, 27, 28, 29, 39, 49, 55, 59])}"
    3 => "{sim.one_of([30, 40, 90, 100]) + Sim.below(8)}"
    4 => "{layer};5;{Sim.below(256)}"
    5 => "{layer};2;{sim.one_of([0, 200, 210])};{sim.one_of([0, 1, 210])};{sim.one_of([0, 210])}"
    6 => "4:{2 + Sim.below(4)}"
    else => any_twins()
  }
}

// One of colors 0 to 7 and its bright twin, in either form and on either side.
fn any_twins() -> Text {
  dark = Sim.below(8)
  bright = dark + 8
  start = sim.one_of(["", "1;", "1;", "1;7;"])
  text = sim.one_of(["3{dark}", "38;5;{dark}", "38;5;{dark}", "9{dark}"])
  background = sim.one_of(["10{dark}", "48;5;{bright}", "4{dark}"])
  "{start}{text};{background}"
}

// Three true colors and most attributes, each in a code of its own. Merged, they take some 60
// bytes.
pub fn any_rich_style() -> Text {
  attributes = ["1", "2", "3", "4:3", "5", "7", "8", "9", "53"].filter(_ => Sim.below(4) > 0)
  colors = [38, 48, 58].map(layer => "{layer};2;{Sim.below(256)};{Sim.below(256)};{Sim.below(256)}")
  (attributes + colors).map(parameter => "\x1b[{parameter}m").join("")
}

pub fn any_rectangle_code() -> Text {
  parameters = List.filled_by(Sim.below(3), _ => ";{any_parameter()}").join("")
  "\x1b[1;1;3;9{parameters}${sim.one_of(["r", "t"])}"
}

// Some of these addresses can be spelled by the text, in whole or in part.
fn any_link() -> Text {
  link = sim.one_of([";", ";", ";", ";a", ";a", ";abc", ";ax", ";x:b", "id=1;x:b", ";é"])
  "\x1b]8;{link}{sim.one_of(["\x1b\\", "\x07"])}"
}

fn any_piece() -> Text {
  match Sim.below(12) {
    0..=2 => sim.one_of(["a", "a", "bc", "é", " ", " ", "\t"])
    3 | 4 => "\x1b[{any_parameter()}m"
    5 if Sim.below(4) == 0 => any_rich_style()
    5 => "\x1b[{any_parameter()};{any_parameter()}m"
    6 => any_link()
    7 => sim.one_of(line_ends + ["\n", "\r\n"])
    8 => sim.one_of(state_codes + bare_switches)
    9 => sim.one_of(if Sim.below(4) == 0 { fills } else { erases })
    10 => "{sim.one_of(["", "a", " "])}{repeat_code}"
    else => if Sim.below(3) == 0 { any_rectangle_code() } else { sim.one_of(inert_codes) }
  }
}

pub fn any_stream(size: u8) -> Text { List.filled_by(8 + size % 64, _ => any_piece()).join("") }

pub fn any_damaged_stream(size: u8) -> Text {
  scraps = [
    "\x1b", "\x1b[", "\x1b]", "\x1b]8;", "\x1bP", "3", ";", ":", "m", "\\", "\x07", "\x18", "😀",
  ]
  List
    .filled_by(8 + size % 64, _ => if Sim.below(2) == 0 {
      any_piece()
    } else {
      "{sim.one_of(scraps)}"
    })
    .join("")
}

// With so few kinds of piece, saves and restores often nest and cross.
pub fn any_stream_of_saves(size: u8) -> Text {
  List
    .filled_by(8 + size % 32, _ => match Sim.below(4) {
      0 => "\x1b[{sim.one_of([0, 0, 31, 41])}ma"
      1 => sim.one_of(["a", "\x1b[0m", "\x1b[K", "\x1b7", "\x1b8", "\x1b8"])
      else => sim.one_of(state_codes + bare_switches)
    })
    .join("")
}

// A few backgrounds come back often, and there are enough others to push them out of memory.
pub fn any_highlighted_stream(size: u8) -> Text {
  List
    .filled_by(8 + size % 96, _ => match Sim.below(6) {
      0 => "\x1b[48;2;0;{sim.one_of([0, 31, 32, 40, 95, 96])};0m{sim.one_of(["a", " ", "\x1b[K"])}"
      1 => "\x1b[48;5;{Sim.below(256)}ma"
      2 => "\x1b[{sim.one_of([0, 2, 9, 39, 42, 44, 107])}ma"
      else => any_piece()
    })
    .join("")
}
