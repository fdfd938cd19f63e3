// Works out a terminal's style after a restore, where every terminal would agree on it.
//
// They all have the VT100's codes, but may ignore the others. They also differ on which codes share
// a slot, on whether each screen has its own, and on what a reset does to them.

import ./codes { SaveKind }
import ./style { Style, plain }

// The saves that a terminal has been sent. A style is none if terminals may differ on it.
pub type Saves {
  pub readonly latest: Save? = none,  // until something else may have touched its slot
  are_all_plain: Bool = true,
}

pub data Save { kind: SaveKind, shown: Style? }

pub fn Saves.new() -> Saves { Saves {} }

pub fn Saves.add(edit self, save: Save) {
  @latest = save
  if save.shown != plain { @are_all_plain = false }
}

pub fn Saves.forget_latest(edit self) { @latest = none }

pub fn Saves.shown_after_restore(self, kind: SaveKind, shown: Style?) -> Style? {
  saved = try @saved_by(kind)
  if kind == :vt100 or shown == saved { saved } else { none }
}

fn Saves.saved_by(self, kind: SaveKind) -> Style? {
  if @are_all_plain { return plain }
  save = try @latest
  if save.kind == kind { save.shown } else { none }
}
