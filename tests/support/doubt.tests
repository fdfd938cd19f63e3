// A model of when terminals might differ on their style, though the model of a screen has just one.

import ./screen { Screen, bare_switches, is_style_code, resets, restores, state_codes }

pub data Doubt {
  is_open: Bool = false,
  has_met_style: Bool = false,  // at any save, restore or reset
  at_vt100_save: Bool? = none,  // whether it was open then, if nothing has spoiled that save
}

pub fn Doubt.follow(edit self, code: Str, before: Screen) {
  if is_style_code(code) { @is_open = false }
  if state_codes.has(code) and not before.style.is_plain() { @has_met_style = true }
  match code {
    "\x1b7" => @at_vt100_save = @is_open
    "\x1b8" => @is_open = @at_vt100_save else @has_met_style
    else => {
      if restores.has(code) or resets.has(code) { @is_open = @has_met_style and code != "\x1bc" }
      if state_codes.has(code) or bare_switches.has(code) { @at_vt100_save = none }
    }
  }
}
