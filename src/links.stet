// Passes hyperlinks (OSC 8) on to a terminal that has them, and spells out their addresses for one
// that doesn't.

import ./grammar { a_command_has_no_text, characters_are_text, gains, has_no_controls }
import ./pen { Pen }
import ./text_order { is_address }

pub data Link { parameters: List<u8>, address: List<u8> }

// A control could end the link's code early, and turn the rest of it into text.
pub spec fn is_clean(link: Link?) -> Bool {
  open = link else return true
  has_no_controls(open.parameters) and has_no_controls(open.address)
}

pub type Links {
  pub readonly is_supported: Bool,
  pub readonly current: Link? = none,  // the link that the input has open

  // For a terminal with links:
  shown: Link? = none,        // the link that it has open
  is_caught_up: Bool = true,  // saves comparing the two links for each character

  // For one without:
  label: Label = :empty,
}
  claim is_clean(@current)
  claim if @is_supported { @label == :empty } else { @shown is none }

// How a link's text so far compares with its address. The text isn't kept, as it may be any size.
type Label =
  | empty
  | start_of_address(size: Size)
  | different
  | settled  // An earlier line has shown the address.

const printable = ascii_set_where(byte => byte is '!'..='~')

pub fn Links.new(is_supported: Bool) -> Links { Links { is_supported } }

// Takes in a code from the input that opens another link, or with none, closes this one.
pub fn Links.switch_to(edit self, take link: Link?, edit pen: Pen, edit out: List<u8>) {
  proved require is_clean(link)

  @end_label(edit pen, edit out)
  @current = link
  @is_caught_up = false
}

// Writes the code that a visible character needs, if any, or notes it as part of a label.
pub inline fn Links.prepare_for(edit self, byte: u8, edit out: List<u8>) {
  claim out == old out + (old self).pending_code() and gains(old out, out, [])

  if @is_supported {
    if not @is_caught_up { @catch_up(edit out) }
  } else if @current is some(link) {
    @label = @label.after(byte, link.address)
  }
}

pub spec fn Links.pending_code(self) -> [u8] {
  opaque

  if not @is_supported or @is_caught_up or @shown == @current { return [] }
  link = @current else return "\x1b]8;;\x1b\\".bytes
  "\x1b]8;".bytes + link.parameters + [';'] + link.address + "\x1b\\".bytes
}

// Like `prepare_for`, for a code that repeats a character. The repeats aren't counted, so a label
// that has them can't be taken for its address.
pub fn Links.prepare_for_repeat(edit self, byte: u8, edit out: List<u8>) {
  @prepare_for(byte, edit out)
  if @label is :start_of_address(_) { @label = :different }
}

// Whether the open link has text that needs its address after it.
pub fn Links.owes_address(self) -> Bool {
  link = @current else return false
  match @label {
    :empty | :settled => false
    :start_of_address(size) => size != link.address.size
    :different => true
  }
}

pub spec fn Links.owed_text(self) -> [u8] {
  claim if @owes_address() { is_address(result) } else { result.is_empty() }

  link = @current else return []
  if @owes_address() {
    " (".bytes + link.address.percent_encoded(printable, false) + [')']
  } else {
    []
  }
}

// Spells out the address after a link's text, if one is owed.
pub fn Links.end_label(edit self, edit pen: Pen, edit out: List<u8>) {
  claim gains(old out, out, (old self).owed_text())
  claim not @owes_address()

  link = @current else return
  is_owed = @owes_address()
  @label = :empty
  if not is_owed { return }

  pen.prepare_for(' ', edit out)
  out.push(' ')
  pen.prepare_for('(', edit out)

  // Encoding keeps an address from carrying controls, or characters that reorder the line.
  address = "({link.address.percent_encode(printable)})"
  proof characters_are_text(out, address)
  out.extend(address)
}

// Like `end_label`, at a line's end. Only a line that stands alone needs the address again.
pub fn Links.end_line(edit self, standalone_lines: Bool, edit pen: Pen, edit out: List<u8>) {
  had_text = @label != :empty
  @end_label(edit pen, edit out)
  if had_text and not standalone_lines { @label = :settled }
}

// Leaves the terminal with no link open. The link comes back with the next character in it.
pub fn Links.suspend(edit self, edit out: List<u8>) {
  claim @is_suspended() and gains(old out, out, [])

  if @shown.take() is not none { out.extend("\x1b]8;;\x1b\\") }
  @is_caught_up = false
}

pub spec fn Links.is_suspended(self) -> Bool { @shown is none }

fn Links.catch_up(edit self, edit out: List<u8>) {
  proved require @is_supported

  claim gains(old out, out, [])

  if @current is none { @suspend(edit out) }
  if @current is some(link) and @shown != @current {
    proof a_command_has_no_text(out, "8;".bytes + link.parameters + [';'] + link.address)
    out.extend(concat(["\x1b]8;", link.parameters, ";", link.address, "\x1b\\"]))
    @shown = link
  }

  @is_caught_up = true
}

fn Label.after(self, byte: u8, address: [u8]) -> Label {
  size = match self {
    :empty if byte == ' ' => return :empty  // Indentation isn't part of the label.
    :empty => 0
    :start_of_address(matched) => matched
    :different | :settled => return self
  }

  if address.get(size) == byte { :start_of_address(size + 1) } else { :different }
}
