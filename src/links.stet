// Passes hyperlinks (OSC 8) on to a terminal that has them, and spells out their addresses for one
// that doesn't.

import ./pen { Pen }

pub data Link { parameters: List<u8>, address: List<u8> }

pub type Links {
  is_supported: Bool,
  pub readonly current: Link? = none,  // the link that the input has open

  // For a terminal with links:
  shown: Link? = none,        // the link that it has open
  is_caught_up: Bool = true,  // saves comparing the two links for each character

  // For one without:
  label: Label = :empty,
}

// How a link's text so far compares with its address. The text isn't kept, as it may be any size.
type Label = empty | start_of_address(size: Size) | different

const printable = ascii_set_where(byte => byte is '!'..='~')

pub fn Links.new(is_supported: Bool) -> Links { Links { is_supported } }

// Takes in a code from the input that opens another link, or with none, closes this one.
pub fn Links.switch_to(edit self, take link: Link?, edit pen: Pen, edit out: List<u8>) {
  @end_label(edit pen, edit out)
  @current = link
  @is_caught_up = false
}

// Writes the code that a visible character needs, if any, or notes it as part of a label.
pub inline fn Links.prepare_for(edit self, byte: u8, edit out: List<u8>) {
  if @is_supported {
    if not @is_caught_up { @catch_up(edit out) }
  } else if @current is some(link) {
    @label = @label.after(byte, link.address)
  }
}

// Like `prepare_for`, for a code that repeats a character. The repeats aren't counted, so a label
// that has them can't be taken for its address.
pub fn Links.prepare_for_repeat(edit self, byte: u8, edit out: List<u8>) {
  @prepare_for(byte, edit out)
  if @label != :empty { @label = :different }
}

// Whether the open link has text so far that isn't just its address.
pub fn Links.owes_address(self) -> Bool {
  @current is some(link) and @label != :empty and @label != :start_of_address(link.address.size)
}

// Spells out the address after a link's text, if one is owed.
pub fn Links.end_label(edit self, edit pen: Pen, edit out: List<u8>) {
  link = @current else return
  is_owed = @owes_address()
  @label = :empty
  if not is_owed { return }

  pen.prepare_for(' ', edit out)
  out.push(' ')
  pen.prepare_for('(', edit out)

  // Encoding keeps an address from carrying controls, or characters that reorder the line.
  out.extend("({link.address.percent_encode(printable)})")
}

// Leaves the terminal with no link open. The link comes back with the next character in it.
pub fn Links.suspend(edit self, edit out: List<u8>) {
  claim @is_suspended()

  if @shown.take() is not none { out.extend("\x1b]8;;\x1b\\") }
  @is_caught_up = false
}

pub spec fn Links.is_suspended(self) -> Bool { @shown is none }

fn Links.catch_up(edit self, edit out: List<u8>) {
  if @current is none { @suspend(edit out) }
  if @current is some(link) and @shown != @current {
    out.extend(concat(["\x1b]8;", link.parameters, ";", link.address, "\x1b\\"]))
    @shown = link
  }

  @is_caught_up = true
}

fn Label.after(self, byte: u8, address: [u8]) -> Label {
  size = match self {
    :empty if byte == ' ' => return :empty  // Indentation isn't part of the label.
    :empty => 0
    :start_of_address(matched) => matched
    :different => return :different
  }

  if address.get(size) == byte { :start_of_address(size + 1) } else { :different }
}
