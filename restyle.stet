// Rewrites a stream's color and style escape codes for what a terminal supports, keeping text
// readable and dropping codes that change nothing.

pub module

must only panic explicitly

import system
import ./src/codes { Effect, Meaning }
import ./src/grammar {
  Place, gains, is_text, is_whole, next_place, place_after, reads_in_parts, repeat_count, text_of,
}
import ./src/links { Link, Links, is_clean }
import ./src/palette
import ./src/pen { Pen }
import ./src/rectangles
import ./src/repeats { LastCharacter, no_character }
import ./src/rgb
import ./src/scanner { Scanner, has_no_inner_controls, is_control }
import ./src/stretches
import ./src/target as targets
import ./src/text_order { Reader, is_address, may_join, only_adds_addresses }

part proofs/bytewise, proofs/text

pub type Target = targets.Target
pub type Attributes = targets.Attributes
pub type Palette = palette.Palette
pub type PaletteError = palette.PaletteError
pub type Theme = palette.Theme
pub type Rgb = rgb.Rgb
pub type HexColor = rgb.HexColor
pub type Gap = stretches.Gap

pub data Options {
  // Ends each line plain and styles the next afresh, so that lines can be paged or given prefixes.
  standalone_lines: Bool = false,

  // An escape code is held in memory until it ends, and one of more bytes than this is dropped.
  // There's no limit unless you set one, since a picture is a single code.
  max_code_size: Size = system.default_decode_limit,

  // Keeps highlights and faded text visible, where the target lacks their colors or attributes.
  keep_emphasis: Bool = false,

  // With emphasis kept, two colors count as apart if their red, green or blue differ by this much.
  emphasis_gap: Gap = 32,
}

// Rewrites one stream. Feed it each chunk, and then call `finish`.
pub unique type Restyler {
  standalone_lines: Bool,
  scanner: Scanner,
  pen: Pen,
  links: Links,

  // What a repeat would draw, if that's the input's and on this line.
  repeatable: LastCharacter = no_character,
}
  claim @scanner.is_sound()
  claim @scanner.place() == :text or @repeatable == @repeatable.closed()

// Rewrites a whole text at once.
pub fn rewrite(text: Str, target: Target, options: Options = Options {}) -> Text {
  var restyler = Restyler(target, options)
  body = restyler.feed(text)
  body + restyler.finish()
}

pub fn Restyler.new(take target: Target, options: Options = Options {}) -> Restyler {
  claim result.pen.keeps_emphasis() == options.keep_emphasis

  Restyler {
    standalone_lines: options.standalone_lines,
    scanner: Scanner(options.max_code_size),
    links: Links(target.has_links),
    pen: Pen(target, if options.keep_emphasis { options.emphasis_gap } else { none }),
  }
}

// Returns the output for the next chunk, which may end in the middle of an escape code.
pub fn Restyler.feed(edit self, chunk: Str) -> Text {
  claim if bytewise(old self, chunk) is some(fed) {
    identical(self, fed.restyler) and result == fed.output.utf8_lossy()
  }

  // Nothing is replaced unless `feed_bytes` left a link or a code open that isn't UTF-8.
  @feed_bytes(chunk).utf8_lossy()
}

// Like `feed`, for a chunk that may end in the middle of a character, or not be UTF-8 at all.
pub fn Restyler.feed_bytes(edit self, chunk: [u8]) -> List<u8> {
  claim if bytewise(old self, chunk) is some(fed) {
    identical(self, fed.restyler) and result == fed.output
  }

  claim passes_text_on(old self, self, chunk, result)

  var out = List<u8>()
  out.reserve(chunk.size)
  for at, byte in chunk {
    invariant if bytewise(old self, chunk[..at]) is some(fed) {
      identical(self, fed.restyler) and out == fed.output
    }

    invariant passes_text_on(old self, self, chunk[..at], out)

    spec (before, text) = (self, text_of(out))
    @step(byte, edit out)
    spec address = address_between(before, self, byte)
    proof may_go_on((old self).reader(), chunk[..at], text, before.reader(), address, byte)
  }

  out
}

// Returns the last of the output, which leaves the terminal plain. An escape code that the stream
// left unfinished is dropped.
pub fn Restyler.finish(take self) -> Text {
  claim is_whole(result) and text_of(result) == (old self).owed_text()

  var out = List<u8>()
  @links.end_label(edit @pen, edit out)
  @leave_plain(edit out)
  out.into_text() else panic("an encoded address and the closing codes are ASCII")
}

inline fn Restyler.step(edit self, byte: u8, edit out: List<u8>) {
  // What a byte does can't depend on what its chunk has written so far. `obey_code`, `end_line`
  // and `prepare_for_tab` aren't given `out`, so that this holds whatever they do.
  claim if (old self).stepped(byte) is some(alone) { identical(self, alone.0) }
  claim if (old self).stepped(byte) is some(alone) { out == old out + alone.1 }

  claim passes_byte_on(old self, self, byte, old out, out)

  // No character skips its style, and no line's end spreads a background that the input lacks.
  spec text = (old self).reader().text_for(byte)
  claim if text.last() is some(last) and last > ' ' and last != 0x7f { @pen.shows_source() }
  claim if text.last() is some('\n'..='\r') { @pen.may_scroll() }

  // In a line that stands alone, a tab looks as a space would.
  claim if @standalone_lines and text.last() == '\t' { @pen.is_ready_for(' ') }

  match @scanner.step(byte) {
    :literal => @write_literal(byte, edit out)
    :consumed => @repeatable = @repeatable.closed()
    :end_of_code => {
      Handling { preparation, is_sent } = @obey_code()
      append_part(edit out, preparation)
      proof reads_in_parts(:text, out, @scanner.code)
      if is_sent { out.extend(@scanner.code) }
    }
  }
}

inline fn Restyler.write_literal(edit self, byte: u8, edit out: List<u8>) {
  proved require is_control(byte) or @scanner.place() == :text

  claim if byte != 0x1b {
    gains(old out, out, if is_line_end(byte) { (old @links).owed_text() + [byte] } else { [byte] })
  }

  if is_control(byte) {
    @prepare_for_control(byte, edit out)
  } else {
    @repeatable = @repeatable.after(byte)
    @prepare_for_visible(byte, edit out)
  }

  out.push(byte)
}

// Only a line's end, and a tab in a line that stands alone, need anything written before them.
inline fn Restyler.prepare_for_control(edit self, byte: u8, edit out: List<u8>) {
  if is_line_end(byte) {
    ending = @end_line()
    append_part(edit out, ending)
  } else {
    @repeatable = @repeatable.closed()
    if byte == '\t' and @standalone_lines {
      preparation = @prepare_for_tab()
      append_part(edit out, preparation)
    }
  }
}

inline fn Restyler.prepare_for_visible(edit self, byte: u8, edit out: List<u8>) {
  @links.prepare_for(byte, edit out)
  @pen.prepare_for(byte, edit out)
}

// Returns what has to come before a tab that a pager draws as spaces. It's no part of a label.
fn Restyler.prepare_for_tab(edit self) -> List<u8> {
  claim @pen.is_ready_for(' ') and gains([], result, [])

  var out = List<u8>()
  if @links.is_supported { @links.prepare_for(' ', edit out) }
  @pen.prepare_for(' ', edit out)
  out
}

// Returns what has to come before a line's end.
fn Restyler.end_line(edit self) -> List<u8> {
  claim if @standalone_lines { @pen.is_lifted() and @links.is_suspended() }
  claim @pen.may_scroll()
  claim gains([], result, (old @links).owed_text())

  var out = List<u8>()
  @repeatable = no_character
  @links.end_line(@standalone_lines, edit @pen, edit out)
  @pen.end_stretch()
  if @standalone_lines { @leave_plain(edit out) } else { @pen.prepare_for_line_end(edit out) }
  out
}

fn Restyler.leave_plain(edit self, edit out: List<u8>) {
  @links.suspend(edit out)
  @pen.lift(edit out)
}

// What has to be written for a code, and whether the code itself is passed on after that.
type Handling { preparation: List<u8>, is_sent: Bool }

// Takes in the code that was just read.
fn Restyler.obey_code(edit self) -> Handling {
  proved require @scanner.is_too_long or has_no_inner_controls(@scanner.code)

  claim not (result.is_sent and @scanner.is_too_long)

  // It may end a link, whose address then leaves nothing to repeat, or it may write out a repeat.
  spec is_written_out = not (old @scanner).is_too_long and not (old @pen).target.has_other_codes
  spec count = if is_written_out { repeat_count((old @scanner).code) } else { 0 }
  spec repeated = (old @repeatable).bytes().repeat(count)
  claim if @links.current != old @links.current and (old @links).owes_address() {
    gains([], result.preparation, (old @links).owed_text()) and @repeatable == no_character
  } else {
    gains([], result.preparation, repeated) and @repeatable == old @repeatable
  }

  claim if repeated.last() is some(last) { last >= ' ' and @pen.is_ready_for(last) }

  code = @scanner.code
  meaning = if @scanner.is_too_long { codes.meaning_if_too_long(code) } else { codes.meaning(code) }
  is_sent = @pen.target.has_other_codes and @may_send(meaning)

  var out = List<u8>()
  match take meaning {
    :style(parameters) => @pen.apply(parameters)
    :link(link) => @switch_link(link, edit out)
    :repeat(_) if @pen.target.has_other_codes => @prepare_for_repeat(edit out)
    :repeat(times) => @spell_out_repeat(times, edit out)
    :other(effect) => @obey_effect(effect, edit out)
    :rectangle_style(_, _) | :ignored => {}
  }

  Handling { preparation: out, is_sent }
}

// Whether a target that takes other codes gets this one as it is.
inline fn Restyler.may_send(self, meaning: Meaning) -> Bool {
  match meaning {
    :style(_) | :link(_) | :ignored => false
    :rectangle_style(parameters, reverses) => rectangles.suits(@pen.target, parameters, reverses)
    // With no character of the input's to repeat, it could repeat an address or a prefix.
    :repeat(_) => @repeatable.last_byte() is not none
    :other(_) => true
  }
}

fn Restyler.switch_link(edit self, take link: Link?, edit out: List<u8>) {
  proved require is_clean(link)

  if link == @links.current { return }
  if @links.owes_address() { @repeatable = no_character }
  @links.switch_to(link, edit @pen, edit out)
}

// Writes the characters that a repeat would draw.
fn Restyler.spell_out_repeat(edit self, count: Size, edit out: List<u8>) {
  claim gains(old out, out, @repeatable.bytes().repeat(count))
  claim @links.current == old @links.current
  claim if @repeatable.bytes().repeat(count).last() is some(last) { @pen.is_ready_for(last) }

  characters = @repeatable.repeated(count)
  for at, byte in characters {
    invariant gains(old out, out, characters[..at]) and @links.current == old @links.current
    invariant at == 0 or @pen.is_ready_for(characters[at - 1])

    @prepare_for_visible(byte, edit out)
    out.push(byte)
  }
}

// Writes what the characters need, for a repeat that's passed on as a code.
fn Restyler.prepare_for_repeat(edit self, edit out: List<u8>) {
  claim gains(old out, out, []) and @links.current == old @links.current

  byte = @repeatable.last_byte() else return
  @links.prepare_for_repeat(byte, edit out)
  @pen.prepare_for(byte, edit out)
}

fn Restyler.obey_effect(edit self, effect: Effect, edit out: List<u8>) {
  // A reset ends a link, whose address has to come before the line is left plain for it.
  if effect is :resets(_) { @switch_link(none, edit out) }
  if @pen.target.has_other_codes { @prepare_for_effect(effect, edit out) }
  match effect {
    :nothing | :erases | :fills(_) => {}
    :saves(kind) => @pen.save(kind)
    :restores(kind) => @pen.restore(kind)
    :switches_screens(_) => @pen.switch_screens()
    :resets(is_soft) => @pen.reset(is_soft)
  }
}

fn Restyler.prepare_for_effect(edit self, effect: Effect, edit out: List<u8>) {
  claim gains(old out, out, []) and @links.current == old @links.current

  match effect {
    :nothing | :switches_screens(false) => {}
    :erases | :switches_screens(true) => @pen.prepare_for_erase(edit out)
    // Every character but a space needs its whole style, so any one can stand for the fill's.
    :fills(is_space) => @pen.prepare_for(if is_space { ' ' } else { '#' }, edit out)
    :saves(:screen) => {
      @prepare_for_saved_state(edit out)

      // The alternate screen is cleared on the way in. A line that stands alone has to stay plain
      // for the save, but that erase still comes between two stretches.
      if @standalone_lines { @pen.record_erase() } else { @pen.prepare_for_erase(edit out) }
    }
    :saves(_) | :restores(_) | :resets(_) => @prepare_for_saved_state(edit out)
  }
}

// Terminals differ on what a save, a restore or a reset does to a link. And a line that stands
// alone can't rely on a style that another line saved.
fn Restyler.prepare_for_saved_state(edit self, edit out: List<u8>) {
  if @standalone_lines { @leave_plain(edit out) } else { @links.suspend(edit out) }
}

// Adds to the output, which gains just the text that's in `more`.
inline fn append_part(edit out: List<u8>, take more: List<u8>) {
  claim out == old out + old more
  claim if is_whole(old more) { gains(old out, out, text_of(old more)) }

  proof reads_in_parts(:text, out, more)
  out.append(more)
}

// These are line feed, vertical tab, form feed and carriage return. Counting the last keeps codes
// from coming between a CR and its LF.
fn is_line_end(byte: u8) -> Bool { byte is '\n'..='\r' }
