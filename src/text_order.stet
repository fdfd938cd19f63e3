// The rule that text comes out whole and in order, with only addresses added, as claims state it.

import ./grammar { Place, is_text, next_place, next_sequence, repeat_count, sequence_with }
import ./repeats { LastCharacter, no_character }
import ./target { Target }

// Reads the text in a stream, counting the characters of each repeat that's written out.
pub spec data Reader {
  gets_addresses: Bool,
  writes_repeats: Bool,
  max_code_size: Int,
  place: Place = :text,
  sequence: [u8]? = none,
  last: LastCharacter = no_character,
}

pub spec fn reader_for(target: Target, max_code_size: Int) -> Reader {
  Reader {
    gets_addresses: not target.has_links,
    writes_repeats: not target.has_other_codes,
    max_code_size,
  }
}

// The text that this byte of the stream stands for.
pub spec fn Reader.text_for(self, byte: u8) -> [u8] {
  if is_text(@place, byte) { return [byte] }
  code = sequence_with(@sequence, byte, @max_code_size) else return []
  if @writes_repeats { @last.bytes().repeat(repeat_count(code)) } else { [] }
}

pub spec fn Reader.after(self, byte: u8) -> Reader {
  Reader {
    ..self,
    place: next_place(@place, byte),
    sequence: next_sequence(@place, @sequence, byte, @max_code_size),
    last: if not is_text(@place, byte) {
      @last.closed()
    } else {
      match byte {
        '\n'..='\r' => no_character
        0x00..=0x1f | 0x7f => @last.closed()
        else => @last.after(byte)
      }
    },
  }
}

// An address leaves nothing to repeat.
pub spec fn Reader.after_adding(self, address: [u8]) -> Reader {
  if address.is_empty() { self } else { Reader { ..self, last: no_character } }
}

pub spec fn Reader.text_in(self, stream: [u8]) -> [u8] {
  decreases stream.size

  first = stream.first() else return []
  @text_for(first) + @after(first).text_in(stream[1..])
}

// Whether `output` is the text in `stream` with any number of addresses put in, if the target gets
// those, and reading it leads from `start` to `end`.
pub spec fn only_adds_addresses(start: Reader, stream: [u8], output: [u8], end: Reader) -> Bool {
  decreases stream.size + output.size

  goes_on_with_text = if stream.first() is some(first) {
    text = start.text_for(first)
    text.is_prefix_of(output)
      and only_adds_addresses(start.after(first), stream[1..], output[text.size..], end)
  } else {
    output.is_empty() and start == end
  }

  goes_on_with_text
    or (start.gets_addresses and any size in 0..output.size + 1 {
      is_address(output[..size])
        and only_adds_addresses(start.after_adding(output[..size]), stream, output[size..], end)
    })
}

// Whether this is a space, and then printable ASCII in parentheses.
pub spec fn is_address(text: [u8]) -> Bool {
  text.size >= 3
    and text[0] == ' '
    and text[1] == '('
    and text[text.size - 1] == ')'
    and every at in 1..text.size { '!' <= text[at] <= '~' }
}

pub proof fn may_add_address(reader: Reader, address: [u8]) {
  require address.is_empty() or (reader.gets_addresses and is_address(address))

  claim only_adds_addresses(reader, [], address, reader.after_adding(address))
}

pub proof fn may_join(
  start: Reader,
  stream: [u8],
  output: [u8],
  middle: Reader,
  more_stream: [u8],
  more_output: [u8],
  end: Reader,
) {
  require only_adds_addresses(start, stream, output, middle)
  require only_adds_addresses(middle, more_stream, more_output, end)
  decreases stream.size + output.size

  claim only_adds_addresses(start, stream + more_stream, output + more_output, end)

  address_size = range_list(0, output.size + 1).find_where(
    size => start.gets_addresses
      and is_address(output[..size])
      and only_adds_addresses(start.after_adding(output[..size]), stream, output[size..], middle)
  )
  if address_size is some(size) {
    next = start.after_adding(output[..size])
    may_join(next, stream, output[size..], middle, more_stream, more_output, end)
    prove (output + more_output)[..size] == output[..size]
  } else if stream.first() is some(first) {
    size = start.text_for(first).size
    may_join(start.after(first), stream[1..], output[size..], middle, more_stream, more_output, end)
    prove (stream + more_stream)[1..] == stream[1..] + more_stream
    prove (output + more_output)[size..] == output[size..] + more_output
  }
}

pub proof fn adds_nothing_with_links(start: Reader, stream: [u8], output: [u8], end: Reader) {
  require only_adds_addresses(start, stream, output, end), not start.gets_addresses
  decreases stream.size

  claim output == start.text_in(stream)

  first = stream.first() else return
  size = start.text_for(first).size
  adds_nothing_with_links(start.after(first), stream[1..], output[size..], end)
}
