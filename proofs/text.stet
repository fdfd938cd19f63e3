// What feeding a restyler does to a stream's text, as claims state it.

part of restyle

// Whether the output has the input's text, with at most addresses added, and no unfinished code.
internal spec fn passes_text_on(
  before: Restyler,
  after: Restyler,
  input: [u8],
  output: [u8],
) -> Bool {
  is_whole(output) and only_adds_addresses(before.reader(), input, text_of(output), after.reader())
}

// How far the input has been read.
internal spec fn Restyler.reader(self) -> Reader {
  Reader {
    gets_addresses: not @links.is_supported,
    writes_repeats: not @pen.target.has_other_codes,
    max_code_size: @scanner.max_code_size,
    place: @scanner.place(),
    sequence: @scanner.sequence(),
    last: @repeatable,
  }
}

// The address that has yet to be spelled out, if any.
internal spec fn Restyler.owed_text(self) -> [u8] { @links.owed_text() }

// Whether the output gains what a byte stands for, and first any address that's written for it.
spec fn passes_byte_on(
  before: Restyler,
  after: Restyler,
  byte: u8,
  output: [u8],
  grown: [u8],
) -> Bool {
  address = address_between(before, after, byte)
  reader = before.reader().after_adding(address)
  gains(output, grown, address + reader.text_for(byte)) and after.reader() == reader.after(byte)
}

// An address that's owed is written where its line or its link ends.
spec fn address_between(before: Restyler, after: Restyler, byte: u8) -> [u8] {
  ends_label = if is_text(before.scanner.place(), byte) {
    is_line_end(byte)
  } else {
    after.links.current != before.links.current
  }

  if ends_label { before.owed_text() } else { [] }
}

proof fn may_go_on(
  start: Reader,
  stream: [u8],
  output: [u8],
  reader: Reader,
  address: [u8],
  byte: u8,
) {
  require only_adds_addresses(start, stream, output, reader)
  require address.is_empty() or (reader.gets_addresses and is_address(address))

  spec next = reader.after_adding(address)
  claim only_adds_addresses(
    start,
    stream + [byte],
    output + address + next.text_for(byte),
    next.after(byte),
  )

  may_join(start, stream, output, reader, [], address, next)
  may_join(start, stream, output + address, next, [byte], next.text_for(byte), next.after(byte))
}
