// The rules about a whole stream, proved of the calls that a user makes.

import ./restyle { Options, Restyler, Target, bytewise, bytewise_resumes, passes_text_on }
import ./src/grammar { is_whole, reads_in_parts, text_of }
import ./src/text_order {
  Reader, adds_nothing_with_links, may_add_address, may_join, only_adds_addresses, reader_for,
}

pub fn rewrite_chunks(chunks: [[u8]], target: Target, options: Options) -> List<u8> {
  spec stream = joined_end_to_end(chunks)
  spec reader = reader_for(target, options.max_code_size)

  // The text comes out whole and in order, and only a terminal without links has any added.
  claim any end: Reader { only_adds_addresses(reader, stream, text_of(result), end) }
  claim if target.has_links { text_of(result) == reader.text_in(stream) }

  // No code is left unfinished, to swallow what's printed next.
  claim is_whole(result)

  var restyler = Restyler(target, options)
  body = feed_chunks(edit restyler, chunks)
  spec (last, address) = (restyler.reader(), restyler.owed_text())
  ending = restyler.finish()
  proof may_add_address(last, address)
  proof may_join(reader, stream, text_of(body), last, [], address, last.after_adding(address))
  prove if target.has_links { text_of(body) == reader.text_in(stream) } by {
    adds_nothing_with_links(reader, stream, text_of(body), last)
  }

  proof reads_in_parts(:text, body, ending)
  concat([body, ending])
}

// However a stream is cut, the output is the same as from a restyler that never sees the cuts.
pub fn cuts_make_no_difference(
  stream: [u8],
  chunks: [[u8]],
  target: Target,
  options: Options,
) -> Bool {
  claim if joined_end_to_end(chunks) == stream { result }

  var cut = Restyler(target, options), uncut = Restyler(target, options)
  feed_chunks(edit cut, chunks) == feed_each_byte(edit uncut, stream)
    and cut.finish() == uncut.finish()
}

fn feed_chunks(edit restyler: Restyler, chunks: [[u8]]) -> List<u8> {
  claim if bytewise(old restyler, joined_end_to_end(chunks)) is some(fed) {
    identical(restyler, fed.restyler) and result == fed.output
  }

  claim passes_text_on(old restyler, restyler, joined_end_to_end(chunks), result)

  var output = List<u8>()
  for at, chunk in chunks {
    invariant if bytewise(old restyler, joined_end_to_end(chunks[..at])) is some(fed) {
      identical(restyler, fed.restyler) and output == fed.output
    }

    invariant passes_text_on(old restyler, restyler, joined_end_to_end(chunks[..at]), output)

    spec earlier = joined_end_to_end(chunks[..at])
    spec (start, middle) = ((old restyler).reader(), restyler.reader())
    written = restyler.feed_bytes(chunk)
    proof bytewise_resumes(old restyler, earlier, chunk)
    proof reads_in_parts(:text, output, written)
    proof may_join(
      start,
      earlier,
      text_of(output),
      middle,
      chunk,
      text_of(written),
      restyler.reader(),
    )
    output.append(written)
  }

  output
}

fn feed_each_byte(edit restyler: Restyler, stream: [u8]) -> List<u8> {
  claim bytewise(old restyler, stream) is some(fed)
    and identical(restyler, fed.restyler)
    and result == fed.output

  var output = List<u8>()
  for at, byte in stream {
    invariant bytewise(old restyler, stream[..at]) is some(fed)
      and identical(restyler, fed.restyler)
      and output == fed.output

    (next, written) = restyler.stepped(byte) else panic("a step that returns has a result")
    restyler = next
    output.append(written)
  }

  output
}
