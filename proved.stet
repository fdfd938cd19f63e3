// The rules about a whole stream, proved of the calls that a user makes.

import ./restyle { Options, Restyler, Target, bytewise, bytewise_resumes }

// However a stream is cut, the output is the same as from a restyler that never sees the cuts.
pub fn cuts_make_no_difference(
  stream: [u8],
  chunks: [[u8]],
  target: Target,
  options: Options,
) -> Bool {
  claim if joined_end_to_end(chunks) == stream { result }

  var cut = Restyler(target, options), uncut = Restyler(target, options)
  feed_chunks(edit cut, chunks) == feed_each_byte(edit uncut, stream)
    and cut.finish() == uncut.finish()
}

fn feed_chunks(edit restyler: Restyler, chunks: [[u8]]) -> List<u8> {
  claim if bytewise(old restyler, joined_end_to_end(chunks)) is some(fed) {
    identical(restyler, fed.restyler) and result == fed.output
  }

  var output = List<u8>()
  for at, chunk in chunks {
    invariant if bytewise(old restyler, joined_end_to_end(chunks[..at])) is some(fed) {
      identical(restyler, fed.restyler) and output == fed.output
    }

    proof bytewise_resumes(old restyler, joined_end_to_end(chunks[..at]), chunk)
    output.append(restyler.feed_bytes(chunk))
  }

  output
}

fn feed_each_byte(edit restyler: Restyler, stream: [u8]) -> List<u8> {
  claim bytewise(old restyler, stream) is some(fed)
    and identical(restyler, fed.restyler)
    and result == fed.output

  var output = List<u8>()
  for at, byte in stream {
    invariant bytewise(old restyler, stream[..at]) is some(fed)
      and identical(restyler, fed.restyler)
      and output == fed.output

    (next, written) = restyler.stepped(byte) else panic("a step that returns has a result")
    restyler = next
    output.append(written)
  }

  output
}
