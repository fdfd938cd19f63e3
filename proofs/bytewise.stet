// What a restyler does if it's fed one byte at a time. No chunk comes into this, so code that's
// proved to agree with it can't depend on where chunks are cut.

part of restyle

internal spec data Fed { restyler: Restyler, output: List<u8> }

// This is none only if a step doesn't return, as when memory runs out.
internal spec fn bytewise(start: Restyler, bytes: [u8]) -> Fed? {
  last = bytes.last() else return Fed { restyler: start, output: [] }
  before = try bytewise(start, bytes[..bytes.size - 1])
  (restyler, output) = try before.restyler.stepped(last)
  Fed { restyler, output: before.output + output }
}

// Takes one step on a copy. The result is optional so that a proof can ask whether it returned.
internal fn Restyler.stepped(self, byte: u8) -> (Restyler, List<u8>)? {
  var next = Restyler {
    standalone_lines: @standalone_lines,
    scanner: @scanner,
    pen: @pen,
    links: @links,
    repeatable: @repeatable,
  }

  var out = List<u8>()
  next.step(byte, edit out)
  (next, out)
}

internal proof fn bytewise_resumes(start: Restyler, first: [u8], second: [u8]) {
  claim if bytewise(start, first + second) is some(whole) {
    bytewise(start, first) is some(head)
      and bytewise(head.restyler, second) is some(tail)
      and identical(whole.restyler, tail.restyler)
      and whole.output == head.output + tail.output
  }

  if second.size > 0 { bytewise_resumes(start, first, second[..second.size - 1]) }
}
