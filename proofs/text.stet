// What feeding a restyler does to a stream's text, as claims state it.

part of restyle

// Whether the output has the input's text, with at most addresses added, and no unfinished code.
internal spec fn passes_text_on(
  before: Restyler,
  after: Restyler,
  input: [u8],
  output: [u8],
) -> Bool {
  text = text_from(before.place(), input)
  is_whole(output)
    and only_adds_addresses(text, text_of(output))
    and (not before.links.is_supported or text_of(output) == text)
    and after.place() == place_after(before.place(), input)
    and after.links.is_supported == before.links.is_supported
}

// Where the input so far has ended, which may be inside a code.
internal spec fn Restyler.place(self) -> Place { @scanner.place() }

// The address that has yet to be spelled out, if any.
internal spec fn Restyler.owed_text(self) -> [u8] { @links.owed_text() }
