// The targets, options and codes that many tests use.

import restyle { Attributes, Gap, Options, Palette, Restyler, Target, rewrite }

pub const keep = Options { keep_emphasis: true }

// Runs the test twice, with emphasis kept and not.
pub fn each_emphasis(emphasis_gap: Gap = 32, standalone_lines: Bool = false) -> Options {
  Options { standalone_lines, keep_emphasis: each(false, true), emphasis_gap }
}

// A terminal that lacks nothing.
pub fn full() -> Target {
  Target { palette: Palette.true_color(), attributes: Attributes.all(), has_links: true }
}

// A terminal with other codes and no links.
pub fn target_with(palette: Palette, attributes: Attributes = Attributes.basic()) -> Target {
  Target { palette, attributes }
}

pub fn standalone(text: Str, target: Target = full()) -> Text {
  rewrite(text, target, Options { standalone_lines: true })
}

// Like `rewrite`, with each byte in a chunk of its own.
pub fn rewrite_bytewise(stream: [u8], target: Target, options: Options = Options {}) -> List<u8> {
  var restyler = Restyler(target, options), output = List<u8>()
  for byte in stream { output.append(restyler.feed_bytes([byte])) }
  concat([output, restyler.finish()])
}

pub fn open(address: Str) -> Text { "\x1b]8;;{address}\x1b\\" }

pub const close = "\x1b]8;;\x1b\\"
