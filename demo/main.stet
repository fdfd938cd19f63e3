// A filter that restyles standard input, as in `git log --color | demo --colors ansi16`.

import cli
import colors { ColorSupport }
import io
import restyle { Gap, Options, Restyler, Target, Theme }

// Rewrites colored text for a plainer terminal.
data Arguments {
  colors: ColorSupport = :ansi16,  // what the terminal can show
  theme: Theme = :dark,            // its background
  links: Bool,                     // it has hyperlinks
  standalone: Bool,                // make each line stand alone
  emphasis: Bool,                  // keep highlights and faded text visible
  gap: Gap = 32,                   // how far colors have to differ to count as apart
}

Arguments is cli.Cli { colors as "--colors", theme as "--theme" }

fn main() -> u8 {
  arguments = cli.read<Arguments>("demo") catch e { return cli.report(e) }
  target = Target { ..Target(arguments.colors, arguments.theme), has_links: arguments.links }
  options = Options {
    standalone_lines: arguments.standalone,
    keep_emphasis: arguments.emphasis,
    emphasis_gap: arguments.gap,
  }

  var restyler = Restyler(target, options)
  while io.read_stdin_chunk() is some(chunk) { io.write_stdout(restyler.feed_bytes(chunk)) }
  io.write_stdout(restyler.finish())
  0
}
