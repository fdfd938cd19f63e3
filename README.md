# restyle

Colored output that was written for one terminal often has to appear on another, with sixteen colors or none. This Stet package rewrites a stream's escape codes for the terminal that you describe, which is called the *target*. It picks substitutes that keep text readable, spells out links that the target can't open, and drops codes that change nothing. It does no input or output of its own.

## Trying it
demo/main.stet is a small filter that uses the package. Build it in this folder, and give it an orange word and a link:

```sh
stet build demo/main.stet -o tmp/demo
printf '\033[1m\033[38;2;255;135;0mwarning\033[m: see \033]8;;https://example.com\007the guide\033]8;;\007\n' |
  tmp/demo --colors ansi16 | cat -v
```

The filter merges the two style codes, turns the orange into bright red, and spells out the link. `cat -v` shows each ESC as `^[`:

```text
^[[1;91mwarning^[[0m: see the guide (https://example.com)
```

## Using it in a program
Add it to your project with `stet add PATH/TO/THIS/FOLDER local/restyle`. Then call `rewrite` for a whole text, or feed a `Restyler` one chunk at a time.

```stet
import local/restyle { Options, Restyler, Target, rewrite }

test "a whole text" {
  orange = "\x1b[1m\x1b[38;2;255;135;0mwarning\x1b[39m\x1b[22m"
  expect rewrite(orange, Target(:ansi256)) == "\x1b[1;38;5;208mwarning\x1b[0m"

  link = "\x1b]8;;https://example.com\x07the guide\x1b]8;;\x07"
  expect rewrite(link, Target(:plain)) == "the guide (https://example.com)"
}

test "a stream, in lines that can be paged or given prefixes" {
  var restyler = Restyler(Target(:ansi16), Options { standalone_lines: true })
  expect restyler.feed("\x1b[38;5;1") == ""
  expect restyler.feed("96mone\ntwo") == "\x1b[91mone\x1b[0m\n\x1b[91mtwo"
  expect restyler.finish() == "\x1b[0m"
}
```

Always write what `finish` returns, since it has the last reset. Use `feed_bytes` for chunks from a pipe or a file, which may end inside a character. Set `standalone_lines` for a pager, or if anything else writes to the same terminal between your lines.

## Describing the terminal
`Target(support)` takes `:plain` (no codes at all), `:no_color`, `:ansi16`, `:ansi256` or `:true_color`, which is what std's `terminal.palette` returns. It assumes xterm's colors on a dark background, the usual attributes and no links. For a light background, write `Target(:ansi16, :light)`. Readability is judged by the colors that you describe, so give the real ones if you know them:

```stet
import local/restyle { Attributes, Palette, Rgb, Target, rewrite }

test "a terminal with four colors" {
  numbered = [Rgb(0x000000), Rgb(0xaa0000), Rgb(0x007700), Rgb(0xaa5500)]
  target = Target {
    palette: Palette(numbered, text: Rgb(0x333333), background: Rgb(0xffffff)),
    attributes: Attributes { bold: true, underline: true },
    has_links: true,
  }

  expect rewrite("\x1b[3;38;5;114mok", target) == "\x1b[4;32mok\x1b[0m"
}
```

There are ready-made palettes too (`Palette.no_color()`, `ansi8()`, `ansi16()`, `ansi256()` and `true_color()`), and attributes (`Attributes.basic()`, `common()` and `all()`).

| If the target lacks | It gets |
|-|-|
| A background color | The nearest one, going mostly by hue |
| A text color | The nearest one that can be read on the background |
| Bright text (colors 8 to 15), where it has bold and just eight colors | Bold text in the *base color*, whose number is 8 less, if that can be read |
| Italics, or a double or curly underline | A plain underline |
| Inverse | The two colors swapped |
| Another attribute | The text without it, so concealed text shows |
| Links | `text (address)`, unless the text is the address |
| Other codes (`has_other_codes: false`) | The characters that a repeat code draws, and nothing for the rest. Otherwise cursor moves, titles and pictures pass through |

Some terminals brighten bold text whose color has the *short form*, and so draw `1;30;100` as gray on gray. That's only written if the input asked for it. Otherwise the text gets the *long form*, as in `1;38;5;0;100`, or another color if the target has under 256.

## Keeping emphasis
A menu's selection or a diff's changed word can vanish when its background gets a substitute, and a dim hint can look like real text. Set `keep_emphasis` to keep them visible, or give the demo `--emphasis`.

```stet
import local/restyle { Options, Target, rewrite }

test "a selection and a hint" {
  options = Options { keep_emphasis: true }
  expect rewrite("one \x1b[30;46mtwo", Target(:no_color), options) == "one \x1b[7mtwo\x1b[0m"
  expect rewrite("git \x1b[2mstatus", Target(:ansi16), options) == "git \x1b[90mstatus\x1b[0m"
}
```

A *stretch* is a run of characters on one line with one background. If the target lacks that background, the stretch gets a color that keeps it apart from the default background and from the character before it. Where no color will do, it gets a *mark*, which is inverse or underline. Two colors are *apart* if their red, green or blue differ by at least `emphasis_gap` (the demo's `--gap`), which is from 1 to 255, and 32 by default. The default background counts, so give the theme even for a target with no color.

Text in the default color that's dim or struck gets a gray, where the target lacks that attribute. NOTES.md has the exact rules for all of these choices.

## Limits
- Colors are judged by the palette's values. A terminal that draws bold text brighter, or dim text darker, may show less contrast, or none.
- A repeat that's written out draws at most 1,000 characters.
- A code that sets (`$r`) or reverses (`$t`) a rectangle's attributes gets no substitutes. It's passed on only if all its parameters are known, and the target has every color and attribute that it could turn on. Otherwise it's dropped whole. For `$t`, 0 or no attribute means bold, underline, blink and inverse. Such a code may give a color that the target has in its long form, as in `38;5;1`, even to a target with under 256 colors. The package doesn't know what's on the screen, so text that the code recolors may get its background's color, lose its long form, or be drawn like `1;30;100`.
- A prompt's conceal code waits for a visible character, as any style code does. So after `Password: ` and `ESC [ 8 m`, the echo of a typed password shows.
- A line that scrolls in may lack a background that was just set, since that waits too.
- An address is written wherever the cursor is. After a cursor move or a carriage return, it may land away from its text or be overwritten.
- A code that's wrapped for tmux (`ESC P tmux;`) or screen loses its wrapper, so it doesn't reach the outer terminal, and a picture is lost.
- A title or a picture that never ends takes in the text up to the next escape, which is lost. So does the Linux console's `ESC ] R`.
- A background that stands in for inverse may spread where a long line wraps, since the package doesn't know the screen's width.
- On eight colors, bright text whose base color can't be read looks like plain text in another color. With a dark theme, bright black comes out as white, and the Linux console's bright blue as magenta.
- To keep emphasis, nothing is held back to see what follows. So a stretch may merge with a later background that the target has, a highlight that's drawn only by an erase gets no mark, and pictures and gradients may get stripes.
- Only marks are compared. So a marked stretch can look just like a neighbor that has the input's own inverse or underline, or like a stretch that an erase separates it from.

For input that you don't trust, turn `has_other_codes` off, and set `Options.max_code_size`, since a code is held in memory until it ends. Even then this isn't a sanitizer: controls such as backspace, carriage return and U+009B, which some terminals take for `ESC [`, pass through.

Hostile input can still multiply the output, and a chunk's output is held in memory, so feed it in small chunks.
- **Repeats** can make it 666 times as large, as six bytes can ask for 999 characters of four bytes. So 40 KB can give 27 MB.
- **Lines that stand alone** each get their link again. A line of two bytes can gain about `max_code_size` bytes, or three times that where an address is spelled out and percent-encoded. With a limit of 4,096, 40 KB can give 220 MB, and with none the output can grow with the square of the input.
- If you leave `has_other_codes` on for a target with links, a link's code is also written again after each save or restore.

## What's proved
These hold for any bytes that you give `feed_bytes`, with any target and options:
- The output doesn't depend on where chunks are cut, and never ends inside an escape code.
- The text comes out whole and in order. All that's added is a repeat's characters, for a target without other codes, and printable ASCII of the form ` (address)`, for one without links.

These hold for the style that's picked to stand in for each of the input's:
- It has only colors and attributes that the target has. It keeps each attribute that the target has, though an underline's color needs an underline, and it adds only the stand-ins above.
- It keeps a pair of colors that the target has, unless they're swapped for inverse, the text gets a gray, or the target lacks the long form that it needs.
- Text and a background that differed never get the same color.
- Text has a contrast of at least 3 to 1, or 2 to 1 if it's bright text in its base color. If the input's pair or the target's default pair has less, it has at least the lower of those.
- Text gains bold just where it's bright, gets its base color on eight colors and isn't hidden on purpose. It gets that color wherever it can be read.
- Bold text gets a short form on the bright version of its color, as in `1;30;100`, only if the input had just that. With 256 colors, bold text that keeps its color keeps its long form.
- Emphasis adds nothing unless you ask for it, hides no text, and leaves alone a style that the target has in full. A new stretch on a background that the target lacks stays apart wherever it was apart, if one choice can do that. Dim or struck text that needs a gray gets the best that will do.

These hold for the codes that are written, going by the package's own record of the terminal's style:
- They lead to exactly the picked style, and none has more than 63 bytes of parameters, which is tmux's limit.
- Each character of the input, other than a space or a control, is written in the picked style, and gets no code if it would look right without one.
- A line ends with no background but the input's own, or its substitute. In a line that stands alone, a tab is styled as a space would be.

The proofs cover the calls that return. Three things are checked at run time, and would panic: that only a palette's own colors are looked up in it, that some text can be read on a background that emphasis chose, and that what `finish` returns is UTF-8.

## What's only tested
The proofs stop short of what a code's bytes mean to a terminal. Tests cover the rest, with examples and with generated streams that are drawn on a separate model of a terminal:
- They check that the input's style codes and color numbers are read rightly, and that the record of the terminal's style is right, even after saves, restores and resets.
- They check that text gets the right link or address, that an address comes once, and that each line that stands alone looks right by itself.
- They check the style of an address, a repeat or an erase, which styles show on a space, and that no other style code is needless.
- They check which rectangle codes are passed on, and that a repeat draws nothing after invalid UTF-8. Other codes pass through unchecked.
- They check which substitute is nearest, when a background is given up, and that the contrast formula and the ready-made palettes match WCAG's and xterm's.
- They compare emphasis with a slow model. That covers your gap, the record of the character before, the order of the choices, what's remembered, which grays will do and how they rank.
- They check that `feed` and `rewrite` give what `feed_bytes` does, when the input is all text.

To check it all, run `stet prove --thorough` and then `stet test --thorough --scripts`.
