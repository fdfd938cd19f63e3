# restyle

A Stet package that rewrites a stream's color and style escape codes for what a terminal supports. It picks substitutes that keep text readable, spells out links that the terminal can't open, and drops codes that change nothing. It does no input or output of its own.

Add it to a project with `stet add PATH/TO/THIS/FOLDER local/restyle`.

```stet
import local/restyle { Options, Restyler, Target, rewrite }

test "a whole text" {
  orange = "\x1b[1m\x1b[38;2;255;135;0mwarning\x1b[39m\x1b[22m"
  expect rewrite(orange, Target(:ansi256)) == "\x1b[1;38;5;208mwarning\x1b[0m"

  link = "\x1b]8;;https://example.com\x07the guide\x1b]8;;\x07"
  expect rewrite(link, Target(:plain)) == "the guide (https://example.com)"
}

test "a stream, in lines that can be paged or given prefixes" {
  var restyler = Restyler(Target(:ansi16), Options { standalone_lines: true })
  expect restyler.feed("\x1b[38;5;1") == ""
  expect restyler.feed("96mone\ntwo") == "\x1b[91mone\x1b[0m\n\x1b[91mtwo"
  expect restyler.finish() == "\x1b[0m"
}
```

Always write what `finish` returns, since it has the last reset. Use `feed_bytes` for chunks from a pipe or a file, which may end inside a character. Set `standalone_lines` for a pager, or if anything else writes to the same terminal between your lines. A tab is then styled as a space would be, since a pager draws it as spaces.

demo/main.stet is a whole filter:

    stet build demo/main.stet -o tmp/demo
    git log --color | tmp/demo --colors ansi16 --standalone

## Describing the terminal
`Target(support)` takes `:plain` (no codes at all), `:no_color`, `:ansi16`, `:ansi256` or `:true_color`, which is what std's `terminal.palette` returns. It assumes xterm's colors on a dark background, the usual attributes and no links. For a light background, write `Target(:ansi16, :light)`. Readability is judged by the colors that you describe, so give the real ones if you know them:

```stet
import local/restyle { Attributes, Palette, Rgb, Target, rewrite }

test "a terminal with four colors" {
  numbered = [Rgb(0x000000), Rgb(0xaa0000), Rgb(0x007700), Rgb(0xaa5500)]
  target = Target {
    palette: Palette(numbered, text: Rgb(0x333333), background: Rgb(0xffffff)),
    attributes: Attributes { bold: true, underline: true },
    has_links: true,
  }

  expect rewrite("\x1b[3;38;5;114mok", target) == "\x1b[4;32mok\x1b[0m"
}
```

There are ready-made palettes too (`Palette.no_color()`, `ansi8()`, `ansi16()`, `ansi256()` and `true_color()`), and attributes (`Attributes.basic()`, `common()` and `all()`).

| If the target lacks | It gets |
|-|-|
| A background color | The nearest one, going mostly by hue |
| A text color | The nearest one that can be read on the background |
| Bright text (colors 8 to 15), where it has bold, exactly eight numbered colors and no true color | Bold text in the base color, whose number is 8 less. If that has under 2 to 1 of contrast on the background, the nearest color that can be read, with no bold added |
| The long form of a color from 0 to 7, for bold text on its bright twin | A text color that can be read there |
| Italics, or a double or curly underline | A plain underline |
| Inverse | The two colors swapped |
| Another attribute | The text without it, so concealed text shows |
| Links | `text (address)`, unless the text is the address |
| Other codes (`has_other_codes: false`) | The characters that a repeat code draws, and nothing for the rest. Otherwise cursor moves, titles and pictures pass through |

Some terminals brighten bold text whose color has the short form, and so draw `1;30;100` as gray on gray. That's only written if the input asked for it. Otherwise a target with all 256 colors gets the long form, `1;38;5;0;100`. There, bold text that you gave the long form keeps it on any background, so long as it keeps its color.

tmux ignores a style code with more than 63 bytes of parameters, so changes that need more come as several codes in a row. No color is cut in two.

## Keeping emphasis
A menu's selection or a diff's changed word can vanish when its background gets a substitute, and a dim hint can look like real text. Set `keep_emphasis` to keep them visible, or give the demo `--emphasis`.

```stet
import local/restyle { Options, Target, rewrite }

test "a selection and a hint" {
  options = Options { keep_emphasis: true }
  expect rewrite("one \x1b[30;46mtwo", Target(:no_color), options) == "one \x1b[7mtwo\x1b[0m"
  expect rewrite("git \x1b[2mstatus", Target(:ansi16), options) == "git \x1b[90mstatus\x1b[0m"
}
```

Two colors are *apart* if their red, green or blue differ by at least `emphasis_gap` (the demo's `--gap`), which is from 1 to 255, and 32 by default. A *highlight* is a background that's apart from the target's default one, so give the theme even for a target with no color. A *stretch* is a run of characters on one line with one background, going by the swapped colors where those stand in for inverse. An erase counts as a character with the input's own background, and shows no mark.

A background that the target has is written as usual. Any other stretch gets a color, or the default background with a *mark*, which is inverse or underline. A choice will do if a highlight gets a mark or a color that's apart from the default, and if a stretch that was apart from the character before it still is, by color or by mark. The stretch keeps the first of these that will do, and is written as usual if none will:
1. What its background got last time. The 16 most recently used backgrounds that the target lacks are remembered.
2. The usual substitute, and then the others, nearest first, passing over any on which no text can be read.
3. Inverse, and then underline.

A character that would show its mark's attribute anyway gets the other mark's too.

Text in the default color that's dim or struck, where the target lacks that attribute, gets a gray if there's one that lies between that color and its background in brightness, with a contrast of 3 to 1. It gets the nearest to halfway. A gray's red, green and blue are within 32 of each other.

## Limits
- A repeat that's written out draws at most 1,000 characters.
- A code that sets (`$r`) or reverses (`$t`) a rectangle's attributes gets no substitutes. It's passed on only if all its parameters are known, and the target has every color and attribute that it could turn on. Otherwise it's dropped whole. For `$t`, 0 or no attribute means bold, underline, blink and inverse. Such a code may give a color that the target has in its long form, as in `38;5;1`, even to a target with under 256 colors. The package doesn't know what's on the screen, so text that the code recolors may get its background's color, or be bold in a short form on its bright twin, or lose its long form.
- A prompt's conceal code waits for a visible character, as any style code does. So after `Password: ` and `ESC [ 8 m`, the echo of a typed password shows.
- A line that scrolls in may lack a background that was just set, since that waits too.
- An address is written wherever the cursor is. After a cursor move or a carriage return, it may land away from its text or be overwritten.
- A code that's wrapped for tmux (`ESC P tmux;`) or screen loses its wrapper, so it doesn't reach the outer terminal, and a picture is lost.
- The text after the Linux console's `ESC ] R` is lost, up to the next escape.
- A background that stands in for inverse may spread where a long line wraps, since the package doesn't know the screen's width.
- On eight colors, bright text whose base color can't be read looks like plain text in another color. With a dark theme, bright black comes out as white, and the Linux console's bright blue as magenta.
- To keep emphasis, nothing is held back to see what follows. So a stretch may merge with a later background that the target has, a highlight that's drawn only by an erase gets no mark, and pictures and gradients may get stripes.
- Only marks are compared. So a marked stretch can look just like a neighbor that has the input's own inverse or underline, or like a stretch that an erase separates it from.

For input that you don't trust, turn `has_other_codes` off, and set `Options.max_code_size`, since a code is held in memory until it ends. Even then this isn't a sanitizer: controls such as backspace, carriage return and U+009B, which some terminals take for `ESC [`, pass through.

Hostile input can still multiply the output, and a chunk's output is held in memory, so feed it in small chunks.
- **Repeats** can make it 666 times as large, as six bytes can ask for 999 characters of four bytes. So 40 KB can give 27 MB.
- **Lines that stand alone** each get their link again. A line of two bytes can gain about `max_code_size` bytes, or three times that where an address is spelled out and percent-encoded. With a limit of 4,096, 40 KB can give 220 MB, and with none the output can grow with the square of the input.
- If you leave `has_other_codes` on for a target with links, a link's code is also written again after each save or restore.

## What's proved
### Text
These hold of what `feed_bytes` and `finish` return, for any bytes, target and options. proved.stet states them.
- The output doesn't depend on where chunks are cut.
- The text comes out whole and in order. The text is each byte outside an escape code, as src/grammar.stet defines one. A title or a picture that never ends runs to the next escape, so what it takes in isn't text.
- A target without other codes also gets each repeat's characters, up to 1,000, if its code is within `max_code_size`. A repeat draws the line's last character whole if that's valid UTF-8, unless an address was written after it. That it draws nothing after invalid bytes is only tested.
- A terminal with links gets no other text. One without gets only additions of the form ` (address)`, in printable ASCII. That text gets the right link or address, and that an address comes once, is only tested.
- The output never ends inside an escape code.

`feed` is proved to return the same bytes, decoded as UTF-8. That decoding changes nothing when the input is all text is only tested, and so is `rewrite`, which calls `feed` and `finish`.

### Styles
These are about the style that the package picks for each style in the input. They hold for every target, whether or not emphasis is kept, with three gaps:
- Working out the input's style from its codes is only tested, and so is what the output's codes do on a terminal. Which codes that restyle a rectangle are passed on is only tested too, and other codes pass through unchecked.
- Colors are judged by the palette's values. A terminal that draws bold text brighter, or dim text darker, may show less contrast, or none.
- Which of the input's color numbers mean the palette's own colors is only tested.

Colors:
- A palette of your own has just the colors that you gave it.
- The picked style has only colors and attributes that the target has.
- Text and a background that differed never get the same color, going by their codes or by the palette's values.
- Text has a contrast of at least 3 to 1 with its background, or 2 to 1 if it's bright text that's shown as bold in its base color. If the input's pair or the terminal's default pair has less, it has at least as much as the lower of those.
- A pair of colors that the palette has is kept, except in three cases: it's swapped to stand in for inverse, it's faded text that gets a gray, or it's bold text in a long form on its bright twin and the palette has under 256 colors. With true color, the swap looks just as inverse would.

Attributes:
- Each attribute that the target has is kept, though an underline's color is kept only while there's an underline. None is added but the underline for italics, the bold for bright text on eight colors, and emphasis's marks.
- With bold, exactly eight numbered colors and no true color, bright text gets its base color if that differs from its new background and has the contrast above, unless it was hidden on purpose. Which color it gets otherwise is only tested. Where colors are swapped to stand in for inverse, the swapped ones count.
- Text gains bold just where it's such bright text, gets its own base color and wasn't hidden on purpose.
- Bold text in a color from 0 to 7 gets the short form on its bright twin, as in `1;30;100`, only if the input had just that.
- On a target with all 256 colors, bold text that keeps the color that it was given in the long form keeps that form. The only other text that gets it is bold text there that's on its twin after a swap for inverse.

Writing codes, going by the package's record of the terminal's style, which is only tested to be right:
- The changes that are written lead to exactly the picked style. They come in codes of at most 63 bytes of parameters, and no change is cut in two.
- Each character of the input, other than a space or a control, is written in the picked style. For a repeat that's written out, that's proved of the last character. The style of an address, or of a repeat that's passed on as a code, is only tested.
- In lines that stand alone, a tab is written in a style that would look right on a space.
- A line ends with no background but the input's own, or its substitute.
- No style code is written for a character that would look right without one. Which styles show on a space is only tested, and so is that no other code is needless.

### Emphasis
The same gaps apply here.
- With the option off, no background is chosen, and no mark or gray is added.
- With it on, a style that the target has in full is picked as usual. A background that the target has never gets a chosen color or a mark.
- A new stretch on a background that the target lacks stays apart, by color or by mark, from the default and from the character before it, wherever it was apart. If no one choice does both, neither is promised. The whole stretch keeps its choice.
- Text that differs from its background without emphasis still does with it.
- Faded text gets a gray if any of the palette's will do, and gets the one that's nearest to halfway.

These parts of those rules are only tested:
- For a stretch: that your `emphasis_gap` is the one that's used, the record of the character before, which colors can be chosen, their order, and what's remembered.
- For faded text: which grays there are, which will do, and how near each is to halfway.

### Panics
The proofs cover the calls that return. Three things are checked at run time, and would panic: that only a palette's own colors are looked up in it, that some text can be read on a background that emphasis chose, and that what `finish` returns is UTF-8.

## What's only tested
The proofs about styles stop short of what a code's bytes mean to a terminal. So these are tested on generated streams and targets, with a separate model of a terminal. The streams have resets, saves, the alternate screen, erases, fills, restyled rectangles, scrolls, titles and repeats, and the targets include callers' own palettes.
- A terminal is sent only what it has, shows the attributes and the pairs of colors that it has as they were written, apart from the bold that bright text gains on eight colors, and doesn't merge text with a background that differed.
- Bold text isn't sent in a short form on its bright twin, unless the input's code was. With 256 colors, bold text that keeps its color from 0 to 7 is sent in the form that it came in.
- A code that restyles a rectangle is passed on just where the terminal has all that it could turn on.
- On a target without other codes, a repeat gives the very bytes that its characters would have.
- A link's code that's over `max_code_size` ends the open link. Where lines don't stand alone, an address comes out no more often than it went in.
- The output for a target that lacks nothing looks the same, and leaves the terminal plain, if the terminal ignores a soft reset or any save and restore but the VT100's, or keeps saved styles as tmux or xterm does.
- Each style code is needed by what comes straight after it, whether or not lines stand alone. Codes come in a row only if they wouldn't fit in one, and no style code in the output has over 63 bytes of parameters. After a restore or a reset that terminals may differ on, one code may set the whole style as a precaution.
- Each line that stands alone looks right by itself, and leaves nothing open. A tab there gets just the codes that a space would, for its style and its link.

These are tested with emphasis kept too, apart from the one about `max_code_size` and addresses, the one about saves and restores, and that attributes and pairs show as they were written. In place of the last, the output is compared with the one without emphasis, and with a slow model that works out each stretch's choice and each gray.

On eight colors, with emphasis kept and not, the output is compared with that for the same terminal without bold. Only the bold and bright text's base colors differ, and a background that only the base color can be read on.

The formula for contrast is compared with WCAG's, for every level of each channel and for generated pairs. Before it's rounded down to hundredths, it's within 0.031%. All 256 of xterm's colors, and the ready-made palettes, are compared with xterm's definitions. Generated palettes test that a background is given up only if no substitute can be read on it. Which substitute is nearest is tested by examples, and so is the one for bold text on its twin.
