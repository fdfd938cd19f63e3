# Reviews

## 2027-01-08, at 3e5ed40
`\e` is ESC. Targets have xterm's colors and a dark theme.

### What I tried
- 120,000 random streams, targets and options, against a terminal model of my own. It checked the order of text, cuts, what the target is sent, contrast, the added bold, highlights, links, erases and lines that stand alone. Nothing failed. Half were also checked for coming out unchanged from a second pass, which they did, leaving out palettes of 88 colors, whose numbers aren't xterm's.
- 400 random streams of styles, erases, scrolls, saves and repeats, drawn in a real tmux before and after rewriting for a target that lacks nothing. The screens matched.
- Each of the 256 colors as text and as background on 8 and 16 colors, the gaps that README.md and NOTES.md name, and small values of `max_code_size`.
- Codes of up to 33 MB, a 2 MB address over a million lines, 200,000 random pairs of colors and 20 MB of noise. None panicked or took over 2 s.

### Bugs
One, which is minor, since few programs write this code.

1. **A code that restyles a rectangle sends the terminal what it lacks.**
   - Input: `\e[1;1;5;5;9;31$r` for `Target(:no_color)`. This is DECCARA. It asks for struck, red text in rows and columns 1 to 5, on a terminal that takes colors there, as kitty does.
   - Right answer: output with no strikethrough and no color. NOTES.md's rule 4 says that a terminal is never sent a color or an attribute that it lacks, and nothing makes an exception for this code.
   - What it did: passed the code on unchanged.

### For the owner to decide
These follow README.md, NOTES.md or SPEC.md, but could hurt a user. The worst come first.

1. **On eight colors, bright blue is magenta and gray is bold white.** `\e[34ma\e[94mb\e[95mc` gives `\e[34ma\e[1;35mbc\e[0m`. The ticket asks for bold blue, and plain blue stays blue. `\e[97ma\e[90mb` gives `\e[1;37mab\e[0m`, so a faint hint looks just like a heading. This is NOTES.md's first open question.
2. **The added bold can make text hard to read.** On eight colors, white on a diff's dark green, `\e[97;48;5;22ma`, gives `\e[1;30;42ma\e[0m`. A terminal that draws bold text bright shows gray on green, at 1.9 to 1, where the input had 8 to 1. Of the 578 pairs of bright text and a numbered or default background that had 3 to 1, 164 fall below it on such a terminal.
3. **Shortening a color can hide bold text, even on a target that lacks nothing.** With true color, `\e[1;38;5;0;48;5;244ma` gives `\e[1;30;48;5;244ma\e[0m`. On a terminal that brightens only the short form, black on gray becomes gray on gray, at 1.01 to 1. On `48;2;127;127;127` the two are the same. Rule 9 covers only the twin's own number.
4. **A line that scrolls in can lose its background.** On the bottom row, `d\e[44m\n\e[6Gx` gives `d\n\e[6G\e[44mx\e[0m`. In tmux the input's new line is blue, and the output's isn't. With `\eD` for the line feed, both are. Full-screen programs can scroll this way. SPEC.md allows no style code there, but README.md's limits don't mention the loss.
5. **A code that never ends takes the text after it, without warning.** `a\e]0;cut\nb\nc\n` gives `a`, so a log with one cut-off title loses everything up to its next escape. The Linux console's `\e]P1ff0000` does the same, though README.md names only `ESC ] R`.
6. **Hidden text can show.** `\e[8msecret` gives `secret` for `Target(:ansi16)`, and so does `\e[31;41msecret` for `:plain`. On eight colors, `\e[91;101ma` gives `\e[1;31;41ma\e[0m`, which shows where bold is drawn bright.
7. **Links don't follow pictures.** For a target with links, `\e]8;;http://a\a\ePq~\e\\\e]8;;\a` gives the picture with no link. And a picture that follows a closed link, with no text between, is sent while that link is still open.
8. **Dropping other codes can garble text.** For `:plain`, `a\e[5Cb` gives `ab`, and the box corner `\e(0lqk` gives `lqk`. Where they're kept, a line that stands alone doesn't end or restart that character set.
9. **A repeat can be lost or cut short.** Without links, `\e]8;;http://a\a-\e]8;;\a\e[3b` gives `- (http://a)`, with three dashes missing. One that's written out stops at 1,000.
10. **Highlights can merge with emphasis kept.** With no color, `\e[44ma\e[K\e[46mb` and `\e[7ma\e[27;44mb` have both letters inverse. On 16 colors, `\e[48;2;0;40;0ma\e[42mb` has both on one green.
