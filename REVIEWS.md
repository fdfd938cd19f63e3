# Reviews

## 2027-01-08, at 3e5ed40
`\e` is ESC. Targets have xterm's colors and a dark theme.

### What I tried
- 120,000 random streams, targets and options, against a terminal model of my own. It checked the order of text, cuts, what the target is sent, contrast, the added bold, highlights, links, erases and lines that stand alone. Nothing failed. Half were also checked for coming out unchanged from a second pass, which they did, leaving out palettes of 88 colors, whose numbers aren't xterm's.
- 400 random streams of styles, erases, scrolls, saves and repeats, drawn in a real tmux before and after rewriting for a target that lacks nothing. The screens matched.
- Each of the 256 colors as text and as background on 8 and 16 colors, the gaps that README.md and NOTES.md name, and small values of `max_code_size`.
- Codes of up to 33 MB, a 2 MB address over a million lines, 200,000 random pairs of colors and 20 MB of noise. None panicked or took over 2 s.

### Bugs
One, which is minor, since few programs write this code.

1. **A code that restyles a rectangle sends the terminal what it lacks.**
   - Input: `\e[1;1;5;5;9;31$r` for `Target(:no_color)`. This is DECCARA. It asks for struck, red text in rows and columns 1 to 5, on a terminal that takes colors there, as kitty does.
   - Right answer: output with no strikethrough and no color. NOTES.md's rule 4 says that a terminal is never sent a color or an attribute that it lacks, and nothing makes an exception for this code.
   - What it did: passed the code on unchanged.

### For the owner to decide
These follow README.md, NOTES.md or SPEC.md, but could hurt a user. The worst come first.

1. **On eight colors, bright blue is magenta and gray is bold white.** `\e[34ma\e[94mb\e[95mc` gives `\e[34ma\e[1;35mbc\e[0m`. The ticket asks for bold blue, and plain blue stays blue. `\e[97ma\e[90mb` gives `\e[1;37mab\e[0m`, so a faint hint looks just like a heading. This is NOTES.md's first open question.
2. **The added bold can make text hard to read.** On eight colors, white on a diff's dark green, `\e[97;48;5;22ma`, gives `\e[1;30;42ma\e[0m`. A terminal that draws bold text bright shows gray on green, at 1.9 to 1, where the input had 8 to 1. Of the 578 pairs of bright text and a numbered or default background that had 3 to 1, 164 fall below it on such a terminal.
3. **Shortening a color can hide bold text, even on a target that lacks nothing.** With true color, `\e[1;38;5;0;48;5;244ma` gives `\e[1;30;48;5;244ma\e[0m`. On a terminal that brightens only the short form, black on gray becomes gray on gray, at 1.01 to 1. On `48;2;127;127;127` the two are the same. Rule 9 covers only the twin's own number.
4. **A line that scrolls in can lose its background.** On the bottom row, `d\e[44m\n\e[6Gx` gives `d\n\e[6G\e[44mx\e[0m`. In tmux the input's new line is blue, and the output's isn't. With `\eD` for the line feed, both are. Full-screen programs can scroll this way. SPEC.md allows no style code there, but README.md's limits don't mention the loss.
5. **A code that never ends takes the text after it, without warning.** `a\e]0;cut\nb\nc\n` gives `a`, so a log with one cut-off title loses everything up to its next escape. The Linux console's `\e]P1ff0000` does the same, though README.md names only `ESC ] R`.
6. **Hidden text can show.** `\e[8msecret` gives `secret` for `Target(:ansi16)`, and so does `\e[31;41msecret` for `:plain`. On eight colors, `\e[91;101ma` gives `\e[1;31;41ma\e[0m`, which shows where bold is drawn bright.
7. **Links don't follow pictures.** For a target with links, `\e]8;;http://a\a\ePq~\e\\\e]8;;\a` gives the picture with no link. And a picture that follows a closed link, with no text between, is sent while that link is still open.
8. **Dropping other codes can garble text.** For `:plain`, `a\e[5Cb` gives `ab`, and the box corner `\e(0lqk` gives `lqk`. Where they're kept, a line that stands alone doesn't end or restart that character set.
9. **A repeat can be lost or cut short.** Without links, `\e]8;;http://a\a-\e]8;;\a\e[3b` gives `- (http://a)`, with three dashes missing. One that's written out stops at 1,000.
10. **Highlights can merge with emphasis kept.** With no color, `\e[44ma\e[K\e[46mb` and `\e[7ma\e[27;44mb` have both letters inverse. On 16 colors, `\e[48;2;0;40;0ma\e[42mb` has both on one green.

## 2027-01-08, at c238861
A second review of the same code, which looked where the first didn't. The first one's bug and cases still stand. `\e` is ESC and `\t` is a tab. Targets have xterm's colors and a dark theme, unless more is said.

### What I tried
- 28 recordings of real programs: vim in three color schemes, vimdiff, less, top, watch, tmux, git, gcc, rustc, ls and grep. Each was cut at three places, rewritten in six ways and drawn in tmux 3.3a. The text always matched, and kept its contrast. On a target that lacks nothing the styles matched too, but for the background of vim's scrolled lines where lines stand alone (the first review's case 4). A second pass changed nothing.
- Paging: six of those recordings in `less -R` (version 590), with lines that stand alone. That found bug 1.
- The longest style codes that the package writes, drawn in tmux. That found bug 2.
- A separate project that adds the package as README.md says. The README's examples pass there. `rewrite`, `feed` by characters and `feed_bytes` by bytes agreed on 30,000 streams of broken codes and non-ASCII text.
- Every pair of numbered or default colors on eight real color schemes, two of them light, at 8 and 16 colors, with emphasis kept and not. No pair merged or fell below the floor on contrast.
- Links with cursor moves in them, codes wrapped for tmux and screen, odd spellings of colors, and a prompt that waits for typing.
- Times with emphasis kept. Each input of 1 to 2 MB took under 0.6 s, except on a made-up palette of 256 nearly equal grays, where 50,000 backgrounds took 35 s. No real terminal has that.

### Bugs
1. **In a pager, a tab gets the style of the text before it, and not its own.** A terminal skips over a tab, but `less -R` draws it as spaces in the style that's set. So git's red mark on bad whitespace vanishes, or spreads to whitespace that git didn't mark.
   - Input: `a\e[41m\t\e[0m\n` and `\e[41m \e[0m\tb\n`, for `Target(:true_color)` with lines that stand alone. `git diff --color | demo --colors true_color --standalone | less -R` has both, where the diff adds a trailing tab, and a space before a tab.
   - Right answer: in less, the first tab is red and the second isn't, as they are for the input. SPEC.md has lines stand alone for paging. NOTES.md's rule 6 says that each then looks right, and rule 4 that a style that the target has in full looks as it was written. Rule 5 allows a code that's needed only on some terminals.
   - What it did: gave `a\t\n`, with nothing red, and `\e[41m \t\e[0mb\n`, with eight red cells for one. In the same way, `\e[4mName\e[0m\t\e[4mAge` underlines the gap between the headings, and a highlighted line that's indented by a tab loses the start of its highlight.
2. **Codes are merged into one that's too long for tmux, which ignores all of it.** tmux 3.3a obeys a code with 63 bytes of parameters, but not with 64. This is rare, since it takes several attributes and three true colors at once, and no ready-made target has an underline's color.
   - Input: `\e[1;3;4:3;9;53m\e[38;2;220;220;170m\e[48;2;100;100;140m\e[58;2;255;100;100ma\e[23mb`, for `Palette.true_color()` and `Attributes.all()`.
   - Right answer: output that tmux draws as it draws the input, with both letters in those colors and attributes. That's NOTES.md's rule 4.
   - What it did: gave `\e[1;3;4:3;9;53;38;2;220;220;170;48;2;100;100;140;58:2::255:100:100ma\e[23mb\e[0m`, and tmux drew both letters plain. With `\e[8mx\e[28m` in front, both stayed concealed, though the input shows them.

### For the owner to decide
These follow README.md, NOTES.md or SPEC.md, but could hurt a user. The worst come first.

1. **A password that a prompt conceals is shown as it's typed.** `Password: \e[8m` gives `Password: ` for `Target(:ansi256)`, which can conceal, since the code waits for a visible character. In tmux, the terminal's echo of the password was concealed without the demo, and plain with it. SPEC.md asks for that wait. README.md's advice to set `standalone_lines` where something else writes to the terminal doesn't help within a line.
2. **On the Linux console's eight colors, bright red is bright yellow.** With the VGA palette (red is `aa0000`, and default text is `aaaaaa` on black), `\e[31ma\e[91mb\e[93mc` gives `\e[31ma\e[1;33mbc\e[0m`. So an error looks just like a warning, while plain red stays red. That red has 2.7 to 1 on black. With Gruvbox's colors bright red is magenta, and with Tango's on Ubuntu's purple it's white. This is NOTES.md's first open question again, but README.md's limits name only black and blue.
3. **An address is written where the cursor is, which may not be after its text.** Without links, `\e]8;;http://a\alink\e[3;1H\e]8;;\anext` puts ` (http://a)` on row 3, in front of `next`. A link that's redrawn after a carriage return, `\e]8;;http://a\a10%\r100% done\e]8;;\a`, shows as `100% done://a)`. And a long address that's its own text, wrapped by the program, gets the whole address put into its middle.
4. **A light diff's removed lines lose their red.** For `Target(:ansi16, :light)`, `\e[48;2;255;224;224m-\e[0m \e[48;2;208;255;208m+` gives `\e[47m-\e[0m \e[102m+\e[0m`, with emphasis kept or not. Pale pink becomes a faint gray, while pale green becomes bright green.
5. **A code that's wrapped for tmux or screen loses its wrapper.** `\ePtmux;\e\e]52;c;YQ==\a\e\\`, which sets the outer terminal's clipboard, gives `\e]52;c;YQ==\a\e\\`, which is addressed to tmux itself. screen's `\eP\e]52;c;YQ==\a\e\\` gives the same. README.md names only pictures, and only tmux.
