# Notes

## Rules that must always hold
1. My text comes out whole and in order. All that's added to it is the address of a link that the terminal can't open.
2. I get the same output wherever I cut the chunks.
3. Text that differed in color from its background never gets the background's color, unless a rectangle's code recolors it.
4. My terminal is never sent a color, an attribute or a link that it lacks, and a style that it has in full looks as it was written.
5. A style code is written only when the next visible character needs it, or may on some terminals, or a line must reset. It has at most 63 bytes of parameters. Changes that need more come as several codes in a row, which count as one, and no color is cut in two.
6. If I ask for lines that stand alone, each looks right by itself, and leaves no style or link open. There, and only there, a tab gets the style and the link that a space would, and counts as one for emphasis.
7. A repeat draws the line's last code point that isn't a control, in the style that's set, even after another code. It's dropped if its line has no character yet, or if an address was the last text written. On a target without other codes, it gives just what its characters would have. Its count there is the code's first number, where none or 0 means 1, and it's dropped if the character isn't valid UTF-8, as when a code or a control comes between its bytes.
8. Text never gets the link or the address of a link that it isn't in.
9. Bold text never gets the short form of a color from 0 to 7 on its bright twin (that number plus 8), unless I wrote it so. With all 256 colors it gets the long form there, and bold text that keeps the color that I gave it in the long form keeps that form on any background. Any other target gives it a substitute on its twin: the same color if it has true color, or else the nearest with a contrast of 3 to 1, brightened or not, or else the usual one. Other substitutes just avoid their own twin, and needn't be readable when they're brightened. None of this covers text that a rectangle's code recolors.
10. With emphasis kept, a background that my terminal lacks stays apart from the default and from the character before it, by color or by mark, if it was apart and any choice allows.
11. Keeping emphasis never hides text, or changes a style that my terminal has in full.
12. My text gains bold just where it's bright (in a color from 8 to 15), gets its own base color and isn't hidden on purpose, on a terminal with bold, exactly eight numbered colors and no true color. It gets that color if it has a contrast of 2 to 1 on its background's substitute, or as much as the original pair or the terminal's default pair has, and otherwise the color that it would get without bold. The added bold lasts as long as the base color, whatever the input does with its own, so it can depend on the background that emphasis chose.

## Other rules
### Colors
- Colors 0 to 15 in the input mean the target's own, where it has them, and are written in their short forms, apart from rule 9. Higher numbers mean xterm's, unless the target has all 256. A palette of 256 never uses its first 16 as substitutes.
- Where colors are swapped to stand in for inverse, the swapped ones count for bright text and for a character's stretch. The form that a background was given isn't passed on to the text, and the text gets no gray. With true color, the swap looks just as inverse would.
- Text whose color the target has may still be recolored, if its background's substitute would hide it. If no color can be read there, both become the defaults.
- A pair that the target supports isn't mended if it's hard to read, such as black on a default background that's black, apart from rule 9. The input's own codes that change the palette aren't followed.
- An underline's color needn't stand out from the background, so a dark gray one can become black on black.
- Text that was given its background's very code is hidden on purpose. It stays hidden, unless the target has no colors or its stretch gets a mark.

### When a style code is written
- A space gets a style code only for a background, or where it has or would have inverse or a line under, through or over it. With one of those it gets its whole style.
- An erase, such as "erase to end of line", counts as a visible character for its background only. So does switching to the alternate screen, since xterm clears it, though in a line that stands alone it's cleared with the default background.
- A code that fills a rectangle with a character gets the style that the character would, but no link.
- A carriage return, a vertical tab and a form feed end a line, as a line feed does.
- A line must reset at the end of the stream, and at its own end if scrolling would spread a background that the input has ended or that stands in for inverse. One that stands alone always resets at its end, and before a code that saves, restores or resets the terminal's style.
- The terminal is trusted to obey the VT100's save, restore and reset (`ESC 7`, `ESC 8` and `ESC c`), but no others. After another kind that may have changed its style, or a restore that may not match the latest save, the next character gets its whole style afresh.
- A terminal reset ends the link, and forgets the style that was saved with the cursor, but not the one that was saved for the alternate screen.

### Links
- A link's address follows its text on the first line that has some, or on each such line if lines stand alone, unless that line's text is the address. A tab is no part of the text that's compared, and text with a repeat that's passed on as a code never counts as the address. A link that's closed and opened again is a new link.
- An address is in the style that's set where it's written. Its spaces and non-ASCII bytes are percent-encoded. A link whose text is empty or only spaces gets no address.
- A link's code that's finished but over `max_code_size` ends the open link, and its own text has none. One that's broken off leaves the open link as it was.

### Reading codes
- Only codes that begin with ESC are read. Their 8-bit forms count as text, and don't end a title.
- `ESC k` opens a title, as it does in screen and tmux, though other terminals would print its words. No other code that breaks ECMA-48's grammar is read.
- A code that's broken off, unfinished or over `max_code_size` is dropped, and so are controls inside a title or a picture. Dropped cursor moves aren't replaced by spaces.
- Style parameters that are unknown or out of range, such as fonts, are dropped, as is xterm's style stack. Rapid blink becomes blink.
- In a code that restyles a rectangle, a parameter is known if it would be in a style code, and an edge if it has no colon. What one parameter turns on counts even if a later one turns it off. One that only turns something off, such as 25, needs nothing of the target, even in `$t`.

### With emphasis kept
- A background that the target has is written as usual. A stretch on any other keeps the first of these choices that meets rule 10: what its background got last time; the usual substitute, and then the others, nearest first, passing over any on which no text can be read; inverse; and underline. A mark goes on the default background. If no choice will do, the stretch is written as usual.
- The 16 most recently used backgrounds that the target lacks are remembered, and one for which no choice would do counts as having got the usual substitute. Two codes are one background if they mean the same red, green and blue.
- An address, a repeat and a fill count as characters in a stretch. So does an erase, with the input's own background, but it shows no mark and passes none on. So with no color, `\e[44ma\e[K\e[46mb` has both letters inverse. An erase or a fill that the target isn't sent doesn't count.
- A character that would show its mark's attribute anyway gets the other mark's too. An underline that's only a mark is a plain one, in the text's color.
- A text color can be read on a background if it has a contrast of 3 to 1 there, or as much as the terminal's default pair has. Where no substitute can, text gets the default color, or with true color black or white, so that its stretch keeps its background.
- At a line's end, a background is left on only if the next line would start with it.
- Dim or struck text gets a gray only if one lies between the default text color and its background in brightness, with a contrast of 3 to 1. It gets the nearest to halfway by WCAG's luminance, which on a dark theme with 256 colors is (168,168,168). A gray is a substitute whose red, green and blue are within 32 of each other, or with true color, any neutral gray. Bold text passes over one that rule 9 forbids.
