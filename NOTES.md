# Notes

## Rules that must always hold
1. My text comes out whole and in order. All that's added to it is the address of a link that the terminal can't open.
2. I get the same output wherever I cut the chunks.
3. Text that differed in color from its background never gets the background's color, unless a rectangle's code recolors it.
4. My terminal is never sent a color, an attribute or a link that it lacks, and a style that it has in full looks as it was written.
5. A style code is written only when the next visible character needs it, or may on some terminals, or a line must reset. Codes in a row that wouldn't fit in one count as one.
6. If I ask for lines that stand alone, each looks right by itself, and leaves no style or link open. A tab there looks as a space would.
7. On a target without other codes, a repeat gives just what its characters would have.
8. Text never gets the link or the address of a link that it isn't in.
9. Bold text never gets the short form of a color from 0 to 7 on its bright twin (that number plus 8), unless I wrote it so. With all 256 colors, bold text that keeps the color that I gave it in the long form keeps that form, on any background. Neither covers text that a rectangle's code recolors.
10. With emphasis kept, a background that my terminal lacks stays apart from the default and from the character before it, by color or by mark, if it was apart and any choice allows.
11. Keeping emphasis never hides text, or changes a style that my terminal has in full.
12. With that option off, nothing changes: no background is chosen, and no mark or gray is added.
13. My text gains bold only where it's bright (in a color from 8 to 15), gets its own base color and isn't hidden on purpose, on a terminal with bold, exactly eight numbered colors and no true color. There it always does. On every other terminal, bright text is treated like any other.
14. No style code that I'm sent has more than 63 bytes of parameters.

## Other rules
- An erase, such as "erase to end of line", counts as a visible character for its background only.
- A line must reset at the end of the stream, and at its own end if scrolling would spread a background that the input has ended or that stands in for inverse. One that stands alone always resets at its end, and before a code that saves, restores or resets the terminal's style.
- A space gets a style code only for a background, or where it has or would have inverse or a line under, through or over it. With one of those it gets its whole style.
- A tab gets the style and the link that a space would, and counts as one for emphasis, only where lines stand alone. It's never repeated, and is no part of the text that's compared with a link's address.
- Colors 0 to 15 in the input mean the target's own, where it has them, and are written in their short forms, apart from rule 9. Higher numbers mean xterm's, unless the target has all 256.
- Where colors are swapped to stand in for inverse, the form that a background was given isn't passed on to the text.
- Where rule 9 forbids a short form on a twin, a target with all 256 colors gets the long one. Any other doesn't have that style in full, and gets a substitute for the text color: the same color if it has true color, or else the nearest with a contrast of 3 to 1, brightened or not. If there's none, the usual rules for substitutes apply.
- Other substitutes for bold text just avoid their own twin, and needn't be readable when they're brightened.
- Under rule 13, bright text gets its base color (its number less 8) if that can be read on its background's substitute, and otherwise the color that it would get without bold. It can be read if it has a contrast of 2 to 1, or as much as the original pair or the terminal's default pair has. Where colors are swapped to stand in for inverse, the swapped ones count. The added bold lasts as long as the base color, whatever the input does with its own, so it can depend on the background that emphasis chose.
- A palette of 256 never uses its first 16 as substitutes.
- Text whose color the target has may still be recolored, if its background's substitute would hide it. If no color can be read there, both become the defaults.
- A pair that the target supports isn't mended if it's hard to read, such as black on a default background that's black, apart from rule 9. The input's own codes that change the palette aren't followed.
- An underline's color needn't stand out from the background, so a dark gray one can become black on black.
- Text that was given its background's very code stays hidden, unless the target has no colors or its stretch gets a mark.
- A carriage return, a vertical tab and a form feed end a line, as a line feed does.
- A link's address follows its text on the first line that has some, or on each such line if lines stand alone, unless that line's text is the address. A link that's closed and opened again is a new link.
- An address is in the style that's set where it's written. Its spaces and non-ASCII bytes are percent-encoded. A link whose text is empty or only spaces gets no address.
- Style parameters that are unknown or out of range, such as fonts, are dropped, as is xterm's style stack. Rapid blink becomes blink.
- A code that's broken off, unfinished or over `max_code_size` is dropped. As on a terminal, a title or a picture that never ends takes in the text up to the next escape. Controls inside one are dropped.
- A link's code that's finished but over `max_code_size` ends the open link, and its own text has none. One that's broken off leaves the open link as it was.
- A code that fills a rectangle with a character gets the style that the character would, but no link.
- In a code that restyles a rectangle, a parameter is known if it would be in a style code, and an edge if it has no colon. What one parameter turns on counts even if a later one turns it off. One that only turns something off, such as 25, needs nothing of the target, even in `$t`.
- Switching to the alternate screen counts as an erase, since xterm clears it. In a line that stands alone, it's cleared with the default background.
- The terminal is trusted to obey the VT100's save, restore and reset (`ESC 7`, `ESC 8` and `ESC c`), but no others. After another kind that may have changed its style, or a restore that may not match the latest save, the next character gets its whole style afresh.
- A terminal reset ends the link, and forgets the style that was saved with the cursor, but not the one that was saved for the alternate screen.
- `ESC k` opens a title, as it does in screen and tmux, though other terminals would print its words. No other code that breaks ECMA-48's grammar is read.
- Only codes that begin with ESC are read. Their 8-bit forms count as text, and don't end a title.
- Dropped cursor moves aren't replaced by spaces.
- A repeat draws the line's last character in the style that's set, even after another code.
- A repeat is dropped if its line has no character yet, or if an address was the last text written.
- A repeat that's written out draws the line's last code point, not counting controls. The count is the code's first number, where none or 0 means 1. The repeat is dropped if that character isn't valid UTF-8, as when a code or a control comes between its bytes.
- Where a repeat is passed on as a code, a link's text that has one never counts as being its address.

With emphasis kept:
- Two codes that the target lacks are one background if they mean the same red, green and blue.
- An address, a repeat and a fill count as characters in a stretch. An erase or a fill that the target isn't sent doesn't count.
- An erase passes no mark on to what follows. So with no color, `\e[44ma\e[K\e[46mb` has both letters inverse.
- A stretch for which no choice will do is remembered too, as having got the usual substitute.
- A text color can be read on a background if it has a contrast of 3 to 1 there, or as much as the terminal's default pair has. Where no substitute can, text gets the default color, or with true color black or white, so that its stretch keeps its background.
- At a line's end, a background is left on only if the next line would start with it.
- An underline that's only a mark is a plain one, in the text's color.
- Halfway, for faded text, goes by WCAG's luminance. On a dark theme with 256 colors that's (168,168,168).
- Faded text's gray is one of the target's substitutes, or with true color, any neutral gray. Bold text passes over one that rule 9 forbids. Text whose colors are swapped to stand in for inverse gets no gray.
