# Notes

## Rules that must always hold
1. My text comes out whole and in order. All that's added to it is the address of a link that the terminal can't open.
2. I get the same output wherever I cut the chunks.
3. Text that differed in color from its background never gets the background's color.
4. My terminal is never sent a color, an attribute or a link that it lacks, and what it has looks as it was written.
5. A style code is written only when the next visible character needs it, or a line must reset.
6. If I ask for lines that stand alone, each looks right by itself, and leaves no style or link open.
