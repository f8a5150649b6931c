# Notes

## Open questions about the spec
None.

## Rules that must always hold
1. A word never jumps to the next line while it's being revealed. It ends only at a gap, and never
   at an effect's tag inside it.
2. However the player skips, and with any continue mark or none, a message's own story events fire
   exactly once and in order, then the picked option's, and never another option's. Skipping never
   picks.
3. Skipping drops pauses and sounds, but leaves the same portrait and color in effect as watching.
4. Every letter and tag that the writer wrote is played, once and in order, even where a blank line
   is dropped or a portrait moves to the next word. An option's tags are only played if it's picked.
5. Whatever name the player chose, no letter or option spills out of the box or overlaps another.
6. All of a message's options are on its last page, whole.
7. A pause delays all that follows it on its page.
8. A page opens with the portrait and color left by the pages before it, and each letter has the
   last color set before it.
9. A page has no letters only where it starts a message or follows a page break. The labels of
   options count as letters.
10. A page has the continue mark at most once, and only if its text runs on to the next page.
11. Every accepted `[goto]` leads to a message, and following them always reaches a choice or an end.
12. A line that starts with `=`, `＝` or `#` is a proper heading, a proper comment or a reported
    mistake, and is never played.
13. No tag or message ID that's accepted holds a space or an invisible character inside one of its
    words.
14. A letter never gets the default width if it shares a character with a listed letter.
15. A backslash never splits a letter from its marks.

## Other rules

### Reading a script
- Lines end with LF or CR LF. A line with another kind of break inside it (a lone CR, a vertical tab,
  a form feed, U+0085, U+2028 or U+2029) is refused, since in a comment that could hide dialogue.
- Only ASCII whitespace makes a script's line blank. A line of no-break or other spaces is dialogue.
- A Unicode space or an invisible character, such as a byte-order mark after the file's start, is
  refused before a comment, as it is before a heading.
- A form feed or a lone CR that ends a heading is refused. Where a tag or a heading has several
  Unicode spaces or invisible characters, the mistake names the first.
- A message with only effects has one page with no letters. One with neither is refused.
- The names of sounds, portraits, colors and events belong to the game, and aren't checked.
- Only spaces, line ends, blank lines and comments may follow a `[goto]` in its option or message.
  `[wrap]`, `[line]` and `[page]` are tags, so they're refused there.
- A `[goto]` has to spell its ID just as the heading does, so it can't name one with a bracket in it.
- A circle is reported once, at one of its `[goto]`s. Messages that only lead into it aren't named.

### Letters, numbers and the box file
- A letter is what a reader sees as one character, however its accents are encoded. A no-break space
  needs a width and keeps its neighbors together. Control characters are refused.
- Printing letters in composed form also replaces a few variant kanji, such as U+FA19 by U+795E.
- A letter with no width is reported once, where it first appears.
- A box file is refused if its longest name is wider than the box, if its space has no width, or if
  its `continue_mark` is `null`.
- Numbers in the two files are whole, and at most 2,147,483,647, to fit a game's 32-bit integers.
  A printed frame may exceed that, since pauses add up.

### Layout
- Several spaces count as one, even with tags among them. So do several page breaks.
- A word that's wider than the box is refused.
- A tag that touches a word stays on that word's page. One that stands alone goes with the word
  before it, or with the next word if it follows a line or page break and there is a next word.
  A lone `[portrait]` and the tags after it are an exception, which README.md gives.
- A `[line]` at the start of a message, or right after a page break or another `[line]`, leaves a
  blank line in the box. For a tag that stands alone, that blank line counts as a word.
- Dropping a blank line makes no page break, even if its `[line]` is alone on a line of the script.
- When the text's last line moves to the options' page, a blank line above it stays behind, even if
  that leaves its page with no letters.

### The continue mark
- A run of closing quotes and brackets reaches back past tags and `[wrap]`, but not past a space or
  the line's start. So a line that has only `"` takes the mark.
- Room for the mark is decided for the longest name, so every name has it on the same pages.
- Words that make room for the mark ahead of the options' page join the text's last line. If that no
  longer fits, it wraps again, and it's the new last line that moves to the options.

### Timing and skipping
- Each message starts at the box file's speed, with the portrait "none" and the color "default".
  Within a message, all three carry over from page to page.
- A letter appears on its frame, and the speed's frames pass after it. So an effect that follows a
  letter comes one beat later. A space takes a beat too, unless the line breaks there.
- A skip after a page's last frame is allowed, and owes nothing for that page. It still stops at that
  page's options, and can take `--pick`.
