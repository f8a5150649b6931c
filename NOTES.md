# Notes

## Open questions about the spec
None.

## Rules that must always hold
1. A word never jumps to the next line while it's being revealed.
2. Text never spills out of the box, whatever name the player chose.
3. However the player skips, a message's own story events fire exactly once and in order, then the
   picked option's, and never another option's. Skipping never picks.
4. Skipping leaves the same portrait and color in effect as watching does.
5. Skipping drops pauses and sounds.
6. Every letter and tag that the writer wrote is played, once and in order, though an option's tags
   are only played if it's picked.
7. A word ends only at a gap, and never at an effect's tag inside it.
8. Letters never overlap, and a pause delays all that follows it on its page.
9. A page opens with the portrait and color left by the pages before it, and each letter has the
   last color set before it.
10. No tag or message ID that's accepted holds a space or an invisible character inside one of its
    words.
11. A letter never gets the default width if it shares a character with a listed letter.
12. A page has no letters only where it starts a message or follows a page break, and dropping a
    blank line never loses, repeats or reorders a tag. The labels of options count as letters.
13. All of a message's options are on its last page, whole, inside the box and overlapping nothing,
    whatever the player's name.
14. Every accepted `[goto]` leads to a message, and following them always reaches a choice or an end.
15. A page has the continue mark at most once, and only if its text runs on to the next page.
16. The continue mark never changes which story events fire, or their order.
17. A line that starts with `=`, `＝` or `#` is a proper heading, a proper comment or a reported
    mistake, and is never played.
18. Moving a portrait to the next word never loses, repeats or reorders a tag.
19. A backslash never splits a letter from its marks.

## Other rules
- Each message starts at the box file's speed, with the portrait "none" and the color "default".
  Within a message, all three carry over from page to page.
- A letter appears on its frame, and the speed's frames pass after it. So an effect that follows a
  letter comes one beat later. A space takes a beat too, unless the line breaks there.
- Several spaces count as one, even with tags among them. So do several page breaks.
- A tag that touches a word stays on that word's page. One that stands alone goes with the word
  before it, or with the next word if it follows a line or page break and there is a next word.
  A lone `[portrait]` and the tags after it are an exception, which README.md gives.
- A `[line]` at the start of a message, or right after a page break or another `[line]`, leaves a
  blank line in the box. For a tag that stands alone, that blank line counts as a word.
- Dropping a blank line makes no page break, even if its `[line]` is alone on a line of the script.
- A message with only effects has one page with no letters. One with neither is refused.
- A letter is what a reader sees as one character, however its accents are encoded. A no-break space
  is a letter, so it needs a width and keeps its neighbors together. Control characters are refused.
- Letters are printed in composed form (NFC), which also replaces a few variant kanji, such as
  U+FA19 by U+795E.
- A word that's wider than the box is refused. The writer can mark a place to split it with `[wrap]`.
- The name is one cue, with room for the longest, unless `--name` is given.
- Only ASCII whitespace makes a script's line blank. A line of no-break or other spaces is dialogue.
- Lines end with LF or CR LF. A line with another kind of break inside it (a lone CR, a vertical tab,
  a form feed, U+0085, U+2028 or U+2029) is refused, since in a comment that could hide dialogue.
- A Unicode space or an invisible character, such as a byte-order mark after the file's start, is
  refused before a heading or a comment. If the line is meant as dialogue, write `\=`, `\＝` or `\#`.
- The same characters, apart from the plain space and the tab, are refused in a tag and after a
  heading's `==`, as is a form feed or a lone CR that ends a heading. The mistake names the first.
- A letter with no width is reported once, where it first appears.
- A box file is refused if its longest name is wider than the box, or if its space has no width.
- Numbers in the two files are whole, and at most 2,147,483,647, to fit a game's 32-bit integers.
- A printed frame may exceed 32 bits, since pauses add up.
- A skip fills in the current page. `skip --all` answers for leaving the whole message.
- The skip's own frame hasn't played, so a skip at frame 0 owes all of the page's story events.
- A skip after a page's last frame is allowed, and owes nothing for that page.
- The names of sounds, portraits, colors and events belong to the game, and aren't checked.
- A skip after the last frame of the options' page still stops at them, and can take `--pick`.
- Only spaces, line ends, blank lines and comments may follow a `[goto]` in its option or message.
  `[wrap]`, `[line]` and `[page]` are tags, so they're refused there, and anywhere in an option.
- A `[goto]` has to spell its ID just as the heading does, so it can't name one with a bracket in it.
- A circle is reported once, at one of its `[goto]`s. Messages that only lead into it aren't named.
- When the text's last line moves to the options' page, a blank line above it stays behind, even if
  that leaves its page with no letters.
- A `continue_mark` of `null` isn't text, so it's refused.
- A run of closing quotes and brackets reaches back past tags and `[wrap]`, but not past a space or
  the line's start. So `nuit. »` takes the continue mark, as does a line that has only `"`.
- If the continue mark doesn't fit after a page's last word, the fewest words move on. Where no gap
  helps, none moves and the page has no mark.
- Room for the continue mark is decided for the longest name, so every name has it on the same pages.
- Words that make room for the mark ahead of the options' page join the text's last line. If that no
  longer fits, it wraps again, and it's the new last line that moves to the options.
