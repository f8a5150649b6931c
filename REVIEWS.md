# Reviews

## 2027-01-08, at a2a7049

One small bug. I found no lost or repeated event, spilled text, panic or slow case.

### What I tried
- 96,000 random messages with tags, breaks, options, names and continue marks, in boxes of one to
  four lines, and 4,800 skips. All matched a separate model of README.md and NOTES.md.
- Text that looks like a heading, comment or tag, byte-order marks, CR LF, Unicode spaces, combining
  marks, files cut short or joined, links, pipes, a full disk, and the output fed back in.
- Box files with repeated, misspelled or mistyped keys, numbers at their limits, and odd marks.
- 21 shapes of large input, up to 9 MB. The worst took 3.5 s. One message of 5.5 MB took 1.8 GB of
  memory, though 9 MB of short messages took under 300 MB.

The cases below use this box, with any change that they name, and follow a heading `== a`.

    {"width": 10, "lines": 2, "frames_per_letter": 1, "widths": {}, "default_width": 1}

### Bugs
1. **An escaped character is cut off from its marks.** This is rare, and minor.
   - Input: the line `\#️⃣`, which is a backslash and the keycap emoji U+0023 U+FE0F U+20E3. Without
     the backslash, the line would be a comment.
   - Right answer: one `letter` cue, as the emoji gets in `a#️⃣`. NOTES.md says that a letter is what
     a reader sees as one character.
   - What it did: `compile` exits 0 with two cues, `#` at x 0 and U+FE0F U+20E3 at x 1, a frame
     later. If `widths` lists the emoji, it exits 1, saying that neither half has a width. `\=`
     before U+0338, which is a decomposed `≠`, also gives two cues.

### For the owner to decide
Each of these follows README.md or NOTES.md, and exits 0 with no warning. The first four have
`"continue_mark": "…"`.
1. **A sentence can still run on with no mark.** `It is an impossible task.` ends its first page at
   `impossible`, which fills the line. Should the writer be warned? This is NOTES.md's open question.
2. **Making room for the mark can split a question from its options.** With no mark,
   `Can we get your room?[choice]Y` shows `your room?` above the option. With one, just `room?` is
   there, and the first page is `Can we` over `get your…`, whose top line is cut short for a mark
   that it doesn't get.
3. **A mark wider than the box is never shown, but still moves words.** With `…` 11 wide,
   `It is late so, we go to bed` turns its page after `so,` and not after `go`. Should it be refused?
4. **Some punctuation gets the mark.** The ticket's list has no full-width `，` `；` `：` and no closing
   quotes, so a page can end in `一二三，…`.
5. **A ruled line starts a message.** In the three lines `Hi.`, `=====` and
   `Take it.[event give key]`, the second is a heading with the ID `===`. So playing `a` never gives
   the key. Should a heading need a space after its `==`?
6. **Text after the last option joins it.** With `Stay?[choice]Y[choice]N`, a blank line and
   `Bye.[event leave]`, the second label is `N Bye.`, and the event fires only if it's picked.
7. **Full-width brackets are letters.** `［event k］`, as a Japanese keyboard types it, is shown to the
   player and fires nothing, if the box has a `default_width`.
8. **A blank line above a question can become an empty page.** `[line]Stay?[choice]Y` makes the
   player dismiss a page with no letters.

## 2027-01-08, a second review, at a558380

One more small bug, in an error message. The first review's bug is still there. I found no lost or
repeated event, panic or slow case.

### What I tried
- 16,000 random messages, with zero-width letters and spaces, and boxes of up to eight lines or of
  2,147,483,647. Removing effects, respacing the script, reordering messages and scaling every width
  changed nothing else. `preview` drew what the JSON holds, and `--name` put letters and cursors where
  README.md tells a game to move them.
- 10,000 games that follow README.md's steps across `[goto]`s, with random skips and picks.
- Every printable character of Unicode 14 as a letter and as a key of `widths`, composed and
  decomposed, and 100,000 stacks of accents, against Python's NFC. Thai, Hindi, Arabic and emoji too.
- Odd, repeated and huge values for the options, escapes in the box file, and the line and column
  given for each of 15 mistakes in one script.
- 16 more shapes of large input, such as a font of 21,000 kanji, 100,000 options, 200,000 mistakes
  and one letter with 100,000 accents. Each took under half a second.

The cases below use the first review's box and heading.

### Bugs
1. **One kind of bad `continue_mark` isn't named.** This is rare, and very minor.
   - Input: `"continue_mark": "\ud83d"`, which is an emoji's escape without its second half.
   - Right answer: exit 1, naming `continue_mark`. The ticket asks that for a mark that isn't text.
   - What it did: exit 1 with `"*": has half of a surrogate pair`, which gives no key and no line.

### For the owner to decide
The first seven exit 0 with no warning, and README.md and NOTES.md don't rule them out.
1. **The next speaker's portrait can appear a page early.** Take the three lines
   `[portrait ann]It is so very late.`, `[portrait bob]` and `Goodnight.` The first page waits for the
   player with Ann's words and Bob's face, even after a skip, as a lone tag goes with the word before.
   Should a tag that starts a line of the script go with the next word?
2. **A `#` can lose an event, or fail to turn one off.** In the two lines `You are` and
   `#1 now.[event rank]`, the second is a comment, so the event never fires. `Hi. # [event old]` shows
   the `#` and fires the event. Should a comment need a space after its `#`?
3. **A mistyped heading joins two messages.** In the three lines `Hi.`, `= b` and
   `Take it.[event give key]`, the second is shown as text, and playing `a` gives the key. So it is with
   a full-width `＝＝ b`. Nothing is reported unless a `[goto]` or a width gives it away.
4. **A choice can trap the player.** `Again?[choice]Yes[event pay][goto a]` is accepted, though no pick
   ever ends it, and each pays again. Should a circle with no way out be refused?
5. **A name can be any length on screen.** With `"name": {"max_letters": 6}`, `--name` takes `ｱ` and 30
   of `ﾞ` as one letter, 1 wide, though each `ﾞ` takes its own room when drawn. A game that lets players
   type that would spill. Giving `letters`, or no `default_width`, prevents it.
6. **A control character is accepted in a key of `widths`.** With `{"/\b": 3}`, where the writer didn't
   double the backslash, `b` gets the default width, so ten of them go on one line. Such a key also
   counts towards the name's room: `{"\t": 4}` with `max_letters` 3 is refused as too wide, though no
   name can hold a tab.
7. **Japanese text gets a space at the end of each script line.** `一二三[wrap]` and then `四五六` on the
   next line show as `一二三 四五六`. So a page of such text has to be written on one line, or broken by
   hand with `[line]`.
8. **A bad width doesn't say which letters it's for.** `{"abc": 1.5}` is refused with
   `"widths.*": must be a whole number`. The line is given only if the box file has several, so in a
   font exported on one line, the writer has to hunt for it.
