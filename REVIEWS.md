# Reviews

## 2027-01-08, at a2a7049

One small bug. I found no lost or repeated event, spilled text, panic or slow case.

### What I tried
- 96,000 random messages with tags, breaks, options, names and continue marks, in boxes of one to
  four lines, and 4,800 skips. All matched a separate model of README.md and NOTES.md.
- Text that looks like a heading, comment or tag, byte-order marks, CR LF, Unicode spaces, combining
  marks, files cut short or joined, links, pipes, a full disk, and the output fed back in.
- Box files with repeated, misspelled or mistyped keys, numbers at their limits, and odd marks.
- 21 shapes of large input, up to 9 MB. The worst took 3.5 s. One message of 5.5 MB took 1.8 GB of
  memory, though 9 MB of short messages took under 300 MB.

The cases below use this box, with any change that they name, and follow a heading `== a`.

    {"width": 10, "lines": 2, "frames_per_letter": 1, "widths": {}, "default_width": 1}

### Bugs
1. **An escaped character is cut off from its marks.** This is rare, and minor.
   - Input: the line `\#️⃣`, which is a backslash and the keycap emoji U+0023 U+FE0F U+20E3. Without
     the backslash, the line would be a comment.
   - Right answer: one `letter` cue, as the emoji gets in `a#️⃣`. NOTES.md says that a letter is what
     a reader sees as one character.
   - What it did: `compile` exits 0 with two cues, `#` at x 0 and U+FE0F U+20E3 at x 1, a frame
     later. If `widths` lists the emoji, it exits 1, saying that neither half has a width. `\=`
     before U+0338, which is a decomposed `≠`, also gives two cues.

### For the owner to decide
Each of these follows README.md or NOTES.md, and exits 0 with no warning. The first four have
`"continue_mark": "…"`.
1. **A sentence can still run on with no mark.** `It is an impossible task.` ends its first page at
   `impossible`, which fills the line. Should the writer be warned? This is NOTES.md's open question.
2. **Making room for the mark can split a question from its options.** With no mark,
   `Can we get your room?[choice]Y` shows `your room?` above the option. With one, just `room?` is
   there, and the first page is `Can we` over `get your…`, whose top line is cut short for a mark
   that it doesn't get.
3. **A mark wider than the box is never shown, but still moves words.** With `…` 11 wide,
   `It is late so, we go to bed` turns its page after `so,` and not after `go`. Should it be refused?
4. **Some punctuation gets the mark.** The ticket's list has no full-width `，` `；` `：` and no closing
   quotes, so a page can end in `一二三，…`.
5. **A ruled line starts a message.** In the three lines `Hi.`, `=====` and
   `Take it.[event give key]`, the second is a heading with the ID `===`. So playing `a` never gives
   the key. Should a heading need a space after its `==`?
6. **Text after the last option joins it.** With `Stay?[choice]Y[choice]N`, a blank line and
   `Bye.[event leave]`, the second label is `N Bye.`, and the event fires only if it's picked.
7. **Full-width brackets are letters.** `［event k］`, as a Japanese keyboard types it, is shown to the
   player and fires nothing, if the box has a `default_width`.
8. **A blank line above a question can become an empty page.** `[line]Stay?[choice]Y` makes the
   player dismiss a page with no letters.
