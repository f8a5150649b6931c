# dialogue

Turns game dialogue with pause, speed and sound tags into timed text boxes, and lists what must
still happen when the player skips.

Build it with `stet build`, which writes tmp/main. Then:

    tmp/main compile examples/village.txt --box examples/box.json
    tmp/main preview examples/village.txt --box examples/box.json --message gift --name Zoé
    tmp/main skip examples/village.txt --box examples/box.json --message gift --page 1 --frame 40

`compile` prints JSON for the game. `preview` draws each page for the writer, with its timing.
`skip` lists what's owed at one moment, and with `--all`, what's owed for leaving the whole message.
The `skip` above prints:

    [color default]
    [event give key 1]

A skip stops at a message's options. If it reaches them, on their page or with `--all`, `skip` prints
`[choice]` last. `--pick N`, counted from 1, prints that option's events and `[goto]` instead, and
exits with 2 if the skip reaches no such option. With `--all`, a message's own `[goto]` is printed
last, and isn't followed.

The exit code is 1 for a mistake in the script or the box file, 2 for a wrong option or a file that
can't be read as UTF-8, and 3 if output was lost, or 141 if that was to a closed pipe. A script's
mistakes are all listed, with line and column.

## The script

    # The elder hands over the key.
    == gift
    [portrait elder]Ah, [name].[pause 20] The road is dark, so take
    [color gold]Mira's key[color default].[sound fanfare][event give key 1]

`== ID` starts a message, and needs a space or a tab before ID. Any other line that starts with `=` or
`＝`, past any spaces and invisible characters, is a mistake.

A comment is a line that starts with `#` and then a space, a tab, another `#` or the line's end. Any
other line that starts with `#` is a mistake. Later in a line, `#` is a letter, and turns no tag off.

Text wraps at spaces, a line break is just a space, and a blank line starts a new page. A backslash
shows one of `[ ] \ # = ＝` as it is, in one letter with any marks that it has.
In a tag or a heading, words are separated by plain spaces or tabs. Any other Unicode space, or an
invisible character, is a mistake there, though in dialogue it's a letter.

| Tag | What it does | On a skip |
|-|-|-|
| `[pause 20]` | waits 20 frames | dropped |
| `[sound bell]` | plays a sound | dropped |
| `[speed 6]`, `[speed default]` | sets the frames per letter, where 0 is instant | still applies to later pages |
| `[portrait elder]` | changes the portrait | the last is owed |
| `[color gold]` | changes the color | the last is owed |
| `[event give key 1]` | fires a story event, with any arguments | all are owed, in order |
| `[name]` | shows the player's name | |
| `[line]`, `[page]` | starts a new line or page | |
| `[wrap]` | lets a line end here, in a long word or in text with no spaces | |
| `[choice]` | starts an option | the skip stops at it |
| `[goto bed]` | names the message that plays next | |

Where tags stand alone between two words, the first `[portrait]` among them and every effect after it
go with the next word, as if they touched its front. So the next speaker's face doesn't appear early.
Effects before it stay with the word before. None of this applies if a `[line]`, a `[page]` or a blank
line comes between the two words.

`[line][line]` leaves a blank line. One that doesn't fit on its page is dropped, as if its `[line]`
weren't written, so its tags go with the next word, or with the word before if there's no next one.
One at the start of a message or just after a page break always stays, even on a page with no letters.

### Choices and branches

    == inn
    A room is 5G. Stay?
    [choice]Yes[event pay 5][goto bed]
    [choice]No

    == bed
    Sleep well.

An option runs to the next `[choice]` or the message's end. Its label is its letters, `[name]` and
spaces. Line ends and blank lines there are spaces, several count as one, and those at either end go.
It may also hold story events, which fire only if it's picked, and a `[goto]`, but no other tag.
Options need a letter or name before them. After the last one, gaps and breaks are ignored.

A `[goto]` comes last in an option, or last in a message without options, and can't be all of a
message. It has to name a message, which starts afresh. Messages' own `[goto]`s can't form a circle,
though one through an option is fine.

An option takes `cursor_width` and then its label, which never wraps, so it has to fit on a line. The
options share a line if they all fit, a space apart, and otherwise each needs its own. They go just
under the text. If they don't fit there, they start a new page, and the text's last line moves with
them. Options that fill the box get a page to themselves. All this is decided for the longest name.

## The box file

    {
      "width": 132, "lines": 2, "frames_per_letter": 2,
      "widths": { "il.": 2, " ": 3, "abc": 5, "MW": 8 },
      "default_width": 6, "cursor_width": 8,
      "name": { "max_letters": 6, "letters": "abcilMW" }
    }

Widths are in pixels, and include the spacing after a letter. Each key of `widths` lists letters
that share one. Without `default_width`, an unlisted letter is a mistake. `[name]` gets the room of
`max_letters` of the widest of `letters`, or of the whole font if `letters` is left out. A game
that never shows a name can leave out `name`. `cursor_width` is 0 if it's left out.

Inside a key, marks join the letter before them, so `"ﾝﾞﾟ"` lists one letter and not three.
`default_width` doesn't cover an unlisted letter that shares a character (a code point, in composed
form) with a listed one. So that key leaves `ﾝ` with no width, and listing `ｶ` leaves `ｶﾞ` with none.
Such a letter is refused in a script, in `letters` and in `--name` until it's listed, under a key of
its own if need be. Every other unlisted letter has the default, so listing `e` doesn't affect `é`.

### The continue mark

With `"continue_mark": "…"`, a page ends with that mark if its text runs on to the next page at a
space or a `[wrap]`, even if that's to join the options. There's none at `[line]`, `[page]`, a blank
line or the text's end, or after one of `. , ; : ! ? … 。 、 ！ ？ ， ； ：`, which a `[name]` never counts
as. Any run of `" ' ” ’ » ) ] 」 』 ）` at the line's end is passed over, so `night."` takes no mark, but
`"Inn"` does.

The mark is one or more letters, with no tags or escapes, and each needs a width. They're the page's
last cues, and are ordinary letters, in the color and at the speed then in effect. A mark that's wider
than the box is a mistake.

If the mark wouldn't fit, the fewest words move on that leave room for it, or leave such punctuation
last. If no gap in the line would do, as with one very wide word, the page has no mark. A `[wrap]` in
that word mends it.

## The output

It has `name_room`, in pixels, and `messages`, each with an `id` and `pages`. A page has its number
in `page`, the `portrait` and `color` that it opens with, its `cues`, the `end_frame` at which it
waits for the player, and `owed_on_skip`. Frames, lines and x count from 0 on each page. A letter's
`text` is in Unicode's composed form (NFC), however the two files spell it.

    {"frame":84,"type":"color","name":"gold"},
    {"frame":84,"type":"letter","text":"M","line":1,"x":59,"color":"gold"},

A message may have a `goto`, or else its last page may have `choices`. Each of those has its cursor's
`line` and `x`, any `goto`, and the cues of its `label` and its `events`, all at `end_frame`. None of
them is in the page's `cues` or `owed_on_skip`.

- **To play a page,** run each cue on its frame, in list order. That includes `end_frame`, which is
  the frame of any effects at the very end of the page.
- **To skip at frame F,** in place of that frame, draw the rest of the letters, and run the cues of
  `owed_on_skip` whose frame is F or later. To leave the message, also run the whole of each later
  page's `owed_on_skip`.
- **To offer a choice,** wait until the page with `choices` has played its `end_frame`, or has been
  skipped. Leaving the message stops at that page too, so run all that's owed, and draw its letters.
  Then draw every `label` at once, put the cursor at an option's `line` and `x`, and wait for the
  player. A skip never picks, so don't take the same press for both.
- **When the player picks,** run that option's `events` once, in order, and no other option's. Then
  play the message that its `goto` names, or close the box if it has none.
- **When a message with a `goto` ends,** or the player leaves it, play the message that it names.
- **The name** is one cue of type `name`, which the game draws at once. The rest of its line is
  placed for the longest name, so move that left by the part of `name_room` that isn't used.
  That includes the cursors and labels of later options on the line. `--name` does this for one name,
  and outside a label, reveals it a letter at a time.

## What's proved

These hold for every script, box and name that's accepted. The rules on layout and the continue mark
share one gap. It's proved where each word ends, but only tested that layout is told what was written
there: a space, a `[wrap]`, a line break or a page break.

**Reading** (src/token_rules.stet, src/script_rules.stet)
- Each message has every letter and effect that's written between its heading and its options,
  outside comments, once and in order, with the names, numbers and arguments that were written. So
  moving a portrait to the next word never loses, repeats or reorders a tag.
- Each `[choice]` gives one option, with just the label, story events and `[goto]` written in it. A
  message's own `[goto]` is the one written in it, and it has none if it has options.
- A word ends at each space, line end, `[wrap]`, `[line]`, `[page]` and `[choice]`, and at no other tag.
- No line has another kind of line break inside it, so a comment can't hide the line after it.
- A line whose first visible character is `=` or `＝` starts a message, and opens with `==` and a
  space or a tab.
- A line whose first visible character is `#` is a comment, and a comment's `#` is followed by a
  space, a tab, another `#` or the line's end.
- No message ID, and no name or argument in a tag, holds a space or an invisible character.

**Branches** (src/routes.stet)
- Every `[goto]` names a message, and following messages' own always reaches a choice or an end.

**Widths** (src/font.stet)
- A listed letter has its listed width. Any other gets the default only if it shares no character
  with a listed letter.

**The name** (src/text_box.stet, src/player_name.stet)
- Any name that `--name` would accept fits in `name_room`, at the widths that the dialogue uses.
- `--name` is spelled with all of its letters, in order. Without it, each `[name]` is one cue.

**Layout and timing** (src/layout.stet, src/compiler.stet)
- Each word is shown whole on one line, so it never jumps. The lines and pages are the same for
  every player name.
- A line ends at a break, and otherwise only when the next word doesn't fit. If the line could be
  the last before a page turns, that word may have to fit with the continue mark too.
- A page ends at a page break, and otherwise only when it's full or the options don't fit on it.
- A page can be empty, or open with a blank line, only at the start of a message or after a page
  break. A page with options isn't empty.
- A line is dropped only if it's blank, its page is full, and it doesn't follow a page break. Its
  tags are played at the start of the next page, or at the end of the message if there's none.
- Nothing is drawn outside the box. Each line of text starts at x 0, each letter starts where the one
  before it ends, and no two overlap.
- Every letter and effect of the text is played once and in order, on the frame that the speeds and
  pauses before it add up to. Nothing plays during a pause, and a page waits for its last pause.

**Options** (src/menu_rules.stet, src/layout.stet, src/compiler.stet)
- All of a message's options are on its last page, whole, inside the box and overlapping nothing,
  whatever the name. They appear on its `end_frame`, just under its text.
- They share a line exactly when they'd all fit on it with the longest name. If they need a new page,
  just the text's last line moves with them, or nothing if they fill the box.

**The continue mark** (src/layout_mark_rules.stet, src/compiler.stet, src/playthrough.stet)
- The mark is no wider than the box (src/text_box.stet).
- A page has the mark at most once, as its last cues, and only if its text runs on to the next page
  at a space or a `[wrap]`.
- A page that runs on has the mark, with two exceptions: its last line ends in punctuation, before any
  closing quotes and brackets, or the mark wouldn't fit even after that line's first word. A `[name]`
  counts as the longest name.
- The same story events fire in the same order with any mark or none, however the player skips.

**The JSON** (src/printed.stet, src/json_output.stet)
- Each message's JSON has exactly the pages, cues and options that were worked out for it, and each
  cue is valid JSON. The spelling of a cue's keys and of its `type` is only tested.
- A page opens with the portrait and color that the earlier pages left, however they were skipped.
  Each letter has the last color that was set before it.

**Skipping** (src/game.stet, src/playthrough.stet)
- In a game that follows the steps under "The output", a message's own story events fire exactly once
  and in order, and its last portrait and color are left in effect, however the player skips pages
  or leaves the message. The same goes for the lists that `skip` and `skip --all` work out.
- No option's events fire in that game, or are in those lists, before a pick. A pick then gives the
  game just the events and the `[goto]` that are written in that option.
- A skip owes no pause and no sound.

## What isn't

Checked at run time, where the proofs rely on them: that each word fits on a line, and that options
fit in the box and follow a letter, all of which is also checked as the script is read, and that
splitting a script into letters reaches its end.

Only tested:
- That a good script, box or name is accepted, and what's said about a bad one.
- That each message has the ID in its heading, and that no two have the same one.
- That the sizes and widths are those in the box file, and which characters make up one letter,
  with or without a backslash.
- Which space or break counts where several meet, that those before options are ignored, and which
  word or page gets a tag that stands alone, such as a portrait.
- That the continue mark has the letters and widths in the box file, which letters count as
  punctuation or as closing quotes and brackets, and that no more words move than the mark needs.
- That a `[goto]` has to come last, and that an option needs a label and can't have a break.
- That the output as a whole is valid JSON, and opens with the `name_room` that was worked out.
- The text of `preview` and `skip`, and which `[choice]`, picked option or `[goto]` a `skip` prints.
- src/main.stet, which joins the proved steps, picks the message and page, and prints.

`compile`, `preview`, `skip` and `skip --all` are compared with a separate model (src/model.tests) on
generated scripts, with and without options, a continue mark, `--pick` and `--name`. `compile` is also
compared on every mix of up to five letters, events and gaps that fits the test's box, of up to seven
letters, events and breaks, of up to six letters, portraits, events, spaces and one other kind of gap,
and of up to six letters, colors and breaks before options. With a continue mark, it's compared on every
mix of up to six letters, full stops and spaces, with line breaks or with brackets and `[wrap]`.
