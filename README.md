# dialogue

In many games, dialogue appears in a box letter by letter, while tags in the text change the speed,
swap a portrait or hand over an item. This command turns such dialogue into timed pages. It also
works out what must still happen when the player skips, so that nobody misses an item by hurrying.

It has three commands:
- A **writer** uses `preview` to see where the lines and pages break, and how they're timed.
- A **game programmer** uses `compile` to make the JSON that the game plays.
- A **tester**, or either of those, uses `skip` to see what the game owes a player who skips at a
  given moment.

## An example

Run `stet build` in this folder. It writes the program to tmp/main.

The program reads two files. The first is a script, which holds messages. This one has a single
message called `gift`, with tags in square brackets. An `[event]` is a story event, such as handing
over a key, and the game decides what it means.

    $ cat examples/key.txt
    # The elder hands over the key.
    == gift
    [portrait elder]Wait.[pause 20] Take this key.[sound chime][event give key]
    Unlock the gate.[event start_quest]

The second file describes the box. This box is 96 pixels wide and two lines high, and shows a new
letter every two frames. Its letters are 8 pixels wide, apart from a few narrow ones.

    $ cat examples/small_box.json
    {"width": 96, "lines": 2, "frames_per_letter": 2, "widths": {"il. ": 4}, "default_width": 8}

`preview` shows that the message takes two pages. Beside each line are the pixels that it uses.
Under each page are its cues, which are the letters and effects with the frames that they play on.

    $ tmp/main preview examples/key.txt --box examples/small_box.json
    gift, page 1 of 2
    ┌────────────┐
    │ Wait. Take │ 68/96
    │ this key.  │ 60/96
    └────────────┘
       frames  cue
            0  [portrait elder]
          0-8  "Wait."
           10  [pause 20]
        30-38  " Take"
        40-56  "this key."
           58  [sound chime]
           58  [event give key]
           58  waits for the player
    a skip at  owes
            0  [portrait elder]
         0-58  [event give key]

    gift, page 2 of 2
    ┌────────────┐
    │ Unlock the │ 72/96
    │ gate.      │ 36/96
    └────────────┘
       frames  cue
         0-18  "Unlock the"
        20-28  "gate."
           30  [event start_quest]
           30  waits for the player
    a skip at  owes
         0-30  [event start_quest]

Suppose that the player skips at frame 15, during the pause. The game fills in the rest of the page
at once. The portrait is up already and the chime is dropped, but the player must still get the key.

    $ tmp/main skip examples/key.txt --box examples/small_box.json --message gift --page 1 --frame 15
    [event give key]

With `--all`, the player leaves the whole message, so the second page's event is owed too.

    $ tmp/main skip examples/key.txt --box examples/small_box.json --message gift --page 1 --frame 15 --all
    [event give key]
    [event start_quest]

`compile` prints the same pages as JSON, with all that a game needs to play or skip them. These are
its first lines.

    $ tmp/main compile examples/key.txt --box examples/small_box.json | head -n 6
    {"name_room":0,"messages":[
      {"id":"gift","pages":[
        {"page":1,"end_frame":58,"portrait":"none","color":"default","cues":[
          {"frame":0,"type":"portrait","name":"elder"},
          {"frame":0,"type":"letter","text":"W","line":0,"x":0,"color":"default"},
          {"frame":2,"type":"letter","text":"a","line":0,"x":8,"color":"default"},

There's a longer example, with colors and the player's name, in examples/village.txt and
examples/box.json.

## What you can rely on

SPEC.md makes three promises. Each is proved for every script, box and name that the program accepts.

1. **A word never jumps to the next line while it's being revealed.** Each word is shown whole on one
   line, and the lines and pages are the same for every player name.
2. **Story events fire exactly once and in order, whether or not the player skips.** An option's
   events fire only if the player picks it.
3. **Skipping drops pauses and sounds, but leaves the same portrait and color in effect.**

The last two are proved for a game that follows the steps under [The output](#the-output), and for the
lists that `skip` works out.

Other things are only tested. They include the wording of mistakes, the text that `preview` and `skip`
print, and that a good script is accepted. [What's proved](#whats-proved) and
[What's only tested](#whats-only-tested) give the full lists, after the reference.

## The command line

Every command takes a script and `--box FILE`. It also takes `--name NAME`, which spells out that
player name instead of leaving it to the game. `preview` shows every message, unless `--message ID`
names one.

`skip` needs `--message ID` and `--frame N`, which is the first frame that doesn't play. So a skip at
frame 0 owes all of the page's story events. `--page N` counts from 1, and is 1 if it's left out. A
skip finishes that page, or with `--all`, leaves the whole message.

A skip stops at a message's options. If it reaches them, on their page or with `--all`, `skip` prints
`[choice]` last. `--pick N`, counted from 1, prints that option's events and `[goto]` instead, and
exits with 2 if the skip reaches no such option. With `--all`, a message's own `[goto]` is printed
last, and isn't followed.

| Exit code | What it means |
|-|-|
| 1 | The script or the box file has a mistake. A script's are all listed, with line and column. |
| 2 | An option is wrong, or a file can't be read as UTF-8. |
| 3 | Output was lost. |
| 141 | Output was lost to a closed pipe. |

## The script

`== ID` starts a message, and needs a space or a tab before ID. Any other line that starts with `=` or
`＝`, past any spaces and invisible characters, is a mistake.

A comment is a line that starts with `#` and then a space, a tab, another `#` or the line's end. Any
other line that starts with `#` is a mistake. Later in a line, `#` is a letter, and turns no tag off.

Text wraps at spaces, a line break is just a space, and a blank line starts a new page. A backslash
shows one of `[ ] \ # = ＝` as it is, in one letter with any marks that it has.
In a tag or a heading, words are separated by plain spaces or tabs. Any other Unicode space, or an
invisible character, is a mistake there, though in dialogue it's a letter.

| Tag | What it does | On a skip |
|-|-|-|
| `[pause 20]` | waits 20 frames | dropped |
| `[sound bell]` | plays a sound | dropped |
| `[speed 6]`, `[speed default]` | sets the frames per letter, where 0 is instant | still applies to later pages |
| `[portrait elder]` | changes the portrait | the last is owed |
| `[color gold]` | changes the color | the last is owed |
| `[event give key 1]` | fires a story event, with any arguments | all are owed, in order |
| `[name]` | shows the player's name | |
| `[line]`, `[page]` | starts a new line or page | |
| `[wrap]` | lets a line end here, in a long word or in text with no spaces | |
| `[choice]` | starts an option | the skip stops at it |
| `[goto bed]` | names the message that plays next | |

Where tags stand alone between two words, the first `[portrait]` among them and every effect after it
go with the next word, as if they touched its front. So the next speaker's face doesn't appear early.
Effects before it stay with the word before. None of this applies if a `[line]`, a `[page]` or a blank
line comes between the two words.

`[line][line]` leaves a blank line. One that doesn't fit on its page is dropped, as if its `[line]`
weren't written, so its tags go with the next word, or with the word before if there's no next one.
One at the start of a message or just after a page break always stays, even on a page with no letters.

### Choices and branches

    == inn
    A room is 5G. Stay?
    [choice]Yes[event pay 5][goto bed]
    [choice]No

    == bed
    Sleep well.

An option runs to the next `[choice]` or the message's end. Its label is its letters, `[name]` and
spaces. Line ends and blank lines there are spaces, several count as one, and those at either end go.
It may also hold story events, which fire only if it's picked, and a `[goto]`, but no other tag.
Options need a letter or name before them. After the last one, gaps and breaks are ignored.

A `[goto]` comes last in an option, or last in a message without options, and can't be all of a
message. It has to name a message, which starts afresh. Messages' own `[goto]`s can't form a circle,
though one through an option is fine.

An option takes `cursor_width` and then its label, which never wraps, so it has to fit on a line. The
options share a line if they all fit, a space apart, and otherwise each needs its own. They go just
under the text. If they don't fit there, they start a new page, and the text's last line moves with
them. Options that fill the box get a page to themselves. All this is decided for the longest name.

## The box file

The box file is JSON. It gives the size of the box, the usual speed and the width of each letter.

    {
      "width": 132, "lines": 2, "frames_per_letter": 2,
      "widths": { "il.": 2, " ": 3, "abc": 5, "MW": 8 },
      "default_width": 6, "cursor_width": 8,
      "name": { "max_letters": 6, "letters": "abcilMW" }
    }

Widths are in pixels, and include the spacing after a letter. Each key of `widths` lists letters
that share one. Without `default_width`, an unlisted letter is a mistake. `[name]` gets the room of
`max_letters` of the widest of `letters`, or of the whole font if `letters` is left out. A game
that never shows a name can leave out `name`. `cursor_width` is 0 if it's left out.

Inside a key, marks join the letter before them, so `"ﾝﾞﾟ"` lists one letter and not three.
`default_width` doesn't cover an unlisted letter that shares a character (a code point, in composed
form) with a listed one. So that key leaves `ﾝ` with no width, and listing `ｶ` leaves `ｶﾞ` with none.
Such a letter is refused in a script, in `letters` and in `--name` until it's listed, under a key of
its own if need be. Every other unlisted letter has the default, so listing `e` doesn't affect `é`.

### The continue mark

With `"continue_mark": "…"`, a page ends with that mark if its text runs on to the next page at a
space or a `[wrap]`, even if that's to join the options. There's none at `[line]`, `[page]`, a blank
line or the text's end, or after one of `. , ; : ! ? … 。 、 ！ ？ ， ； ：`, which a `[name]` never counts
as. Any run of `" ' ” ’ » ) ] 」 』 ）` at the line's end is passed over, so `night."` takes no mark, but
`"Inn"` does.

The mark is one or more letters, with no tags or escapes, and each needs a width. They're the page's
last cues, and are ordinary letters, in the color and at the speed then in effect. A mark that's wider
than the box is a mistake.

If the mark wouldn't fit, the fewest words move on that leave room for it, or leave such punctuation
last. If no gap in the line would do, as with one very wide word, the page has no mark. A `[wrap]` in
that word mends it.

## The output

This section is for the programmer whose game plays the JSON from `compile`.

The JSON has `name_room`, in pixels, and `messages`, each with an `id` and `pages`. A page has its
number in `page`, the `portrait` and `color` that it opens with, its `cues`, the `end_frame` at
which it waits for the player, and `owed_on_skip`. Frames, lines and x count from 0 on each page. A
letter's `text` is in Unicode's composed form (NFC), however the two files spell it.

    {"frame":84,"type":"color","name":"gold"},
    {"frame":84,"type":"letter","text":"M","line":1,"x":59,"color":"gold"},

A message may have a `goto`, or else its last page may have `choices`. Each of those has its cursor's
`line` and `x`, any `goto`, and the cues of its `label` and its `events`, all at `end_frame`. None of
them is in the page's `cues` or `owed_on_skip`.

- **To play a page,** run each cue on its frame, in list order. That includes `end_frame`, which is
  the frame of any effects at the very end of the page.
- **To skip at frame F,** in place of that frame, draw the rest of the letters, and run the cues of
  `owed_on_skip` whose frame is F or later. To leave the message, also run the whole of each later
  page's `owed_on_skip`.
- **To offer a choice,** wait until the page with `choices` has played its `end_frame`, or has been
  skipped. Leaving the message stops at that page too, so run all that's owed, and draw its letters.
  Then draw every `label` at once, put the cursor at an option's `line` and `x`, and wait for the
  player. A skip never picks, so don't take the same press for both.
- **When the player picks,** run that option's `events` once, in order, and no other option's. Then
  play the message that its `goto` names, or close the box if it has none.
- **When a message with a `goto` ends,** or the player leaves it, play the message that it names.
- **The name** is one cue of type `name`, which the game draws at once. The rest of its line is
  placed for the longest name, so move that left by the part of `name_room` that isn't used.
  That includes the cursors and labels of later options on the line. `--name` does this for one name,
  and outside a label, reveals it a letter at a time.

## Limits

The program gives no warning of any of these.

- Text after the last option joins that option, events and all, even after a blank line. Put it in a
  message of its own, and lead there with `[goto]`.
- Full-width brackets are letters, so `［event k］` fires nothing.
- A script's line end is a space, in Japanese too. To avoid the space, keep the text on one line of
  the script, and use `[wrap]` or `[line]`.
- A choice whose options all lead back to it is accepted, though the player can never leave it.
- With `default_width` and no `letters`, one letter of a name may hold any number of marks. It still
  counts as one letter's width, so a game that draws each mark separately may spill out of the box.
- French `nuit. »` and German `Nein.“` take the continue mark, though the sentence has ended.

## What's proved

These hold for every script, box and name that's accepted. The rules on layout and the continue mark
share one gap. It's proved where each word ends, but only tested that layout is told what was written
there: a space, a `[wrap]`, a line break or a page break.

**Reading** (src/token_rules.stet, src/script_rules.stet)
- Each message has every letter and effect that's written between its heading and its options,
  outside comments, once and in order, with the names, numbers and arguments that were written. So
  moving a portrait to the next word never loses, repeats or reorders a tag.
- Each `[choice]` gives one option, with just the label, story events and `[goto]` written in it. A
  message's own `[goto]` is the one written in it, and it has none if it has options.
- A word ends at each space, line end, `[wrap]`, `[line]`, `[page]` and `[choice]`, and at no other tag.
- No line has another kind of line break inside it, so a comment can't hide the line after it.
- A line whose first visible character is `=` or `＝` starts a message, and opens with `==` and a
  space or a tab.
- A line whose first visible character is `#` is a comment, and a comment's `#` is followed by a
  space, a tab, another `#` or the line's end.
- No message ID, and no name or argument in a tag, holds a space or an invisible character.

**Branches** (src/routes_rules.stet)
- Every `[goto]` names a message, and following messages' own always reaches a choice or an end.

**Widths** (src/font.stet)
- A listed letter has its listed width. Any other gets the default only if it shares no character
  with a listed letter.

**The name** (src/text_box.stet, src/player_name.stet)
- Any name that `--name` would accept fits in `name_room`, at the widths that the dialogue uses.
- `--name` is spelled with all of its letters, in order. Without it, each `[name]` is one cue.

**Layout and timing** (src/layout.stet, src/compiler.stet)
- Each word is shown whole on one line, so it never jumps. The lines and pages are the same for
  every player name.
- A line ends at a break, and otherwise only when the next word doesn't fit. If the line could be
  the last before a page turns, that word may have to fit with the continue mark too.
- A page ends at a page break, and otherwise only when it's full or the options don't fit on it.
- A page can be empty, or open with a blank line, only at the start of a message or after a page
  break. A page with options isn't empty.
- A line is dropped only if it's blank, its page is full, and it doesn't follow a page break. Its
  tags are played at the start of the next page, or at the end of the message if there's none.
- Nothing is drawn outside the box. Each line of text starts at x 0, each letter starts where the one
  before it ends, and no two overlap.
- Every letter and effect of the text is played once and in order, on the frame that the speeds and
  pauses before it add up to. Nothing plays during a pause, and a page waits for its last pause.

**Options** (src/menu_rules.stet, src/layout.stet, src/compiler.stet)
- All of a message's options are on its last page, whole, inside the box and overlapping nothing,
  whatever the name. They appear on its `end_frame`, just under its text.
- They share a line exactly when they'd all fit on it with the longest name. If they need a new page,
  just the text's last line moves with them, or nothing if they fill the box.

**The continue mark** (src/layout_mark_rules.stet, src/compiler.stet, src/playthrough.stet)
- The mark is no wider than the box (src/text_box.stet).
- A page has the mark at most once, as its last cues, and only if its text runs on to the next page
  at a space or a `[wrap]`.
- A page that runs on has the mark, with two exceptions: its last line ends in punctuation, before any
  closing quotes and brackets, or the mark wouldn't fit even after that line's first word. A `[name]`
  counts as the longest name.
- The same story events fire in the same order with any mark or none, however the player skips.

**The JSON** (src/printed.stet, src/json_output.stet)
- Each message's JSON has exactly the pages, cues and options that were worked out for it, and each
  cue is valid JSON. The spelling of a cue's keys and of its `type` is only tested.
- A page opens with the portrait and color that the earlier pages left, however they were skipped.
  Each letter has the last color that was set before it.

**Skipping** (src/skipping.stet, src/playthrough.stet, src/game.stet)
- In a game that follows the steps under "The output", a message's own story events fire exactly once
  and in order, and its last portrait and color are left in effect, however the player skips pages
  or leaves the message. The same goes for the lists that `skip` and `skip --all` work out.
- No option's events fire in that game, or are in those lists, before a pick. A pick then gives the
  game just the events and the `[goto]` that are written in that option.
- A skip owes no pause and no sound.

## What's only tested

Tests check these things, and no proof covers them:
- A good script, box or name is accepted, and a bad one gets the right mistake.
- Each message has the ID in its heading, and no two have the same one.
- The sizes and widths are those in the box file, and the right characters make up one letter, with
  or without a backslash.
- The right space or break counts where several meet, and those before options are ignored.
- A tag that stands alone, such as a portrait, goes to the right word and page.
- The continue mark has the letters and widths in the box file, the right letters count as punctuation
  or as closing quotes and brackets, and no more words move than the mark needs.
- A `[goto]` has to come last, and an option needs a label and can't have a break.
- The output as a whole is valid JSON, and opens with the `name_room` that was worked out.
- `preview` and `skip` print the right text, including a skip's `[choice]`, picked option or `[goto]`.
- The command joins the proved steps, finds the message and page that were asked for, and prints. That
  code is src/main.stet, and `answer` in src/skipping.stet.

The proofs also rely on a few facts that are checked as the program runs. Each word has to fit on a
line, and options have to fit in the box and follow a letter, all of which is also checked as the
script is read. Splitting a script into letters has to reach its end.

src/main.tests has examples of each command, and test/readme.py runs the example on this page.

src/model_comparison.tests compares `compile`, `preview`, `skip` and `skip --all` with a separate, slow
model (src/model.tests). It uses generated scripts, with and without options, a continue mark, `--pick`
and `--name`. It also compares `compile` on every mix of these that fits the test's box:
- up to five letters, events and gaps
- up to seven letters, events and breaks
- up to six letters, portraits, events, spaces and one other kind of gap
- up to six letters, colors and breaks, before options
- with a continue mark, up to six letters, full stops and spaces, with line breaks or with brackets
  and `[wrap]`
