# dialogue

Turns game dialogue with pause, speed and sound tags into timed text boxes, and lists what must
still happen when the player skips.

Build it with `stet build`, which writes tmp/main. Then:

    tmp/main compile examples/village.txt --box examples/box.json
    tmp/main preview examples/village.txt --box examples/box.json --message gift --name Zoé
    tmp/main skip examples/village.txt --box examples/box.json --message gift --page 1 --frame 40

`compile` prints JSON for the game. `preview` draws each page for the writer, with its timing.
`skip` lists what's owed at one moment, and with `--all`, what's owed for leaving the whole message.
The `skip` above prints:

    [color default]
    [event give key 1]

The exit code is 1 for a mistake in the script or the box file, 2 for a wrong option or a file that
can't be read, and 3 if output was lost. A script's mistakes are all listed, with line and column.

## The script

    # The elder hands over the key.
    == gift
    [portrait elder]Ah, [name].[pause 20] The road is dark, so take
    [color gold]Mira's key[color default].[sound fanfare][event give key 1]

`== ID` starts a message, and `#` starts a comment line. Text wraps at spaces, a line break is just
a space, and a blank line starts a new page. A backslash shows one of `[ ] \ # =` as it is.

| Tag | What it does | On a skip |
|-|-|-|
| `[pause 20]` | waits 20 frames | dropped |
| `[sound bell]` | plays a sound | dropped |
| `[speed 6]`, `[speed default]` | sets the frames per letter, where 0 is instant | still applies to later pages |
| `[portrait elder]` | changes the portrait | the last is owed |
| `[color gold]` | changes the color | the last is owed |
| `[event give key 1]` | fires a story event, with any arguments | all are owed, in order |
| `[name]` | shows the player's name | |
| `[line]`, `[page]` | starts a new line or page | |
| `[wrap]` | lets a line end here, in a long word or in text with no spaces | |

## The box file

    {
      "width": 132, "lines": 2, "frames_per_letter": 2,
      "widths": { "il.": 2, " ": 3, "abc": 5, "MW": 8 },
      "default_width": 6,
      "name": { "max_letters": 6, "letters": "abcilMW" }
    }

Widths are in pixels, and include the spacing after a letter. Each key of `widths` lists letters
that share one. Without `default_width`, an unlisted letter is a mistake. `[name]` gets the room of
`max_letters` of the widest of `letters`, or of the whole font if `letters` is left out. A game
that never shows a name can leave out `name`.

## The output

It has `name_room`, in pixels, and `messages`, each with an `id` and `pages`. A page has its number
in `page`, the `portrait` and `color` that it opens with, its `cues`, the `end_frame` at which it
waits for the player, and `owed_on_skip`. Frames, lines and x count from 0 on each page.

    {"frame":84,"type":"color","name":"gold"},
    {"frame":84,"type":"letter","text":"M","line":1,"x":59,"color":"gold"},

- **To play a page,** run each cue on its frame, in list order.
- **To skip at frame F,** in place of that frame, draw the rest of the letters, and run the cues of
  `owed_on_skip` whose frame is F or later. To leave the message, also run the whole of each later
  page's `owed_on_skip`.
- **The name** is one cue of type `name`, which the game draws at once. The rest of its line is
  placed for the longest name, so move that left by the part of `name_room` that isn't used.
  `--name` does this for one name, and reveals it a letter at a time.

## What's proved

Once a script has been read into words, these hold for every message and every box:

- Each word is shown whole on one line, so it never jumps. The lines and pages are the same for
  every player name.
- Nothing is drawn outside the box, with the longest name or with any that `--name` accepts.
- Every letter and effect is played once and in order, and frames never go backward.
- However the player skips pages or leaves the message, the story events fire exactly once and in
  order, and the same portrait and color are left in effect (src/playthrough.stet).
- A skip owes no pause and no sound.

That each word fits on a line, and that the box has room for the longest name, are checked as the
files are read, and again at run time where the proofs rely on them.

Only tested: reading the script, the box file and `--name`, where the words begin and end, the exact
frame and x of each cue, where pages break, each letter's color, and printing the results. The JSON
is compared with a simple model on generated scripts.
