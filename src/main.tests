// Examples, by topic, that run the real main on a simulated machine. model_comparison.tests runs it
// on generated scripts.
import json { Json }
import server/scenarios { CommandResult, run_command, start_command, write_file }
import ./model

const box_file: [u8] = embed "../examples/box.json"
const village: [u8] = embed "../examples/village.txt"

pub fn with_tool(scene: fn()) {
  scenarios.run(main, autostart: false, files: [("box", box_file), ("village", village)], scene)
}

fn refused(exit_code: u8, message: Str) -> CommandResult {
  CommandResult { exit_code, stderr: "{message}\n" }
}

// What a test writes to a box file. By default, a line holds ten letters of any kind.
data BoxFile is Json {
  width: Int = 10,
  lines: Int = 2,
  frames_per_letter: Int = 1,
  widths: Map<Text, Int> = Map(),
  default_width: Int? = 1,
  cursor_width: Int? = none,
  name: NameEntry? = none,
  continue_mark: Text? = none,
}

data NameEntry is Json { max_letters: Int, letters: Text? = none }

const alphabet = "abcdefghijklmnopqrstuvwxyzABCDEFGHIJKLMNOPQRSTUVWXYZ"

pub fn run_on_files(script: Str, box: Str, command: Str) -> CommandResult {
  write_file("script", script)
  write_file("other", box)
  run_command("{command} script -b other")
}

fn run_on(script: Str, box: BoxFile = BoxFile {}, command: Str = "compile") -> CommandResult {
  run_on_files(script, json.encode(box), command)
}

fn skip_gift(options: Str) -> CommandResult { run_command("skip village -b box -m gift {options}") }

// Lists each page's cues as FRAME:CUE, with @LINE,X after one that's drawn.
fn cues_of(script: Str, box: BoxFile = BoxFile {}) -> List<Text> {
  json.decode_strict<model.Output>(run_on(script, box).stdout).messages[0].pages.map(page => {
    page.cues
      .map(cue => {
        place = if cue.line is some(line) and cue.x is some(x) { "@{line},{x}" } else { "" }
        "{cue.frame}:{cue.written()}{place}"
      })
      .join(" ")
  })
}

// ---- The command line and its files ----

const compiled: [u8] = embed "../test/golden/every_tag.json"
const every_tag: [u8] = embed "../test/golden/every_tag.txt"

test "compile prints every kind of cue" with scenarios {
  with_tool(() => {
    write_file("script", every_tag)
    expect run_command("compile script -b box") == CommandResult { stdout: compiled.utf8_lossy() }
  })
}

const village_preview: [u8] = embed "../test/golden/village_preview.txt"

test "preview draws every message, or the one that's named" with scenarios {
  everything = village_preview.utf8_lossy()
  with_tool(() => {
    expect run_command("preview village -b box") == CommandResult { stdout: everything }
    hello = run_command("preview village -b box -m hello").stdout
    expect hello.starts_with("hello, page 1 of 1\n") and everything.ends_with(hello)
    expect run_command("preview village -b box -m bye")
      == refused(2, "dialogue: there's no message called bye")

    write_file("script", "== quiet\n[pause 5]")
    expect run_command("preview script -b box").stdout
      .ends_with("5  waits for the player\nA skip owes nothing.\n")
  })
}

test "a mistake in a file is reported with its place, and nothing is compiled" with scenarios {
  with_tool(() => {
    write_file("script", "== fine\nHi.\n== faulty\nHi [nod] ~")
    expect run_command("compile script -b box") == refused(1, """
      script:4:4: there's no tag [nod]
      script:4:10: the box file has no width for "~" (U+007E)
      """)

    expect run_on(village.utf8_lossy(), BoxFile { lines: 0 })
      == refused(1, `other: "lines": must be 1 to 2147483647`)
  })
}

test "a missing file or option exits with 2" with scenarios {
  with_tool(() => {
    expect run_command("compile x -b box") == refused(2, `dialogue: "x": no such file or folder`)
    expect run_command("compile village").exit_code == 2
    expect run_command("--help").stdout.contains("usage")
  })
}

test "a reader that goes away ends the tool with 141" with scenarios {
  with_tool(() => {
    process = start_command("compile village -b box")
    process.close_output()
    expect process.wait_for_exit(1m) == 141
  })
}

// ---- Headings, comments and escapes ----

test "a ruled line or a mistyped heading is refused" with scenarios {
  expected = `expected "== ID", with a space before ID`
  (line, mistake) = each(
    ("=====", "{expected}. To show =, write \\="),
    ("= b", "{expected}. To show =, write \\="),
    ("==b", "{expected}. To show =, write \\="),
    ("＝＝ b", "{expected}. To show ＝, write \\＝"),
    ("=\u{200b}= b", "a heading can't have \"\u{200b}\" (U+200B)"),
  )

  with_tool(() => {
    expect run_on("== a\nHi.\n{line}\nTake it.[event give key]\n")
      == refused(1, "script:3:1: {mistake}")
  })
}

test "a Unicode space or an invisible character is refused in a tag or a heading" with scenarios {
  with_tool(() => {
    expect run_on("== gift\nHere.[event give\u{3000}key 1]\n")
      == refused(1, "script:2:6: a tag can't have \"\u{3000}\" (U+3000)")
    expect run_on("== gift\u{a0}\nHere.\n")
      == refused(1, "script:1:1: a heading can't have \"\u{a0}\" (U+00A0)")
    expect run_on("== gift\n[portrait elder\u{200b}]Here.\n", command: "preview")
      == refused(1, "script:2:1: a tag can't have \"\u{200b}\" (U+200B)")
  })
}

test "a line of dialogue isn't taken for a comment" with scenarios {
  with_tool(() => {
    expect run_on("== a\nYou are\n#1 now.[event rank]\n")
      == refused(1, `script:3:1: for a comment, add a space after #. To show one, write \#`)
  })
}

test "a backslash shows either equals sign, anywhere in a line" with scenarios {
  with_tool(() => {
    expect cues_of("== a\n\\＝a\\＝\n\\=\n") == ["0:＝@0,0 1:a@0,1 2:＝@0,2 3: @0,3 4:=@0,4"]
  })
}

test "an escaped character and its marks are one letter" with scenarios {
  keycap = "#\u{fe0f}\u{20e3}"
  script = "#\n#### Act one\n==\ta\n\\{keycap}\n  # a note\n\\=\u{338}\n#\t[event old]\n\\＝\n"
    + "\\#1 #[event rank]\n"
  box = BoxFile { width: 24, widths: Map.of_pairs([(keycap, 3), ("#", 1), ("≠", 2), ("=", 1)]) }
  with_tool(() => {
    expect cues_of(script, box) == [
      "0:{keycap}@0,0 1: @0,3 2:≠@0,4 3: @0,6 4:＝@0,7 5: @0,8 6:#@0,9 7:1@0,10 8: @0,11 9:#@0,12 "
        + "10:[event rank]",
    ]
  })
}

test "two messages can't share an ID" with scenarios {
  with_tool(() => {
    expect run_on("== gift\nHi.\n== b\nYo.\n== gift\nBye.\n")
      == refused(1, "script:5:1: there's already a message called gift")
  })
}

// ---- Widths and the player's name ----

test "a letter that shares a character with a listed one doesn't get the default width"
    with scenarios {
  // The two marks join ﾝ, so this key lists ﾝﾞﾟ and not ﾝ.
  joined = BoxFile { width: 24, widths: Map.of_pairs([(" ", 2), ("ｶﾀﾜｦﾝﾞﾟ", 8)]), default_width: 4 }
  apart = BoxFile {
    ..joined,
    widths: Map.of_pairs([(" ", 2), ("ｶ", 8), ("ﾞ", 4)]),
    default_width: 8,
  }

  any_name = BoxFile { ..apart, name: NameEntry { max_letters: 3 } }
  voiced_name = BoxFile { ..apart, name: NameEntry { max_letters: 3, letters: "ｶﾞ" } }
  with_tool(() => {
    expect run_on("== a\nﾝﾝﾝﾝﾝﾝ\n", joined)
      == refused(1, `script:2:1: the box file has no width for "ﾝ" (U+FF9D)`)
    expect run_on("== a\n[name]\n", any_name, "compile --name ｶﾞｶﾞｶﾞ")
      == refused(2, `dialogue: a name can't have "ｶﾞ" (U+FF76 U+FF9E)`)
    expect run_on("== a\n[name]\n", voiced_name)
      == refused(1, `other: "ｶﾞ" (U+FF76 U+FF9E) is allowed in a name, but has no width`)
  })
}

test "listing such a letter mends it, and other letters keep the default" with scenarios {
  box = BoxFile {
    width: 24,
    widths: Map.of_pairs([(" ", 2), ("ｶ", 8), ("ﾞ", 4), ("ｶﾞ", 12), ("e", 3)]),
    default_width: 7,
  }

  with_tool(() => {
    expect cues_of("== a\nｶﾞｶ {each("é", "e\u{301}")}\u{3000}あ[event give\tkey]\n", box)
      == ["0:ｶﾞ@0,0 1:ｶ@0,12 2:é@1,0 3:\u{3000}@1,7 4:あ@1,14 5:[event give key]"]
  })
}

test "a name is spelled out a letter at a time, if a player could choose it" with scenarios {
  with_tool(() => {
    // Three letters take four frames more than the one cue for an unknown name.
    expect skip_gift("-f 110 --name Zoe\u{301}") == CommandResult { stdout: "[event give key 1]\n" }
    expect skip_gift("-f 111 --name Zoé") == CommandResult {}
    expect skip_gift("-f 0 --name WWWWWW").exit_code == 0
    expect skip_gift("-f 0 --name iiiiiii")
      == refused(2, "dialogue: a name has from 1 to 6 letters")
    expect skip_gift("-f 0 --name ''") == refused(2, "dialogue: a name has from 1 to 6 letters")
    expect skip_gift("-f 0 --name R2") == refused(2, `dialogue: a name can't have "2" (U+0032)`)
    expect run_on("== a\na", command: "compile --name a")
      == refused(2, `dialogue: --name needs a "name" in the box file`)
  })
}

const name_box = BoxFile {
  lines: 1,
  frames_per_letter: 2,
  widths: Map.of_pairs([("W", 2)]),
  name: NameEntry { max_letters: 3 },
}

const instant_name: [u8] = embed "../test/golden/instant_name.json"

test "[name] takes the room of the longest name, and no name may be longer" with scenarios {
  with_tool(() => {
    expect run_on("== a\n[speed 0]Well, [name]![speed default] Go\n", name_box)
      == CommandResult { stdout: instant_name.utf8_lossy() }
    expect run_on("== a\nHi, [name]-sama\n", name_box, "compile --name Al")
      == refused(1, "script:2:5: this word is 11 wide, but the box is 10. Split it with [wrap]")
    expect run_on("== a\n[name]!\n", name_box, "preview --name Anna")
      == refused(2, "dialogue: a name has from 1 to 3 letters")
  })
}

// ---- Blank lines and tags that stand alone ----

test "a blank line that doesn't fit on its page is dropped, but not its tags" with scenarios {
  with_tool(() => {
    script = "== a\na[line]b[line][event x][line][line]c[line]d[line][color red][line][event y]\n"
    expect cues_of(script)
      == ["0:a@0,0 1:b@1,0", "0:[event x] 0:c@0,0 1:d@1,0 2:[color red] 2:[event y]"]
    expect run_command("skip script -b other -m a -p 2 -f 0")
      == CommandResult { stdout: "[event x]\n[color red]\n[event y]\n" }

    expect cues_of("== a\na[line]b[line][line]c") == ["0:a@0,0 1:b@1,0", "0:c@0,0"]
    expect cues_of("== a\na[line]b\n[line]\n[line]\n[line]\nc") == ["0:a@0,0 1:b@1,0", "0:c@0,0"]
  })
}

test "a page is only empty where the writer asked for it" with scenarios {
  with_tool(() => {
    script = "== a\nHi[line]there[line][line][page]you[line][line][line]go[page][line][page]on\n"
    boxes = run_on(script, BoxFile { width: 40, default_width: 4 }, "preview").stdout
      .lines()
      .filter(line => { line.starts_with("a, page") or line.starts_with("│") })

    expect boxes == [
      "a, page 1 of 5",
      "│ Hi    │ 8/40",
      "│ there │ 20/40",
      "a, page 2 of 5",
      "│ you │ 12/40",
      "a, page 3 of 5",
      "│ go │ 8/40",
      "a, page 4 of 5",
      "a, page 5 of 5",
      "│ on │ 8/40",
    ]

    expect cues_of("== a\n[line][line][line]a") == ["", "0:a@0,0"]
  })
}

const portraits_preview: [u8] = embed "../test/golden/portraits_preview.txt"

test "a portrait that stands alone between two words goes with the next" with scenarios {
  script = """
    == turn
    [portrait ann]It is so very late.
    [pause 5] [portrait bob] [event met]
    Goodnight.
    == same
    Hi. [portrait bob] Yo.
    == touch
    It is so very late.[portrait sad] Goodnight.
    == break
    Hi.
    [portrait sad]

    Bye. [portrait glad]
    """
  with_tool(() => {
    expect run_on(script, command: "preview")
      == CommandResult { stdout: portraits_preview.utf8_lossy() }
    expect run_on(script, command: "skip -m turn -f 0").stdout == "[portrait ann]\n"
  })
}

// ---- Options and [goto] ----

const inn_box = BoxFile {
  width: 48,
  frames_per_letter: 2,
  widths: Map.of_pairs([(" ", 2), ("{alphabet}5.,?!", 4)]),
  default_width: none,
  cursor_width: 6,
  name: NameEntry { max_letters: 4 },
}

const compiled_choice: [u8] = embed "../test/golden/choice.json"

test "compile lists the options apart from their page's cues" with scenarios {
  script = "== inn\n[color red]Bed?\n\n[choice]Yes[event pay 5][goto bed]\n[choice] No \n\n"
    + "== bed\nZ[goto bye]\n\n== bye\n[event heal]\n"
  with_tool(() => {
    expect run_on(script, inn_box) == CommandResult { stdout: compiled_choice.utf8_lossy() }
  })
}

const inn: [u8] = embed "../test/golden/inn.txt"
const inn_preview: [u8] = embed "../test/golden/inn_preview.txt"
const named_preview: [u8] = embed "../test/golden/named_preview.txt"

test "preview draws the options, and says what each pick does" with scenarios {
  named = "== fit\nWho?\n[choice][name]\n[choice]A cat\n"
    + "== stack\nHm.[line]Who?\n[choice][name]\n[choice]Elder\n"
  with_tool(() => {
    expect run_on(inn.utf8_lossy(), inn_box, "preview")
      == CommandResult { stdout: inn_preview.utf8_lossy() }
    expect run_on(named, BoxFile { ..inn_box, lines: 3 }, "preview --name Al")
      == CommandResult { stdout: named_preview.utf8_lossy() }
  })
}

test "a message's own [goto] is printed by each command, and isn't followed" with scenarios {
  script = "== bed\nZ[event night][goto bye]\n== bye\n[event heal]"
  with_tool(() => {
    expect run_on(script).stdout.lines().filter(line => line.contains(`"id"`))
      == [`  {"id":"bed","goto":"bye","pages":[`, `  {"id":"bye","pages":[`]
    expect run_on(script, command: "preview -m bed").stdout
      .ends_with("0-1  [event night]\nThen: [goto bye]\n")
    expect run_on(script, command: "skip -m bed -f 0").stdout == "[event night]\n"
    expect run_on(script, command: "skip -m bed -f 0 --all").stdout == "[event night]\n[goto bye]\n"
  })
}

test "a missing message or a circle is refused, even behind an option" with scenarios {
  circle = "== ping\nA[goto pong]\n== pong\nB[goto ping]\n"
  with_tool(() => {
    expect run_on("== inn\nStay?\n[choice]Yes[goto bedroom]\n[choice]No\n== bed\nZ\n", inn_box)
      == refused(1, "script:3:12: there's no message called bedroom")
    expect run_on("== inn\nStay?\n[choice]Yes[goto ping]\n[choice]No[goto inn]\n{circle}", inn_box)
      == refused(1, "script:6:2: this [goto] traps the player in a circle of messages: ping, pong")
  })
}

const late_text: [u8] = embed "../test/golden/late_text_preview.txt"

test "text after the last option joins it, events and all" with scenarios {
  script =
    "\u{feff}== a\r\nHi.\r\n== b\r\nStay?\r\n[choice]Y\r\n[choice]N\r\n\r\nBye.[event leave]\r\n"
  with_tool(() => {
    expect run_on(script, BoxFile { frames_per_letter: 2 }, "preview -m b")
      == CommandResult { stdout: late_text.utf8_lossy() }
  })
}

// ---- The continue mark ----

const marked_box = BoxFile {
  width: 40,
  lines: 1,
  frames_per_letter: 2,
  widths: Map.of_pairs([("{alphabet}5?", 5), (".,!", 2), (" ", 3), ("…", 6)]),
  default_width: none,
  continue_mark: "…",
}

const compiled_mark: [u8] = embed "../test/golden/mark.json"
const mark_speeds: [u8] = embed "../test/golden/mark_speeds_preview.txt"

test "the continue mark follows a page's tags, in the color and speed that they leave"
    with scenarios {
  key = "== a\nA [color gold]key[color default][event give key][pause 10] awaits\n"
  spell = "== a\n[speed 5]Abra[wrap]cada[speed 0][wrap]bra!\n"
  with_tool(() => {
    expect run_on(key, marked_box) == CommandResult { stdout: compiled_mark.utf8_lossy() }
    expect run_on(spell, BoxFile { ..marked_box, width: 30, continue_mark: "..." }, "preview")
      == CommandResult { stdout: mark_speeds.utf8_lossy() }
  })
}

const mark_breaks: [u8] = embed "../test/golden/mark_breaks_preview.txt"
const mark_name: [u8] = embed "../test/golden/mark_name_preview.txt"
const mark_options: [u8] = embed "../test/golden/mark_options_preview.txt"

test "there's no mark at a break, at the text's end or after punctuation, which a name never is"
    with scenarios {
  breaks = "== inn\nA room is 5G a night. So, traveler, stay[line]here\n\nand rest[goto bye]\n"
    + "== bye\nBye\n"
  named = "== a\nWell met, old [name] returns\n"
  name = NameEntry { max_letters: 4, letters: "Jr." }
  with_tool(() => {
    expect run_on(breaks, BoxFile { ..marked_box, width: 50 }, "preview")
      == CommandResult { stdout: mark_breaks.utf8_lossy() }
    expect run_on(named, BoxFile { ..marked_box, width: 50, lines: 2, name }, "preview --name Jr.")
      == CommandResult { stdout: mark_name.utf8_lossy() }
  })
}

const compiled_quotes: [u8] = embed "../test/golden/mark_quotes.json"

test "there's no mark after full-width punctuation, or punctuation in quotes" with scenarios {
  script = """
    == over
    "Go." Now
    == on
    "Inn" is
    == full
    a b!") Yes
    == wide
    一二，[wrap]三四五六
    """
  box = BoxFile { width: 6, lines: 1, continue_mark: "…" }
  with_tool(() => {
    expect run_on(script, box) == CommandResult { stdout: compiled_quotes.utf8_lossy() }
  })
}

const mark_french: [u8] = embed "../test/golden/mark_french_preview.txt"

test "a quote after a space takes the mark, which fits a full line if it has no width"
    with scenarios {
  box = BoxFile {
    width: 7,
    lines: 1,
    frames_per_letter: 2,
    widths: Map.of_pairs([("…", 0)]),
    continue_mark: "…",
  }

  with_tool(() => {
    expect run_on("== a\nnuit. » Et\n", box, "preview")
      == CommandResult { stdout: mark_french.utf8_lossy() }
  })
}

test "a page has the mark if its sentence goes on above the options" with scenarios {
  script = "== moved\nWill you stay here?\n[choice]Yes[event pay 5]\n[choice]No\n"
    + "== broken\nWill you[line]stay?\n[choice]Yes\n[choice]No\n"
    + "== filled\nI want\n[choice]a room\n[choice]a meal\n"
  with_tool(() => {
    expect run_on(script, BoxFile { ..marked_box, width: 50, lines: 2, cursor_width: 4 }, "preview")
      == CommandResult { stdout: mark_options.utf8_lossy() }
  })
}

test "a bad mark is a mistake in the box file" with scenarios {
  with_tool(() => {
    expect run_on("== a\nHi\n", BoxFile { ..marked_box, continue_mark: "▼" })
      == refused(1, `other: "▼" (U+25BC) is in "continue_mark", but has no width`)
    expect run_on("== a\nHi\n", BoxFile { ..marked_box, continue_mark: "" })
      == refused(1, `other: "continue_mark" can't be empty`)
  })
}

test "a mark that's wider than the box is refused" with scenarios {
  box = BoxFile { widths: Map.of_pairs([("…", 11)]), continue_mark: "…" }
  with_tool(() => {
    expect run_on("== a\nIt is late so, we go to bed\n", box)
      == refused(1, `other: "continue_mark" is 11 wide, but the box is 10`)
  })
}

// ---- Skipping ----

// On the first page, "Ah, [name]. The road is" takes 18 × 2 + 20 frames, and "dark, so take Mira's
// key" takes 24 × 2. So the color goes back at frame 104, and the key is given at 106.
test "skip lists what's owed on the page, or in the whole message" with scenarios {
  key = "[event give key 1]\n"
  second_page = "[portrait elder_sad]\n[event start_quest find_mira]\n"
  with_tool(() => {
    expect skip_gift("-f 0") == CommandResult { stdout: "[portrait elder]\n[color default]\n{key}" }
    expect skip_gift("-f 104") == CommandResult { stdout: "[color default]\n{key}" }
    expect skip_gift("-f 106") == CommandResult { stdout: key }
    expect skip_gift("-f 107") == CommandResult {}
    expect skip_gift("-p 2 -f 0") == CommandResult { stdout: second_page }
    expect skip_gift("-f 0 --all")
      == CommandResult { stdout: "[color default]\n{key}{second_page}" }
    expect skip_gift("-f 999 --all") == CommandResult { stdout: second_page }
    expect skip_gift("-p 2 -f 999 --all") == CommandResult {}
  })
}

test "a skip drops pauses and sounds, and owes only the last portrait and color" with scenarios {
  box = BoxFile { frames_per_letter: 2 }
  changes = "== a\n[event met]H[event give key][portrait sad][color red]i[pause 9][sound bell]"
    + "[portrait glad]![color gold][page]Bye.[event left]\n"
  leaving = "== a\nHi.[event met][page]Bye.[sound door][event left][goto b]\n== b\nZ[event slept]\n"
  with_tool(() => {
    expect run_on(changes, box, "skip -m a -p 1 -f 2")
      == CommandResult { stdout: "[event give key]\n[portrait glad]\n[color gold]\n" }
    expect run_on(leaving, box, "skip -m a -p 1 -f 7 --all")
      == CommandResult { stdout: "[event left]\n[goto b]\n" }
  })
}

test "skip refuses a moment that doesn't exist" with scenarios {
  with_tool(() => {
    expect skip_gift("-p 3 -f 0") == refused(2, "dialogue: gift has only 2 pages")
    expect skip_gift("-p 0 -f 0").exit_code == 2
    expect skip_gift("-f -1").exit_code == 2
    expect run_command("skip village -b box -m bye -f 0")
      == refused(2, "dialogue: there's no message called bye")
  })
}

fn skip_inn(options: Str) -> CommandResult { run_on(inn.utf8_lossy(), inn_box, "skip {options}") }

test "a skip stops at the options, and only --pick plays one" with scenarios {
  owed = "[event met]\n[color gold]\n[event asked]\n"
  with_tool(() => {
    expect skip_inn("-m inn -p 1 -f 1") == CommandResult { stdout: "[event met]\n" }
    expect skip_inn("-m inn -p 1 -f 1 --all") == CommandResult { stdout: "{owed}[choice]\n" }
    expect skip_inn("-m inn -p 1 -f 1 --all --pick 2") == CommandResult { stdout: owed }
    expect skip_inn("-m inn -p 2 -f 99") == CommandResult { stdout: "[choice]\n" }
    expect skip_inn("-m inn -p 2 -f 1 --pick 1")
      == CommandResult { stdout: "[event asked]\n[event pay 5]\n[event heal]\n[goto bed]\n" }
  })
}

test "--pick is refused if the skip reaches no such option" with scenarios {
  with_tool(() => {
    for moment in ["-m inn -p 1 -f 0", "-m menu -p 1 -f 0", "-m bed -f 0 --all"] {
      expect skip_inn("{moment} --pick 1") == refused(2, "dialogue: this skip reaches no option 1")
    }

    expect skip_inn("-m inn -p 2 -f 0 --pick 3")
      == refused(2, "dialogue: this skip reaches no option 3")
    expect skip_inn("-m inn -p 2 -f 0 --pick 0").exit_code == 2
  })
}

test "a skip during the mark doesn't owe the events before it" with scenarios {
  script = "== a\nA key[event give key] awaits[portrait glad][event done]\n"
  with_tool(() => {
    expect run_on(
      script,
      BoxFile { ..marked_box, continue_mark: "..." },
      "skip -m a -p 1 -f 11 --all",
    ) == CommandResult { stdout: "[portrait glad]\n[event done]\n" }
  })
}
