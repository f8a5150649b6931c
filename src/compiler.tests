import ./samples { pages_of, small_setup }
import ./script

// Lists each page's cues as FRAME:ITEM, and then its end frame.
fn timing(body: Str, width: Int = 20) -> Text {
  pages_of(body, width)
    .map(page => {
      (page.cues.map(cue => "{cue.frame}:{cue.item.written()}") + ["{page.end_frame}"]).join("|")
    })
    .join(" // ")
}

test "letters, spaces and the name each take the speed's frames" {
  expect timing("ab [name].") == "0:a|2:b|4: |6:[name]|8:.|10"
  expect timing("a[speed 5]b[speed 0]cd[speed default]e")
    == "0:a|2:[speed 5]|2:b|7:[speed 0]|7:c|7:d|7:[speed 2]|7:e|9"
}

test "a pause delays what follows it, and other effects take no time" {
  expect timing("a[sound x][pause 30][event y]b[pause 4]")
    == "0:a|2:[sound x]|2:[pause 30]|32:[event y]|32:b|34:[pause 4]|38"
  expect timing("[pause 2147483647][pause 2147483647]")
    == "0:[pause 2147483647]|2147483647:[pause 2147483647]|4294967294"
}

test "a space at a line break takes no time, and the speed carries over to the next page" {
  expect timing("[speed 3]ab cd ef", 6) == "0:[speed 3]|0:a|3:b|6:c|9:d|12 // 0:e|3:f|6"
}

test "a word that won't fit starts on the next line from its first letter" {
  cues = pages_of("Wi a[pause 9][name]b", 14)[0].cues
  expect cues.map(cue => "{cue.line},{cue.x}:{cue.item.written()}").join(" ")
    == "0,0:W 0,3:i 1,0:a 1,2:[pause 9] 1,2:[name] 1,8:b"
}

fn placed_with_name(text: Str) -> Text {
  setup = small_setup(12)
  name = PlayerName.parse(text, setup.name_rules else panic("the sample has a name"), setup.box)
  page = compile(script.parse("== test\n[name]. ab", setup)[0].words, [], setup.box, name)[0]
  page.cues.map(cue => "{cue.frame},{cue.line},{cue.x}:{cue.item.written()}").join(" ")
}

test "a short name closes up the line, but doesn't move any word to another" {
  expect placed_with_name("WW") == "0,0,0:W 2,0,3:W 4,0,6:. 6,1,0:a 8,1,2:b"
  expect placed_with_name("i") == "0,0,0:i 2,0,1:. 4,1,0:a 6,1,2:b"
}

fn written(cues: [timeline.Cue]) -> Text { cues.map(cue => cue.item.written()).join("") }

fn asked(body: Str, lines: Int, given_name: Str = "WW") -> Text {
  shown(body, small_setup(lines: lines), given_name)
}

// Separates lines with "/" and pages with "|", and puts LINE,X> before each option.
fn shown(body: Str, setup: text_box.Setup, given_name: Str) -> Text {
  rules = setup.name_rules else panic("the sample has a name")
  message = script.parse("== test\n{body}", setup)[0]
  compile(message.words, message.options, setup.box, PlayerName.parse(given_name, rules, setup.box))
    .map(page => {
      page.cues.chunks_by(cue => cue.line).map(written).join("/")
        + page.choices.map(choice => " {choice.line},{choice.x}>{written(choice.label)}").join("")
    })
    .join("|")
}

test "options share the line under the text if they fit on it, and otherwise have one each" {
  expect asked("a[choice]bbb[choice]ccc", 3) == "a 1,0>bbb 1,11>ccc"
  expect asked("a[choice]bbb[choice]ccci", 3) == "a 1,0>bbb 2,0>ccci"
}

test "options that don't fit take the text's last line to a new page, with its tags" {
  expect asked("aaaaaaaaa [event x] [color y]b c\n\n[event z][choice]d", 2)
    == "aaaaaaaaa[event x]|[color y]b c[event z] 1,0>d"
  expect asked("[event x][line]a[choice]b", 2) == "[event x]|a 1,0>b"
  expect asked("a[line]b[line][event x][line]c[line]d[choice]e", 2) == "a/b|[event x]c|d 1,0>e"
}

test "options that fill the box have a page to themselves" {
  expect asked("a[line]b[line][line][event x][choice]cccc[choice]dddd", 2)
    == "a/b[event x]| 0,0>cccc 1,0>dddd"
  expect asked("a[choice]b[choice]c", 1) == "a| 0,0>b 0,7>c"
}

test "a short name closes up the options' line, but doesn't move any to another" {
  expect asked("a[choice][name][choice]ccc", 3, "i") == "a 1,0>i 1,6>ccc"
  expect asked("a[choice][name][choice]ccci", 3, "i") == "a 1,0>i 2,0>ccci"
}

// A line has room for five letters, and the mark is as wide as one.
fn marked(body: Str, lines: Int = 1, given_name: Str = "WW") -> Text {
  shown(body, small_setup(10, lines, `"default_width": 2, "continue_mark": "~",`), given_name)
}

test "only the listed punctuation stands in for the mark, even with tags after it" {
  for c in ".,;:!?…。、！？，；：".chars {
    expect marked("aa{c}[pause 1] [event x] bbb") == "aa{c}[pause 1][event x]|bbb"
  }

  for c in "-~(“«「".chars { expect marked("a.{c} bbb") == "a.{c}~|bbb" }
}

test "closing quotes and brackets are passed over in looking for punctuation" {
  closers = "\"'”’»)]」』）".char_list()
  run = "{each(closers)}{each(closers)}"
  escaped = run.replace("]", `\]`)
  expect marked("a{each(".", "：")}{escaped} bbb").ends_with("{run}|bbb")
  expect marked("a{escaped} bbb") == "a{run}~|bbb"
}

test "a run of closing quotes goes back past tags and [wrap], but not a space or the line's start" {
  expect marked("a.[event x])[wrap]) bbb") == "a.[event x]))|bbb"
  expect marked("a b.[wrap]) ccc") == "a b.)|ccc"
  expect marked("a. ) bbb") == "a. )~|bbb"
  expect marked("aaaa.[wrap]) bbbb", 2) == "aaaa./)~|bbbb"
  expect marked("[name]) bbb", given_name: "a.") == "a.)~|bbb"
}

test "only a page's last line has the mark, and only if no break follows it" {
  expect marked("aaa bbb\nccc ddd[wrap]eee", 2) == "aaa/bbb~|ccc/ddd~|eee"
  expect marked("aaa [line] bbb [page] ccc [line][event x][line] ddd ")
    == "aaa|bbb|ccc|[event x]ddd"
}

test "the mark is left out after a word that leaves no room for it, with the longest name" {
  expect marked("aaaa b") == "aaaa~|b"
  expect marked("aaaai b") == "aaaai|b"
  expect marked("[name]aa b", given_name: "i") == "iaa|b"
}

test "the fewest words move on that leave room for the mark, or leave punctuation last" {
  expect marked("aa b cc") == "aa b~|cc"
  expect marked("aa [event x]bb [event y] cc") == "aa~|[event x]bb[event y] cc"
  expect marked("aaaa[wrap]i[wrap]i b") == "aaaa~|ii b"
  expect marked("a, bb cc") == "a,|bb cc"
  expect marked("aa bb cc dd ee") == "aa~|bb~|cc~|dd ee"
  expect marked("a [name] b", given_name: "i") == "a~|i b"
}

test "no word moves from a line that needs no mark, or if that wouldn't make room" {
  expect marked("aa bb cc dd ee", 2) == "aa bb/cc~|dd ee"
  expect marked("aa b. cc dd[line]ee ff") == "aa b.|cc dd|ee ff"
  expect marked("aaaai[wrap]i b") == "aaaaii|b"
}

test "a word that makes room for the mark joins the line above the options, if it fits there" {
  expect marked("aa bb c?[choice]d", 3) == "aa bb/c? 2,0>d"
  expect marked("aa bb c?[choice]d", 2) == "aa~|bb c? 1,0>d"
  expect marked("aa bb ccc?[choice]d", 2) == "aa/bb~|ccc? 1,0>d"
  expect marked("aa bb c?[choice]d[choice]e", 2) == "aa bb/c?| 0,0>d 1,0>e"
}
