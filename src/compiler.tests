import ./samples { small_setup }
import ./script

// Lists each page's cues as FRAME:ITEM, and then its end frame.
fn timing(body: Str, width: Int = 20) -> Text {
  pages_of(body, width)
    .map(page => {
      (page.cues.map(cue => "{cue.frame}:{cue.item.written()}") + ["{page.end_frame}"]).join("|")
    })
    .join(" // ")
}

fn pages_of(body: Str, width: Int) -> List<Page> {
  setup = small_setup(width)
  compile(script.parse("== test\n{body}", setup)[0].words, setup.box, PlayerName.unknown())
}

test "letters, spaces and the name each take the speed's frames" {
  expect timing("ab [name].") == "0:a|2:b|4: |6:[name]|8:.|10"
  expect timing("a[speed 5]b[speed 0]cd[speed default]e")
    == "0:a|2:[speed 5]|2:b|7:[speed 0]|7:c|7:d|7:[speed 2]|7:e|9"
}

test "a pause delays what follows it, and other effects take no time" {
  expect timing("a[sound x][pause 30][event y]b[pause 4]")
    == "0:a|2:[sound x]|2:[pause 30]|32:[event y]|32:b|34:[pause 4]|38"
  expect timing("[pause 2147483647][pause 2147483647]")
    == "0:[pause 2147483647]|2147483647:[pause 2147483647]|4294967294"
}

test "a space at a line break takes no time, and the speed carries over to the next page" {
  expect timing("[speed 3]ab cd ef", 6) == "0:[speed 3]|0:a|3:b|6:c|9:d|12 // 0:e|3:f|6"
}

test "a word that won't fit starts on the next line from its first letter" {
  cues = pages_of("Wi a[pause 9][name]b", 14)[0].cues
  expect cues.map(cue => "{cue.line},{cue.x}:{cue.item.written()}").join(" ")
    == "0,0:W 0,3:i 1,0:a 1,2:[pause 9] 1,2:[name] 1,8:b"
}

fn placed_with_name(text: Str) -> Text {
  setup = small_setup(12)
  name = PlayerName.parse(text, setup.name_rules else panic("the sample has a name"), setup.box)
  page = compile(script.parse("== test\n[name]. ab", setup)[0].words, setup.box, name)[0]
  page.cues.map(cue => "{cue.frame},{cue.line},{cue.x}:{cue.item.written()}").join(" ")
}

test "a short name closes up the line, but doesn't move any word to another" {
  expect placed_with_name("WW") == "0,0,0:W 2,0,3:W 4,0,6:. 6,1,0:a 8,1,2:b"
  expect placed_with_name("i") == "0,0,0:i 2,0,1:. 4,1,0:a 6,1,2:b"
}
