import ./dialogue { Place }
import ./samples { pages_of }

fn shown(cues: [Cue]) -> Text { cues.map(cue => cue.item.written()).join("") }

test "a skip owes the events that haven't fired, and the last portrait and color" {
  page = pages_of(
    "[event one][portrait x]a[color red][sound bell]b[portrait y][pause 10][event two]c[color blue]"
  )[0]

  expect shown(owed(page, 0)) == "[event one][portrait y][event two][color blue]"
  expect shown(owed(page, each(1..=4))) == "[portrait y][event two][color blue]"
  expect shown(owed(page, each(5..=14))) == "[event two][color blue]"
  expect shown(owed(page, each(15..=16))) == "[color blue]"
  expect shown(owed(page, each(17, Int.max_value()))) == ""
}

test "an event that's written twice is owed twice" {
  page = pages_of("[event coin][event coin]a[event coin]")[0]
  expect shown(owed(page, 0)) == "[event coin][event coin][event coin]"
}

test "leaving owes the later pages' events too, and only the final portrait" {
  pages = pages_of("a[portrait x][event one][page][sound bell]b[portrait y][page]c[event two]")
  expect owed_on_leaving(pages[0], 2, pages[1..]).map(item => item.written())
    == ["[event one]", "[portrait y]", "[event two]"]
}

test "only leaving lists a message's [goto], and a page or an option has to exist" {
  pages = pages_of("a[event one][page]b[event two]")
  goto = Goto { id: "next", place: Place { line: 1, column: 1 } }
  expect answer(Request { page: 2, frame: 0 }, pages, goto) == ["[event two]"]
  expect answer(Request { page: 1, frame: 0, leaves: true }, pages, goto)
    == ["[event one]", "[event two]", "[goto next]"]
  expect answer(Request { page: 3, frame: 0 }, pages, goto) fails :no_such_page
  expect answer(Request { page: 2, frame: 0, pick: 1 }, pages, goto) fails :no_such_option(1)
}
