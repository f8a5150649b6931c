const usual_widths = `"widths": {" ": 3, "il": 2, "ab": 5, "W": 9}`

fn parse_with(fields: Str) -> Setup {
  parse(`{"width": 40, "lines": 2, "frames_per_letter": 3, ` + fields + "}")
}

fn refusal(fields: Str) -> Text {
  _ = parse_with(fields) catch e { return e.message }
  "accepted"
}

test "a box file gives the box's size and each letter's width" {
  setup = parse_with(usual_widths)
  expect setup.box == TextBox {
    width: 40,
    lines: 2,
    frames_per_letter: 3,
    space_width: 3,
    cursor_width: 0,
    name_room: 0,
    continue_mark: ContinueMark([]),
  }

  expect setup.font.letter("l")?.width == 2
  expect setup.name_rules is none
  expect parse_with(usual_widths + `, "cursor_width": 7`).box.cursor_width == 7
}

fn name_room(fields: Str) -> Int { parse_with("{usual_widths}, {fields}").box.name_room }

test "the longest name is made of the widest letter that a name may have" {
  expect name_room(`"name": {"max_letters": 4}`) == 36
  expect name_room(`"name": {"max_letters": 8, "letters": "ia"}`) == 40
  expect name_room(`"name": {"max_letters": 3}, "default_width": 11`) == 33
  expect name_room(`"name": {"max_letters": 3, "letters": "i"}, "default_width": 11`) == 6
}

test refusal {
  `"widths": {" ﾞ": 1}, "default_width": 1`        => "the space has no width"
  `"widths": {"a": 1}`                             => "the space has no width"
  `"widths": {" a": 1, "ba": 2}`                   => `"a" (U+0061) has two widths`
  `"widths": {" ": -1}`                            => `"widths.*": must be 0 to 2147483647`
  `"widths": {" ": 1}, "cursor_width": -1`         => `"cursor_width": must be 0 to 2147483647`
  `"widths": {" ": 1}, "hieght": 2`                => "line 1: the name at column 71 isn't allowed here"
  `"widths": {" ": 9}, "name": {"max_letters": 5}` => "the longest name is 45 wide, but the box is 40"
  `"widths": {" ": 2147483647}, "name": {"max_letters": 2147483647}` => "the longest name is 4611686014132420609 wide, but the box is 40"
  `"widths": {" ": 1}, "name": {"max_letters": 5, "letters": "z"}` => `"z" (U+007A) is allowed in a name, but has no width`
  `"widths": {" ": 1}, "name": {"max_letters": 5, "letters": ""}` => "a name needs some letters to choose from"
}

test "characters are shared in composed form, however the box file spells them" {
  typeface = parse_with(`"widths": {" e\u0301q\u0308": 3}, "default_width": 5`).font
  expect ["é", "e", "\u{301}", "ä"].map(text => typeface.letter(text)?.width) == [3, 5, 5, 5]
  expect typeface.letter(each("q", "\u{308}", "x\u{308}", "é\u{301}")) is none
}

test "a continue mark's letters are taken as they stand, and are as wide as in dialogue" {
  fields = `"default_width": 7, "continue_mark": " [a]\\e\u0301"`
  mark = parse_with("{usual_widths}, {fields}").box.continue_mark
  expect mark.letters.map(letter => letter.text) == [" ", "[", "a", "]", "\\", "é"]
  expect mark.letters.map(letter => letter.width) == [3, 7, 5, 7, 7, 7]
}

fn mark_refusal(mark: Str) -> Text { refusal(`"widths": {" .\t": 1}, "continue_mark": ` + mark) }

test mark_refusal {
  `"..."`    => "accepted"
  `""`       => `"continue_mark" can't be empty`
  `null`     => `"continue_mark" can't be null`
  `3`        => `"continue_mark": must be a string`
  `["."]`    => `"continue_mark": must be a string`
  `"\u0000"` => `U+0000 is in "continue_mark", but is a control character`
  `".\t"`    => `U+0009 is in "continue_mark", but is a control character`
  `".▼"`     => `"▼" (U+25BC) is in "continue_mark", but has no width`
}

test "a continue mark's letters may fill the box, but no more" {
  expect mark_refusal("\"{".".repeat(40)}\"") == "accepted"
  expect mark_refusal("\"{".".repeat(41)}\"") == `"continue_mark" is 41 wide, but the box is 40`
}
