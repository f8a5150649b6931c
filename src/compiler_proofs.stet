// Lemmas for the claims on compiling. None of this runs.
part of compiler

proof fn tags_take_no_room(items: [Item], box: TextBox) {
  require every item in items { not item.is_drawn() }
  claim are_tags(items, box)
}

proof fn spelling_keeps_letters(line: [Item], name: PlayerName) {
  claim letters(spelled(line, name)).size >= letters(line).size

  if line.size > 0 { spelling_keeps_letters(line[..line.size - 1], name) }
}

proof fn letters_are_shown(
  page: Page,
  sheet: Sheet,
  opening: [Item],
  closing: [Item],
  box: TextBox,
  name: PlayerName,
) {
  require shows(page, sheet, opening, closing, box, name)
  claim if opens_with_letters(sheet) { has_text(page) }

  if sheet.lines.size == 0 { return }
  spelling_keeps_letters(joined(sheet.lines[0].words, box), name)
  prove if has_letters(sheet.lines[0]) {
    letters(items_of(page.cues.filter(cue => cue.line == 0))).size > 0
  }
}
