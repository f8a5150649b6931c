// What each page has to show, for the claims on compiling. None of this runs.
part of compiler

// A dropped line's tags go with the next word, or with the word before if there's no next one.
spec fn tags_due_before(sheets: [Sheet], at: Int) -> [Item] {
  if 0 < at <= sheets.size { tags_on(sheets[at - 1].dropped) } else { [] }
}

spec fn tags_due_after(sheets: [Sheet], at: Int) -> [Item] {
  if 0 <= at and at == sheets.size - 1 { tags_on(sheets[at].dropped) } else { [] }
}

// A page's words are followed by one continue mark, or by none.
spec fn mark_due_after(sheets: [Sheet], at: Int, box: TextBox) -> [Item] {
  if 0 <= at < sheets.size - 1 and layout.is_marked(sheets[at], sheets[at + 1], box) {
    box.continue_mark.letters.map(letter => Item.letter(letter))
  } else {
    []
  }
}

// The page has just the words of this sheet, and what's due before and after them.
spec fn shows_sheet(page: Page, sheets: [Sheet], at: Int, box: TextBox, name: PlayerName) -> Bool {
  closing = tags_due_after(sheets, at) + mark_due_after(sheets, at, box)
  0 <= at < sheets.size and shows(page, sheets[at], tags_due_before(sheets, at), closing, box, name)
}

// All that holds of a page before any options are put on it, apart from its speed.
spec fn is_page_for(page: Page, sheets: [Sheet], at: Int, box: TextBox, name: PlayerName) -> Bool {
  shows_sheet(page, sheets, at, box, name)
    and (not opens_with_letters(sheets[at]) or has_text(page))
    and every cue in page.cues { is_inside(cue, box) }
    and is_packed(page.cues, box)
    and has_no_overlap(page.cues, box)
    and waits_out_pauses(page)
    and page.choices.size == 0
}

spec fn are_pages_for(pages: [Page], sheets: [Sheet], box: TextBox, name: PlayerName) -> Bool {
  every at, page in pages {
    is_page_for(page, sheets, at, box, name)
      and is_timed(page, speed_after(all_items(pages[..at]), box.frames_per_letter))
  }
}

// The sheet fits in the box, and has a line for any tags that are due.
spec fn can_show(sheets: [Sheet], at: Int, box: TextBox) -> Bool {
  sheet = sheets.get(at) else return false
  sheet.lines.size <= box.lines
    and every line in sheet.lines { layout.fits(line.words, box) }
    and (sheet.lines.size > 0
      or (tags_due_before(sheets, at) + tags_due_after(sheets, at)).size == 0)
}

// Spelling the name makes no line wider, and keeps its tags.
spec fn are_spelled_from(
  rows: [List<Item>],
  lines: [Line],
  box: TextBox,
  name: PlayerName,
) -> Bool {
  rows.size == lines.size
    and effects(rows.flat_map(row => row)) == tags_on(lines)
    and every at, line in lines {
      rows[at] == spelled(joined(line.words, box), name)
        and total_width(rows[at], box) <= total_width(joined(line.words, box), box)
    }
}

spec fn has_room_for(sheet: Sheet, closing: [Item], box: TextBox) -> Bool {
  last = sheet.lines.last() else return true
  total_width(joined(last.words, box), box) + total_width(closing, box) <= box.width
}

spec fn surrounded(line: [Item], at: Int, count: Int, opening: [Item], closing: [Item]) -> [Item] {
  (if at == 0 { opening } else { [] }) + line + if at == count - 1 { closing } else { [] }
}

spec fn shows(
  page: Page,
  sheet: Sheet,
  opening: [Item],
  closing: [Item],
  box: TextBox,
  name: PlayerName,
) -> Bool {
  every cue in page.cues { 0 <= cue.line < sheet.lines.size } and every at, line in sheet.lines {
    items_of(page.cues.filter(cue => cue.line == at))
      == surrounded(spelled(joined(line.words, box), name), at, sheet.lines.size, opening, closing)
  }
}

spec fn offers(page: Page, options: [Option], top: Int, box: TextBox, name: PlayerName) -> Bool {
  opaque

  menu.are_shown(page.choices, options, page.end_frame, box, name)
    and menu.are_arranged(page.choices, top, menu.fit_one_line(options, box), box)
    and menu.are_clear(page.choices, top, box)
    and every cue in page.cues { cue.line < top }
}

spec fn opens_with_letters(sheet: Sheet) -> Bool {
  sheet.lines.size > 0 and has_letters(sheet.lines[0])
}

spec fn has_text(page: Page) -> Bool {
  any cue in page.cues { cue.item.is_drawn() }
}

spec fn are_tags(items: [Item], box: TextBox) -> Bool {
  effects(items) == items and total_width(items, box) == 0
}
