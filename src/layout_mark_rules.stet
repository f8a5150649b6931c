// Where the continue mark belongs, for the claims on layout. None of this runs.
part of layout

// Whether the text goes on from these words to those, with no break or punctuation between them.
spec fn runs_on(words: [Word], next: [Word]) -> Bool {
  words.size > 0 and next.size > 0 and continue_mark.goes_on(words, next[0])
}

pub spec fn fits_with_mark(words: [Word], box: TextBox) -> Bool {
  total_width(joined(words, box), box) + box.continue_mark.width <= box.width
}

spec fn is_end_of(end: LineEnd, words: [Word], box: TextBox) -> Bool {
  end.is_empty == (words.size == 0)
    and end.width == total_width(joined(words, box), box)
    and end.is_punctuated == continue_mark.ends_in_punctuation(words)
}

spec fn lacks_room(words: [Word], next: [Word], box: TextBox) -> Bool {
  runs_on(words, next) and not fits_with_mark(words, box)
}

// The line has room for any mark that it needs, unless even its first word leaves none.
spec fn leaves_room(words: [Word], next: [Word], box: TextBox) -> Bool {
  not lacks_room(words, next, box)
    or total_width(words[0].items, box) + box.continue_mark.width > box.width
}

spec fn Sheet.first_words(self) -> [Word] {
  if @lines.size > 0 { @lines[0].words } else { [] }
}

// There are none if it ends with a blank line that was dropped.
spec fn Sheet.last_words(self) -> [Word] {
  if @lines.size > 0 and @dropped.size == 0 { @lines[@lines.size - 1].words } else { [] }
}

spec fn leave_room_for_marks(sheets: [Sheet], box: TextBox) -> Bool {
  every at in 1..sheets.size {
    leaves_room(sheets[at - 1].last_words(), sheets[at].first_words(), box)
  }
}

// Whether the text's last line, if it's on this row, moves to the options' page. It does if they
// need more rows than there are under it, but not the whole box.
spec fn would_move_to_options(row: Int, option_lines: Int, box: TextBox) -> Bool {
  rows_under = box.lines - (row + 1)
  rows_under < option_lines < box.lines
}

// If the options will take this sheet's last line, the one above it is ready to end the page.
spec fn can_lose_last_line(sheet: Sheet, option_lines: Int, box: TextBox) -> Bool {
  count = sheet.lines.size
  if count >= 2 and would_move_to_options(count - 1, option_lines, box) {
    leaves_room(sheet.lines[count - 2].words, sheet.lines[count - 1].words, box)
  } else {
    true
  }
}

// Whether it's the bottom row, or the options would take away a line that's under it.
spec fn may_be_last_row(row: Int, option_lines: Int, box: TextBox) -> Bool {
  row + 1 == box.lines or would_move_to_options(row + 1, option_lines, box)
}

// The mark takes no room from any other row.
spec fn fills_upper_lines(sheet: Sheet, option_lines: Int, box: TextBox) -> Bool {
  every at in 1..sheet.lines.size {
    may_be_last_row(at - 1, option_lines, box)
      or is_full(sheet.lines[at - 1].words, sheet.lines[at].words, box)
  }
}

spec fn is_full(words: [Word], next: [Word], box: TextBox) -> Bool {
  next.size == 0 or next[0].joint is :line | :page or not fits(words + [next[0]], box)
}

spec fn is_full_with_mark(words: [Word], next: [Word], box: TextBox) -> Bool {
  next.size == 0 or next[0].joint is :line | :page or not fits_with_mark(words + [next[0]], box)
}

spec fn is_one_line(words: [Word], box: TextBox) -> Bool {
  words.size > 0
    and fits(words, box)
    and every at in 1..words.size { words[at].joint is :wrap | :space }
}

spec fn is_last_row(row: Int, rest: [Word], option_lines: Int, box: TextBox) -> Bool {
  row + 1 == box.lines
    or (would_move_to_options(row + 1, option_lines, box) and is_one_line(rest, box))
}

// Whether a line on this row may end between `words` and the `rest` of the message.
spec fn ends_well(words: [Word], rest: [Word], row: Int, option_lines: Int, box: TextBox) -> Bool {
  is_full_with_mark(words, rest, box)
    and (leaves_room(words, rest, box) or not is_last_row(row, rest, option_lines, box))
    and (is_full(words, rest, box) or may_be_last_row(row, option_lines, box))
}

pub spec fn is_marked(sheet: Sheet, next: Sheet, box: TextBox) -> Bool {
  runs_on(sheet.last_words(), next.first_words()) and fits_with_mark(sheet.last_words(), box)
}
