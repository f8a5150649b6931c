// Decides which line and page each word goes on, before any letter is revealed.
part layout_mark, layout_mark_rules

import ./continue_mark
import ./dialogue { Item, Word, effects, letters }
import ./font { Letter }
import ./numbers { Pixels }
import ./text_box { TextBox }

pub data Line { words: List<Word> }

// The lines that share one page. `dropped` has the blank lines that came after it was full, which
// take up no room, though their tags are still played.
pub data Sheet { lines: List<Line>, dropped: List<Line> }

pub spec fn all_lines(sheets: [Sheet]) -> [Line] {
  sheets.flat_map(sheet => sheet.lines + sheet.dropped)
}

pub spec fn tags_on(lines: [Line]) -> [Item] {
  lines.flat_map(line => line.words).flat_map(word => effects(word.items))
}

pub fn Sheet.dropped_tags(self) -> List<Item> {
  claim result == tags_on(@dropped)
  claim every item in result { not item.is_drawn() }

  @dropped
    .flat_map(line => line.words)
    .flat_map(word => word.items.filter(item => not item.is_drawn()))
}

pub fn width(item: Item, box: TextBox) -> Pixels {
  // Every claim about fitting or overlapping measures with this function.
  claim if item is :letter(letter) { result == letter.width }
  claim if item is :name { result == box.name_room }
  claim if not item.is_drawn() { result == 0 }

  match item {
    :letter(letter) => letter.width
    :name => box.name_room
    :pause(_) | :speed(_) | :sound(_) | :portrait(_) | :color(_) | :event(_) => 0
  }
}

pub spec fn total_width(items: [Item], box: TextBox) -> Int { items.sum(item => width(item, box)) }

pub fn measure(items: [Item], box: TextBox) -> Int {
  claim result == total_width(items, box)

  items.sum(item => Int(width(item, box)))
}

// What a line of these words shows. A space is only kept between two of them.
pub spec fn joined(words: [Word], box: TextBox) -> [Item] {
  claim effects(result) == words.flat_map(word => effects(word.items))
  claim letters(result).size >= words.flat_map(word => letters(word.items)).size

  last = words.last() else return []
  before = joined(words[..words.size - 1], box)
  if words.size > 1 and last.joint is :space {
    before + [:letter(Letter { text: " ", width: box.space_width })] + last.items
  } else {
    before + last.items
  }
}

pub fn space(box: TextBox) -> Item { :letter(Letter { text: " ", width: box.space_width }) }

pub fn Line.items(self, box: TextBox) -> List<Item> {
  claim result == joined(@words, box)

  var items = List<Item>()
  for at, word in @words {
    if at > 0 and word.joint is :space { items.push(space(box)) }
    items.extend(word.items)
  }

  items
}

pub spec fn fits(words: [Word], box: TextBox) -> Bool {
  total_width(joined(words, box), box) <= box.width
}

proof fn fewer_words_fit(words: [Word], count: Int, box: TextBox) {
  require 0 <= count <= words.size
  claim if fits(words, box) { fits(words[..count], box) }

  if count < words.size { fewer_words_fit(words[..words.size - 1], count, box) }
}

// A line ends where the writer asked, and otherwise only when the next word doesn't fit with any
// continue mark. `fills_upper_lines` says where the mark doesn't count.
spec fn are_well_wrapped(lines: [Line], box: TextBox) -> Bool {
  every at, line in lines {
    line.words.size > 0
      and every i in 1..line.words.size { line.words[i].joint is :wrap | :space }
      and (at == 0 or is_full_with_mark(lines[at - 1].words, line.words, box))
  }
}

pub spec fn follows_page_break(line: Line) -> Bool {
  line.words.size > 0 and line.words[0].joint is :page
}

// A page ends where the writer asked, and otherwise only when it's full.
spec fn are_well_paged(sheets: [Sheet], box: TextBox) -> Bool {
  every at, sheet in sheets {
    sheet.lines.size > 0
      and every i in 1..sheet.lines.size { not follows_page_break(sheet.lines[i]) }
      and (at == 0 or follows_page_break(sheet.lines[0]) or sheets[at - 1].lines.size == box.lines)
  }
}

pub spec fn has_letters(line: Line) -> Bool {
  line.words.flat_map(word => letters(word.items)).size > 0
}

// Only the writer can make a page open with a blank line, and so only the writer can leave it
// empty.
spec fn open_with_letters(sheets: [Sheet]) -> Bool {
  every at, sheet in sheets {
    sheet.lines.first() is some(line) and (at == 0 or follows_page_break(line) or has_letters(line))
  }
}

// No letter or page break is dropped, and nor is a blank line that fits.
spec fn drops_only_overflow(sheet: Sheet, box: TextBox) -> Bool {
  every line in sheet.dropped {
    sheet.lines.size == box.lines and not has_letters(line) and not follows_page_break(line)
  }
}

spec fn are_laid_out(sheets: [Sheet], option_lines: Int, box: TextBox) -> Bool {
  are_well_wrapped(all_lines(sheets), box)
    and are_well_paged(sheets, box)
    and open_with_letters(sheets)
    and leave_room_for_marks(sheets, box)
    and every sheet in sheets {
      1 <= sheet.lines.size <= box.lines
        and every line in sheet.lines { fits(line.words, box) }
        and drops_only_overflow(sheet, box)
        and fills_upper_lines(sheet, option_lines, box)
    }
}

// The last line so far ends where it should, given the `rest` of the message.
spec fn can_go_on(sheets: [Sheet], rest: [Word], option_lines: Int, box: TextBox) -> Bool {
  sheet = sheets.last() else return true
  line = (sheet.lines + sheet.dropped).last() else return false
  if sheet.dropped.size > 0 { return is_full_with_mark(line.words, rest, box) }
  ends_well(line.words, rest, sheet.lines.size - 1, option_lines, box)
    and (rest.size > 0 or can_lose_last_line(sheet, option_lines, box))
}

// `option_lines` is how many lines the options will need, which decides where the last page turns.
pub fn lay_out(words: [Word], option_lines: Int, box: TextBox) -> List<Sheet> {
  require 0 <= option_lines <= box.lines
  require every word in words { word.items.sum(item => width(item, box)) <= box.width }

  // Each word is on one line, whole, and they're all there in order.
  claim all_lines(result).flat_map(line => line.words) == words

  // Nothing spills out of the box.
  claim every sheet in result {
    1 <= sheet.lines.size <= box.lines and every line in sheet.lines { fits(line.words, box) }
  }

  claim are_well_wrapped(all_lines(result), box)
  claim are_well_paged(result, box)
  claim open_with_letters(result)
  claim every sheet in result { drops_only_overflow(sheet, box) }

  // There's room for the mark wherever a page will end, and other lines are as full as ever.
  claim leave_room_for_marks(result, box)
  claim if result.last() is some(last) {
    last.dropped.size > 0 or can_lose_last_line(last, option_lines, box)
  }

  claim every sheet in result { fills_upper_lines(sheet, option_lines, box) }

  var sheets = List<Sheet>(), start = 0
  while start < words.size {
    invariant all_lines(sheets).flat_map(line => line.words) == words[..start]
    invariant are_laid_out(sheets, option_lines, box)
      and can_go_on(sheets, words[start..], option_lines, box)

    rest = words[start..]
    row = next_row(sheets, rest[0], box)
    count = words_that_fit_with_mark(rest, row, option_lines, box)
    add_line(
      edit sheets,
      Line { words: rest[..count] },
      row,
      proof_only(rest[count..]),
      proof_only(option_lines),
      proof_only(box),
    )
    start += count
  }

  sheets
}

// Only the last page of the text may change, and only by losing its last line to a new one.
spec fn makes_room(sheets: [Sheet], text: [Sheet], option_lines: Int, box: TextBox) -> Bool {
  end = text.size - 1
  if end < 0 or text[end].lines.size + option_lines <= box.lines { return sheets == text }
  sheets.size == end + 2
    and sheets[..end] == text[..end]
    and sheets[end].lines + sheets[end + 1].lines == text[end].lines
    and sheets[end + 1].lines.size == if option_lines == box.lines { 0 } else { 1 }
}

spec fn end_with_letters(sheets: [Sheet]) -> Bool {
  sheets.last() is some(sheet)
    and sheet.dropped.size == 0
    and sheet.lines.last() is some(line)
    and has_letters(line)
}

proof fn last_word_is_on_last_line(sheets: [Sheet], words: [Word], box: TextBox) {
  require words.last() is some(word) and word.items.any(item => item.is_drawn())
  require all_lines(sheets).flat_map(line => line.words) == words
  require are_well_wrapped(all_lines(sheets), box)
  require every sheet in sheets { sheet.lines.size > 0 and drops_only_overflow(sheet, box) }
  claim end_with_letters(sheets)

  spec sheet = sheets[sheets.size - 1]
  spec lines = all_lines(sheets)
  prove lines == all_lines(sheets[..sheets.size - 1]) + sheet.lines + sheet.dropped
  spec line = lines[lines.size - 1]
  prove has_letters(line)
}

// Lays out the words so that the last sheet has `option_lines` lines to spare, for a message's
// options.
pub fn lay_out_above(words: [Word], option_lines: Int, box: TextBox) -> List<Sheet> {
  require 0 <= option_lines <= box.lines
  require option_lines == 0
    or (words.last() is some(word) and word.items.any(item => item.is_drawn()))

  claim makes_room(result, lay_out(words, option_lines, box), option_lines, box)
  claim option_lines == 0
    or (result.last() is some(last) and last.lines.size + option_lines <= box.lines)
  claim leave_room_for_marks(result, box)

  // Making room loses no word, spills nothing, and empties no page of the text.
  claim all_lines(result).flat_map(line => line.words) == words
  claim every sheet in result {
    sheet.lines.size <= box.lines and every line in sheet.lines { fits(line.words, box) }
  }

  claim every at, sheet in result {
    if sheet.lines.first() is some(line) {
      at == 0 or follows_page_break(line) or has_letters(line)
    } else {
      option_lines == box.lines
        and 0 < at
        and at == result.size - 1
        and result[at - 1].dropped.size == 0
        and sheet.dropped.size == 0
    }
  }

  var sheets = lay_out(words, option_lines, box)
  prove if option_lines > 0 { end_with_letters(sheets) } by {
    last_word_is_on_last_line(sheets, words, box)
  }

  if sheets.is_empty() or sheets[sheets.size - 1].lines.size + option_lines <= box.lines {
    return sheets
  }

  // The last line moves too, to keep the question in view, unless the options fill the box.
  spec text = sheets
  spec end = sheets.size - 1
  edit lines = sheets[sheets.size - 1].lines
  moved = if option_lines < box.lines { lines.split_off(lines.size - 1) } else { List<Line>() }
  sheets.push(Sheet { lines: moved, dropped: [] })
  prove sheets == text[..end] + [sheets[end], sheets[end + 1]]
  prove all_lines(sheets) == all_lines(text)
  sheets
}

// A word's width, with that of any space before it. A line never starts with a space.
fn room_for_word(word: Word, box: TextBox, is_first: Bool) -> Int {
  measure(word.items, box) + if not is_first and word.joint is :space { box.space_width } else { 0 }
}

// Returns how many of these words go on a line that starts with the first of them.
fn words_that_fit(words: [Word], box: TextBox) -> Int {
  proved require words.size > 0 and total_width(words[0].items, box) <= box.width
  claim 1 <= result <= words.size and fits(words[..result], box)

  // The line ends where the writer asked, and otherwise only when it's full.
  claim every at in 1..result { not words[at].joint.starts_line }
  claim result == words.size
    or words[result].joint.starts_line
    or not fits(words[..result + 1], box)
  claim (result == words.size) == is_one_line(words, box)

  var used = room_for_word(words[0], box, is_first: true)
  for at in 1..words.size {
    invariant used == total_width(joined(words[..at], box), box) and used <= box.width

    word = words[at]
    if word.joint.starts_line { return at }
    used += room_for_word(word, box, is_first: false)
    proof fewer_words_fit(words, at + 1, box)
    if used > box.width { return at }
  }

  words.size
}

// Returns the place on its page, from 0, of a new line that starts with this word.
fn next_row(sheets: [Sheet], first: Word, box: TextBox) -> Int {
  sheet = sheets.last() else return 0
  if first.joint is :page or sheet.lines.size == box.lines { 0 } else { sheet.lines.size }
}

fn add_line(
  edit sheets: List<Sheet>,
  take line: Line,
  row: Int,
  rest: ProofOnly<List<Word>>,
  option_lines: ProofOnly<Int>,
  box: ProofOnly<TextBox>,
) {
  proved require is_one_line(line.words, box) and row == next_row(sheets, line.words[0], box)
  proved require option_lines >= 0 and ends_well(line.words, rest, row, option_lines, box)
  proved require are_laid_out(sheets, option_lines, box)
    and can_go_on(sheets, line.words + rest, option_lines, box)
  claim all_lines(sheets) == all_lines(old sheets) + [old line]
  claim are_laid_out(sheets, option_lines, box) and can_go_on(sheets, rest, option_lines, box)

  if row > 0 {
    sheets[sheets.size - 1].lines.push(line)
  } else if not sheets.is_empty() and line.is_blank() and not line.starts_page() {
    sheets[sheets.size - 1].dropped.push(line)
  } else {
    sheets.push(Sheet { lines: [line], dropped: [] })
  }

  // Taking the parts of `are_laid_out` one at a time keeps the prover's search short.
  prove all_lines(sheets) == all_lines(old sheets) + [old line]
  prove are_well_wrapped(all_lines(sheets), box)
  prove are_well_paged(sheets, box)
  prove open_with_letters(sheets)
  prove leave_room_for_marks(sheets, box)
}

fn Line.starts_page(self) -> Bool { @words.first()?.joint == :page }

fn Line.is_blank(self) -> Bool {
  @words.all(word => word.items.all(item => not item.is_drawn()))
}
