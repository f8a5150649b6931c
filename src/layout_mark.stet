// Decides which pages have the continue mark, and leaves room for it.
part of layout

// Whether the continue mark goes at the end of this sheet. It's left out if it would spill.
pub fn Sheet.has_mark(self, next: Sheet, box: TextBox) -> Bool {
  if box.continue_mark.letters.is_empty() or not @dropped.is_empty() { return false }
  line = @lines.last() else return false
  next_line = next.lines.first() else return false
  line.words.last() is some(last)
    and next_line.words.first() is some(first)
    and continue_mark.is_called_for(last, first)
    and measure(line.items(box), box) + box.continue_mark.width <= box.width
}

// Like `words_on_line`, but if that line would end its page, this leaves room for the mark.
// `row` is the line's place on the page, from 0.
fn words_on_row(words: [Word], row: Int, free: Int, box: TextBox) -> Int {
  count = words_on_line(words, box)
  if box.continue_mark.width > 0
      and count < words.size
      and ends_page(row, words[count..], free, box) {
    words_before_mark(words, count, box)
  } else {
    count
  }
}

// A line ends its page if it's at the bottom, or if just one follows, which moves to the options.
fn ends_page(row: Int, rest: [Word], free: Int, box: TextBox) -> Bool {
  row + 1 == box.lines
    or (free < box.lines < row + 2 + free and words_on_line(rest, box) == rest.size)
}

// Returns the most words, up to `count`, after which the mark either fits or isn't called for.
// If there's no such place, moving words wouldn't help, so all `count` of them stay.
fn words_before_mark(words: [Word], count: Int, box: TextBox) -> Int {
  var best = count, used = 0
  for at in 0..count {
    word = words[at]
    used += measure(word.items, box)
      + if at > 0 and word.joint is :space { box.space_width } else { 0 }
    has_room = used + box.continue_mark.width <= box.width
    if has_room or not continue_mark.is_called_for(word, words[at + 1]) { best = at + 1 }
  }

  best
}
