// Decides which pages have the continue mark, and leaves room for it.
part of layout

// Whether the continue mark goes at the end of this sheet. It's left out if it would spill.
pub fn Sheet.has_mark(self, next: Sheet, box: TextBox) -> Bool {
  claim result == (box.continue_mark.letters.size > 0 and is_marked(self, next, box))

  if box.continue_mark.letters.is_empty() or not @dropped.is_empty() { return false }
  line = @lines.last() else return false
  next_line = next.lines.first() else return false
  not line.words.is_empty()
    and next_line.words.first() is some(first)
    and continue_mark.is_called_for(line.words, first)
    and measure(line.items(box), box) + box.continue_mark.width <= box.width
}

// Like `words_that_fit`, but if that line would end its page, this leaves room for the mark.
// `row` is the line's place on the page, from 0.
fn words_that_fit_with_mark(words: [Word], row: Int, option_lines: Int, box: TextBox) -> Int {
  proved require words.size > 0 and 0 <= row < box.lines
  proved require every word in words { total_width(word.items, box) <= box.width }
  claim 1 <= result <= words.size and is_one_line(words[..result], box)
  claim ends_well(words[..result], words[result..], row, option_lines, box)

  count = words_that_fit(words, box)
  if box.continue_mark.width > 0
      and count < words.size
      and ends_page(row, words[count..], option_lines, box) {
    fewer = words_before_mark(words, count, box)
    proof fewer_words_fit(words[..count], fewer, box)
    fewer
  } else {
    count
  }
}

// A line ends its page if it's at the bottom, or if just one follows, which moves to the options.
fn ends_page(row: Int, rest: [Word], option_lines: Int, box: TextBox) -> Bool {
  proved require rest.size > 0 and total_width(rest[0].items, box) <= box.width
  claim result == is_last_row(row, rest, option_lines, box)

  lines_used = row + 1
  lines_used == box.lines
    or (options_take_last_line(lines_used + 1, option_lines, box)
      and words_that_fit(rest, box) == rest.size)
}

// Options that don't fit under a page's text start a new page. The text's last line goes with them,
// unless they fill the box.
fn options_take_last_line(text_lines: Int, option_lines: Int, box: TextBox) -> Bool {
  option_lines < box.lines and text_lines + option_lines > box.lines
}

// Returns the most words, up to `count`, after which the mark either fits or isn't called for.
// If there's no such place, moving words wouldn't help, so all `count` of them stay.
fn words_before_mark(words: [Word], count: Int, box: TextBox) -> Int {
  proved require 1 <= count < words.size
  claim 1 <= result <= count and leaves_room(words[..result], words[result..], box)
  claim every more in result + 1..=count { lacks_room(words[..more], words[more..], box) }
  claim result == count or not lacks_room(words[..result], words[result..], box)

  var best = count, used = 0, is_punctuated = false
  for at in 0..count {
    invariant used == total_width(joined(words[..at], box), box) and 1 <= best <= count
    invariant is_punctuated == continue_mark.ends_in_punctuation(words[..at])
    invariant best == count or (best <= at and not lacks_room(words[..best], words[best..], box))
    invariant every more in 1..=at {
      lacks_room(words[..more], words[more..], box)
        or (more <= best <= at and not lacks_room(words[..best], words[best..], box))
    }

    word = words[at]
    used += measure(word.items, box)
      + if at > 0 and word.joint is :space { box.space_width } else { 0 }
    has_room = used + box.continue_mark.width <= box.width
    is_punctuated = continue_mark.is_punctuated_after(word, is_punctuated)
    prove is_punctuated == continue_mark.ends_in_punctuation(words[..at + 1])
    if has_room or is_punctuated or words[at + 1].joint.starts_line { best = at + 1 }
  }

  best
}
