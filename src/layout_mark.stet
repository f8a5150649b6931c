// Decides which pages have the continue mark, and leaves room for it.
part of layout

// All that the mark needs to know about the words on a line.
data LineEnd { is_empty: Bool = true, width: Int = 0, is_punctuated: Bool = false }

type MarkDecision = not_needed | shown | no_room

fn LineEnd.after(self, word: Word, box: TextBox) -> LineEnd {
  LineEnd {
    is_empty: false,
    width: @width + room_for_word(word, box, is_first: @is_empty),
    is_punctuated: continue_mark.is_punctuated_after(word, @is_punctuated),
  }
}

// What becomes of the mark if the page turns between this line and the next word.
fn LineEnd.decide_mark(self, next: Word, box: TextBox) -> MarkDecision {
  if next.joint.starts_line or @is_punctuated { return :not_needed }
  if @width + box.continue_mark.width <= box.width { :shown } else { :no_room }
}

// Whether the continue mark goes at the end of this sheet.
pub fn Sheet.has_mark(self, next: Sheet, box: TextBox) -> Bool {
  claim result == (box.continue_mark.letters.size > 0 and is_marked(self, next, box))

  if not box.continue_mark.is_given() or not @dropped.is_empty() { return false }
  line = @lines.last() else return false
  next_line = next.lines.first() else return false
  not line.words.is_empty()
    and next_line.words.first() is some(first)
    and end_of(line.words, box).decide_mark(first, box) is :shown
}

fn end_of(words: [Word], box: TextBox) -> LineEnd {
  claim is_end_of(result, words, box)

  var end = LineEnd {}
  for at, word in words {
    invariant is_end_of(end, words[..at], box)

    end = end.after(word, box)
  }

  end
}

// Like `words_that_fit`, but if that line would end its page, this leaves room for the mark.
// `row` is the line's place on the page, from 0.
fn words_that_fit_with_mark(words: [Word], row: Int, option_lines: Int, box: TextBox) -> Int {
  proved require words.size > 0 and 0 <= row < box.lines
  proved require every word in words { total_width(word.items, box) <= box.width }
  claim 1 <= result <= words.size and is_one_line(words[..result], box)
  claim ends_well(words[..result], words[result..], row, option_lines, box)

  count = words_that_fit(words, box)
  if box.continue_mark.takes_room()
      and count < words.size
      and ends_page(row, words[count..], option_lines, box) {
    fewer = words_before_mark(words, count, box)
    proof fewer_words_fit(words[..count], fewer, box)
    fewer
  } else {
    count
  }
}

// A line ends its page if it's at the bottom, or if just one follows, which moves to the options.
fn ends_page(row: Int, rest: [Word], option_lines: Int, box: TextBox) -> Bool {
  proved require rest.size > 0 and total_width(rest[0].items, box) <= box.width
  claim result == is_last_row(row, rest, option_lines, box)

  lines_used = row + 1
  lines_used == box.lines
    or (options_take_last_line(lines_used + 1, option_lines, box)
      and words_that_fit(rest, box) == rest.size)
}

// Options that don't fit under a page's text start a new page. The text's last line goes with them,
// unless they fill the box.
fn options_take_last_line(text_lines: Int, option_lines: Int, box: TextBox) -> Bool {
  option_lines < box.lines and text_lines + option_lines > box.lines
}

// Returns the most words, up to `count`, after which the mark either fits or isn't called for.
// If there's no such place, moving words wouldn't help, so all `count` of them stay.
fn words_before_mark(words: [Word], count: Int, box: TextBox) -> Int {
  proved require 1 <= count < words.size
  claim 1 <= result <= count and leaves_room(words[..result], words[result..], box)
  claim every more in result + 1..=count { lacks_room(words[..more], words[more..], box) }
  claim result == count or not lacks_room(words[..result], words[result..], box)

  var best = count, end = LineEnd {}
  for at in 0..count {
    invariant is_end_of(end, words[..at], box) and 1 <= best <= count
    invariant best == count or (best <= at and not lacks_room(words[..best], words[best..], box))
    invariant every more in 1..=at {
      lacks_room(words[..more], words[more..], box)
        or (more <= best <= at and not lacks_room(words[..best], words[best..], box))
    }

    end = end.after(words[at], box)
    prove is_end_of(end, words[..at + 1], box)
    can_end_here = end.decide_mark(words[at + 1], box) is not :no_room
    prove can_end_here == not lacks_room(words[..at + 1], words[at + 1..], box)
    if can_end_here { best = at + 1 }
  }

  prove joined(words[..1], box) == words[0].items
  best
}
