// What a script says, for the claims on reading one. None of this runs.
part of script

// The lines before the first heading, and then the lines under each heading.
pub spec fn sections(source: Str) -> [[Str]] {
  source.lines().split_where(line => looks_like_heading(line))
}

// This is also true of "=====", which `is_clear_if_heading` rules out of any accepted script.
pub spec fn looks_like_heading(line: Str) -> Bool { first_visible(line) is some('=' | '＝') }

spec fn has_no_heading(lines: [Str]) -> Bool {
  every line in lines { not looks_like_heading(line) }
}

spec fn first_visible(line: Str) -> Char? {
  line.char_list().first_where(c => not c.is_space() and not unicode.is_default_ignorable(c))
}

// A line that a writer would take for a heading is written as one.
pub spec fn is_clear_if_heading(line: Str) -> Bool {
  text = line.trim_start()
  not looks_like_heading(line) or text.starts_with("== ") or text.starts_with("==\t")
}

// A line that starts with # is left out, and can't have been meant as dialogue.
pub spec fn is_clear_if_comment(line: Str) -> Bool {
  text = line.trim_start()
  (first_visible(line) != '#' and not line.trim().starts_with("#"))
    or (line.trim().starts_with("#") and text.get(1) is none | some(' ' | '\t' | '#'))
}

// Besides LF, these are all the characters at which Unicode says that a line has to end.
pub spec fn is_one_line(text: Str) -> Bool {
  not text.contains("\u{b}")
    and not text.contains("\u{c}")
    and not text.contains("\r")
    and not text.contains("\u{85}")
    and not text.contains("\u{2028}")
    and not text.contains("\u{2029}")
}

pub spec fn is_read_from(message: Message, body: [Str], setup: Setup) -> Bool {
  parts = parts_of(meanings_of(body, setup))
  is_understood(meanings_of(body, setup))
    and says(message.words, parts[0])
    and is_goto_of(message.goto, parts[0])
    and are_options_of(message.options, parts[1..], setup.box)
    and (message.goto is none or message.options.size == 0)
}

// A message's text, and then each of its options.
pub spec fn parts_of(meanings: [Meaning]) -> [[Meaning]] {
  meanings.split_where(meaning => meaning is :choice)
}

pub spec fn are_options_of(options: [Option], parts: [[Meaning]], box: TextBox) -> Bool {
  options.size == parts.size
    and every at, option in options { is_option_of(option, parts[at], box) }
}

// The label has its words, with one space between them. All of its effects are story events.
pub spec fn is_option_of(option: Option, meanings: [Meaning], box: TextBox) -> Bool {
  option.label == spaced(runs(meanings), box)
    and option.events == effects(items_in(meanings))
    and every item in option.events { item is :event(_) }
    and is_goto_of(option.goto, meanings)
}

spec fn spaced(words: [[Item]], box: TextBox) -> [Item] {
  last = words.last() else return []
  before = spaced(words[..words.size - 1], box)
  if before.size > 0 and last.size > 0 {
    before + [:letter(font.Letter { text: " ", width: box.space_width })] + last
  } else {
    before + last
  }
}

pub spec fn is_goto_of(goto: Goto?, meanings: [Meaning]) -> Bool {
  (if goto is some(next) { meanings.has(:goto(next.id)) }) and every meaning in meanings {
    if meaning is :goto(id) { goto?.id == id }
  }
}

// All the letters, tags and gaps in these lines.
pub spec fn meanings_of(lines: [Str], setup: Setup) -> [Meaning] {
  lines.flat_map(line => line_meanings(line, setup))
}

spec fn line_meanings(line: Str, setup: Setup) -> [Meaning] {
  if line.trim().size == 0 { return [:gap(:page)] }
  if line.trim().starts_with("#") { return [] }
  tokens.split(line, setup).map(token => token.meaning) + [:gap(:space)]
}

spec fn meanings_in(pieces: [Piece]) -> [Meaning] { pieces.map(piece => piece.meaning) }

pub spec fn items_in(meanings: [Meaning]) -> [Item] {
  meanings.flat_map(meaning => if meaning is :item(item) { [item] } else { [] })
}

// The letters between each gap and the next.
spec fn runs(meanings: [Meaning]) -> [[Item]] {
  opaque

  claim result.size > 0

  meanings.split_where(meaning => meaning is :gap(_)).map(run => letters(items_in(run)))
}

// The words have every letter and effect, once and in order, and they end at gaps and nowhere else.
pub spec fn says(words: [Word], meanings: [Meaning]) -> Bool {
  words.flat_map(word => word.items) == items_in(meanings)
    and spellings(words) == runs(meanings).filter(run => run.size > 0)
}

// The same, for a message that's partly read.
spec fn has_read(builder: WordBuilder, meanings: [Meaning]) -> Bool {
  all = runs(meanings)
  builder.items() == items_in(meanings)
    and builder.ended() == all[..all.size - 1].filter(run => run.size > 0)
    and letters(builder.unfinished) == all[all.size - 1]
}

pub spec fn is_understood(meanings: [Meaning]) -> Bool {
  every meaning in meanings { meaning is :item(_) | :gap(_) | :choice | :goto(_) }
}

proof fn one_more(meanings: [Meaning], next: Meaning) {
  spec all = runs(meanings)
  claim runs(meanings + [next])
    == if next is :gap(_) {
      all + [[]]
    } else {
      all[..all.size - 1] + [all[all.size - 1] + letters(items_in([next]))]
    }

  if meanings.find_where(meaning => meaning is :gap(_)) is some(at) {
    one_more(meanings[at + 1..], next)
  }
}

proof fn split_pieces(pieces: [Piece], is_cut: fn(Meaning) -> Bool) {
  claim meanings_in(pieces).split_where(is_cut)
    == pieces.split_where(piece => is_cut(piece.meaning)).map(part => meanings_in(part))

  if pieces.find_where(piece => is_cut(piece.meaning)) is some(at) {
    split_pieces(pieces[at + 1..], is_cut)
  }
}

spec fn is_section(lines: [Str], from: Int, end: Int) -> Bool {
  0 <= from <= end <= lines.size
    and end
      == from
        + (lines[from..].find_where(line => looks_like_heading(line)) else (lines.size - from))
}

spec fn sections_after(lines: [Str], heading: Int) -> [[Str]] {
  if 0 <= heading < lines.size {
    lines[heading + 1..].split_where(line => looks_like_heading(line))
  } else {
    []
  }
}

proof fn first_section(lines: [Str], from: Int, end: Int) {
  require is_section(lines, from, end)
  claim lines[from..].split_where(line => looks_like_heading(line))
    == [lines[from..end]] + sections_after(lines, end)
}

proof fn only_dialogue_has_items(lines: [Str], setup: Setup) {
  require has_no_heading(lines)
  claim if every line in lines { not kind_of(line).has_dialogue } {
    items_in(meanings_of(lines, setup)).size == 0
  }

  if lines.size > 0 { only_dialogue_has_items(lines[..lines.size - 1], setup) }
}
