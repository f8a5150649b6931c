// Decides what kind of line each line of a script is.
part of script

// Only LF ends a line here, but an editor may start a new one at any of these.
const other_line_breaks = ["\r", "\u{b}", "\u{c}", "\u{85}", "\u{2028}", "\u{2029}"]

// The last four kinds are mistakes. Their rows say how reading goes on, to find any others. A bad
// line opens wrongly, as "=====" and "#1" do. A hidden one has a Unicode space or an invisible
// character before its sign.
table LineKind   | starts_message: Bool | has_dialogue: Bool {
  blank          | false                | false
  dialogue       | false                | true
  heading        | true                 | false
  comment        | false                | false
  bad_heading    | true                 | false
  bad_comment    | false                | false
  hidden_heading | true                 | false
  hidden_comment | false                | true
}

fn kind_of(line: Str) -> LineKind {
  claim result.starts_message == looks_like_heading(line)

  text = line.trim_start()
  sign = first_seen(line)
  if sign is some('=' | '＝') {
    if text.starts_with("== ") or text.starts_with("==\t") { return :heading }
    return if text.starts_with("=") or text.starts_with("＝") {
      :bad_heading
    } else {
      :hidden_heading
    }
  }

  if line.trim().starts_with("#") {
    return if text.get(1) is none | some(' ' | '\t' | '#') { :comment } else { :bad_comment }
  }

  if sign == '#' { return :hidden_comment }

  // Unlike Str.is_blank, this doesn't pass over a no-break space, which is a letter.
  if line.trim().is_empty() { :blank } else { :dialogue }
}

fn first_seen(line: Str) -> Char? {
  claim result == first_visible(line)

  line.chars.first_where(c => not characters.is_unseen(c))
}

// Reports stray line breaks and mistyped comments. Headings are left to `read_heading`.
fn Reader.check_lines(edit self, lines: [Str]) {
  claim if @problems.is_empty() {
    every line in lines {
      is_one_line(line.trim()) and (looks_like_heading(line) or is_clear_if_comment(line))
    }
  }

  for at, line in lines {
    start = start_of_text(line, at + 1)
    @check_line_breaks(line.trim(), start)
    @check_comment(line, start)
  }
}

fn start_of_text(line: Str, number: Int) -> Place {
  Place { line: number, column: line.size - line.trim_start().size + 1 }
}

fn Reader.check_line_breaks(edit self, text: Str, start: Place) {
  claim if @problems.is_empty() { (old @problems).is_empty() and is_one_line(text) }

  // One pass rules out most lines, since each of those breaks ends in one of these bytes.
  if not text.bytes.any(byte => byte is 0x0b..=0x0d | 0x85 | 0xa8 | 0xa9) { return }

  for stray in other_line_breaks {
    if not text.contains(stray) { continue }
    place = Place { ..start, column: start.column + text.cut_text(stray).0.char_count() }
    @report(place, "a line has to end with LF or CR LF, and not {characters.describe(stray)}")
    @stray_breaks.add(stray)
  }
}

fn Reader.check_comment(edit self, line: Str, start: Place) {
  claim if @problems.is_empty() {
    (old @problems).is_empty() and (looks_like_heading(line) or is_clear_if_comment(line))
  }

  kind = kind_of(line)
  if kind is :bad_comment {
    @report(start, `for a comment, add a space after #. To show one, write \#`)
  } else if kind is :hidden_comment {
    @report(start, explain_hidden_line(line))
  }
}

// A byte-order mark or a Unicode space is a letter, so the line may have been meant as dialogue.
fn explain_hidden_line(line: Str) -> Text {
  (unseen, _) = unicode.split_prefix_where(line.trim_start(), characters.is_unseen)
  "{characters.describe(unseen)} can't come before a heading or a comment"
}
