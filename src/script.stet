// Reads a script into messages, and finds all of its mistakes in one pass.
part script_branches, script_headings, script_lines, script_rules

import unicode
import ./characters
import ./dialogue {
  Goto, Item, Message, Option, Place, Word, effects, is_visible, letters, spellings,
}
import ./font
import ./layout
import ./menu
import ./routes
import ./text_box { Setup, TextBox }
import ./tokens { Meaning, Token }
import ./word_builder { WordBuilder }

pub data Problem { place: Place, message: Text }
pub data BadScript { problems: List<Problem> }

// A token or the end of a line, with its place in the script.
data Piece { place: Place, meaning: Meaning, is_blank_line: Bool = false }

// Whether it's a gap that wasn't written as a tag.
fn Piece.is_whitespace(self) -> Bool { @meaning is :gap(gap) and (gap is :space or @is_blank_line) }

type Reader {
  problems: List<Problem> = [],
  ids: Set<Text> = Set(),
  unknown_letters: Set<Text> = Set(),  // Each is reported only where it first appears.
  stray_breaks: Set<Text> = Set(),     // the kinds of line break that have been reported
}
  claim if @problems.is_empty() { @unknown_letters.is_empty() and @stray_breaks.is_empty() }

// Every word in the result fits on a line of the box.
pub fn parse(source: Str, setup: Setup) -> List<Message> {
  // Each heading gives one message, which says all that's written under it. Nothing is passed over.
  claim if succeeds {
    result.size == sections(source).size - 1
      and every at, message in result { is_read_from(message, sections(source)[at + 1], setup) }
  }

  claim if succeeds { items_in(meanings_of(sections(source)[0], setup)).size == 0 }

  claim if succeeds {
    every message in result { is_visible(message.id) }
  }

  // Every [goto] leads to a message, and following them always reaches a choice or an end.
  claim if succeeds {
    routes.have_no_dead_end(result) and routes.have_no_trap(result)
  }

  // What the writer sees as two lines is never read as one, so a comment can't hide dialogue.
  claim if succeeds {
    every line in source.lines() { is_one_line(line.trim()) }
  }

  // A ruled line never starts a message, and a mistyped heading never joins two.
  claim if succeeds {
    every line in source.lines() { is_clear_if_heading(line) }
  }

  // Dialogue is never taken for a comment, and a comment is never played.
  claim if succeeds {
    every line in source.lines() { is_clear_if_comment(line) }
  }

  lines = source.lines()
  var reader = Reader {}, messages = List<Message>(), start = next_heading(lines, 0)
  reader.check_lines(lines)
  if lines[..start].find_where(line => kind_of(line).has_dialogue) is some(at) {
    reader.report(Place { line: at + 1, column: 1 }, `expected "== ID" before any dialogue`)
  }

  spec all = sections(source)
  proof only_dialogue_has_items(lines[..start], setup)
  while start < lines.size {
    invariant messages.size < all.size and all[messages.size + 1..] == sections_after(lines, start)
    invariant if reader.problems.is_empty() {
      items_in(meanings_of(all[0], setup)).size == 0
        and every line in lines[..start] { is_clear_if_heading(line) }
        and every message in messages { is_visible(message.id) }
        and every at, message in messages { is_read_from(message, all[at + 1], setup) }
    }

    end = next_heading(lines, start + 1)
    proof first_section(lines, start + 1, end)
    messages.push(reader.read_message(lines[start], lines[start + 1..end], start + 1, setup))
    start = end
  }

  reader.check_routes(messages)
  if reader.problems.is_empty() { return messages }
  reader.problems.sort_by(problem => (problem.place.line, problem.place.column))
  fail BadScript { problems: reader.problems }
}

// Returns the number of lines if there are no more headings.
fn next_heading(lines: [Str], from: Int) -> Int {
  claim is_section(lines, from, result)

  at = lines[from..].find_where(line => kind_of(line).starts_message) else return lines.size
  from + at
}

fn Reader.report(edit self, place: Place, take message: Text) {
  @problems.push(Problem { place, message })
}

fn Reader.read_message(
  edit self,
  heading: Str,
  body: [Str],
  line_number: Int,
  setup: Setup,
) -> Message {
  proved require has_no_heading(body)
  claim if @problems.is_empty() {
    (old @problems).is_empty()
      and is_read_from(result, body, setup)
      and is_clear_if_heading(heading)
      and is_visible(result.id)
  }

  place = Place { line: line_number, column: 1 }
  var pieces = split_lines(body, line_number + 1, setup)
  id = @read_heading(heading, place, pieces)
  @check_pieces(pieces)
  if has_only_goto(pieces) { @report(place, "this message has only a [goto]") }

  options = @read_options(pieces, setup.box)
  if pieces.find_where(piece => piece.meaning is :choice) is some(end) { pieces.truncate(end) }
  prove meanings_in(pieces) == parts_of(meanings_of(body, setup))[0]

  goto = @read_goto(pieces, is_allowed: options.is_empty())
  var words = @read_words(pieces, setup.box)
  if not options.is_empty() { word_builder.drop_closing_breaks(edit words) }
  Message { id, words, options, goto }
}

fn split_lines(lines: [Str], first_number: Int, setup: Setup) -> List<Piece> {
  proved require has_no_heading(lines)
  claim meanings_in(result) == meanings_of(lines, setup)

  var pieces = List<Piece>()
  for at, line in lines { add_line(edit pieces, line, first_number + at, setup) }

  pieces
}

fn add_line(edit pieces: List<Piece>, line: Str, number: Int, setup: Setup) {
  proved require not looks_like_heading(line)
  claim meanings_in(pieces) == meanings_in(old pieces) + line_meanings(line, setup)

  end = Place { line: number, column: line.char_count() + 1 }
  kind = kind_of(line)
  if kind is :blank {
    pieces.push(Piece { place: end, meaning: :gap(:page), is_blank_line: true })
  }

  if not kind.has_dialogue { return }
  found = tokens.split(line, setup)
  pieces.reserve(found.size + 1)
  spec meanings = found.map(token => token.meaning)
  for at, token in take found {
    invariant meanings_in(pieces) == meanings_in(old pieces) + meanings[..at]

    pieces.push(Piece { place: Place { ..end, column: token.column }, meaning: token.meaning })
  }

  pieces.push(Piece { place: end, meaning: :gap(:space) })
}

fn Reader.check_pieces(edit self, pieces: [Piece]) {
  claim if @problems.is_empty() {
    (old @problems).is_empty() and is_understood(meanings_in(pieces))
  }

  for piece in pieces {
    if piece.meaning is :mistake(message) { @report(piece.place, message) }
    if piece.meaning is :unknown_letter(letter) { @report_unknown_letter(letter, piece.place) }
  }
}

fn Reader.report_unknown_letter(edit self, letter: Str, place: Place) {
  // A stray line break has a mistake of its own, and giving it a width wouldn't help.
  if @stray_breaks.has(letter) or @unknown_letters.has(letter) { return }
  @report(place, "the box file has no width for {characters.describe(letter)}")
  @unknown_letters.add(letter)
}

fn Reader.read_words(edit self, take pieces: List<Piece>, box: TextBox) -> List<Word> {
  spec meanings = meanings_in(old pieces)
  claim says(result, meanings)
  claim if @problems.is_empty() { (old @problems).is_empty() }

  var builder = WordBuilder.new(), word_start = Place { line: 1, column: 1 }
  for at, piece in take pieces {
    invariant has_read(builder, meanings[..at])

    proof one_more(meanings[..at], piece.meaning)
    match piece.meaning {
      :item(item) => {
        if not builder.has_text { word_start = piece.place }
        builder.add_item(item)
      }
      :gap(gap) => {
        @check_width(builder, word_start, box)
        builder.add_gap(gap)
      }
      :choice | :goto(_) | :unknown_letter(_) | :mistake(_) => {}
    }
  }

  @check_width(builder, word_start, box)
  builder.finish()
}

// Checks the word that's about to end.
fn Reader.check_width(edit self, builder: WordBuilder, start: Place, box: TextBox) {
  if not builder.has_text { return }
  width = layout.measure(builder.unfinished, box)
  if width > box.width {
    @report(start, "this word is {width} wide, but the box is {box.width}. Split it with [wrap]")
  }
}
