// Generated scripts, and a slow model of what they should compile to. The model follows README.md,
// and calls none of the program's functions.
import json { Json }

// The box file allows a name of two letters, so the longest is 6 wide.
pub table Letter | text: Str | width: Int {
  narrow         | "i"       | 1
  wide           | "W"       | 3
  stop           | "."       | 1
  bracket        | ")"       | 1
  player         | "[name]"  | 6
}

pub table Tag | kind: Str  | value: Str {
  pause       | "pause"    | "3"
  slow        | "speed"    | "4"
  instant     | "speed"    | "0"
  sound       | "sound"    | "bell"
  cat         | "portrait" | "cat"
  dog         | "portrait" | "dog"
  red         | "color"    | "red"
  blue        | "color"    | "blue"
  give        | "event"    | "give"
  give_key    | "event"    | "give key 1"
  quoted      | "event"    | `say "é" \`
  leave       | "event"    | "leave"
}

pub table Gap | text: Str | width: Int {
  space       | " "       | 2
  newline     | "\n"      | 2
  wrap        | "[wrap]"  | 0
  line        | "[line]"  | 0
  page        | "[page]"  | 0
  blank_line  | "\n\n"    | 0
}

pub type Piece = letter(Letter) | tag(Tag) | gap(Gap)

// What's given to --name.
pub table Name | letters: List<Letter> {
  unknown      | [:player]
  shortest     | [:narrow]
  mixed        | [:wide, :narrow]
  initial      | [:wide, :stop]
  longest      | [:wide, :wide]
}

pub fn Name.option(self) -> Text {
  if self is :unknown { "" } else { "--name {@letters.map(letter => letter.text).join("")}" }
}

// The box file's continue_mark. The longest needs a box that's at least 7 wide.
pub table Mark | text: Str {
  absent       | ""
  tilde        | "~"
  dots         | "..."
  long         | " ~W"
}

// Each letter's text and width.
fn Mark.letters(self) -> List<(Text, Int)> {
  @text.char_list().map(
    c => (
      "{c}",
      match c {
        '.' => 1
        'W' => 3
        else => 2
      },
    )
  )
}

pub type Width = Int where 6 <= it <= 24
pub type Lines = Int where 1 <= it <= 3

const cursor = 1

pub fn box_file(width: Int, lines: Int, mark: Mark = :absent) -> Text {
  `{"frames_per_letter": 2, "name": {"max_letters": 2}, "widths": {"i.)": 1, " ~": 2, "W": 3}, `
    + (if mark is :absent { "" } else { "\"continue_mark\": \"{mark.text}\", " })
    + "\"cursor_width\": {cursor}, \"width\": {width}, \"lines\": {lines}}"
}

pub fn Piece.text(self) -> Text {
  match self {
    :letter(letter) => letter.text
    :tag(tag) => "[{tag.kind} {tag.value}]"
    :gap(gap) => gap.text
  }
}

// A message as it's written.
pub data Draft { pieces: List<Piece>, options: List<Option> = [], goto: Text? = none }

// `leads_on` gives it a [goto] to the first message.
pub data Option { pieces: List<Piece>, leads_on: Bool = false }

fn Option.goto(self) -> Text? {
  if @leads_on { "m0" } else { none }
}

pub fn Piece.is_allowed_in_option(self) -> Bool {
  if self is :tag(tag) { tag.kind == "event" } else { self is not :gap(:wrap | :line | :page) }
}

fn written(pieces: [Piece], goto: Text?) -> Text {
  pieces.map(piece => piece.text()).join("") + if goto is some(id) { "[goto {id}]" } else { "" }
}

// The messages are called m0, m1 and so on.
pub fn script_file(messages: [Draft]) -> Text {
  var source = ""
  for at, draft in messages {
    source.add("== m{at}\n{written(draft.pieces, draft.goto)}")
    for option in draft.options {
      source.add("[choice]{written(option.pieces, option.goto())}")
    }

    if at + 1 < messages.size { source.add("\n") }
  }

  source
}

pub fn Draft.is_refused(self, width: Int, lines: Int) -> Bool {
  @pieces.all(piece => piece is :gap(_))
    or @pieces.split_where(piece => piece is :gap(_)).any(word => word_width(word) > width)
    or (not @options.is_empty() and word_width(@pieces) == 0)
    or @options.any(option => option.is_refused(width))
    or rows_of(@options, width).size > lines
}

fn Option.is_refused(self, width: Int) -> Bool {
  @label(:unknown).is_empty()
    or @width() > width
    or @pieces.any(piece => not piece.is_allowed_in_option())
}

// Each letter's text and width.
fn Option.label(self, name: Name) -> List<(Text, Int)> {
  var label = List<(Text, Int)>(), follows_gap = false
  for piece in @pieces {
    if piece is :gap(_) { follows_gap = true }
    :letter(letter) = piece else continue
    if follows_gap and not label.is_empty() { label.push((" ", 2)) }
    follows_gap = false
    shown: List<Letter> = if letter is :player { name.letters } else { [letter] }
    for each in shown { label.push((each.text, each.width)) }
  }

  label
}

fn Option.width(self) -> Int { cursor + @label(:unknown).sum(letter => letter.1) }

fn rows_of(options: [Option], width: Int) -> List<List<Option>> {
  if options.is_empty() { return [] }
  all_fit = options.sum(option => option.width()) + 2 * (options.size - 1) <= width
  options.chunks(if all_fit { options.size } else { 1 }).map(row => copy row)
}

fn word_width(word: [Piece]) -> Int {
  word.sum(piece => if piece is :letter(letter) { letter.width } else { 0 })
}

// The output, as a game reads it.
pub data Output is Json { name_room: Int, messages: List<Message> }
pub data Message is Json { id: Text, goto: Text?, pages: List<Page> }

pub data Page is Json {
  page: Int,
  end_frame: Int,
  portrait: Text,
  color: Text,
  cues: List<Cue>,
  owed_on_skip: List<Cue>,
  choices: List<Choice>? = none,
}

pub data Choice is Json { line: Int, x: Int, goto: Text?, label: List<Cue>, events: List<Cue> }

pub data Cue {
  frame: Int,
  kind: Text,
  text: Text? = none,
  line: Int? = none,
  x: Int? = none,
  color: Text? = none,
  name: Text? = none,
  frames: Int? = none,
  arguments: List<Text>? = none,
}

Cue is Json { kind as "type" }

pub fn Cue.written(self) -> Text {
  if @text is some(text) { return text }
  if @frames is some(frames) { return "[{@kind} {frames}]" }
  name = @name else return "[{@kind}]"
  "[{([@kind, name] + (@arguments else [])).join(" ")}]"
}

// A word with at least one letter, and the single gap that comes before it.
pub data Word { gap: Gap, before: Tag?, first: Letter, after: Tag?, second: Letter?, last: Tag? }

fn Word.pieces(self) -> List<Piece> {
  maybe: List<Piece?> = [
    @before.map(tag => Piece.tag(tag)),
    Piece.letter(@first),
    @after.map(tag => Piece.tag(tag)),
    @second.map(letter => Piece.letter(letter)),
    @last.map(tag => Piece.tag(tag)),
  ]

  maybe.filter_map(piece => piece)
}

pub fn pieces_of(words: [Word]) -> List<Piece> {
  var pieces = List<Piece>()
  for at, word in words {
    if at > 0 { pieces.push(:gap(word.gap)) }
    pieces.append(word.pieces())
  }

  pieces
}

// Unlike loose pieces, these never make a word that's more than 12 wide.
pub type Part = word(Word) | tag(Tag) | gap(Gap)

pub fn Part.pieces(self) -> List<Piece> {
  match self {
    :word(word) => [Piece.gap(word.gap)] + word.pieces()
    :tag(tag) => [:tag(tag)]
    :gap(gap) => [:gap(gap)]
  }
}

// What's put on a line in one go: a word or a blank line, with the lone tags that go with it.
// `start` and `end` are its own place among the script's pieces.
data Block { start: Int, end: Int, pieces: List<Piece> = [] }

fn Piece.is_page_break(self) -> Bool { self is :gap(:page | :blank_line) }
fn Piece.is_break(self) -> Bool { self is :gap(:line) or @is_page_break() }

// Two newlines with only spaces between them make a blank line too.
fn with_blank_lines(pieces: [Piece]) -> List<Piece> {
  List.filled_by(pieces.size, at => {
    is_blank = pieces[at] is :gap(:newline)
      and pieces[..at].last_where(piece => piece is not :gap(:space)) is some(:gap(:newline))
    if is_blank { Piece.gap(:blank_line) } else { pieces[at] }
  })
}

// Whether no letter has come since the last break, or since the message began.
fn follows_break(pieces: [Piece], at: Int) -> Bool {
  letter = pieces[..at].find_last_where(piece => piece is :letter(_)) else return true
  pieces[letter..at].any(piece => piece.is_break())
}

// Whether this is a lone portrait or comes after one, between two words that have no break.
fn moves_with_portrait(pieces: [Piece], blocks: [Block], at: Int) -> Bool {
  blocks.last_where(block => block.end <= at) is some(before)
    and blocks.first_where(block => at < block.start) is some(after)
    and not pieces[before.end..after.start].any(piece => piece.is_break())
    and pieces[before.end..at + 1].any(piece => piece is :tag(tag) and tag.kind == "portrait")
}

fn blocks_of(pieces: [Piece]) -> List<Block> {
  var blocks = List<Block>(), start = 0
  for run in pieces.split_where(piece => piece is :gap(_)) {
    end = start + run.size
    if run.any(piece => piece is :letter(_)) {
      blocks.push(Block { start, end })
    } else if pieces.get(end) == :gap(:line) and follows_break(pieces, end) {
      blocks.push(Block { start: end, end })
    }

    start = end + 1
  }

  if blocks.is_empty() { blocks.push(Block { start: 0, end: 0 }) }
  for at, piece in pieces {
    if piece is :gap(_) { continue }
    own = blocks.find_where(block => block.start <= at < block.end)
    before = blocks.find_last_where(block => block.end <= at)
    after = if follows_break(pieces, at) or moves_with_portrait(pieces, blocks, at) {
      blocks.find_where(block => at < block.start)
    } else {
      none
    }

    blocks[own else after else before else panic("there's at least one block")].pieces.push(piece)
  }

  blocks
}

type Pen {
  pages: List<Page> = [],
  heights: List<Int> = [],  // each page's number of lines, as far as its last cue
  line: Int = 0,
  x: Int = 0,
  reserved: Int = 0,           // what `x` would be with the longest name
  written: Text = "",          // the current line's letters and spaces, with "[name]" for any name
  line_start: Int = 0,         // how many letters the script has before the current line
  last_stop: Int? = none,      // the same, for the last gap in this line where a page could end
  early_ends: List<Int> = [],  // the same, for each gap where a line ends to make room for the mark
  speed: Int = 2,
  portrait: Text = "none",
  color: Text = "default",
}

pub fn expected_output(
  messages: [Draft],
  width: Int,
  lines: Int,
  name: Name,
  mark: Mark = :absent,
) -> Output {
  Output {
    name_room: 6,
    messages: List.filled_by(messages.size, at => {
      draft = messages[at]
      Message {
        id: "m{at}",
        goto: draft.goto,
        pages: expected_pages(draft, width, lines, name, mark),
      }
    }),
  }
}

pub fn expected_pages(
  draft: Draft,
  width: Int,
  lines: Int,
  name: Name = :unknown,
  mark: Mark = :absent,
) -> List<Page> {
  write_message(draft, width, lines, name, mark).pages
}

fn write_message(draft: Draft, width: Int, lines: Int, name: Name, mark: Mark) -> Pen {
  var pieces = with_blank_lines(draft.pieces)
  rows = rows_of(draft.options, width)
  if rows.is_empty() { return write_out(pieces, width, lines, name, mark) }
  last = pieces.find_last_where(piece => piece is :letter(_)) else panic("options follow a letter")
  pieces = pieces[..last] + pieces[last..].filter(piece => piece is not :gap(_))
  var pen = write_out(pieces, width, lines, name, mark)
  if rows.size == lines {
    pen.turn_page()
  } else {
    while pen.line + rows.size >= lines {
      pen = write_out(pieces, width, lines, name, mark, pen.early_ends, pen.line_start)
    }

    pen.line += 1
  }

  pen.offer(rows, name)
  pen
}

fn Pen.offer(edit self, rows: [List<Option>], name: Name) {
  frame = @pages[@pages.size - 1].end_frame
  var choices = List<Choice>()
  for row in rows {
    var x = 0
    for option in row {
      var choice = Choice { line: @line, x, goto: option.goto(), label: [], events: [] }
      x += cursor
      for letter in option.label(name) {
        choice.label.push(@letter_cue(letter.0, frame, x))
        x += letter.1
      }

      for piece in option.pieces {
        if piece is :tag(tag) { choice.events.push(tag.cue(frame)) }
      }

      choices.push(choice)
      x += 2
    }

    @line += 1
  }

  @pages[@pages.size - 1].choices = choices
  @heights[@pages.size - 1] = @line
}

// `moved` is the `line_start` of a line that goes to a new page, to join the options.
fn write_out(
  pieces: [Piece],
  width: Int,
  lines: Int,
  name: Name,
  mark: Mark,
  early_ends: [Int] = [],
  moved: Int? = none,
) -> Pen {
  var pen = Pen { early_ends }
  blocks = blocks_of(pieces)
  for at, block in blocks {
    between = pieces[if at == 0 { 0 } else { blocks[at - 1].end }..block.start]
    space =
      between.filter_map(piece => if piece is :gap(gap) { gap.width } else { none }).max() else 0
    earlier = pieces[..block.start].filter(piece => piece is :letter(_))
    wants_mark =
      not between.any(piece => piece.is_break()) and not pen.written.replace(")", "").ends_with(".")
    can_stop = not wants_mark or pen.reserved + mark.letters().sum(letter => letter.1) <= width
    if at == 0 or between.any(piece => piece.is_page_break()) {
      pen.turn_page()
    } else if between.has(:gap(:line))
        or pen.reserved + space + word_width(block.pieces) > width
        or early_ends.has(earlier.size) {
      is_blank = block.start == block.end
      if pen.line + 1 == lines and is_blank {
        // This blank line doesn't fit, so it's as if the [line] that made it weren't written.
        without = pieces[..block.start] + pieces[block.start + 1..]
        return write_out(without, width, lines, name, mark, early_ends, moved)
      }

      if pen.line + 1 < lines and (is_blank or moved != earlier.size) {
        pen.start_line(pen.line + 1)
      } else if not can_stop and pen.last_stop is some(stop) {
        // The mark doesn't fit, so start over, and end this line sooner.
        return write_out(pieces, width, lines, name, mark, early_ends + [stop])
      } else {
        if wants_mark and can_stop {
          for letter in mark.letters() { pen.draw(letter.0, letter.1) }
        }

        pen.turn_page()
      }
    } else {
      if can_stop { pen.last_stop = earlier.size }
      if space > 0 {
        pen.draw(" ", space)
        pen.written.add(" ")
      }

      pen.reserved += space
    }

    if pen.reserved == 0 { pen.line_start = earlier.size }
    pen.reserved += word_width(block.pieces)
    if not block.pieces.is_empty() { pen.heights[pen.pages.size - 1] = pen.line + 1 }
    for piece in block.pieces {
      if piece is :letter(letter) { pen.written.add(letter.text) }
      match piece {
        :letter(:player) => for letter in name.letters { pen.draw(letter.text, letter.width) }
        :letter(letter) => pen.draw(letter.text, letter.width)
        :tag(tag) => pen.perform(tag)
        :gap(_) => panic("a block has no gaps")
      }
    }
  }

  pen
}

fn Pen.turn_page(edit self) {
  @pages.push(Page {
    page: @pages.size + 1,
    end_frame: 0,
    portrait: @portrait,
    color: @color,
    cues: [],
    owed_on_skip: [],
  })

  @heights.push(0)
  @start_line(0)
}

fn Pen.start_line(edit self, line: Int) {
  @line = line
  @x = 0
  @reserved = 0
  @written = ""
  @last_stop = none
}

fn Pen.letter_cue(self, text: Str, frame: Int, x: Int) -> Cue {
  cue = Cue { frame, kind: "name", line: @line, x, color: @color }
  if text == "[name]" { cue } else { Cue { ..cue, kind: "letter", text } }
}

fn Pen.draw(edit self, text: Str, width: Int) {
  cue = @letter_cue(text, @pages[@pages.size - 1].end_frame, @x)
  edit page = @pages[@pages.size - 1]
  page.cues.push(cue)
  page.end_frame += @speed
  @x += width
}

fn Tag.cue(self, frame: Int) -> Cue {
  var cue = Cue { frame, kind: @kind, frames: @value.to_int() }
  if cue.frames is none { cue.name = @value.cut(' ').0 }
  if @kind == "event" {
    cue.arguments = @value.words().list()[1..].map(word => Text(word))
  }

  cue
}

fn Pen.perform(edit self, tag: Tag) {
  edit page = @pages[@pages.size - 1]
  cue = tag.cue(page.end_frame)
  if cue.frames is some(frames) {
    if tag is :pause { page.end_frame += frames } else { @speed = frames }
  }

  if tag.kind == "portrait" { @portrait = tag.value }
  if tag.kind == "color" { @color = tag.value }
  if tag.kind is "portrait" | "color" { page.owed_on_skip.retain(owed => owed.kind != tag.kind) }
  if tag.kind is "portrait" | "color" | "event" { page.owed_on_skip.push(cue) }
  page.cues.push(cue)
}

// What `skip` prints, if the player gives up the rest of the first of these pages and all the
// others.
pub fn expected_skip(pages: [Page], frame: Int) -> Text {
  missed = pages[0].cues.filter(cue => cue.frame >= frame) + pages[1..].flat_map(page => page.cues)
  var out = ""
  for at, cue in missed {
    is_last_of_kind = missed[at + 1..].all(later => later.kind != cue.kind)
    if cue.kind == "event" or (cue.kind is "portrait" | "color" and is_last_of_kind) {
      out.add("{cue.written()}\n")
    }
  }

  out
}

pub fn Choice.tags(self) -> List<Text> {
  @events.map(cue => cue.written()) + if @goto is some(id) { ["[goto {id}]"] } else { [] }
}

pub fn expected_preview(
  id: Str,
  draft: Draft,
  width: Int,
  lines: Int,
  name: Name,
  mark: Mark,
) -> Text {
  pen = write_message(draft, width, lines, name, mark)
  var out = pen.pages
    .map(page => {
      "{id}, page {page.page} of {pen.pages.size}\n"
        + page.picture(pen.heights[page.page - 1], width)
        + page.schedule()
    })
    .join("\n")

  for at, choice in pen.pages.last()?.choices else [] {
    out.add("Pick {at + 1}: {choice.tags().join("")}")
    out.add(if choice.tags().is_empty() { "nothing\n" } else { "\n" })
  }

  if draft.goto is some(next) { out.add("Then: [goto {next}]\n") }
  out
}

fn Page.picture(self, height: Int, width: Int) -> Text {
  texts = List.filled_by(height, line => {
    options = (@choices else []).filter(choice => choice.line == line)
    @cues.filter(cue => cue.line == line).map(cue => cue.written()).join("")
      + options.map(choice => "> " + choice.label.map(cue => cue.written()).join("")).join(" ")
  })

  columns = texts.map(text => text.size).max() else 0
  edge = "─".repeat(columns + 2)
  rows = texts.map(text => {
    cursors = text.count("> ")
    pixels = cursor * cursors
      + 2 * (text.count(" ") - cursors + text.count("~"))
      + Letter.all.sum(letter => letter.width * text.count(letter.text))
    "│ {text.pad_end(columns)} │ {pixels}/{width}\n"
  })

  "┌{edge}┐\n{rows.join("")}└{edge}┘\n"
}

fn Page.schedule(self) -> Text {
  var out = "   frames  cue\n"
  for run in @cues.chunks_by(cue => cue.line) {
    if run[0].line is none {
      for cue in run { out.add(row(cue.frame, cue.frame, cue.written())) }
    } else {
      text = run.map(cue => cue.written()).join("")
      out.add(row(run[0].frame, run[run.size - 1].frame, "\"{text}\""))
    }
  }

  out.add(row(@end_frame, @end_frame, "waits for the player"))
  out.add(if @owed_on_skip.is_empty() { "A skip owes nothing.\n" } else { "a skip at  owes\n" })
  out + @owed_on_skip.map(cue => row(0, cue.frame, cue.written())).join("")
}

fn row(first: Int, last: Int, what: Str) -> Text {
  frames = if first < last { "{first}-{last}" } else { "{last}" }
  "{frames.pad_start(9)}  {what}\n"
}
