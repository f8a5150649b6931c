// Runs each command on generated scripts, and compares what it prints with the slow model.
import json
import random
import server/scenarios { CommandResult }
import ./main { run_on_files, with_tool }
import ./model { Draft, Lines, Mark, Name, Option, Piece, Width }

// A script's messages, with the box and the name to run it with.
data Job {
  drafts: List<Draft>,
  width: Int,
  lines: Int,
  name: Name = :unknown,
  mark: Mark = :absent,
}

fn Job.expected(self) -> model.Output {
  model.expected_output(@drafts, @width, @lines, @name, @mark)
}

fn Job.run(self, command: Str) -> CommandResult {
  box = model.box_file(@width, @lines, @mark)
  run_on_files(model.script_file(@drafts), box, "{command} {@name.option()}")
}

// The command has to succeed.
fn Job.printed(self, command: Str) -> Text {
  ran = @run(command)
  expect ran.exit_code == 0 and ran.stderr == ""
  ran.stdout
}

fn Job.compiled(self) -> model.Output { json.decode_strict<model.Output>(@printed("compile")) }

fn Job.check_compile(self) {
  (output, expected) = (@compiled(), @expected())

  // Going by message first makes a failure show the draft that caused it.
  for at, draft in @drafts {
    expect (draft, output.messages[at]) == (draft, expected.messages[at])
  }

  expect output == expected
}

fn Job.is_refused(self) -> Bool { @drafts.any(draft => draft.is_refused(@width, @lines)) }

fn Job.check_compile_or_refusal(self) {
  if @is_refused() { expect @run("compile").exit_code == 1 } else { @check_compile() }
}

// It skips on a cue's frame and on the next, where an off-by-one would show.
fn Job.check_skip(self, page_pick: Int, cue_pick: Int) {
  for message in @expected().messages {
    at = page_pick % message.pages.size
    page = message.pages[at]
    frames = page.cues.map(cue => cue.frame) + [page.end_frame]
    picked = frames[cue_pick % frames.size]
    choices = message.pages.last()?.choices else []
    stop = if page.choices is none { "" } else { "[choice]\n" }
    end = if message.goto is some(id) {
      "[goto {id}]\n"
    } else if choices.is_empty() {
      ""
    } else {
      "[choice]\n"
    }

    for frame in picked..=picked + 1 {
      command = "skip -m {message.id} -p {page.page} -f {frame}"
      on_page = model.expected_skip([page], frame)
      on_leaving = model.expected_skip(message.pages[at..], frame)
      expect @printed(command) == on_page + stop
      expect @printed("{command} --all") == on_leaving + end
      if choices.is_empty() { continue }
      option = (cue_pick + frame) % choices.size
      tags = choices[option].tags().map(tag => "{tag}\n").join("")
      expect @printed("{command} --all --pick {option + 1}") == on_leaving + tags
      if page.choices is not none {
        expect @printed("{command} --pick {option + 1}") == on_page + tags
      }
    }
  }
}

fn Job.check_preview(self) {
  var previews = List<Text>()
  for at, draft in @drafts {
    previews.push(model.expected_preview("m{at}", draft, @width, @lines, @name, @mark))
    expect @printed("preview -m m{at}") == previews[at]
  }

  expect @printed("preview") == previews.join("\n")
}

type Words = List<model.Word> where it.size <= 24

test "the output matches a simple model" (words: Words, width: Width, lines: Lines) with scenarios {
  job = Job { drafts: [Draft { pieces: model.pieces_of(words) }], width, lines }
  with_tool(() => job.check_compile_or_refusal())
}

type Pieces = List<Piece> where it.size <= 60

// Unlike the model's words, these scripts have tags that stand alone, and several gaps in a row.
test "any script is played whole, and no word is split" (pieces: Pieces, width: Width, lines: Lines)
    with scenarios {
  job = Job { drafts: [Draft { pieces }], width, lines }
  with_tool(() => {
    job.check_compile_or_refusal()
    if job.is_refused() { return }

    var played = List<(Int, model.Cue)>()
    for page in job.compiled().messages[0].pages {
      for cue in page.cues.filter(each => each.text != " ") { played.push((page.page, cue)) }
    }

    var next = 0, word_line: (Int, Int?)? = none
    for piece in pieces {
      if piece is :gap(_) {
        word_line = none
        continue
      }

      (page_number, cue) = played[next]
      next += 1
      expect cue.written() == piece.text()
      :letter(letter) = piece else continue
      expect word_line is none or word_line == (page_number, cue.line)
      expect cue.line is some(line)
        and line < lines
        and cue.x is some(x)
        and x + letter.width <= width
      word_line = (page_number, cue.line)
    }

    expect next == played.size
  })
}

// Two of these letters fit on a line. With a space between them, they only fit in the wider box.
test "every short mix of letters, tags and gaps matches the model" with scenarios {
  kinds: List<Piece> = [
    :letter(:wide),
    :tag(:give),
    :gap(:space),
    :gap(:wrap),
    :gap(:line),
    :gap(:page),
  ]
  (width, lines) = each((6, 1), (8, 2))
  check_every_mix(kinds, 5, width, lines)
}

// These are long enough to fill a page of two lines, and then leave a tag on a blank line.
test "every longer mix of letters, tags and breaks matches the model" with scenarios {
  check_every_mix([:letter(:wide), :tag(:give), :gap(:line), :gap(:page)], 7, 8, each(1, 2))
}

// Two words share a line in the wider box, and a space turns the page in the other.
test "every mix of letters, portraits, events and gaps matches the model" with scenarios {
  gap = each(model.Gap.wrap, model.Gap.line, model.Gap.page)
  kinds: List<Piece> = [:letter(:wide), :tag(:cat), :tag(:give), :gap(:space), :gap(gap)]
  check_every_mix(kinds, 6, each(6, 8), 1)
}

// These options are too wide to share a line.
test "every mix of letters, tags and breaks matches the model when options follow it"
    with scenarios {
  (count, lines) = each((1, 1), (1, 2), (2, 2), (1, 3), (2, 3))
  options = List.filled(count, Option { pieces: [:letter(:wide)] })
  check_every_mix([:letter(:wide), :tag(:red), :gap(:line), :gap(:page)], 6, 8, lines, options)
}

// "W W" fills a line, and the mark fits after "W ." or "WW", but not after ".WW".
test "every mix of letters, stops and gaps gets the model's continue marks" with scenarios {
  (count, lines) = each((0, 1), (0, 2), (1, 2), (2, 2), (2, 3))
  options = List.filled(count, Option { pieces: [:letter(:wide)] })
  kinds: List<Piece> = [:letter(:wide), :letter(:stop), :gap(:space), :gap(:line)]
  check_every_mix(kinds, 6, 8, lines, options, :tilde)
}

// The mark fits after "W)", but not after "W.)".
test "every mix of stops, brackets and gaps gets the model's continue marks" with scenarios {
  kinds: List<Piece> = [
    :letter(:wide),
    :letter(:stop),
    :letter(:bracket),
    :gap(:space),
    :gap(:wrap),
  ]
  check_every_mix(kinds, 6, 6, 1, mark: :tilde)
}

fn check_every_mix(
  kinds: [Piece],
  max_pieces: Int,
  width: Int,
  lines: Int,
  options: [Option] = [],
  mark: Mark = :absent,
) {
  var mixes: List<List<Piece>> = [[]]
  for _ in 0..max_pieces {
    mixes = [List<Piece>()] + mixes.flat_map(mix => kinds.map(kind => mix + [kind]))
  }

  drafts =
    mixes.map(pieces => Draft { pieces, options }).filter(mix => not mix.is_refused(width, lines))
  with_tool(() => Job { drafts, width, lines, mark }.check_compile())
}

type Parts = List<model.Part> where it.size <= 20
type Messages = List<Parts> where it.size <= 4
type Options = List<Option> where it.size <= 4
type RoomyWidth = Int where 12 <= it <= 24

// What's generated to make a job that's always accepted.
data Recipe {
  parts: Messages,
  options: Options,
  width: RoomyWidth,
  lines: Lines,
  name: Name,
  mark: Mark,
}

// Leaves out any empty message, since the whole script would be refused for it. Each message comes
// again with the options, or if it can't have them, with a [goto].
fn Recipe.job(self) -> Job {
  plain = @parts
    .map(parts => Draft { pieces: parts.flat_map(part => part.pieces()) })
    .filter(draft => draft.pieces.any(piece => piece is not :gap(_)))

  branching = plain.map(draft => {
    question = Draft { ..draft, options: @options }
    can_ask = not @options.is_empty() and not question.is_refused(@width, @lines)
    if can_ask { question } else { Draft { ..draft, goto: "m0" } }
  })

  Job { drafts: plain + branching, width: @width, lines: @lines, name: @name, mark: @mark }
}

test "any options are refused or laid out as in the model" (
  word: model.Word,
  options: Options,
  width: RoomyWidth,
  lines: Lines,
) with scenarios {
  job = Job { drafts: [Draft { pieces: model.pieces_of([word]), options }], width, lines }
  with_tool(() => job.check_compile_or_refusal())
}

test "several messages match the model, with any name" (recipe: Recipe) with scenarios {
  with_tool(() => recipe.job().check_compile())
}

test "skip matches the model, with and without --all" (recipe: Recipe, page_pick: u8, cue_pick: u8)
    with scenarios {
  with_tool(() => recipe.job().check_skip(page_pick, cue_pick))
}

test "preview matches the model, for every message and for one" (recipe: Recipe) with scenarios {
  with_tool(() => recipe.job().check_preview())
}

fn pick<T: Copy>(edit rng: random.Rng, choices: [T]) -> T { choices[rng.below(choices.size)] }

// Most are words with a space before them, so that lines and pages fill up.
fn random_part(edit rng: random.Rng) -> model.Part {
  tag = pick(edit rng, model.Tag.all)
  first = pick(edit rng, model.Letter.all)
  second = pick(edit rng, model.Letter.all)
  word = model.Word { gap: :space, before: none, first, after: none, second, last: none }
  match rng.below(8) {
    0 => :gap(pick(edit rng, model.Gap.all))
    1 => :tag(tag)
    2 => :word(model.Word { ..word, before: tag })
    3 | 4 => :word(model.Word { ..word, after: tag })
    else => :word(word)
  }
}

fn random_option(edit rng: random.Rng) -> Option {
  others: List<Piece> = [
    :letter(:narrow),
    :gap(:space),
    :gap(:blank_line),
    :tag(:give),
    :tag(:quoted),
  ]
  var pieces = List.filled_by(rng.below(5), _ => pick(edit rng, others))
  pieces.insert(rng.below(pieces.size + 1), :letter(pick(edit rng, model.Letter.all)))
  Option { pieces, leads_on: rng.below(2) == 0 }
}

// Generated lists are mostly too short to reach a page's third line.
test "every command matches the model on messages that fill their pages" with scenarios {
  seed = each(0..36)
  var rng = random.new(u64(seed))
  parts: Messages = List.filled_by(3, _ => Parts(List.filled_by(20, _ => random_part(edit rng))))
  options: Options = Options(List.filled_by(rng.below(4), _ => random_option(edit rng)))
  name = Name.all[seed % 5]
  mark = each(Mark.absent, Mark.all[1 + seed / 12])
  job = Recipe { parts, options, width: 12 + seed % 13, lines: 1 + seed % 3, name, mark }.job()
  with_tool(() => {
    job.check_compile()
    job.check_preview()
    for page in 0..3 { job.check_skip(page, seed) }
  })
}

// Short words often have to make room for the mark, and then the line above the options wraps
// again.
test "questions of many short words get the model's continue marks" with scenarios {
  (count, lines) = each((1, 2), (1, 3), (2, 3), (3, 3))
  mark = each(Mark.all)
  options = List.filled(count, Option { pieces: [:letter(:player)] })
  endings: List<Piece> = [:letter(:narrow), :letter(:wide), :gap(:wrap), :tag(:give)]
  var rng = random.new(1)
  drafts = List.filled_by(200, _ => {
    var pieces = List<Piece>()
    for _ in 0..=rng.below(10) {
      pieces += [:letter(pick(edit rng, model.Letter.all)), pick(edit rng, endings), :gap(:space)]
    }

    Draft { pieces, options }
  })

  with_tool(() => Job { drafts, width: 12, lines, mark }.check_compile())
}
