// Writes pages as JSON for a game to load. Each cue has its own line, so that diffs are readable.
import json
import ./dialogue { Goto, Item, Look }
import ./printed {
  PrintedChoice, PrintedCue, PrintedPage, printed_choice, printed_cues, printed_page, printed_pages,
}
import ./skipping
import ./text_box { TextBox }
import ./timeline { Choice, Cue, Page, all_items, items_of }

pub fn opening(box: TextBox) -> Text { "\{\"name_room\":{box.name_room},\"messages\":[" }

pub const closing = "\n]}\n"

// What starts a line of a page's entry, and of an option's.
const page_margin = "\n    "
const choice_margin = "\n      "

// Returns one entry of the list that `opening` starts.
pub fn message(id: Str, goto: Goto?, pages: [Page]) -> Text {
  claim result == message_text(id, goto?.id, printed_pages(pages))

  var out = "\n  \{\"id\":{json.quote(id)},", look = Look {}
  add_goto(edit out, goto)
  out.add("\"pages\":[")
  spec start = out.bytes
  for at, page in pages {
    invariant look.is_left_by(all_items(pages[..at]))
    invariant out
      == start + comma_separated(printed_pages(pages)[..at].map(each => page_text(each)))

    if at > 0 { out.add(",") }
    add_page(edit out, page, pages[..at], edit look)
  }

  out + "\n  ]}"
}

fn add_goto(edit out: Text, goto: Goto?) {
  claim out == (old out).bytes + goto_text(goto?.id)

  if goto is some(next) { out.add("\"goto\":{json.quote(next.id)},") }
}

fn add_page(edit out: Text, page: Page, earlier: [Page], edit look: Look) {
  spec played = all_items(earlier)
  proved require look.is_left_by(played)
  claim look.is_left_by(played + items_of(page.cues))
  claim out == (old out).bytes + page_text(printed_page(page, earlier))

  out.add("\n    \{\"page\":{earlier.size + 1},\"end_frame\":{page.end_frame},")
  out.add("\"portrait\":{json.quote(look.portrait)},\"color\":{json.quote(look.color)},")
  out.add("\"cues\":")
  add_cues(edit out, page.cues, page_margin, look, proof_only(played))
  out.add(",\"owed_on_skip\":")
  add_cues(edit out, skipping.owed(page, 0), page_margin, look, proof_only(played))
  for at, cue in page.cues {
    invariant look.is_left_by(played + items_of(page.cues[..at]))

    look.apply(cue.item, proof_only(played + items_of(page.cues[..at])))
  }

  add_choices(edit out, page.choices, look, proof_only(played + items_of(page.cues)))
  out.add("}")
}

fn add_choices(edit out: Text, choices: [Choice], look: Look, played: ProofOnly<List<Item>>) {
  proved require look.is_left_by(played)

  spec printed = choices.map(choice => printed_choice(choice, played))
  claim out == (old out).bytes + choices_text(printed)

  if choices.is_empty() { return }
  out.add(",\"choices\":[")
  spec start = out.bytes
  for at, choice in choices {
    invariant out == start + comma_separated(printed[..at].map(each => choice_text(each)))

    if at > 0 { out.add(",") }
    add_choice(edit out, choice, look, played)
  }

  out.add("{page_margin}]")
}

fn add_choice(edit out: Text, choice: Choice, look: Look, played: ProofOnly<List<Item>>) {
  proved require look.is_left_by(played)
  claim out == (old out).bytes + choice_text(printed_choice(choice, played))

  out.add("{choice_margin}\{\"line\":{choice.line},\"x\":{choice.x},")
  add_goto(edit out, choice.goto)
  out.add("\"label\":")
  add_cues(edit out, choice.label, choice_margin, look, played)
  out.add(",\"events\":")
  add_cues(edit out, choice.events, choice_margin, look, played)
  out.add("}")
}

fn add_cues(
  edit out: Text,
  cues: [Cue],
  margin: Str,
  opening_look: Look,
  played: ProofOnly<List<Item>>,
) {
  proved require opening_look.is_left_by(played)
  claim out == (old out).bytes + cues_text(printed_cues(cues, played), margin)

  var look = copy opening_look
  out.add("[")
  spec start = out.bytes
  for at, cue in cues {
    invariant look.is_left_by(played + items_of(cues[..at]))
    invariant out
      == start
        + comma_separated(printed_cues(cues, played)[..at].map(each => cue_text(each, margin)))

    if at > 0 { out.add(",") }
    add_cue(edit out, PrintedCue.new(cue, look.color), margin)
    look.apply(cue.item, proof_only(played + items_of(cues[..at])))
  }

  if not cues.is_empty() { out.add(margin) }
  out.add("]")
}

fn add_cue(edit out: Text, cue: PrintedCue, margin: Str) {
  claim out == (old out).bytes + cue_text(cue, margin)

  out.add(margin)
  out.add("  ")
  out.add(json.encode(cue))
}

// The rest of this file gives the exact text, for the claims above.
pub spec fn message_text(id: Str, goto: Text?, pages: [PrintedPage]) -> [u8] {
  "\n  \{\"id\":{json.quote(id)},".bytes
    + goto_text(goto)
    + "\"pages\":[".bytes
    + comma_separated(pages.map(page => page_text(page)))
    + "\n  ]}".bytes
}

spec fn goto_text(goto: Text?) -> [u8] {
  id = goto else return []
  "\"goto\":".bytes + json.quoted(id) + ",".bytes
}

spec fn page_text(page: PrintedPage) -> [u8] {
  "\n    \{\"page\":{page.page},\"end_frame\":{page.end_frame},".bytes
    + "\"portrait\":".bytes
    + json.quoted(page.portrait)
    + ",\"color\":".bytes
    + json.quoted(page.color)
    + ",\"cues\":".bytes
    + cues_text(page.cues, page_margin)
    + ",\"owed_on_skip\":".bytes
    + cues_text(page.owed_on_skip, page_margin)
    + choices_text(page.choices)
    + "}".bytes
}

spec fn choices_text(choices: [PrintedChoice]) -> [u8] {
  if choices.size == 0 { return [] }
  ",\"choices\":[".bytes
    + comma_separated(choices.map(choice => choice_text(choice)))
    + "{page_margin}]".bytes
}

spec fn choice_text(choice: PrintedChoice) -> [u8] {
  "{choice_margin}\{\"line\":{choice.line},\"x\":{choice.x},".bytes
    + goto_text(choice.goto)
    + "\"label\":".bytes
    + cues_text(choice.label, choice_margin)
    + ",\"events\":".bytes
    + cues_text(choice.events, choice_margin)
    + "}".bytes
}

spec fn cues_text(cues: [PrintedCue], margin: [u8]) -> [u8] {
  if cues.size == 0 { return "[]".bytes }
  "[".bytes + comma_separated(cues.map(cue => cue_text(cue, margin))) + margin + "]".bytes
}

spec fn cue_text(cue: PrintedCue, margin: [u8]) -> [u8] {
  margin + "  ".bytes + json.encode(cue).bytes
}

spec fn comma_separated(parts: [[u8]]) -> [u8] {
  last = parts.last() else return []
  if parts.size == 1 { last } else { comma_separated(parts[..parts.size - 1]) + [','] + last }
}

pub proof fn a_cue_reads_back(cue: PrintedCue) {
  claim json.try_decode<PrintedCue>(json.encode(cue)) == cue
}
