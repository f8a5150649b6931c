// Turns a message's words and options into timed pages.
part compiler_proofs, compiler_rules

import ./dialogue { Item, Option, Word, effects, letters }
import ./layout {
  Line, Sheet, all_lines, follows_page_break, has_letters, joined, tags_on, total_width,
}
import ./menu
import ./numbers { Frames }
import ./player_name { PlayerName, spelled }
import ./text_box { TextBox }
import ./timeline {
  Page, all_items, has_no_overlap, is_inside, is_packed, is_timed, items_of, speed_after,
  waits_out_pauses,
}

// The words and the options have to fit in the box, as those from `script.parse` do.
pub fn compile(words: [Word], options: [Option], box: TextBox, name: PlayerName) -> List<Page> {
  proved require name.fits(box)

  // Each line shows exactly the words that layout gave it, so no word changes lines partway.
  // Layout isn't told the name, so every name has the same lines and pages.
  spec sheets = layout.lay_out_above(words, menu.line_count(options, box), box)
  claim result.size == sheets.size
    and every at, page in result { shows_sheet(page, sheets, at, box, name) }

  // The player never has to dismiss an empty page, unless the writer asked for it.
  claim every at in 1..result.size {
    result[at].choices.size > 0 or follows_page_break(sheets[at].lines[0]) or has_text(result[at])
  }

  // All of the options are on the last page, just under its text.
  claim every at, page in result {
    if at == result.size - 1 {
      offers(page, options, sheets[at].lines.size, box, name)
    } else {
      page.choices.size == 0
    }
  }

  claim if options.size > 0 { result.size > 0 }

  // Nothing is drawn outside the box.
  claim every page in result {
    every cue in page.cues { is_inside(cue, box) }
  }

  // Letters stand side by side, with no holes and none on top of another.
  claim every page in result { is_packed(page.cues, box) and has_no_overlap(page.cues, box) }

  // Each cue has its exact frame, and the speed carries over from page to page.
  claim every at, page in result {
    is_timed(page, speed_after(all_items(result[..at]), box.frames_per_letter))
  }

  claim every page in result { waits_out_pauses(page) }

  // Every effect is played once, in the order that it was written.
  claim result.flat_map(page => effects(items_of(page.cues)))
    == words.flat_map(word => effects(word.items))

  laid_out = layout.lay_out_above(words, menu.line_count(options, box), box)
  var pages = compile_text(laid_out, box, name)
  if laid_out.last() is some(sheet) {
    edit page = pages[pages.size - 1]
    page.choices = menu.place(options, sheet.lines.size, page.end_frame, box, name)
  }

  pages
}

// Makes a page of each sheet. The speed carries over from one to the next.
fn compile_text(sheets: [Sheet], box: TextBox, name: PlayerName) -> List<Page> {
  proved require name.fits(box) and every at in 0..sheets.size { can_show(sheets, at, box) }
  claim result.size == sheets.size and are_pages_for(result, sheets, box, name)
  claim result.flat_map(page => effects(items_of(page.cues))) == tags_on(all_lines(sheets))

  var pages = List<Page>(), speed: Frames = box.frames_per_letter
  for at in 0..sheets.size {
    invariant pages.size == at and are_pages_for(pages, sheets, box, name)
    invariant speed == speed_after(all_items(pages), box.frames_per_letter)
    invariant pages.flat_map(page => effects(items_of(page.cues)))
        + (if at < sheets.size { tags_due_before(sheets, at) } else { [] })
      == tags_on(all_lines(sheets[..at]))

    prove tags_on(all_lines(sheets[..at + 1]))
      == tags_on(all_lines(sheets[..at])) + tags_on(sheets[at].lines) + tags_on(sheets[at].dropped)

    pages.push(compile_page(sheets, at, box, name, edit speed))
  }

  pages
}

fn compile_page(
  sheets: [Sheet],
  at: Int,
  box: TextBox,
  name: PlayerName,
  edit speed: Frames,
) -> Page {
  proved require name.fits(box) and can_show(sheets, at, box)
  claim is_page_for(result, sheets, at, box, name) and is_timed(result, old speed)
  claim speed == speed_after(items_of(result.cues), old speed)
  claim effects(items_of(result.cues))
    == tags_due_before(sheets, at) + tags_on(sheets[at].lines) + tags_due_after(sheets, at)

  opening = tags_before(sheets, at)
  closing = tags_after(sheets, at) + mark_after(sheets, at, box)
  proof tags_take_no_room(opening, box)
  proof tags_take_no_room(tags_after(sheets, at), box)

  var lines = spell_lines(sheets[at], box, name)
  spec bare = lines
  surround(edit lines, opening, closing)
  prove every row in 0..lines.size {
    total_width(lines[row], box)
      == total_width(bare[row], box)
        + if row == lines.size - 1 { total_width(closing, box) } else { 0 }
  }

  page = timeline.time_page(lines, box, edit speed)
  proof letters_are_shown(page, sheets[at], opening, closing, box, name)
  page
}

// The tags of blank lines that didn't fit on a page are played before the next page's words.
fn tags_before(sheets: [Sheet], at: Int) -> List<Item> {
  if at > 0 { sheets[at - 1].dropped_tags() } else { [] }
}

// The last page has no next one, so it plays those tags after its own words.
fn tags_after(sheets: [Sheet], at: Int) -> List<Item> {
  if at == sheets.size - 1 { sheets[at].dropped_tags() } else { [] }
}

fn mark_after(sheets: [Sheet], at: Int, box: TextBox) -> List<Item> {
  proved require 0 <= at < sheets.size
    and every line in sheets[at].lines { layout.fits(line.words, box) }
  claim result == mark_due_after(sheets, at, box) and has_room_for(sheets[at], result, box)
  claim effects(result).size == 0

  next = sheets.get(at + 1) else return []
  if sheets[at].has_mark(next, box) { box.continue_mark.items() } else { [] }
}

// Returns each line's items, with the name spelled out.
fn spell_lines(sheet: Sheet, box: TextBox, name: PlayerName) -> List<List<Item>> {
  proved require name.fits(box)
  claim are_spelled_from(result, sheet.lines, box, name)

  var lines = List<List<Item>>()
  for at, line in sheet.lines {
    invariant are_spelled_from(lines, sheet.lines[..at], box, name)

    lines.push(name.spell_in(line.items(box), box))
  }

  lines
}

fn surround(edit lines: List<List<Item>>, opening: [Item], closing: [Item]) {
  proved require lines.size > 0 or opening.size + closing.size == 0
  claim lines.flat_map(line => line) == opening + (old lines).flat_map(line => line) + closing
  claim lines.size == (old lines).size and every at, line in lines {
    line == surrounded((old lines)[at], at, lines.size, opening, closing)
  }

  if not opening.is_empty() { lines[0] = opening + replace(edit lines[0], []) }
  if not closing.is_empty() { lines[lines.size - 1].extend(closing) }
}
