// Turns a message's words and options into timed pages.
part compiler_proofs, compiler_rules

import ./dialogue { Item, Option, Word, effects, letters }
import ./layout {
  Line, Sheet, all_lines, follows_page_break, has_letters, joined, tags_on, total_width,
}
import ./menu
import ./player_name { PlayerName, spelled }
import ./text_box { Frames, TextBox }
import ./timeline {
  Page, all_items, has_no_overlap, is_inside, is_packed, is_timed, items_of, speed_after,
  waits_out_pauses,
}

// The words and the options have to fit in the box, as those from `script.parse` do.
pub fn compile(words: [Word], options: [Option], box: TextBox, name: PlayerName) -> List<Page> {
  proved require name.fits(box)

  // Each line shows exactly the words that layout gave it, so no word changes lines partway.
  // Layout isn't told the name, so every name has the same lines and pages.
  spec sheets = layout.lay_out_above(words, menu.line_count(options, box), box)
  claim result.size == sheets.size
    and every at, page in result { shows_sheet(page, sheets, at, box, name) }

  // The player never has to dismiss an empty page, unless the writer asked for it.
  claim every at in 1..result.size {
    result[at].choices.size > 0 or follows_page_break(sheets[at].lines[0]) or has_text(result[at])
  }

  // All of the options are on the last page, just under its text.
  claim every at, page in result {
    if at == result.size - 1 {
      offers(page, options, sheets[at].lines.size, box, name)
    } else {
      page.choices.size == 0
    }
  }

  claim if options.size > 0 { result.size > 0 }

  // Nothing is drawn outside the box.
  claim every page in result {
    every cue in page.cues { is_inside(cue, box) }
  }

  // Letters stand side by side, with no holes and none on top of another.
  claim every page in result { is_packed(page.cues, box) and has_no_overlap(page.cues, box) }

  // Each cue has its exact frame, and the speed carries over from page to page.
  claim every at, page in result {
    is_timed(page, speed_after(all_items(result[..at]), box.frames_per_letter))
  }

  claim every page in result { waits_out_pauses(page) }

  // Every effect is played once, in the order that it was written.
  claim result.flat_map(page => effects(items_of(page.cues)))
    == words.flat_map(word => effects(word.items))

  var pages = List<Page>(), speed: Frames = box.frames_per_letter
  laid_out = layout.lay_out_above(words, menu.line_count(options, box), box)
  for at, sheet in laid_out {
    invariant pages.size == at
      and every done, page in pages { shows_sheet(page, laid_out, done, box, name) }

    invariant pages.flat_map(page => effects(items_of(page.cues)))
        + (if at < laid_out.size { tags_due_before(laid_out, at) } else { [] })
      == tags_on(all_lines(laid_out[..at]))

    invariant every done, page in pages {
      if opens_with_letters(laid_out[done]) { has_text(page) }
    }

    invariant every done, page in pages {
      if done == laid_out.size - 1 {
        offers(page, options, laid_out[done].lines.size, box, name)
      } else {
        page.choices.size == 0
      }
    }

    invariant speed == speed_after(all_items(pages), box.frames_per_letter)

    prove tags_on(all_lines(laid_out[..at + 1]))
      == tags_on(all_lines(laid_out[..at])) + tags_on(sheet.lines) + tags_on(sheet.dropped)

    opening = tags_before(laid_out, at)
    closing = tags_after(laid_out, at) + mark_after(laid_out, at, box)
    proof tags_take_no_room(tags_after(laid_out, at), box)
    proof tags_take_no_room(opening, box)
    var page = compile_page(sheet, opening, closing, box, name, edit speed)
    if at == laid_out.size - 1 {
      page.choices = menu.place(options, sheet.lines.size, page.end_frame, box, name)
    }

    pages.push(page)
    proof letters_are_shown(pages[at], sheet, opening, closing, box, name)
  }

  pages
}

// The tags of blank lines that didn't fit on a page are played before the next page's words.
fn tags_before(sheets: [Sheet], at: Int) -> List<Item> {
  if at > 0 { sheets[at - 1].dropped_tags() } else { [] }
}

// The last page has no next one, so it plays those tags after its own words.
fn tags_after(sheets: [Sheet], at: Int) -> List<Item> {
  if at == sheets.size - 1 { sheets[at].dropped_tags() } else { [] }
}

fn mark_after(sheets: [Sheet], at: Int, box: TextBox) -> List<Item> {
  proved require 0 <= at < sheets.size
    and every line in sheets[at].lines { layout.fits(line.words, box) }
  claim result == mark_due_after(sheets, at, box) and has_room_for(sheets[at], result, box)
  claim effects(result).size == 0

  next = sheets.get(at + 1) else return []
  if sheets[at].has_mark(next, box) { box.continue_mark.items() } else { [] }
}

// `opening` has tags to play before the page's first word, and `closing` has tags or the continue
// mark, to play after its last.
fn compile_page(
  sheet: Sheet,
  opening: [Item],
  closing: [Item],
  box: TextBox,
  name: PlayerName,
  edit speed: Frames,
) -> Page {
  proved require name.fits(box) and sheet.lines.size <= box.lines
  proved require sheet.lines.size > 0 or opening.size + closing.size == 0
  proved require every line in sheet.lines { layout.fits(line.words, box) }
  proved require are_tags(opening, box) and has_room_for(sheet, closing, box)

  claim shows(result, sheet, opening, closing, box, name)
    and every cue in result.cues { is_inside(cue, box) }
  claim is_packed(result.cues, box) and has_no_overlap(result.cues, box)
  claim is_timed(result, old speed) and waits_out_pauses(result)
  claim speed == speed_after(items_of(result.cues), old speed)
  claim effects(items_of(result.cues)) == opening + tags_on(sheet.lines) + effects(closing)
  claim result.choices.size == 0

  var lines = List<List<Item>>()
  for at, line in sheet.lines {
    invariant lines.size == at and every done in 0..at {
      lines[done] == spelled(joined(sheet.lines[done].words, box), name)
    }

    invariant every done in 0..at {
      total_width(lines[done], box) <= total_width(joined(sheet.lines[done].words, box), box)
    }

    invariant effects(lines.flat_map(each => each)) == tags_on(sheet.lines[..at])

    lines.push(name.spell_in(line.items(box), box))
  }

  spec bare = lines
  surround(edit lines, opening, closing)
  prove every at in 0..lines.size {
    total_width(lines[at], box)
      == total_width(bare[at], box)
        + if at == lines.size - 1 { total_width(closing, box) } else { 0 }
  }

  timeline.time_page(lines, box, edit speed)
}

fn surround(edit lines: List<List<Item>>, opening: [Item], closing: [Item]) {
  proved require lines.size > 0 or opening.size + closing.size == 0
  claim lines.flat_map(line => line) == opening + (old lines).flat_map(line => line) + closing
  claim lines.size == (old lines).size and every at, line in lines {
    line == surrounded((old lines)[at], at, lines.size, opening, closing)
  }

  if not opening.is_empty() { lines[0] = opening + replace(edit lines[0], []) }
  if not closing.is_empty() { lines[lines.size - 1].extend(closing) }
}
