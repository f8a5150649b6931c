// Turns a message's words and options into timed pages.
import ./dialogue { Item, Option, Word, effects, letters }
import ./layout {
  Line, Sheet, all_lines, follows_page_break, has_letters, joined, tags_on, total_width,
}
import ./menu
import ./player_name { PlayerName, spelled }
import ./text_box { Frames, TextBox }
import ./timeline {
  Page, all_items, has_no_overlap, is_inside, is_packed, is_timed, items_of, speed_after,
  waits_out_pauses,
}

// The words and the options have to fit in the box, as those from `script.parse` do.
pub fn compile(words: [Word], options: [Option], box: TextBox, name: PlayerName) -> List<Page> {
  proved require name.fits(box)

  // Each line shows exactly the words that layout gave it, so no word changes lines partway.
  // Layout isn't told the name, so every name has the same lines and pages.
  spec sheets = layout.lay_out_above(words, menu.line_count(options, box), box)
  claim result.size == sheets.size and every at, page in result {
    shows(page, sheets[at], opening_tags(sheets, at), ending(sheets, at, box), box, name)
  }

  // The player never has to dismiss an empty page, unless the writer asked for it.
  claim every at in 1..result.size {
    result[at].choices.size > 0 or follows_page_break(sheets[at].lines[0]) or has_text(result[at])
  }

  // All of the options are on the last page, just under its text.
  claim every at, page in result {
    if at == result.size - 1 {
      offers(page, options, sheets[at].lines.size, box, name)
    } else {
      page.choices.size == 0
    }
  }

  claim if options.size > 0 { result.size > 0 }

  // Nothing is drawn outside the box.
  claim every page in result {
    every cue in page.cues { is_inside(cue, box) }
  }

  // Letters stand side by side, with no holes and none on top of another.
  claim every page in result { is_packed(page.cues, box) and has_no_overlap(page.cues, box) }

  // Each cue has its exact frame, and the speed carries over from page to page.
  claim every at, page in result {
    is_timed(page, speed_after(all_items(result[..at]), box.frames_per_letter))
  }

  claim every page in result { waits_out_pauses(page) }

  // Every effect is played once, in the order that it was written.
  claim result.flat_map(page => effects(items_of(page.cues)))
    == words.flat_map(word => effects(word.items))

  var pages = List<Page>(), speed: Frames = box.frames_per_letter
  laid_out = layout.lay_out_above(words, menu.line_count(options, box), box)
  for at, sheet in laid_out {
    invariant pages.size == at and every done, page in pages {
      shows(
        page,
        laid_out[done],
        opening_tags(laid_out, done),
        ending(laid_out, done, box),
        box,
        name,
      )
    }

    invariant pages.flat_map(page => effects(items_of(page.cues)))
        + (if at < laid_out.size { opening_tags(laid_out, at) } else { [] })
      == tags_on(all_lines(laid_out[..at]))

    invariant every done, page in pages {
      if opens_with_letters(laid_out[done]) { has_text(page) }
    }

    invariant every done, page in pages {
      if done == laid_out.size - 1 {
        offers(page, options, laid_out[done].lines.size, box, name)
      } else {
        page.choices.size == 0
      }
    }

    invariant speed == speed_after(all_items(pages), box.frames_per_letter)

    prove tags_on(all_lines(laid_out[..at + 1]))
      == tags_on(all_lines(laid_out[..at])) + tags_on(sheet.lines) + tags_on(sheet.dropped)

    opening = if at > 0 { laid_out[at - 1].dropped_tags() } else { List<Item>() }
    closing = closing_items(laid_out, at, box)
    proof tags_take_no_room(opening, box)
    var page = compile_page(sheet, opening, closing, box, name, edit speed)
    if at == laid_out.size - 1 {
      page.choices = menu.place(options, sheet.lines.size, page.end_frame, box, name)
    }

    pages.push(page)
    proof letters_are_shown(pages[at], sheet, opening, closing, box, name)
  }

  pages
}

fn closing_items(sheets: [Sheet], at: Int, box: TextBox) -> List<Item> {
  proved require 0 <= at < sheets.size
    and every line in sheets[at].lines { layout.fits(line.words, box) }
  claim result == ending(sheets, at, box) and has_room_for(sheets[at], result, box)
  claim effects(result) == closing_tags(sheets, at)

  proof tags_take_no_room(sheets[at].dropped_tags(), box)
  next = sheets.get(at + 1) else return sheets[at].dropped_tags()
  if sheets[at].has_mark(next, box) { box.continue_mark.items() } else { [] }
}

// A dropped line's tags go with the next word, or with the word before if there's no next one.
spec fn opening_tags(sheets: [Sheet], at: Int) -> [Item] {
  if 0 < at <= sheets.size { tags_on(sheets[at - 1].dropped) } else { [] }
}

spec fn closing_tags(sheets: [Sheet], at: Int) -> [Item] {
  if 0 <= at and at == sheets.size - 1 { tags_on(sheets[at].dropped) } else { [] }
}

// A page's words are followed by one continue mark, or by none.
spec fn ending(sheets: [Sheet], at: Int, box: TextBox) -> [Item] {
  if 0 <= at < sheets.size - 1 and layout.is_marked(sheets[at], sheets[at + 1], box) {
    box.continue_mark.letters.map(letter => Item.letter(letter))
  } else {
    closing_tags(sheets, at)
  }
}

spec fn has_room_for(sheet: Sheet, closing: [Item], box: TextBox) -> Bool {
  last = sheet.lines.last() else return true
  total_width(joined(last.words, box), box) + total_width(closing, box) <= box.width
}

spec fn surrounded(line: [Item], at: Int, count: Int, opening: [Item], closing: [Item]) -> [Item] {
  (if at == 0 { opening } else { [] }) + line + if at == count - 1 { closing } else { [] }
}

spec fn shows(
  page: Page,
  sheet: Sheet,
  opening: [Item],
  closing: [Item],
  box: TextBox,
  name: PlayerName,
) -> Bool {
  every cue in page.cues { 0 <= cue.line < sheet.lines.size } and every at, line in sheet.lines {
    items_of(page.cues.filter(cue => cue.line == at))
      == surrounded(spelled(joined(line.words, box), name), at, sheet.lines.size, opening, closing)
  }
}

spec fn offers(page: Page, options: [Option], top: Int, box: TextBox, name: PlayerName) -> Bool {
  opaque

  menu.are_shown(page.choices, options, page.end_frame, box, name)
    and menu.are_arranged(page.choices, top, menu.fit_one_line(options, box), box)
    and menu.are_clear(page.choices, top, box)
    and every cue in page.cues { cue.line < top }
}

spec fn opens_with_letters(sheet: Sheet) -> Bool {
  sheet.lines.size > 0 and has_letters(sheet.lines[0])
}

spec fn has_text(page: Page) -> Bool {
  any cue in page.cues { cue.item.is_drawn() }
}

spec fn are_tags(items: [Item], box: TextBox) -> Bool {
  effects(items) == items and total_width(items, box) == 0
}

proof fn tags_take_no_room(items: [Item], box: TextBox) {
  require every item in items { not item.is_drawn() }
  claim are_tags(items, box)
}

proof fn spelling_keeps_letters(line: [Item], name: PlayerName) {
  claim letters(spelled(line, name)).size >= letters(line).size

  if line.size > 0 { spelling_keeps_letters(line[..line.size - 1], name) }
}

proof fn letters_are_shown(
  page: Page,
  sheet: Sheet,
  opening: [Item],
  closing: [Item],
  box: TextBox,
  name: PlayerName,
) {
  require shows(page, sheet, opening, closing, box, name)
  claim if opens_with_letters(sheet) { has_text(page) }

  if sheet.lines.size == 0 { return }
  spelling_keeps_letters(joined(sheet.lines[0].words, box), name)
  prove if has_letters(sheet.lines[0]) {
    letters(items_of(page.cues.filter(cue => cue.line == 0))).size > 0
  }
}

// `opening` has tags to play before the page's first word, and `closing` has tags or the continue
// mark, to play after its last.
fn compile_page(
  sheet: Sheet,
  opening: [Item],
  closing: [Item],
  box: TextBox,
  name: PlayerName,
  edit speed: Frames,
) -> Page {
  proved require name.fits(box) and sheet.lines.size <= box.lines
  proved require sheet.lines.size > 0 or opening.size + closing.size == 0
  proved require every line in sheet.lines { layout.fits(line.words, box) }
  proved require are_tags(opening, box) and has_room_for(sheet, closing, box)

  claim shows(result, sheet, opening, closing, box, name)
    and every cue in result.cues { is_inside(cue, box) }
  claim is_packed(result.cues, box) and has_no_overlap(result.cues, box)
  claim is_timed(result, old speed) and waits_out_pauses(result)
  claim speed == speed_after(items_of(result.cues), old speed)
  claim effects(items_of(result.cues)) == opening + tags_on(sheet.lines) + effects(closing)
  claim result.choices.size == 0

  var lines = List<List<Item>>()
  for at, line in sheet.lines {
    invariant lines.size == at and every done in 0..at {
      lines[done] == spelled(joined(sheet.lines[done].words, box), name)
    }

    invariant every done in 0..at {
      total_width(lines[done], box) <= total_width(joined(sheet.lines[done].words, box), box)
    }

    invariant effects(lines.flat_map(each => each)) == tags_on(sheet.lines[..at])

    lines.push(name.spell_in(line.items(box), box))
  }

  spec bare = lines
  surround(edit lines, opening, closing)
  prove every at in 0..lines.size {
    total_width(lines[at], box)
      == total_width(bare[at], box)
        + if at == lines.size - 1 { total_width(closing, box) } else { 0 }
  }

  timeline.time_page(lines, box, edit speed)
}

fn surround(edit lines: List<List<Item>>, opening: [Item], closing: [Item]) {
  proved require lines.size > 0 or opening.size + closing.size == 0
  claim lines.flat_map(line => line) == opening + (old lines).flat_map(line => line) + closing
  claim lines.size == (old lines).size and every at, line in lines {
    line == surrounded((old lines)[at], at, lines.size, opening, closing)
  }

  if not opening.is_empty() { lines[0] = opening + replace(edit lines[0], []) }
  if not closing.is_empty() { lines[lines.size - 1].extend(closing) }
}
