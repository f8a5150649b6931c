// Turns a message's words into timed pages.
import ./dialogue { Item, Word, effects, letters }
import ./layout {
  Line, Sheet, all_lines, follows_page_break, has_letters, joined, tags_on, total_width,
}
import ./player_name { PlayerName, spelled }
import ./text_box { Frames, TextBox }
import ./timeline {
  Page, all_items, has_no_overlap, is_inside, is_packed, is_timed, items_of, speed_after,
  waits_out_pauses,
}

// Each word has to fit on a line, as those from `script.parse` do.
pub fn compile(words: [Word], box: TextBox, name: PlayerName) -> List<Page> {
  proved require name.fits(box)

  // Each line shows exactly the words that layout gave it, so no word changes lines partway.
  // Layout isn't told the name, so every name has the same lines and pages.
  spec sheets = layout.lay_out(words, box)
  claim result.size == sheets.size
    and every at, page in result { shows(page, sheets[at], moved_tags(sheets, at), box, name) }

  // The player never has to dismiss an empty page, unless the writer asked for it.
  claim every at in 1..result.size {
    follows_page_break(sheets[at].lines[0]) or has_text(result[at])
  }

  // Nothing is drawn outside the box.
  claim every page in result {
    every cue in page.cues { is_inside(cue, box) }
  }

  // Letters stand side by side, with no holes and none on top of another.
  claim every page in result { is_packed(page.cues, box) and has_no_overlap(page.cues, box) }

  // Each cue has its exact frame, and the speed carries over from page to page.
  claim every at, page in result {
    is_timed(page, speed_after(all_items(result[..at]), box.frames_per_letter))
  }

  claim every page in result { waits_out_pauses(page) }

  // Every effect is played once, in the order that it was written.
  claim result.flat_map(page => effects(items_of(page.cues)))
    == words.flat_map(word => effects(word.items))

  var pages = List<Page>(), speed: Frames = box.frames_per_letter
  laid_out = layout.lay_out(words, box)
  for at, sheet in laid_out {
    invariant pages.size == at and every done, page in pages {
      shows(page, laid_out[done], moved_tags(laid_out, done), box, name)
    }

    invariant pages.flat_map(page => effects(items_of(page.cues)))
        + (if 0 < at < laid_out.size { tags_on(laid_out[at - 1].dropped) } else { [] })
      == tags_on(all_lines(laid_out[..at]))

    invariant every done, page in pages {
      if has_letters(laid_out[done].lines[0]) { has_text(page) }
    }

    invariant speed == speed_after(all_items(pages), box.frames_per_letter)

    pages.push(compile_page(sheet, moved_tags(laid_out, at), box, name, edit speed))
    proof letters_are_shown(pages[at], sheet, moved_tags(laid_out, at), box, name)
  }

  pages
}

// The tags from dropped lines that a page plays before its first word, and after its last.
data MovedTags { first: List<Item>, last: List<Item> }

// A dropped line's tags go with the next word, or with the word before if there's no next one.
fn moved_tags(sheets: [Sheet], at: Int) -> MovedTags {
  MovedTags {
    first: if at > 0 { sheets[at - 1].dropped_tags() } else { [] },
    last: if at == sheets.size - 1 { sheets[at].dropped_tags() } else { [] },
  }
}

spec fn line_shown(
  sheet: Sheet,
  at: Int,
  moved: MovedTags,
  box: TextBox,
  name: PlayerName,
) -> [Item] {
  line = sheet.lines.get(at) else return []
  (if at == 0 { moved.first } else { [] })
    + spelled(joined(line.words, box), name)
    + if at == sheet.lines.size - 1 { moved.last } else { [] }
}

spec fn shows(page: Page, sheet: Sheet, moved: MovedTags, box: TextBox, name: PlayerName) -> Bool {
  every cue in page.cues { 0 <= cue.line < sheet.lines.size } and every at in 0..sheet.lines.size {
    items_of(page.cues.filter(cue => cue.line == at)) == line_shown(sheet, at, moved, box, name)
  }
}

spec fn has_text(page: Page) -> Bool {
  any cue in page.cues { cue.item.is_drawn() }
}

spec fn are_tags(items: [Item], box: TextBox) -> Bool {
  effects(items) == items and total_width(items, box) == 0
}

proof fn spelling_keeps_letters(line: [Item], name: PlayerName) {
  claim letters(spelled(line, name)).size >= letters(line).size

  if line.size > 0 { spelling_keeps_letters(line[..line.size - 1], name) }
}

proof fn letters_are_shown(
  page: Page,
  sheet: Sheet,
  moved: MovedTags,
  box: TextBox,
  name: PlayerName,
) {
  require shows(page, sheet, moved, box, name) and sheet.lines.size > 0
  claim if has_letters(sheet.lines[0]) { has_text(page) }

  spelling_keeps_letters(joined(sheet.lines[0].words, box), name)
  prove if has_letters(sheet.lines[0]) {
    letters(items_of(page.cues.filter(cue => cue.line == 0))).size > 0
  }
}

fn compile_page(
  sheet: Sheet,
  moved: MovedTags,
  box: TextBox,
  name: PlayerName,
  edit speed: Frames,
) -> Page {
  proved require name.fits(box) and 1 <= sheet.lines.size <= box.lines
  proved require every line in sheet.lines { layout.fits(line.words, box) }
  proved require are_tags(moved.first, box) and are_tags(moved.last, box)

  claim shows(result, sheet, moved, box, name) and every cue in result.cues { is_inside(cue, box) }
  claim is_packed(result.cues, box) and has_no_overlap(result.cues, box)
  claim is_timed(result, old speed) and waits_out_pauses(result)
  claim speed == speed_after(items_of(result.cues), old speed)
  claim effects(items_of(result.cues)) == moved.first + tags_on(sheet.lines) + moved.last

  var lines = List<List<Item>>()
  for at, line in sheet.lines {
    invariant lines.size == at
      and every done in 0..at { lines[done] == line_shown(sheet, done, moved, box, name) }

    invariant effects(lines.flat_map(each => each))
      == (if at > 0 { moved.first } else { [] })
        + tags_on(sheet.lines[..at])
        + if at == sheet.lines.size { moved.last } else { [] }

    invariant every done in lines { total_width(done, box) <= box.width }

    var items = name.spell_in(line.items(box), box)
    if at == 0 { items = moved.first + items }
    if at == sheet.lines.size - 1 { items.extend(moved.last) }
    lines.push(items)
  }

  timeline.time_page(lines, box, edit speed)
}
