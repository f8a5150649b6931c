// Turns a message's words into timed pages.
import ./dialogue { Item, Word, effects }
import ./layout { Line, Sheet, joined }
import ./player_name { PlayerName, spelled }
import ./text_box { Frames, TextBox }
import ./timeline {
  Page, all_items, has_no_overlap, is_inside, is_packed, is_timed, items_of, speed_after,
  waits_out_pauses,
}

// Each word has to fit on a line, as those from `script.parse` do.
pub fn compile(words: [Word], box: TextBox, name: PlayerName) -> List<Page> {
  proved require name.fits(box)

  // Each line shows exactly the words that layout gave it, so no word changes lines partway.
  // Layout isn't told the name, so every name has the same lines and pages.
  spec sheets = layout.lay_out(words, box)
  claim result.size == sheets.size
    and every at, page in result { shows(page, sheets[at], box, name) }

  // Nothing is drawn outside the box.
  claim every page in result {
    every cue in page.cues { is_inside(cue, box) }
  }

  // Letters stand side by side, with no holes and none on top of another.
  claim every page in result { is_packed(page.cues, box) and has_no_overlap(page.cues, box) }

  // Each cue has its exact frame, and the speed carries over from page to page.
  claim every at, page in result {
    is_timed(page, speed_after(all_items(result[..at]), box.frames_per_letter))
  }

  claim every page in result { waits_out_pauses(page) }

  // Every effect is played once, in the order that it was written.
  claim result.flat_map(page => effects(items_of(page.cues)))
    == words.flat_map(word => effects(word.items))

  var pages = List<Page>(), speed: Frames = box.frames_per_letter
  laid_out = layout.lay_out(words, box)
  for at, sheet in laid_out {
    invariant pages.size == at
      and every done, page in pages { shows(page, laid_out[done], box, name) }

    invariant pages.flat_map(page => effects(items_of(page.cues)))
      == laid_out[..at]
        .flat_map(each => each.lines)
        .flat_map(line => line.words)
        .flat_map(word => effects(word.items))

    invariant speed == speed_after(all_items(pages), box.frames_per_letter)

    pages.push(compile_page(sheet, box, name, edit speed))
  }

  pages
}

spec fn shows(page: Page, sheet: Sheet, box: TextBox, name: PlayerName) -> Bool {
  every cue in page.cues { 0 <= cue.line < sheet.lines.size } and every at, line in sheet.lines {
    items_of(page.cues.filter(cue => cue.line == at)) == spelled(joined(line.words, box), name)
  }
}

fn compile_page(sheet: Sheet, box: TextBox, name: PlayerName, edit speed: Frames) -> Page {
  proved require name.fits(box) and sheet.lines.size <= box.lines
  proved require every line in sheet.lines { layout.fits(line.words, box) }

  claim shows(result, sheet, box, name) and every cue in result.cues { is_inside(cue, box) }
  claim is_packed(result.cues, box) and has_no_overlap(result.cues, box)
  claim is_timed(result, old speed) and waits_out_pauses(result)
  claim speed == speed_after(items_of(result.cues), old speed)
  claim effects(items_of(result.cues))
    == sheet.lines.flat_map(line => line.words).flat_map(word => effects(word.items))

  var lines = List<List<Item>>()
  for at, line in sheet.lines {
    invariant lines.size == at and every done in 0..at {
      lines[done] == spelled(joined(sheet.lines[done].words, box), name)
    }

    invariant effects(lines.flat_map(each => each))
      == sheet.lines[..at].flat_map(each => each.words).flat_map(word => effects(word.items))

    lines.push(name.spell_in(line.items(box), box))
  }

  timeline.time_page(lines, box, edit speed)
}
