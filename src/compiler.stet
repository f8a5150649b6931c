// Turns a message's words into timed pages.
import ./dialogue { Item, Word, effects }
import ./layout { Line, Sheet, joined }
import ./text_box { Frames, TextBox }
import ./timeline { Page, is_inside, items_of }

// Each word has to fit on a line, as those from `script.parse` do.
pub fn compile(words: [Word], box: TextBox) -> List<Page> {
  // Each line shows exactly the words that layout gave it, so no word changes lines partway.
  spec sheets = layout.lay_out(words, box)
  claim result.size == sheets.size and every at, page in result { shows(page, sheets[at], box) }

  // Nothing is drawn outside the box.
  claim every page in result {
    every cue in page.cues { is_inside(cue, box) }
  }

  // Every effect is played once, in the order that it was written.
  claim result.flat_map(page => effects(items_of(page.cues)))
    == words.flat_map(word => effects(word.items))

  var pages = List<Page>(), speed: Frames = box.frames_per_letter
  laid_out = layout.lay_out(words, box)
  for at, sheet in laid_out {
    invariant pages.size == at and every done, page in pages { shows(page, laid_out[done], box) }
    invariant every page in pages {
      every cue in page.cues { is_inside(cue, box) }
    }

    invariant pages.flat_map(page => effects(items_of(page.cues)))
      == laid_out[..at]
        .flat_map(each => each.lines)
        .flat_map(line => line.words)
        .flat_map(word => effects(word.items))

    pages.push(compile_page(sheet, box, edit speed))
  }

  pages
}

spec fn shows(page: Page, sheet: Sheet, box: TextBox) -> Bool {
  every cue in page.cues { 0 <= cue.line < sheet.lines.size } and every at, line in sheet.lines {
    items_of(page.cues.filter(cue => cue.line == at)) == joined(line.words, box)
  }
}

fn compile_page(sheet: Sheet, box: TextBox, edit speed: Frames) -> Page {
  proved require sheet.lines.size <= box.lines
  proved require every line in sheet.lines { layout.fits(line.words, box) }

  claim shows(result, sheet, box) and every cue in result.cues { is_inside(cue, box) }
  claim effects(items_of(result.cues))
    == sheet.lines.flat_map(line => line.words).flat_map(word => effects(word.items))

  var lines = List<List<Item>>()
  for at, line in sheet.lines {
    invariant lines.size == at
      and every done in 0..at { lines[done] == joined(sheet.lines[done].words, box) }
    invariant effects(lines.flat_map(each => each))
      == sheet.lines[..at].flat_map(each => each.words).flat_map(word => effects(word.items))

    lines.push(line.items(box))
  }

  timeline.time_page(lines, box, edit speed)
}
