// Gives each item on a page its frame and its position.
import ./dialogue { Goto, Item }
import ./layout { total_width }
import ./numbers { Frames }
import ./text_box { TextBox }

// Frames, lines and x all count from 0 on each page. Cues that share a frame run in list order.
pub data Cue { frame: Int, line: Int, x: Int, item: Item }

// An option as it's shown. `line` and `x` are its cursor's.
pub data Choice { line: Int, x: Int, label: List<Cue>, events: List<Cue>, goto: Goto? }

// At `end_frame` the page is complete, and waits for the player.
pub type Page {
  pub readonly cues: List<Cue> = [],
  pub readonly end_frame: Int = 0,
  pub choices: List<Choice> = [],
}
  claim is_in_order(@cues)
  claim @end_frame >= 0 and every cue in @cues { 0 <= cue.frame <= @end_frame }

pub spec fn is_in_order(cues: [Cue]) -> Bool {
  every i in 0..cues.size {
    every j in i..cues.size { cues[i].frame <= cues[j].frame }
  }
}

pub spec fn items_of(cues: [Cue]) -> [Item] { cues.map(cue => cue.item) }

pub spec fn all_items(pages: [Page]) -> [Item] { pages.flat_map(page => items_of(page.cues)) }

pub spec fn right_edge(cue: Cue, box: TextBox) -> Int { cue.x + layout.width(cue.item, box) }

pub spec fn is_inside(cue: Cue, box: TextBox) -> Bool {
  0 <= cue.line < box.lines and 0 <= cue.x and right_edge(cue, box) <= box.width
}

// Each line starts at x 0, and each cue starts just where the one before it ends.
pub spec fn is_packed(cues: [Cue], box: TextBox) -> Bool {
  every at, cue in cues {
    cue.x
      == if at > 0 and cues[at - 1].line == cue.line { right_edge(cues[at - 1], box) } else { 0 }
  }
}

// Text is revealed in reading order, and no letter is drawn over another.
pub spec fn has_no_overlap(cues: [Cue], box: TextBox) -> Bool {
  every j, later in cues {
    every i in 0..j {
      cues[i].line < later.line
        or (cues[i].line == later.line and right_edge(cues[i], box) <= later.x)
    }
  }
}

// The speed that's in effect after these items.
pub spec fn speed_after(items: [Item], opening_speed: Frames) -> Frames {
  if items.filter(item => item is :speed(_)).last() is some(:speed(frames)) {
    frames
  } else {
    opening_speed
  }
}

// How long these items take to play: a beat for each letter, and the length of each pause.
pub spec fn frames_taken(items: [Item], opening_speed: Frames) -> Int {
  last = items.last() else return 0
  before = items[..items.size - 1]
  beat = if last.is_drawn() { speed_after(before, opening_speed) } else { 0 }
  frames_taken(before, opening_speed) + beat + pause_length(last)
}

pub spec fn pause_length(item: Item) -> Int {
  if item is :pause(frames) { frames } else { 0 }
}

// Each cue, and the end of the page, comes as soon as all that's before it has played.
pub spec fn is_timed(page: Page, opening_speed: Frames) -> Bool {
  page.end_frame == frames_taken(items_of(page.cues), opening_speed)
    and every at, cue in page.cues {
      cue.frame == frames_taken(items_of(page.cues[..at]), opening_speed)
    }
}

// Nothing happens during a pause, and the page doesn't end in one.
pub spec fn waits_out_pauses(page: Page) -> Bool {
  every i, cue in page.cues {
    cue.frame + pause_length(cue.item) <= page.end_frame and every j in i + 1..page.cues.size {
      cue.frame + pause_length(cue.item) <= page.cues[j].frame
    }
  }
}

// `speed` is the frames that each letter takes. It's left as the page ends, for the next one.
pub fn time_page(lines: [List<Item>], box: TextBox, edit speed: Frames) -> Page {
  proved require lines.size <= box.lines
  proved require every line in lines { total_width(line, box) <= box.width }

  claim items_of(result.cues) == lines.flat_map(line => line) and result.choices.size == 0
  claim every at, line in lines { items_of(result.cues.filter(cue => cue.line == at)) == line }
  claim every cue in result.cues { cue.line < lines.size and is_inside(cue, box) }
  claim is_packed(result.cues, box) and has_no_overlap(result.cues, box)
  claim is_timed(result, old speed) and waits_out_pauses(result)
  claim speed == speed_after(items_of(result.cues), old speed)

  var page = Page {}
  for at, line in lines {
    invariant every done in 0..at {
      items_of(page.cues.filter(cue => cue.line == done)) == lines[done]
    }

    page.add_line(at, line, box, edit speed, proof_only(old speed))
  }

  page
}

fn Page.add_line(
  edit self,
  line: Int,
  items: [Item],
  box: TextBox,
  edit speed: Frames,
  opening_speed: ProofOnly<Frames>,
) {
  proved require 0 <= line < box.lines and total_width(items, box) <= box.width
  proved require every cue in @cues { cue.line < line }
  proved require is_packed(@cues, box) and has_no_overlap(@cues, box)
  proved require is_timed(self, opening_speed) and waits_out_pauses(self)
  proved require speed == speed_after(items_of(@cues), opening_speed)

  spec before = old @cues
  claim before.is_prefix_of(@cues) and items_of(@cues[before.size..]) == items
  claim every cue in @cues[before.size..] { cue.line == line and is_inside(cue, box) }
  claim is_packed(@cues, box) and has_no_overlap(@cues, box)
  claim is_timed(self, opening_speed) and waits_out_pauses(self)
  claim speed == speed_after(items_of(@cues), opening_speed)

  var x = 0
  @cues.reserve(items.size)
  for at, item in items {
    invariant x == total_width(items[..at], box)

    // All that has been drawn is above this line, or to the left of x.
    invariant every cue in @cues {
      cue.line < line or (cue.line == line and right_edge(cue, box) <= x)
    }

    invariant x
      == if @cues.last() is some(last) and last.line == line { right_edge(last, box) } else { 0 }
    invariant is_timed(self, opening_speed) and waits_out_pauses(self)
    invariant speed == speed_after(items_of(@cues), opening_speed)

    @cues.push(Cue { frame: @end_frame, line, x, item })
    x += layout.width(item, box)
    @end_frame += duration(item, speed)
    if item is :speed(frames) { speed = frames }
  }
}

// Returns how many frames pass between an item and the next one.
fn duration(item: Item, speed: Frames) -> Frames {
  match item {
    :letter(_) | :name => speed
    :pause(frames) => frames
    :speed(_) | :sound(_) | :portrait(_) | :color(_) | :event(_) => 0
  }
}
