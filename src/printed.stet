// What a game reads in the JSON.
import json { Json }
import ./dialogue { Event, Item, color_after, portrait_after }
import ./numbers { Frames }
import ./skipping
import ./timeline { Choice, Cue, Page, all_items, items_of }

pub type Kind = letter | name | pause | speed | sound | portrait | color | event

// A field that's none isn't printed.
pub data PrintedCue {
  frame: Int,
  kind: Kind,
  text: Text? = none,
  frames: Frames? = none,
  name: Text? = none,
  arguments: List<Text>? = none,
  line: Int? = none,
  x: Int? = none,
  color: Text? = none,
}

pub PrintedCue is Json { kind as "type" }

// The effect that a game takes this cue for, if it isn't a letter or the name.
pub spec fn PrintedCue.effect(self) -> Item? {
  match @kind {
    :letter | :name => none
    :pause => Item.pause(try @frames)
    :speed => Item.speed(try @frames)
    :sound => Item.sound(try @name)
    :portrait => Item.portrait(try @name)
    :color => Item.color(try @name)
    :event => Item.event(Event { name: try @name, arguments: try @arguments })
  }
}

// A letter names its own color, so that a skip can draw the rest of the page at once.
pub fn PrintedCue.new(cue: Cue, color: Str) -> PrintedCue {
  claim result.frame == cue.frame
  claim if cue.item is :letter(letter) { result.kind is :letter and result.text == letter.text }
  claim if cue.item is :name { result.kind is :name }
  claim if cue.item.is_drawn() {
    result.line == cue.line and result.x == cue.x and result.color == color
  } else {
    result.effect() == cue.item and result.color is none
  }

  frame = cue.frame
  match cue.item {
    :letter(letter) => PrintedCue {
      frame,
      kind: :letter,
      text: letter.text,
      line: cue.line,
      x: cue.x,
      color,
    }
    :name => PrintedCue { frame, kind: :name, line: cue.line, x: cue.x, color }
    :pause(frames) => PrintedCue { frame, kind: :pause, frames }
    :speed(frames) => PrintedCue { frame, kind: :speed, frames }
    :sound(name) => PrintedCue { frame, kind: :sound, name }
    :portrait(name) => PrintedCue { frame, kind: :portrait, name }
    :color(name) => PrintedCue { frame, kind: :color, name }
    :event(event) => PrintedCue {
      frame,
      kind: :event,
      name: event.name,
      arguments: event.arguments,
    }
  }
}

// The program writes a page a cue at a time, and never holds one of these.
pub spec data PrintedPage {
  page: Int,
  end_frame: Int,
  portrait: Text,
  color: Text,
  cues: List<PrintedCue>,
  owed_on_skip: List<PrintedCue>,
  choices: List<PrintedChoice>,
}

pub spec data PrintedChoice {
  line: Int,
  x: Int,
  goto: Text?,
  label: List<PrintedCue>,
  events: List<PrintedCue>,
}

// A page opens with the portrait and color that the pages before it left in effect.
pub spec fn printed_page(page: Page, earlier: [Page]) -> PrintedPage {
  played = all_items(earlier)
  PrintedPage {
    page: earlier.size + 1,
    end_frame: page.end_frame,
    portrait: portrait_after(played),
    color: color_after(played),
    cues: printed_cues(page.cues, played),
    owed_on_skip: printed_cues(skipping.owed(page, 0), played),
    choices: page.choices.map(choice => printed_choice(choice, played + items_of(page.cues))),
  }
}

pub spec fn printed_choice(choice: Choice, played: [Item]) -> PrintedChoice {
  PrintedChoice {
    line: choice.line,
    x: choice.x,
    goto: choice.goto?.id,
    label: printed_cues(choice.label, played),
    events: printed_cues(choice.events, played),
  }
}

pub spec fn printed_pages(pages: [Page]) -> [PrintedPage] {
  range_list(0, pages.size).map(at => printed_page(pages[at], pages[..at]))
}

// A letter has the last color that was set before it, on any page of the message.
pub spec fn printed_cues(cues: [Cue], played: [Item]) -> [PrintedCue] {
  range_list(0, cues.size)
    .map(at => PrintedCue.new(cues[at], color_after(played + items_of(cues[..at]))))
}
