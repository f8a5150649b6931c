// Writes pages as JSON for a game to load. Each cue has its own line, so that diffs are readable.
import json
import ./dialogue { Look }
import ./skipping
import ./text_box { TextBox }
import ./timeline { Cue, Page }

pub fn opening(box: TextBox) -> Text { "\{\"name_room\":{box.name_room},\"messages\":[" }

pub const closing = "\n]}\n"

// Returns one entry of the list that `opening` starts.
pub fn message(id: Str, pages: [Page]) -> Text {
  var out = "\n  \{\"id\":{json.quote(id)},\"pages\":[", look = Look {}
  for at, page in pages {
    if at > 0 { out.add(",") }
    out.add("\n    \{\"page\":{at + 1},\"end_frame\":{page.end_frame},")
    out.add("\"portrait\":{json.quote(look.portrait)},\"color\":{json.quote(look.color)},")
    out.add("\"cues\":")
    add_cues(edit out, page.cues, look)
    out.add(",\"owed_on_skip\":")
    add_cues(edit out, skipping.owed(page, 0), look)
    for cue in page.cues { look.apply(cue.item) }
    out.add("}")
  }

  out + "\n  ]}"
}

fn add_cues(edit out: Text, cues: [Cue], opening_look: Look) {
  var look = copy opening_look
  out.add("[")
  for at, cue in cues {
    look.apply(cue.item)
    if at > 0 { out.add(",") }
    out.add("\n      {cue_object(cue, look)}")
  }

  out.add(if cues.is_empty() { "]" } else { "\n    ]" })
}

// A letter names its own color, so that a skip can draw the rest of the page at once.
fn cue_object(cue: Cue, look: Look) -> Text {
  start = json.object().int("frame", cue.frame)
  described = match cue.item {
    :letter(letter) => start.text("type", "letter").text("text", letter.text)
    :name => start.text("type", "name")
    :pause(frames) => start.text("type", "pause").int("frames", frames)
    :speed(frames) => start.text("type", "speed").int("frames", frames)
    :sound(name) => start.text("type", "sound").text("name", name)
    :portrait(name) => start.text("type", "portrait").text("name", name)
    :color(name) => start.text("type", "color").text("name", name)
    :event(event) =>
      start.text("type", "event").text("name", event.name).put("arguments", event.arguments)
  }

  if not cue.item.is_drawn() { return described.finish() }
  described.int("line", cue.line).int("x", cue.x).text("color", look.color).finish()
}
