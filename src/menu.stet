// Arranges a message's options in the box.
import ./dialogue { Item, Option }
import ./layout
import ./player_name { PlayerName }
import ./text_box { TextBox }
import ./timeline { Choice, Cue }

// With its cursor, and the longest name.
pub fn width(option: Option, box: TextBox) -> Int {
  box.cursor_width + layout.measure(option.label, box)
}

// The options share one line if they all fit on it, and otherwise each has its own.
pub fn line_count(options: [Option], box: TextBox) -> Int {
  side_by_side = options.sum(option => width(option, box) + box.space_width) - box.space_width
  if options.size > 1 and side_by_side <= box.width { 1 } else { options.size }
}

// The options start on line `top`, and all appear on `frame`.
pub fn place(
  options: [Option],
  top: Int,
  frame: Int,
  box: TextBox,
  name: PlayerName,
) -> List<Choice> {
  is_shared = line_count(options, box) == 1
  var choices = List<Choice>(), line = top, x = 0
  for option in options {
    label = name.spell_in(option.label, box)
    choices.push(Choice {
      line,
      x,
      label: in_a_row(label, frame, line, x + box.cursor_width, box),
      events: option.events.map(item => Cue { frame, line, x, item }),
      goto: option.goto,
    })

    if is_shared {
      x += box.cursor_width + layout.measure(label, box) + box.space_width
    } else {
      line += 1
    }
  }

  choices
}

fn in_a_row(items: [Item], frame: Int, line: Int, left: Int, box: TextBox) -> List<Cue> {
  var cues = List<Cue>(), x = left
  for item in items {
    cues.push(Cue { frame, line, x, item })
    x += layout.width(item, box)
  }

  cues
}
