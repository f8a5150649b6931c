// Arranges a message's options in the box.
part menu_rules

import ./dialogue { Item, Option }
import ./layout { total_width }
import ./player_name { PlayerName, spelled }
import ./text_box { TextBox }
import ./timeline { Choice, Cue, has_no_overlap, items_of, right_edge }

// With its cursor, and the longest name.
pub fn width(option: Option, box: TextBox) -> Int {
  claim result == room_for(option, box)

  box.cursor_width + layout.measure(option.label, box)
}

// The options share one line if they all fit on it, and otherwise each has its own.
pub fn line_count(options: [Option], box: TextBox) -> Int {
  claim result == lines_for(options, box)

  total = options.sum(option => width(option, box) + box.space_width) - box.space_width
  if options.size > 1 and total <= box.width { 1 } else { options.size }
}

// The options start on line `top`, and all appear on `frame`.
pub fn place(
  options: [Option],
  top: Int,
  frame: Int,
  box: TextBox,
  name: PlayerName,
) -> List<Choice> {
  require options.all(option => width(option, box) <= box.width)
  proved require name.fits(box) and 0 <= top and top + lines_for(options, box) <= box.lines
  claim are_shown(result, options, frame, box, name)
    and are_arranged(result, top, fit_one_line(options, box), box)
  claim are_clear(result, top, box)

  is_shared = line_count(options, box) == 1
  var choices = List<Choice>(), line = top, x = 0
  for at, option in options {
    invariant are_shown(choices, options[..at], frame, box, name)
    invariant if is_shared {
      line == top and x == next_x(choices, box) and 0 <= x <= side_by_side(options[..at], box)
    } else {
      line == top + at and x == 0
    }

    // Every option so far is above this one, or to its left, so none can overlap it.
    invariant every choice in choices { is_before(choice, line, x, box) }

    prove side_by_side(options[..at + 1], box) <= side_by_side(options, box)
    label = name.spell_in(option.label, box)
    choice = Choice {
      line,
      x,
      label: in_a_row(label, frame, line, x + box.cursor_width, box),
      events: option.events.map(item => Cue { frame, line, x, item }),
      goto: option.goto,
    }

    choices.push(choice)
    if is_shared {
      x += box.cursor_width + layout.measure(label, box) + box.space_width
    } else {
      line += 1
    }
  }

  choices
}

fn in_a_row(items: [Item], frame: Int, line: Int, left: Int, box: TextBox) -> List<Cue> {
  claim items_of(result) == items and has_no_overlap(result, box)
  claim every at, cue in result {
    cue.frame == frame and cue.line == line and cue.x == left + total_width(items[..at], box)
  }

  claim every cue in result {
    left <= cue.x and right_edge(cue, box) <= left + total_width(items, box)
  }

  var cues = List<Cue>(), x = left
  for item in items {
    // Every cue so far is to the left of x, so the next can't overlap one.
    invariant every cue in cues {
      cue.line == line and left <= cue.x and right_edge(cue, box) <= x
    }

    cues.push(Cue { frame, line, x, item })
    x += layout.width(item, box)
  }

  cues
}
