// Where options belong, for the claims on placing them. None of this runs.
part of menu

spec fn room_for(option: Option, box: TextBox) -> Int {
  box.cursor_width + total_width(option.label, box)
}

// With a space after each.
spec fn side_by_side(options: [Option], box: TextBox) -> Int {
  options.sum(option => room_for(option, box) + box.space_width)
}

pub spec fn fit_one_line(options: [Option], box: TextBox) -> Bool {
  side_by_side(options, box) <= box.width + box.space_width
}

pub spec fn lines_for(options: [Option], box: TextBox) -> Int {
  if fit_one_line(options, box) { min(options.size, 1) } else { options.size }
}

// There's one choice for each option, with all of its label and just its own events and [goto].
pub spec fn are_shown(
  choices: [Choice],
  options: [Option],
  frame: Int,
  box: TextBox,
  name: PlayerName,
) -> Bool {
  choices.size == options.size
    and every at, choice in choices { is_shown(choice, options[at], frame, box, name) }
}

spec fn is_shown(
  choice: Choice,
  option: Option,
  frame: Int,
  box: TextBox,
  name: PlayerName,
) -> Bool {
  label = spelled(option.label, name)
  items_of(choice.label) == label
    and items_of(choice.events) == option.events
    and choice.goto == option.goto
    and every cue in choice.events { cue.frame == frame }
    and every at, cue in choice.label {
      cue.frame == frame and cue.x == choice.x + box.cursor_width + total_width(label[..at], box)
    }
}

spec fn end_x(choice: Choice, box: TextBox) -> Int {
  choice.x + box.cursor_width + total_width(items_of(choice.label), box)
}

spec fn next_x(choices: [Choice], box: TextBox) -> Int {
  if choices.last() is some(last) { end_x(last, box) + box.space_width } else { 0 }
}

pub spec fn are_arranged(choices: [Choice], top: Int, is_shared: Bool, box: TextBox) -> Bool {
  every at, choice in choices {
    if is_shared {
      choice.line == top and choice.x == next_x(choices[..at], box)
    } else {
      choice.line == top + at and choice.x == 0
    }
  }
}

// No option leaves the box, or overlaps another or the lines above `top`.
pub spec fn are_clear(choices: [Choice], top: Int, box: TextBox) -> Bool {
  every choice in choices { top <= choice.line < box.lines and is_whole(choice, box) }
    and every j, later in choices {
      every i in 0..j { is_before(choices[i], later.line, later.x, box) }
    }
}

// Its letters are on its line, between its cursor and its end, and none is drawn over another.
spec fn is_whole(choice: Choice, box: TextBox) -> Bool {
  0 <= choice.x
    and end_x(choice, box) <= box.width
    and has_no_overlap(choice.label, box)
    and every cue in choice.label {
      cue.line == choice.line
        and choice.x + box.cursor_width <= cue.x
        and right_edge(cue, box) <= end_x(choice, box)
    }
}

spec fn is_before(choice: Choice, line: Int, x: Int, box: TextBox) -> Bool {
  choice.line < line or (choice.line == line and end_x(choice, box) <= x)
}
