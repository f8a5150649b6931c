// Arranges a message's options in the box.
import ./dialogue { Option }
import ./layout
import ./text_box { TextBox }

// With its cursor, and the longest name.
pub fn width(option: Option, box: TextBox) -> Int {
  box.cursor_width + layout.measure(option.label, box)
}

// The options share one line if they all fit on it, and otherwise each has its own.
pub fn line_count(options: [Option], box: TextBox) -> Int {
  side_by_side = options.sum(option => width(option, box) + box.space_width) - box.space_width
  if options.size > 1 and side_by_side <= box.width { 1 } else { options.size }
}
