// Finds the characters that a writer can't see, and names characters in mistakes.
import unicode

pub fn has_control(text: Str) -> Bool {
  text.chars.any(c => c is '\u{0}'..='\u{1f}' | '\u{7f}'..='\u{9f}')
}

// A space of any kind, or an invisible character such as a byte-order mark.
pub fn is_unseen(c: Char) -> Bool { c.is_space() or unicode.is_default_ignorable(c) }

pub fn first_unseen(words: [Str]) -> Text? {
  for word in words {
    if word.char_list().first_where(is_unseen) is some(c) { return "{c}" }
  }

  none
}

// Names a letter in a message. Its code points tell apart letters that look alike or are invisible.
pub fn describe(letter: Str) -> Text {
  codes = letter.char_list().map(c => "U+{Int(c).hex(4).upper_ascii()}").join(" ")
  if letter.chars.any(c => c.is_unsafe_to_print()) { codes } else { "\"{letter}\" ({codes})" }
}

expect describe("é") == "\"é\" (U+00E9)"
expect describe("\u{7}") == "U+0007"
