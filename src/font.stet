// The letters that a game can draw, and how wide each one is.
import unicode

// A number that an author writes has to fit in the 32-bit integers that game engines use.
pub const max_number = 2_147_483_647

pub type Pixels = Int where 0 <= it <= max_number

// One character as a reader sees it, such as a letter with its accents.
pub data Letter { text: Text, width: Pixels }

// `default_width` is the width of a letter that isn't listed, unless it shares a character with one
// that is. Then it's likely to be a part or a compound of that letter, whose width can't be known.
pub type Font {
  pub readonly widths: Map<Text, Pixels>,
  pub default_width: Pixels?,
  characters: Set<Char>,  // those of the listed letters
}
  claim every c: Char {
    @characters.has(c) == any listed, _ in @widths { listed.char_list().has(c) }
  }

pub fn Font.new(take widths: Map<Text, Pixels>, default_width: Pixels? = none) -> Font {
  characters = Set.of(widths.keys().flat_map(listed => listed.char_list()))
  Font { widths, default_width, characters }
}

// Splits text into letters. They're normalized, so that it doesn't matter how an editor saved "é".
pub fn split_letters(text: Str) -> List<Text> {
  unicode.graphemes(text).map(letter => unicode.nfc(letter))
}

spec fn are_unrelated(a: Str, b: Str) -> Bool {
  every c in a.char_list() { not b.char_list().has(c) }
}

pub spec fn Font.width_of(self, letter: Str) -> Pixels? {
  if @widths.get(letter) is some(width) { return width }
  if every listed, _ in @widths { are_unrelated(listed, letter) } { @default_width } else { none }
}

// Whether each of this font's letters is just as wide in the other.
pub spec fn Font.is_part_of(self, whole: Font) -> Bool {
  if @default_width is none {
    every letter, width in @widths { whole.width_of(letter) == width }
  } else {
    identical(self, whole)
  }
}

// Returns none if the font can't draw this letter.
pub fn Font.letter(self, text: Str) -> Letter? {
  claim if result is some(letter) { letter.text == text and letter.width <= @widest() }
  claim result?.width == if has_control(text) { none } else { @width_of(text) }

  // A letter that isn't listed only has a width if it has no character in common with one that is.
  claim if result is not none and not @widths.has(text) {
    every listed, _ in @widths { are_unrelated(listed, text) }
  }

  if has_control(text) { return none }
  if @widths.get(text) is some(width) { return Letter { text, width } }
  if text.chars.any(c => @characters.has(c)) { return none }
  Letter { text, width: try @default_width }
}

pub fn Font.widest(self) -> Pixels {
  claim every _, width in @widths { width <= result }
  claim if @default_width is some(width) { width <= result }

  max(@widths.values().max() else 0, @default_width else 0)
}

pub fn has_control(text: Str) -> Bool {
  text.chars.any(c => c is '\u{0}'..='\u{1f}' | '\u{7f}'..='\u{9f}')
}

// A space of any kind, or an invisible character such as a byte-order mark.
pub fn is_unseen(c: Char) -> Bool { c.is_space() or unicode.is_default_ignorable(c) }

pub fn first_unseen(words: [Str]) -> Text? {
  for word in words {
    if word.char_list().first_where(is_unseen) is some(c) { return "{c}" }
  }

  none
}

// Names a letter in a message. Its code points tell apart letters that look alike or are invisible.
pub fn describe(letter: Str) -> Text {
  codes = letter.char_list().map(c => "U+{Int(c).hex(4).upper_ascii()}").join(" ")
  if letter.chars.any(c => c.is_unsafe_to_print()) { codes } else { "\"{letter}\" ({codes})" }
}

expect split_letters("ae\u{301}🇫🇷") == ["a", "é", "🇫🇷"]
expect describe("é") == "\"é\" (U+00E9)"
expect describe("\u{7}") == "U+0007"

test "the default width covers unlisted letters, but no control characters" {
  font = Font(Map.of_pairs([("i", 2)]), default_width: 8)
  expect font.letter("i") == Letter { text: "i", width: 2 }
  expect font.letter("あ") == Letter { text: "あ", width: 8 }
  expect font.letter("\r") is none
  expect font.widest() == 8
  expect Font { ..font, default_width: none }.letter("あ") is none
}
