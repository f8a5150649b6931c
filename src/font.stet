// The letters that a game can draw, and how wide each one is.
import unicode
import ./characters
import ./numbers { Pixels }

// One character as a reader sees it, such as a letter with its accents.
pub data Letter { text: Text, width: Pixels }

// `default_width` is the width of a letter that isn't listed, unless it shares a character with one
// that is. Then it's likely to be a part or a compound of that letter, whose width can't be known.
pub type Font {
  pub readonly widths: Map<Text, Pixels>,
  pub default_width: Pixels?,
  characters: Set<Char>,  // those of the listed letters
}
  claim every c: Char {
    @characters.has(c) == any listed, _ in @widths { listed.char_list().has(c) }
  }

pub fn Font.new(take widths: Map<Text, Pixels>, default_width: Pixels? = none) -> Font {
  characters = Set.of(widths.keys().flat_map(listed => listed.char_list()))
  Font { widths, default_width, characters }
}

// Splits text into letters. They're normalized, so that it doesn't matter how an editor saved "é".
pub fn split_letters(text: Str) -> List<Text> {
  unicode.graphemes(text).map(letter => unicode.nfc(letter))
}

spec fn are_unrelated(a: Str, b: Str) -> Bool {
  every c in a.char_list() { not b.char_list().has(c) }
}

pub spec fn Font.width_of(self, letter: Str) -> Pixels? {
  if @widths.get(letter) is some(width) { return width }
  if every listed, _ in @widths { are_unrelated(listed, letter) } { @default_width } else { none }
}

// Whether each of this font's letters is just as wide in the other.
pub spec fn Font.is_part_of(self, whole: Font) -> Bool {
  if @default_width is none {
    every letter, width in @widths { whole.width_of(letter) == width }
  } else {
    identical(self, whole)
  }
}

// Returns none if the font can't draw this letter.
pub fn Font.letter(self, text: Str) -> Letter? {
  claim if result is some(letter) { letter.text == text and letter.width <= @widest() }
  claim result?.width == if characters.has_control(text) { none } else { @width_of(text) }

  // A letter that isn't listed only has a width if it has no character in common with one that is.
  claim if result is not none and not @widths.has(text) {
    every listed, _ in @widths { are_unrelated(listed, text) }
  }

  if characters.has_control(text) { return none }
  if @widths.get(text) is some(width) { return Letter { text, width } }
  if text.chars.any(c => @characters.has(c)) { return none }
  Letter { text, width: try @default_width }
}

pub fn Font.widest(self) -> Pixels {
  claim every _, width in @widths { width <= result }
  claim if @default_width is some(width) { width <= result }

  max(@widths.values().max() else 0, @default_width else 0)
}

expect split_letters("ae\u{301}🇫🇷") == ["a", "é", "🇫🇷"]

test "the default width covers unlisted letters, but no control characters" {
  font = Font(Map.of_pairs([("i", 2)]), default_width: 8)
  expect font.letter("i") == Letter { text: "i", width: 2 }
  expect font.letter("あ") == Letter { text: "あ", width: 8 }
  expect font.letter("\r") is none
  expect font.widest() == 8
  expect Font { ..font, default_width: none }.letter("あ") is none
}
