// The box that dialogue is shown in, and the JSON file that describes it.
import json { Json }
import ./characters
import ./continue_mark { ContinueMark }
import ./font { Font, Letter }
import ./numbers { Count, Frames, Pixels }

// The measurements that layout and timing depend on.
pub data TextBox {
  width: Pixels,
  lines: Count,
  frames_per_letter: Frames,
  space_width: Pixels,
  cursor_width: Pixels,  // what an option takes before its label
  name_room: Pixels,     // the width of the longest player name
  continue_mark: ContinueMark,
}

// The names that a player may choose. `font` has only the letters that are allowed in one.
pub data NameRules { max_letters: Count, font: Font }

// All that a box file says. `name_rules` is none in a game whose player has no name.
pub data Setup { box: TextBox, font: Font, name_rules: NameRules? }

pub spec fn Setup.has_room_for_names(self) -> Bool {
  rules = @name_rules else return true
  rules.font.is_part_of(@font) and @box.name_room == rules.longest_width()
}

pub data BadBox { message: Text }

data BoxFile is Json {
  width: Count,
  lines: Count,
  frames_per_letter: Frames,
  widths: Map<Text, Pixels>,  // Each key lists letters that share a width.
  default_width: Pixels?,
  cursor_width: Pixels = 0,
  name: NameEntry?,
  continue_mark: Text??,  // The inner none is a null.
}

data NameEntry is Json { max_letters: Count, letters: Text? }

pub fn parse(source: Str) -> Setup {
  claim if succeeds {
    result.has_room_for_names() and result.box.name_room <= result.box.width
  }

  claim if succeeds { result.box.continue_mark.width <= result.box.width }

  file = json.decode_strict<BoxFile>(source.trim_prefix("\u{feff}")) catch e {
    fail BadBox { message: "{e}" }
  }

  typeface = Font(widths_by_letter(file.widths), file.default_width)
  space = typeface.letter(" ") else fail BadBox { message: "the space has no width" }
  name_rules: NameRules? = if file.name is some(entry) { rules_for(entry, typeface) } else { none }
  name_room = if name_rules is some(rules) { rules.longest_width() } else { 0 }
  if name_room > file.width {
    fail BadBox { message: "the longest name is {name_room} wide, but the box is {file.width}" }
  }

  mark = read_mark(file.continue_mark, typeface)
  if mark.width > file.width {
    fail BadBox { message: "\"continue_mark\" is {mark.width} wide, but the box is {file.width}" }
  }

  box = TextBox {
    width: file.width,
    lines: file.lines,
    frames_per_letter: file.frames_per_letter,
    space_width: space.width,
    cursor_width: file.cursor_width,
    name_room,
    continue_mark: mark,
  }

  Setup { box, font: typeface, name_rules }
}

pub fn NameRules.longest_width(self) -> Int { @max_letters * @font.widest() }

fn widths_by_letter(groups: Map<Text, Pixels>) -> Map<Text, Pixels> {
  var widths = Map<Text, Pixels>()
  for group, width in groups {
    for letter in font.split_letters(group) {
      if widths.get_or_insert(letter, width) != width {
        fail BadBox { message: "{characters.describe(letter)} has two widths" }
      }
    }
  }

  widths
}

fn rules_for(entry: NameEntry, typeface: Font) -> NameRules {
  claim if succeeds {
    result.max_letters == entry.max_letters and result.font.is_part_of(typeface)
  }

  allowed = entry.letters else return NameRules { max_letters: entry.max_letters, font: typeface }
  if allowed.is_empty() {
    fail BadBox { message: "a name needs some letters to choose from" }
  }

  var widths = Map<Text, Pixels>()
  for text in font.split_letters(allowed) {
    letter = typeface.letter(text) else fail BadBox {
      message: "{characters.describe(text)} is allowed in a name, but has no width",
    }

    widths[text] = letter.width
  }

  NameRules { max_letters: entry.max_letters, font: Font(widths) }
}

fn read_mark(entry: Text??, typeface: Font) -> ContinueMark {
  given = entry else return ContinueMark([])
  mark = given else fail BadBox { message: `"continue_mark" can't be null` }
  if mark.is_empty() { fail BadBox { message: `"continue_mark" can't be empty` } }

  var letters = List<Letter>()
  for text in font.split_letters(mark) {
    letter = typeface.letter(text) else {
      reason = if characters.has_control(text) { "is a control character" } else { "has no width" }
      fail BadBox { message: "{characters.describe(text)} is in \"continue_mark\", but {reason}" }
    }

    letters.push(letter)
  }

  ContinueMark(letters)
}
