// Spells out a name that a player chose, in the room that layout left for the longest one.
import ./characters
import ./dialogue { Item, effects }
import ./font { Font }
import ./layout { total_width }
import ./text_box { NameRules, TextBox }

pub data BadName { message: Text }

// What's drawn for each [name] in a script.
pub type PlayerName { pub readonly items: List<Item> }
  claim @items.size > 0 and every item in @items { item.is_drawn() }

// Leaves the name for the game to draw.
pub fn PlayerName.unknown() -> PlayerName {
  claim result.items == [:name]
  claim every box: TextBox { result.fits(box) }

  PlayerName { items: [:name] }
}

pub spec fn PlayerName.fits(self, box: TextBox) -> Bool {
  total_width(@items, box) <= box.name_room
}

pub spec fn PlayerName.spells(self, letters: [Text], typeface: Font) -> Bool {
  @items.size == letters.size and every at, item in @items {
    item is :letter(letter)
      and letter.text == letters[at]
      and letter.width == typeface.width_of(letter.text)
  }
}

pub fn PlayerName.parse(text: Str, rules: NameRules, box: TextBox) -> PlayerName {
  proved require box.name_room >= rules.longest_width()
  claim if succeeds {
    result.fits(box) and result.spells(font.split_letters(text), rules.font)
  }

  letters = font.split_letters(text)
  if not (1 <= letters.size <= rules.max_letters) {
    fail BadName { message: "a name has from 1 to {rules.max_letters} letters" }
  }

  var items = List<Item>()
  for at, each in letters {
    invariant total_width(items, box) <= at * rules.font.widest()

    letter = rules.font.letter(each)
      else fail BadName { message: "a name can't have {characters.describe(each)}" }

    items.push(:letter(letter))
  }

  PlayerName { items }
}

// Any name that a box file allows fits in its room, when it's drawn in the dialogue's own font.
// This holds even if it's the game that draws the name, and the command never sees it.
pub proof fn every_name_fits(box_file: Str, text: Str) {
  claim if text_box.parse(box_file) returns setup
      and setup.name_rules is some(rules)
      and PlayerName.parse(text, rules, setup.box) returns name {
    name.spells(font.split_letters(text), setup.font) and name.fits(setup.box)
  }
}

pub spec fn spelled(line: [Item], name: PlayerName) -> [Item] {
  line.flat_map(item => if item is :name { name.items } else { [item] })
}

pub fn PlayerName.spell_in(self, take line: List<Item>, box: TextBox) -> List<Item> {
  proved require @fits(box)
  claim result == spelled(old line, self)
  claim total_width(result, box) <= total_width(old line, box)
  claim effects(result) == effects(old line)

  var items = List<Item>()
  items.reserve(line.size)
  for at, item in take line {
    invariant items == spelled((old line)[..at], self)
    invariant total_width(items, box) <= total_width((old line)[..at], box)
    invariant effects(items) == effects((old line)[..at])

    if item is :name { items.extend(@items) } else { items.push(item) }
  }

  items
}
