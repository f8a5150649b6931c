import ./dialogue { Joint }
import ./samples { small_setup }

// Each letter is 2 wide, as a space is, and N is the player's name, which needs 6.
fn word(joint: Joint, text: Str) -> Word {
  items: List<Item> = text.char_list().map(c => {
    if c == 'N' { Item.name } else { Item.letter(Letter { text: "{c}", width: 2 }) }
  })

  Word { joint, items }
}

// Separates lines with "/", and pages with "|".
fn shown(words: [Word], box_width: Int) -> Text {
  box = small_setup(box_width).box
  lay_out(words, 0, box)
    .map(sheet => {
      sheet.lines.map(line => line.items(box).map(item => item.written()).join("")).join("/")
    })
    .join("|")
}

test "a line takes a word that fits exactly, and a full page overflows to the next" {
  words = [word(:page, "ab"), word(:space, "cd"), word(:space, "ef")]
  expect shown(words, 16) == "ab cd ef"
  expect shown(words, 15) == "ab cd/ef"
  expect shown(words, 10) == "ab cd/ef"
  expect shown(words, 9) == "ab/cd|ef"
}

test "the name needs the room of the longest one" {
  words = [word(:page, "a"), word(:space, "N.")]
  expect shown(words, 12) == "a [name]."
  expect shown(words, 11) == "a/[name]."
}

test "a blank line is dropped only if its page is full, and it doesn't follow a page break" {
  (a, blank) = (word(:page, "a"), word(:line, ""))
  expect shown([a, blank, blank, blank, word(:line, "b")], 20) == "a/|b"
  expect shown([a, word(:line, "b"), blank, word(:page, ""), blank, blank], 20) == "a/b|/"
}

test "the writer's breaks are kept" {
  expect shown([word(:page, "a"), word(:page, "b"), word(:line, "c")], 20) == "a|b/c"
  expect shown([word(:page, "a"), word(:line, ""), word(:line, "c")], 20) == "a/|c"
  expect shown([word(:page, "ab"), word(:wrap, "cd")], 8) == "abcd"
  expect shown([word(:page, "ab"), word(:wrap, "cd")], 7) == "ab/cd"
}
