import ./font
import ./samples { small_setup }

fn show(line: Str, setup: Setup = small_setup()) -> Text {
  split(line, setup)
    .map(token => match token.meaning {
      :item(item) => "{token.column}:{item.written()}"
      :gap(joint) => "{token.column}:{joint.name}"
      :choice => "{token.column}:[choice]"
      :goto(id) => "{token.column}:[goto {id}]"
      :unknown_letter(text) => "{token.column}:no {text}"
      :mistake(message) => "{token.column}:{message}"
    })
    .join("|")
}

test "letters, gaps and escapes" {
  expect show("a \t b") == "1:a|2:space|5:b"
  expect show("e\u{301}az") == "1:é|3:a|4:no z"
  expect show(`\[\]\\\#\=#`) == `1:[|3:]|5:\|7:#|9:=|11:#`
  expect show("a\\=\u{338}\u{600}\\#b") == "1:a|2:no ≠|5:no \u{600}#|8:b"
  expect show("[wrap][line][page]") == "1:wrap|7:line|13:page"
}

// `text` has no space or tab, and each letter's width is its size.
fn check_escaping(text: Str) {
  letters = font.split_letters(text)
    .map(letter => font.Letter { text: letter, width: numbers.Pixels(letter.size) })
  setup = Setup {
    ..small_setup(),
    font: font.Font(Map.of(letters, letter => (letter.text, letter.width))),
  }

  escaped =
    text.char_list().map(c => if `[]\#=＝`.contains("{c}") { "\\{c}" } else { "{c}" }).join("")
  expect (text, split(escaped, setup).map(token => token.meaning))
    == (text, letters.map(letter => Meaning.item(:letter(letter))))
}

// U+0600 is a mark that joins the character after it.
test "a backslash changes no letter, in any short mix of signs and marks" {
  parts = ["[", "\\", "=", "＝", "e", "\u{338}", "\u{200d}", "\u{600}", "🔑"]
  (first, second) = (each(parts), each(parts))
  for third in parts {
    for fourth in parts { check_escaping("{first}{second}{third}{fourth}") }
  }
}

test "a backslash doesn't split a sign from any character that joins it" {
  sign = each("[", "]", "\\", "#", "=", "＝")
  for code in 0..=0x10ffff {
    c = Char.of(u32(code)) else continue
    text = "{c}{sign}{c}"
    if unicode.grapheme_count(text) < 3 { check_escaping(text) }
  }
}

test "a tag reads back as it was written" {
  tag = each(
    "[name]",
    "[pause 0]",
    "[pause 2147483647]",
    "[speed 7]",
    "[sound bell]",
    "[portrait elder]",
    "[color red]",
    "[event leave]",
    "[event give potion 2]",
    "[choice]",
    "[goto bed]",
  )

  expect show(tag) == "1:{tag}"
}

expect show("[ speed  default ]") == "1:[speed 2]"

test "a malformed tag is a mistake" {
  expect show("[pause {each("", "-1", "1.5", "2147483648", "99999999999999999999", "1 2")}]")
    == "1:expected [pause FRAMES], from 0 to 2147483647"
  expect show("[speed fast]")
    == "1:expected [speed default] or [speed FRAMES], from 0 to 2147483647"
  expect show("[color dark red]") == "1:expected [color NAME], where NAME is one word"
  expect show("[event]") == "1:expected [event NAME], with any arguments after NAME"
  expect show(each("[goto]", "[goto a b]")) == "1:expected [goto ID], where ID is one word"
  expect show("[choice Yes]") == "1:expected [choice], with nothing else in it"
  expect show("[line 2]") == "1:expected [line], with nothing else in it"
  expect show("[evnet x][]") == "1:there's no tag [evnet]|10:there's no tag []"
  expect show("[event a[name]") == "1:this tag isn't closed with ]|9:[name]"
  expect show("[event a\u{1b}]") == "1:this tag has a control character"
  expect show("a]") == `1:a|2:this ] closes no tag. To show one, write \]`
  expect show(`\`) == `1:a backslash has to come before one of [ ] \ # = ＝`
  expect show("[name]", Setup { ..small_setup(), name_rules: none })
    == `1:[name] needs a "name" in the box file`
}
