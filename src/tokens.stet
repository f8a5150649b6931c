// Splits one line of a script into letters, tags and the gaps between words.
import scan
import unicode
import ./dialogue { Event, Item, Joint }
import ./font { max_number }
import ./text_box { Frames, Setup }

pub type Meaning =
  | item(Item)
  | gap(Joint)
  | unknown_letter(Text)  // The font has no width for it.
  | mistake(Text)

// Columns count characters, from 1.
pub data Token { column: Int, meaning: Meaning }

const blanks = ascii_set(" \t")
const brackets = ascii_set("[]")
const special = ascii_set(" \t[]\\")
const escapable = ["[", "]", "\\", "#", "="]

pub fn split(line: Str, setup: Setup) -> List<Token> {
  var scanner = scan.new(line), tokens = List<Token>(), column = 1
  while not scanner.is_at_end() {
    start = scanner.offset()
    plain = scanner.eat_until_one_of(special)
    if plain.is_empty() {
      tokens.push(Token { column, meaning: read_special(edit scanner, setup) })
      column += scanner.text_since(start).char_count()
    }

    for written in unicode.graphemes(plain) {
      tokens.push(Token { column, meaning: letter_meaning(unicode.nfc(written), setup) })
      column += written.char_count()
    }
  }

  tokens
}

fn letter_meaning(text: Str, setup: Setup) -> Meaning {
  if setup.font.letter(text) is some(letter) {
    :item(:letter(letter))
  } else {
    :unknown_letter(text)
  }
}

fn read_special(edit scanner: scan.Scanner, setup: Setup) -> Meaning {
  if scanner.eat("[") {
    tag = scanner.eat_until_one_of(brackets)
    if not scanner.eat("]") { return :mistake("this tag isn't closed with ]") }
    return tag_meaning(tag, setup)
  }

  // A stray bracket may be what's left of a story event, so it isn't taken for a letter.
  if scanner.eat("]") {
    return :mistake(`this ] closes no tag. To show one, write \]`)
  }

  if scanner.eat("\\") {
    for escaped in escapable {
      if scanner.eat(escaped) { return letter_meaning(escaped, setup) }
    }

    return :mistake(`a backslash has to come before one of [ ] \ # =`)
  }

  scanner.skip_while(blanks)
  :gap(:space)
}

fn tag_meaning(tag: Str, setup: Setup) -> Meaning {
  words = tag.words().list()
  if words.any(font.has_control) { return :mistake("this tag has a control character") }

  match words {
    ["name"] if setup.name_rules is none => :mistake(`[name] needs a "name" in the box file`)
    ["name"] => :item(:name)
    ["wrap"] => :gap(:wrap)
    ["line"] => :gap(:line)
    ["page"] => :gap(:page)
    ["pause", count] if parse_frames(count) is some(frames) => :item(:pause(frames))
    ["speed", "default"] => :item(:speed(setup.box.frames_per_letter))
    ["speed", count] if parse_frames(count) is some(frames) => :item(:speed(frames))
    ["sound", name] => :item(:sound(name))
    ["portrait", name] => :item(:portrait(name))
    ["color", name] => :item(:color(name))
    ["event", name, ..] =>
      :item(:event(Event { name, arguments: words[2..].map(word => Text(word)) }))
    else => :mistake(explain_bad_tag(words.first() else ""))
  }
}

fn parse_frames(digits: Str) -> Frames? { Frames.of(try digits.parse_digits(10)) }

fn explain_bad_tag(name: Str) -> Text {
  match name {
    "name" | "wrap" | "line" | "page" => "expected [{name}], with nothing else in it"
    "pause" => "expected [pause FRAMES], from 0 to {max_number}"
    "speed" => "expected [speed default] or [speed FRAMES], from 0 to {max_number}"
    "sound" | "portrait" | "color" => "expected [{name} NAME], where NAME is one word"
    "event" => "expected [event NAME], with any arguments after NAME"
    else => "there's no tag [{name}]"
  }
}
