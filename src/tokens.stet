// Splits one line of a script into letters, tags and the gaps between words.
part token_rules

import scan
import unicode
import ./characters
import ./dialogue { Event, Item, Joint, is_visible }
import ./numbers { Frames, max_number }
import ./text_box { Setup }

pub type Meaning =
  | item(Item)
  | gap(Joint)
  | choice
  | goto(Text)
  | unknown_letter(Text)  // The font has no width for it.
  | mistake(Text)

// Columns count characters, from 1. `source` is the part of the line that it was read from.
pub data Token { column: Int, meaning: Meaning, source: ProofOnly<List<u8>> }

pub const blanks = ascii_set(" \t")
const brackets = ascii_set("[]")
const special = ascii_set(" \t[]\\")
const escapable = ["[", "]", "\\", "#", "=", "＝"]

pub fn split(line: Str, setup: Setup) -> List<Token> {
  // Every byte of the line is in one token, and each token means what its bytes say.
  claim sources(result) == line and are_well_read(result, setup)

  var scanner = scan.new(line), tokens = List<Token>(), column = 1
  while not scanner.is_at_end() {
    // The tokens so far, and what's left to scan, make up the line.
    invariant sources(tokens) + scanner.rest.bytes == line

    start = scanner.offset()
    spec before = scanner.rest
    plain = scanner.eat_until_one_of(special)
    if eat_escape(edit scanner) is some(escaped) {
      add_escaped(edit tokens, edit column, plain, escaped, setup)
    } else if plain.is_empty() {
      meaning = read_special(edit scanner, setup)
      tokens.push(Token { column, meaning, source: proof_only(consumed(before, scanner.rest)) })
      column += scanner.text_since(start).char_count()
    } else {
      add_letters(edit tokens, edit column, plain, setup)
    }
  }

  tokens
}

fn add_letters(edit tokens: List<Token>, edit column: Int, plain: Str, setup: Setup) {
  proved require is_plain(plain) and are_well_read(tokens, setup)
  claim sources(tokens) == sources(old tokens) + plain.bytes and are_well_read(tokens, setup)

  var graphemes = unicode.graphemes(plain)
  while graphemes.next() is some(written) {
    invariant is_plain(graphemes.rest)
    invariant sources(tokens) + graphemes.rest.bytes == sources(old tokens) + plain.bytes
    invariant are_well_read(tokens, setup)

    meaning = letter_meaning(unicode.nfc(written), setup)
    prove is_written_as(meaning, written, setup)
    tokens.push(Token { column, meaning, source: proof_only(written.bytes) })
    column += written.char_count()
  }

  // The library doesn't claim that it reaches the end of the text.
  if not graphemes.rest.is_empty() { panic("every character is part of a letter") }
}

// If an escape comes next, this reads it, and returns its character with the marks after it.
fn eat_escape(edit scanner: scan.Scanner) -> Text? {
  claim if result is some(escaped) {
    is_escaped(escaped) and old scanner.rest == ['\\'] + escaped.bytes + scanner.rest.bytes
  } else {
    scanner.rest == old scanner.rest
  }

  var ahead = scan.new(try scanner.rest.strip_prefix("\\"))
  for sign in escapable {
    if not ahead.eat(sign) { continue }
    plain = ahead.eat_until_one_of(special)
    marks = plain[..unicode.first_graphemes(sign + plain, 1).size - sign.size]
    _ = scanner.eat("\\{sign}{marks}")
    return sign + marks
  }

  none
}

// Adds `plain`, and the escape after it. A few marks, such as U+0600, come before their character,
// so the escaped letter may start in `plain`.
fn add_escaped(edit tokens: List<Token>, edit column: Int, plain: Str, escaped: Str, setup: Setup) {
  proved require is_plain(plain) and is_escaped(escaped) and are_well_read(tokens, setup)
  claim sources(tokens) == sources(old tokens) + plain.bytes + ['\\'] + escaped.bytes
  claim are_well_read(tokens, setup)

  start = unicode.grapheme_start(plain + escaped, plain.size)
  add_letters(edit tokens, edit column, plain[..start], setup)
  written = plain[start..] + escaped
  meaning = letter_meaning(unicode.nfc(written), setup)
  spec source = plain[start..].bytes + ['\\'] + escaped.bytes
  prove is_written_as(meaning, source, setup)
  tokens.push(Token { column, meaning, source: proof_only(source) })
  column += written.char_count() + 1
}

fn letter_meaning(text: Str, setup: Setup) -> Meaning {
  if setup.font.letter(text) is some(letter) {
    :item(:letter(letter))
  } else {
    :unknown_letter(text)
  }
}

fn read_special(edit scanner: scan.Scanner, setup: Setup) -> Meaning {
  proved require scanner.rest.size > 0 and special.has(scanner.rest[0])

  claim consumed(old scanner.rest, scanner.rest) + scanner.rest.bytes == old scanner.rest
  claim is_written_as(result, consumed(old scanner.rest, scanner.rest), setup)

  if scanner.eat("[") {
    tag = scanner.eat_until_one_of(brackets)
    if not scanner.eat("]") { return :mistake("this tag isn't closed with ]") }
    return tag_meaning(tag, setup)
  }

  // A stray bracket may be what's left of a story event, so it isn't taken for a letter.
  if scanner.eat("]") {
    return :mistake(`this ] closes no tag. To show one, write \]`)
  }

  if scanner.eat("\\") {
    return :mistake(`a backslash has to come before one of [ ] \ # = ＝`)
  }

  scanner.skip_while(blanks)
  :gap(:space)
}

fn tag_meaning(tag: Str, setup: Setup) -> Meaning {
  claim result is :mistake(_) or is_tag_for(result, tag.word_list(), setup)
  claim if result is :item(item) { item.has_visible_words() }
  claim if result is :goto(id) { is_visible(id) }

  words = tag.words().list()
  if characters.first_unseen(words) is some(unseen) {
    return :mistake("a tag can't have {characters.describe(unseen)}")
  }

  if words.any(characters.has_control) { return :mistake("this tag has a control character") }

  match words {
    ["name"] if setup.name_rules is none => :mistake(`[name] needs a "name" in the box file`)
    ["name"] => :item(:name)
    ["wrap"] => :gap(:wrap)
    ["line"] => :gap(:line)
    ["page"] => :gap(:page)
    ["choice"] => :choice
    ["goto", id] => :goto(id)
    ["pause", count] if parse_frames(count) is some(frames) => :item(:pause(frames))
    ["speed", "default"] => :item(:speed(setup.box.frames_per_letter))
    ["speed", count] if parse_frames(count) is some(frames) => :item(:speed(frames))
    ["sound", name] => :item(:sound(name))
    ["portrait", name] => :item(:portrait(name))
    ["color", name] => :item(:color(name))
    ["event", name, ..] =>
      :item(:event(Event { name, arguments: words[2..].map(word => Text(word)) }))
    else => :mistake(explain_bad_tag(words.first() else ""))
  }
}

fn parse_frames(digits: Str) -> Frames? { Frames.of(try digits.parse_digits(10)) }

fn explain_bad_tag(name: Str) -> Text {
  match name {
    "name" | "wrap" | "line" | "page" | "choice" => "expected [{name}], with nothing else in it"
    "pause" => "expected [pause FRAMES], from 0 to {max_number}"
    "speed" => "expected [speed default] or [speed FRAMES], from 0 to {max_number}"
    "sound" | "portrait" | "color" => "expected [{name} NAME], where NAME is one word"
    "event" => "expected [event NAME], with any arguments after NAME"
    "goto" => "expected [goto ID], where ID is one word"
    else => "there's no tag [{name}]"
  }
}
