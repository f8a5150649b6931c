// How each token is written, for the claims on splitting a line. None of this runs.
part of tokens

pub spec fn sources(found: [Token]) -> [u8] { found.flat_map(token => token.source) }

pub spec fn are_well_read(found: [Token], setup: Setup) -> Bool {
  every token in found { is_written_as(token.meaning, token.source, setup) }
}

spec fn is_written_as(meaning: Meaning, source: [u8], setup: Setup) -> Bool {
  opaque

  match meaning {
    :unknown_letter(_) | :mistake(_) => true  // A script that has one of these is refused.
    :gap(:space) => source.size > 0 and every byte in source { byte is ' ' | '\t' }
    :item(:letter(letter)) =>
      is_letter(letter.text, source) and letter.width == setup.font.width_of(letter.text)
    :item(_) | :gap(_) | :choice | :goto(_) => is_tag(source)
      and is_tag_for(meaning, source[1..source.size - 1].word_list(), setup)
      and (if meaning is :item(item) { item.has_visible_words() })
      and if meaning is :goto(id) { is_visible(id) }
  }
}

spec fn is_plain(source: [u8]) -> Bool {
  every byte in source { byte is not ' ' | '\t' | '[' | ']' | '\\' }
}

// After a backslash, only the first character may be one that needs it.
spec fn is_escaped(source: [u8]) -> Bool { source.size > 0 and is_plain(source[1..]) }

// A letter's text is what it would be without the backslash.
spec fn is_letter(text: [u8], source: [u8]) -> Bool {
  if is_plain(source) { return text == unicode.nfc_spec(source) }
  source.find('\\') is some(at)
    and is_plain(source[..at])
    and is_escaped(source[at + 1..])
    and text == unicode.nfc_spec(source[..at] + source[at + 1..])
}

spec fn is_tag(source: [u8]) -> Bool {
  source.size >= 2
    and source[0] == '['
    and source[source.size - 1] == ']'
    and every byte in source[1..source.size - 1] { byte is not '[' | ']' }
}

spec fn is_tag_for(meaning: Meaning, words: [[u8]], setup: Setup) -> Bool {
  kind = words.first() else return false
  values = words[1..]
  match meaning {
    :item(:event(event)) => kind == "event"
      and values.size > 0
      and values[0] == event.name
      and values[1..] == event.arguments.map(argument => argument.bytes)
    :item(:portrait(name)) => kind == "portrait" and values == [name.bytes]
    :item(:color(name)) => kind == "color" and values == [name.bytes]
    :item(:sound(name)) => kind == "sound" and values == [name.bytes]
    :item(:pause(frames)) =>
      kind == "pause" and values.size == 1 and values[0].parse_digits(10) == frames
    :item(:speed(frames)) => kind == "speed"
      and values.size == 1
      and if values[0] == "default" {
        frames == setup.box.frames_per_letter
      } else {
        values[0].parse_digits(10) == frames
      }
    :item(:name) => kind == "name" and values.size == 0
    :gap(:wrap) => kind == "wrap" and values.size == 0
    :gap(:line) => kind == "line" and values.size == 0
    :gap(:page) => kind == "page" and values.size == 0
    :choice => kind == "choice" and values.size == 0
    :goto(id) => kind == "goto" and values == [id.bytes]
    :item(:letter(_)) | :gap(:space) | :unknown_letter(_) | :mistake(_) => false
  }
}

// What a scanner read, given what it had left before and after.
spec fn consumed(before: [u8], after: [u8]) -> [u8] { before[..max(before.size - after.size, 0)] }
