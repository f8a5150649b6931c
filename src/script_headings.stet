// Reads the line that starts a message.
part of script

// Returns the message's ID, and reports the heading's first mistake. `body` is what's under it.
fn Reader.read_heading(edit self, line: Str, place: Place, body: [Piece]) -> Text {
  claim if @problems.is_empty() {
    (old @problems).is_empty() and is_clear_if_heading(line) and is_visible(result)
  }

  kind = kind_of(line)
  text = line.trim_start()
  words = text.trim_prefix("==").split_in(tokens.blanks).filter(word => word.size > 0)
  id = if kind is :heading { words.join(" ") } else { guess_id(line) }
  if kind is :hidden_heading {
    @report(start_of_text(line, place.line), explain_hidden_line(line))
  } else if characters.first_unseen(words) is some(unseen) {
    @report(place, "a heading can't have {characters.describe(unseen)}")
  } else if kind is not :heading {
    sign = if text.starts_with("=") { "=" } else { "＝" }
    @report(place, "expected \"== ID\", with a space before ID. To show {sign}, write \\{sign}")
  } else if words.size != 1 or characters.has_control(id) {
    @report(place, `expected "== ID", where ID is one word`)
  } else if @ids.has(id) {
    @report(place, "there's already a message called {id}")
  } else {
    @ids.add(id)
  }

  // A ruled line wasn't meant to start a message, so it needs nothing under it.
  if kind is :heading and body.all(piece => piece.meaning is :gap(_)) {
    @report(place, "this message is empty")
  }

  id
}

// Guessing a mistyped heading's ID saves reporting each [goto] to it as well.
fn guess_id(line: Str) -> Text { line.replace("=", " ").words().last() else "" }
