// Reads a message's options, and where it leads.
part of script

// What has been reported already may be meant as a letter, so it isn't reported again as missing.
fn Piece.may_be_drawn(self) -> Bool {
  @meaning is :item(:letter(_) | :name) | :unknown_letter(_) | :mistake(_)
}

// `pieces` is the whole message.
fn Reader.read_options(edit self, pieces: [Piece], box: TextBox) -> List<Option> {
  claim if @problems.is_empty() {
    (old @problems).is_empty() and are_options_of(result, parts_of(meanings_in(pieces))[1..], box)
  }

  proof split_pieces(pieces, meaning => meaning is :choice)
  parts = pieces.split_where(piece => piece.meaning is :choice)
  if parts.size == 1 { return [] }
  tags = pieces.filter(piece => piece.meaning is :choice)
  if not parts[0].any(piece => piece.may_be_drawn()) {
    @report(tags[0].place, "options need a letter or [name] before them")
  }

  var options = List<Option>()
  for at, part in parts[1..] { options.push(@read_option(part, tags[at].place, box)) }
  lines = menu.line_count(options, box)
  if lines > box.lines {
    @report(tags[0].place, "these options need {lines} lines, but the box has {box.lines}")
  }

  options
}

fn Reader.read_option(edit self, pieces: [Piece], start: Place, box: TextBox) -> Option {
  claim if @problems.is_empty() {
    (old @problems).is_empty() and is_option_of(result, meanings_in(pieces), box)
  }

  if not pieces.any(piece => piece.may_be_drawn()) { @report(start, "this option has no label") }
  for at, piece in pieces {
    invariant if @problems.is_empty() {
      (old @problems).is_empty() and every item in items_in(meanings_in(pieces[..at])) {
        item.is_drawn() or item is :event(_)
      }
    }

    if piece.may_be_drawn() or piece.is_whitespace() { continue }
    if piece.meaning is not :item(:event(_)) | :goto(_) {
      @report(piece.place, "an option's only tags are [name], [event] and [goto]")
    }
  }

  option = Option {
    label: read_label(pieces, box),
    events: items_among(pieces).filter(item => not item.is_drawn()),
    goto: @read_goto(pieces, is_allowed: true),
  }

  width = menu.width(option, box)
  if width > box.width {
    @report(start, "this option is {width} wide with its cursor, but the box is {box.width}")
  }

  option
}

fn read_label(pieces: [Piece], box: TextBox) -> List<Item> {
  claim result == spaced(runs(meanings_in(pieces)), box)

  proof split_pieces(pieces, meaning => meaning is :gap(_))
  var label = List<Item>()
  for at, run in pieces.split_where(piece => piece.meaning is :gap(_)) {
    invariant label == spaced(runs(meanings_in(pieces))[..at], box)

    word = items_among(run).filter(item => item.is_drawn())
    if not label.is_empty() and not word.is_empty() { label.push(layout.space(box)) }
    label.append(word)
  }

  label
}

fn items_among(pieces: [Piece]) -> List<Item> {
  claim result == items_in(meanings_in(pieces))

  pieces.filter_map(piece => if piece.meaning is :item(item) { item } else { none })
}

fn has_only_goto(pieces: [Piece]) -> Bool {
  pieces.all(piece => piece.meaning is :gap(_) | :goto(_))
    and pieces.any(piece => piece.meaning is :goto(_))
}

fn Reader.read_goto(edit self, pieces: [Piece], is_allowed: Bool) -> Goto? {
  claim if @problems.is_empty() {
    (old @problems).is_empty()
      and is_goto_of(result, meanings_in(pieces))
      and (is_allowed or result is none)
  }

  last = pieces.find_last_where(piece => not piece.is_whitespace())
  var goto: Goto? = none
  for at, piece in pieces {
    invariant if @problems.is_empty() {
      (old @problems).is_empty()
        and is_goto_of(goto, meanings_in(pieces[..at]))
        and (goto is none or (is_allowed and last is some(end) and end < at))
    }

    :goto(id) = piece.meaning else continue
    if at != last or not is_allowed {
      @report(piece.place, "[goto {id}] has to end an option, or a message that has none")
    }

    goto = Goto { id, place: piece.place }
  }

  goto
}

fn Reader.check_routes(edit self, messages: [Message]) {
  claim if @problems.is_empty() {
    (old @problems).is_empty()
      and routes.have_no_dead_end(messages)
      and routes.have_no_trap(messages)
  }

  for goto in routes.dead_ends(messages) {
    @report(goto.place, "there's no message called {goto.id}")
  }

  for circle in routes.circles(messages) {
    goto = messages[circle[0]].goto else panic("each message on a circle has a [goto]")
    ids = circle.map(at => messages[at].id).join(", ")
    @report(goto.place, "this [goto] traps the player in a circle of messages: {ids}")
  }
}
