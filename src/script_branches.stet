// Reads where a message leads.
part of script

fn Reader.read_goto(edit self, pieces: [Piece]) -> Goto? {
  last = pieces.find_last_where(piece => not piece.is_whitespace())
  var goto: Goto? = none
  for at, piece in pieces {
    :goto(id) = piece.meaning else continue
    if at != last {
      @report(piece.place, "[goto {id}] has to come last in its message or option")
    }

    goto = Goto { id, place: piece.place }
  }

  goto
}

fn Reader.check_routes(edit self, messages: [Message]) {
  for goto in routes.dead_ends(messages) {
    @report(goto.place, "there's no message called {goto.id}")
  }

  for circle in routes.circles(messages) {
    goto = messages[circle[0]].goto else panic("each message on a circle has a [goto]")
    ids = circle.map(at => messages[at].id).join(", ")
    @report(goto.place, "this [goto] traps the player in a circle of messages: {ids}")
  }
}
