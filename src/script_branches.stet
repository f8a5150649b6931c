// Reads where a message leads.
part of script

fn Reader.read_goto(edit self, pieces: [Piece]) -> Goto? {
  last = pieces.find_last_where(piece => not piece.is_whitespace())
  var goto: Goto? = none
  for at, piece in pieces {
    :goto(id) = piece.meaning else continue
    if at != last {
      @report(piece.place, "[goto {id}] has to come last in its message or option")
    }

    goto = Goto { id, place: piece.place }
  }

  goto
}
