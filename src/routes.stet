// Finds the [goto]s that lead nowhere, and those that would trap the player.
part routes_proofs, routes_rules

import ./dialogue { Goto, Message }

pub fn dead_ends(messages: [Message]) -> List<Goto> {
  claim if result.is_empty() { have_no_dead_end(messages) }

  gotos = messages.flat_map(message => message.gotos())
  prove if every goto in gotos { is_sound(goto, messages) } { have_no_dead_end(messages) }
  if gotos.is_empty() { return [] }
  positions = positions_by_id(messages)
  gotos.filter(goto => not positions.has(goto.id))
}

// Returns the positions of the messages on each circle that their own [goto]s form, as they'd play.
pub fn circles(messages: [Message]) -> List<List<Int>> {
  claim if result.is_empty() { have_no_trap(messages) }

  if messages.all(message => message.goto is none) { return [] }
  positions = positions_by_id(messages)
  var found = List<List<Int>>(), is_seen = List.filled(messages.size, false)
  for start in 0..messages.size {
    invariant is_seen.size == messages.size and every at in 0..start { is_seen[at] }
    invariant if found.is_empty() { all_stop(messages, is_seen) }

    spec was_seen = is_seen

    // A walk stops at a message that any walk has seen, so each is only visited once.
    var path = List<Int>(), next: Int? = start
    while next is some(at) and not is_seen[at] {
      invariant is_seen.size == messages.size and (is_seen[start] or next == start)

      is_seen[at] = true
      path.push(at)
      next = if messages[at].goto is some(goto) { positions.get(goto.id) } else { none }
    }

    proof walk_keeps_all_stopping(messages, was_seen, is_seen, path, next)
    if next is some(at) and path.find(at) is some(entry) { found.push(path[entry..]) }
  }

  found
}

fn positions_by_id(messages: [Message]) -> Map<Text, Int> {
  claim every id: Text { result.get(id) == position_of(messages, id) }

  var positions = Map<Text, Int>()
  for at, message in messages {
    invariant every id: Text { positions.get(id) == position_of(messages[..at], id) }

    if not positions.has(message.id) { positions[message.id] = at }
  }

  positions
}
