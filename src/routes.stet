// Finds the [goto]s that lead nowhere, and those that would trap the player.
import ./dialogue { Goto, Message }

pub fn dead_ends(messages: [Message]) -> List<Goto> {
  gotos = messages.flat_map(message => message.gotos())
  if gotos.is_empty() { return [] }
  positions = positions_by_id(messages)
  gotos.filter(goto => not positions.has(goto.id))
}

// Returns the positions of the messages on each circle that their own [goto]s form, as they'd play.
pub fn circles(messages: [Message]) -> List<List<Int>> {
  if messages.all(message => message.goto is none) { return [] }
  positions = positions_by_id(messages)
  var found = List<List<Int>>(), is_seen = List.filled(messages.size, false)
  for start in 0..messages.size {
    // A walk stops at a message that any walk has seen, so each is only visited once.
    var path = List<Int>(), next: Int? = start
    while next is some(at) and not is_seen[at] {
      is_seen[at] = true
      path.push(at)
      next = if messages[at].goto is some(goto) { positions.get(goto.id) } else { none }
    }

    if next is some(at) and path.find(at) is some(entry) { found.push(path[entry..]) }
  }

  found
}

fn positions_by_id(messages: [Message]) -> Map<Text, Int> {
  var positions = Map<Text, Int>()
  for at, message in messages {
    if not positions.has(message.id) { positions[message.id] = at }
  }

  positions
}
