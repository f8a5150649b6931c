// Why the search for circles misses none. None of this runs.
part of routes

spec fn all_stop(messages: [Message], is_seen: [Bool]) -> Bool {
  every at, seen in is_seen {
    if seen { stops_within(messages, at, is_seen.count(each => each)) }
  }
}

// Each message on the path leads to the one after it, and the last leads to `next`.
spec fn is_walk(messages: [Message], path: [Int], next: Int?) -> Bool {
  last = path.last() else return true
  next_of(messages, last) == next and is_walk(messages, path[..path.size - 1], last)
}

proof fn stops_within_more(messages: [Message], from: Int?, count: Int, more: Int) {
  require stops_within(messages, from, count) and count <= more
  claim stops_within(messages, from, more)

  if from is some(at) {
    stops_within_more(messages, next_of(messages, at), count - 1, more - 1)
  }
}

proof fn walk_stops(messages: [Message], path: [Int], next: Int?, count: Int, at: Int) {
  require is_walk(messages, path, next) and path.has(at)
  require count >= 0 and stops_within(messages, next, count)
  claim stops_within(messages, at, count + path.size)

  spec last = path[path.size - 1]
  if at == last {
    stops_within_more(messages, at, count + 1, count + path.size)
  } else {
    walk_stops(messages, path[..path.size - 1], last, count + 1, at)
  }
}

// A walk that doesn't meet itself ends, or joins an earlier one that did.
proof fn walk_keeps_all_stopping(
  messages: [Message],
  was_seen: [Bool],
  is_seen: [Bool],
  path: [Int],
  next: Int?,
) {
  spec count = was_seen.count(seen => seen)

  require is_walk(messages, path, next) and is_seen.size == was_seen.size
  require every at, seen in is_seen { seen == (was_seen[at] or path.has(at)) }
  require is_seen.count(seen => seen) == count + path.size
  require if next is some(at) { is_seen.get(at) == true }

  claim if all_stop(messages, was_seen) and not (next is some(at) and path.has(at)) {
    all_stop(messages, is_seen)
  }

  if not all_stop(messages, was_seen) or (next is some(end) and path.has(end)) { return }
  prove every at in 0..is_seen.size {
    if is_seen[at] { stops_within(messages, at, count + path.size) }
  } by {
    if was_seen[at] {
      stops_within_more(messages, at, count, count + path.size)
    } else {
      walk_stops(messages, path, next, count, at)
    }
  }
}
