// Where [goto]s have to lead, for the claims on routes. None of this runs.
part of routes

spec fn position_of(messages: [Message], id: Str) -> Int? {
  messages.find_where(message => message.id == id)
}

spec fn is_sound(goto: Goto?, messages: [Message]) -> Bool {
  if goto is some(next) { position_of(messages, next.id) is not none }
}

pub spec fn have_no_dead_end(messages: [Message]) -> Bool {
  every message in messages {
    is_sound(message.goto, messages)
      and every option in message.options { is_sound(option.goto, messages) }
  }
}

spec fn next_of(messages: [Message], at: Int) -> Int? {
  position_of(messages, (try (try messages.get(at)).goto).id)
}

// Whether following messages' own [goto]s from here plays at most `count` of them.
spec fn stops_within(messages: [Message], from: Int?, count: Int) -> Bool {
  at = from else return true
  count > 0 and stops_within(messages, next_of(messages, at), count - 1)
}

pub spec fn have_no_trap(messages: [Message]) -> Bool {
  every at in 0..messages.size { stops_within(messages, at, messages.size) }
}
