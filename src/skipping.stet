// Works out what a game still has to do when the player skips, and where the skip stops.
//
// A skip at a frame takes the place of that frame: the cues before it have played, and no others.
part skipping_proofs

import ./dialogue { Goto, Item }
import ./outcome { outcomes_join, same_outcome }
import ./timeline { Choice, Cue, Page, all_items, is_in_order, items_of }

pub spec fn played_before(page: Page, frame: Int) -> [Cue] {
  page.cues.filter(cue => cue.frame < frame)
}

pub spec fn is_instant(cue: Cue) -> Bool { cue.item is :event(_) | :portrait(_) | :color(_) }

// The player skips at this frame of this page, to finish it or to leave the whole message, and may
// then pick an option. Pages and options count from 1.
pub data Request { page: Int, frame: Int, leaves: Bool = false, pick: Int? = none }

pub type BadRequest = no_such_page | no_such_option(Int)

// Lists what's owed and then what comes next, as a script would write them. `pages` and `goto` are
// the message's.
pub fn answer(request: Request, pages: [Page], goto: Goto?) -> List<Text> {
  page = pages.get(request.page - 1) else fail BadRequest.no_such_page
  items = if request.leaves {
    owed_on_leaving(page, request.frame, pages[request.page..])
  } else {
    owed(page, request.frame).map(cue => cue.item)
  }

  var tags = items.map(item => item.written())
  stops_on = if request.leaves { pages[pages.size - 1] } else { page }
  tags.append(stop_or_pick(stops_on.choices, request.pick))

  // Finishing a page doesn't end the message, even if it's the last.
  if request.leaves and goto is some(next) { tags.push(next.written()) }
  tags
}

// A skip stops at the options that it reaches, and never picks one itself.
fn stop_or_pick(reached: [Choice], pick: Int?) -> List<Text> {
  number = pick else return if reached.is_empty() { [] } else { ["[choice]"] }
  choice = reached.get(number - 1) else fail BadRequest.no_such_option(number)
  played_by_pick(choice)
}

pub fn played_by_pick(choice: Choice) -> List<Text> {
  var tags = choice.events.map(cue => cue.item.written())
  if choice.goto is some(goto) { tags.push(goto.written()) }
  tags
}

// Returns what's owed to a player who skips to the end of the page.
pub fn owed(page: Page, frame: Int) -> List<Cue> {
  claim same_outcome(items_of(played_before(page, frame) + result), items_of(page.cues))
  claim every cue in result { is_instant(cue) and cue.frame >= frame }

  kept = lasting(page.cues)
  proof events_survive(page.cues, kept, frame, item => item is :event(_))
  proof last_survives(page.cues, kept, frame, item => item is :portrait(_))
  proof last_survives(page.cues, kept, frame, item => item is :color(_))
  kept.filter(cue => cue.frame >= frame)
}

// Returns what's owed to a player who leaves the message at this page, and never sees `later`.
pub fn owed_on_leaving(page: Page, frame: Int, later: [Page]) -> List<Item> {
  claim same_outcome(
    items_of(played_before(page, frame)) + result,
    items_of(page.cues) + all_items(later),
  )

  claim every item in result { item is :event(_) | :portrait(_) | :color(_) }

  var unplayed = owed(page, frame)
  spec on_this_page = unplayed
  unplayed.append(later.flat_map(each => each.cues))
  kept = lasting(unplayed)
  proof leaving_keeps_outcome(page, frame, later, on_this_page, kept)
  kept.map(cue => cue.item)
}

// The list for frame 0 serves for every frame, so it's the only one that a game has to be given.
pub proof fn one_list_is_enough(page: Page, frame: Int) {
  claim owed(page, frame) == owed(page, 0).filter(cue => cue.frame >= frame)

  if lasting(page.cues) returns kept { filter_all(kept, cue => cue.frame >= 0) }
}

// Returns the cues that no skip may drop: every story event, the last portrait and the last color.
fn lasting(cues: [Cue]) -> List<Cue> {
  claim is_lasting_part(result, cues)
  claim every cue in result { is_instant(cue) and cues.has(cue) }

  last_portrait = cues.find_last_where(cue => cue.item is :portrait(_))
  last_color = cues.find_last_where(cue => cue.item is :color(_))
  var kept = List<Cue>()
  for at, cue in cues {
    invariant kept.filter(each => each.item is :event(_))
      == cues[..at].filter(each => each.item is :event(_))
    invariant kept.filter(each => each.item is :portrait(_))
      == if last_portrait is some(last) and last < at { [cues[last]] } else { [] }
    invariant kept.filter(each => each.item is :color(_))
      == if last_color is some(last) and last < at { [cues[last]] } else { [] }
    invariant every each in kept { is_instant(each) and cues.has(each) }

    is_kept = match cue.item {
      :event(_) => true
      :portrait(_) => at == last_portrait
      :color(_) => at == last_color
      :letter(_) | :name | :pause(_) | :speed(_) | :sound(_) => false
    }

    if is_kept { kept.push(cue) }
  }

  kept
}
