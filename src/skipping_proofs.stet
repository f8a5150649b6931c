// Why the cues that a skip keeps leave the same outcome as all of them. None of this runs.
part of skipping

// Plays `cues` up to the frame, and `kept` from there on.
spec fn spliced(cues: [Cue], kept: [Cue], frame: Int) -> [Cue] {
  cues.filter(cue => cue.frame < frame) + kept.filter(cue => cue.frame >= frame)
}

proof fn events_survive(cues: [Cue], kept: [Cue], frame: Int, is_wanted: fn(Item) -> Bool) {
  require is_in_order(cues)
  require kept.filter(cue => is_wanted(cue.item)) == cues.filter(cue => is_wanted(cue.item))
  claim items_of(spliced(cues, kept, frame)).filter(is_wanted) == items_of(cues).filter(is_wanted)

  splice_with_itself(cues, frame)
  filter_splice(cues, kept, frame, is_wanted)
  filter_splice(cues, cues, frame, is_wanted)  // Once filtered, the two splices are the same.
}

proof fn last_survives(cues: [Cue], kept: [Cue], frame: Int, is_wanted: fn(Item) -> Bool) {
  require kept.filter(cue => is_wanted(cue.item))
    == cues.filter(cue => is_wanted(cue.item)).last_items(1)
  claim items_of(spliced(cues, kept, frame)).filter(is_wanted).last()
    == items_of(cues).filter(is_wanted).last()

  filter_splice(cues, kept, frame, is_wanted)
  filter_items(cues, is_wanted)
}

proof fn splice_with_itself(cues: [Cue], frame: Int) {
  require is_in_order(cues)
  claim spliced(cues, cues, frame) == cues

  if cues.size > 0 { splice_with_itself(cues[..cues.size - 1], frame) }
}

proof fn filter_splice(cues: [Cue], kept: [Cue], frame: Int, is_wanted: fn(Item) -> Bool) {
  claim items_of(spliced(cues, kept, frame)).filter(is_wanted) == items_of(
    spliced(cues.filter(cue => is_wanted(cue.item)), kept.filter(cue => is_wanted(cue.item)), frame)
  )

  filter_items(spliced(cues, kept, frame), is_wanted)
  filters_commute(cues, cue => cue.frame < frame, cue => is_wanted(cue.item))
  filters_commute(kept, cue => cue.frame >= frame, cue => is_wanted(cue.item))
}

proof fn filter_items(cues: [Cue], is_wanted: fn(Item) -> Bool) {
  claim items_of(cues).filter(is_wanted) == items_of(cues.filter(cue => is_wanted(cue.item)))
}

proof fn filters_commute(cues: [Cue], f: fn(Cue) -> Bool, g: fn(Cue) -> Bool) {
  claim cues.filter(f).filter(g) == cues.filter(g).filter(f)
}

spec fn is_lasting_part(kept: [Cue], cues: [Cue]) -> Bool {
  kept.filter(cue => cue.item is :event(_)) == cues.filter(cue => cue.item is :event(_))
    and kept.filter(cue => cue.item is :portrait(_))
      == cues.filter(cue => cue.item is :portrait(_)).last_items(1)
    and kept.filter(cue => cue.item is :color(_))
      == cues.filter(cue => cue.item is :color(_)).last_items(1)
}

proof fn lasting_keeps_outcome(kept: [Cue], cues: [Cue]) {
  require is_lasting_part(kept, cues)
  claim same_outcome(items_of(kept), items_of(cues))

  filter_items(kept, item => item is :event(_))
  filter_items(cues, item => item is :event(_))  // Each kind is compared on both sides.
  filter_items(kept, item => item is :portrait(_))
  filter_items(cues, item => item is :portrait(_))
  filter_items(kept, item => item is :color(_))
  filter_items(cues, item => item is :color(_))
}

proof fn items_of_pages(pages: [Page]) {
  claim items_of(pages.flat_map(page => page.cues)) == all_items(pages)
}

proof fn leaving_keeps_outcome(page: Page, frame: Int, later: [Page], on_page: [Cue], kept: [Cue]) {
  require same_outcome(items_of(played_before(page, frame) + on_page), items_of(page.cues))
  require is_lasting_part(kept, on_page + later.flat_map(each => each.cues))
  claim same_outcome(
    items_of(played_before(page, frame)) + items_of(kept),
    items_of(page.cues) + all_items(later),
  )

  spec played = items_of(played_before(page, frame))
  spec rest = all_items(later)
  items_of_pages(later)
  lasting_keeps_outcome(kept, on_page + later.flat_map(each => each.cues))
  prove items_of(played_before(page, frame) + on_page) == played + items_of(on_page)
  outcomes_join(played, played, items_of(kept), items_of(on_page) + rest)
  outcomes_join(played + items_of(on_page), items_of(page.cues), rest, rest)
}
