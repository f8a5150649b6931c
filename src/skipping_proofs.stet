part of skipping

// Plays `cues` up to the frame, and `kept` from there on.
spec fn spliced(cues: [Cue], kept: [Cue], frame: Int) -> [Cue] {
  cues.filter(cue => cue.frame < frame) + kept.filter(cue => cue.frame >= frame)
}

proof fn events_survive(cues: [Cue], kept: [Cue], frame: Int, is_wanted: fn(Item) -> Bool) {
  require is_in_order(cues)
  require kept.filter(cue => is_wanted(cue.item)) == cues.filter(cue => is_wanted(cue.item))
  claim items_of(spliced(cues, kept, frame)).filter(is_wanted) == items_of(cues).filter(is_wanted)

  splice_with_itself(cues, frame)
  filter_splice(cues, kept, frame, is_wanted)
  filter_splice(cues, cues, frame, is_wanted)
}

proof fn last_survives(cues: [Cue], kept: [Cue], frame: Int, is_wanted: fn(Item) -> Bool) {
  require kept.filter(cue => is_wanted(cue.item))
    == cues.filter(cue => is_wanted(cue.item)).last_items(1)
  claim items_of(spliced(cues, kept, frame)).filter(is_wanted).last()
    == items_of(cues).filter(is_wanted).last()

  filter_splice(cues, kept, frame, is_wanted)
  filter_items(cues, is_wanted)
  splice_with_last(cues.filter(cue => is_wanted(cue.item)), frame)
}

proof fn splice_with_itself(cues: [Cue], frame: Int) {
  require is_in_order(cues)
  claim spliced(cues, cues, frame) == cues

  if cues.size > 0 { splice_with_itself(cues[..cues.size - 1], frame) }
}

proof fn splice_with_last(cues: [Cue], frame: Int) {
  claim items_of(spliced(cues, cues.last_items(1), frame)).last() == items_of(cues).last()
}

proof fn filter_splice(cues: [Cue], kept: [Cue], frame: Int, is_wanted: fn(Item) -> Bool) {
  claim items_of(spliced(cues, kept, frame)).filter(is_wanted) == items_of(
    spliced(cues.filter(cue => is_wanted(cue.item)), kept.filter(cue => is_wanted(cue.item)), frame)
  )

  filter_items(spliced(cues, kept, frame), is_wanted)
  filters_commute(cues, cue => cue.frame < frame, cue => is_wanted(cue.item))
  filters_commute(kept, cue => cue.frame >= frame, cue => is_wanted(cue.item))
}

proof fn filter_items(cues: [Cue], is_wanted: fn(Item) -> Bool) {
  claim items_of(cues).filter(is_wanted) == items_of(cues.filter(cue => is_wanted(cue.item)))
}

proof fn filters_commute(cues: [Cue], f: fn(Cue) -> Bool, g: fn(Cue) -> Bool) {
  claim cues.filter(f).filter(g) == cues.filter(g).filter(f)
}
