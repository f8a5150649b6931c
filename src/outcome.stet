// What a skip has to leave as watching would, with general lemmas about it. None of this runs.
import ./dialogue { Item, Word, effects }
import ./timeline { Page, all_items, items_of }

// Whether two runs fire the same story events in the same order, and leave the same portrait and
// color in effect.
pub spec fn same_outcome(a: [Item], b: [Item]) -> Bool {
  events(a) == events(b)
    and portraits(a).last() == portraits(b).last()
    and colors(a).last() == colors(b).last()
}

pub spec fn events(items: [Item]) -> [Item] { items.filter(item => item is :event(_)) }
pub spec fn portraits(items: [Item]) -> [Item] { items.filter(item => item is :portrait(_)) }
pub spec fn colors(items: [Item]) -> [Item] { items.filter(item => item is :color(_)) }

pub proof fn outcomes_join(a: [Item], b: [Item], c: [Item], d: [Item]) {
  require same_outcome(a, b), same_outcome(c, d)
  claim same_outcome(a + c, b + d)
}

pub proof fn only_effects_matter(pages: [Page], words: [Word]) {
  require pages.flat_map(page => effects(items_of(page.cues)))
    == words.flat_map(word => effects(word.items))
  claim same_outcome(all_items(pages), words.flat_map(word => word.items))

  effects_of_pages(pages)
  effects_of_words(words)
  letters_are_ignored(all_items(pages))
  letters_are_ignored(words.flat_map(word => word.items))  // Both sides come down to their effects.
}

proof fn effects_of_pages(pages: [Page]) {
  claim effects(all_items(pages)) == pages.flat_map(page => effects(items_of(page.cues)))
}

proof fn effects_of_words(words: [Word]) {
  claim effects(words.flat_map(word => word.items)) == words.flat_map(word => effects(word.items))
}

pub proof fn letters_are_ignored(items: [Item]) {
  claim same_outcome(effects(items), items)

  filter_of_effects(items, item => item is :event(_))
  filter_of_effects(items, item => item is :portrait(_))
  filter_of_effects(items, item => item is :color(_))
}

proof fn filter_of_effects(items: [Item], is_wanted: fn(Item) -> Bool) {
  require every item in items { not (item.is_drawn() and is_wanted(item)) }
  claim effects(items).filter(is_wanted) == items.filter(is_wanted)
}
