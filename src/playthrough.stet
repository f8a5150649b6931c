// States the rules about skipping for a whole message, from the words that the writer wrote to what
// a game does with the answers of `skip`. game.stet does the same for one that follows the JSON.
// The command doesn't call this. It's here to be proved.
import ./compiler
import ./continue_mark { ContinueMark }
import ./dialogue { Item, Option, Word, effects }
import ./player_name { PlayerName }
import ./skipping { played_before, same_outcome }
import ./text_box { TextBox }
import ./timeline { Page, all_items, items_of }

// What a player does on one page. A frame after the page's end means that they watched all of it.
pub data Action { skips_at: Int, leaves: Bool }

// Returns all that a game does before any option is picked, given what the player does on each
// page. They watch any page that has no action.
pub fn play(
  words: [Word],
  options: [Option],
  box: TextBox,
  name: PlayerName,
  actions: [Action],
) -> List<Item> {
  proved require name.fits(box)
  claim same_outcome(result, words.flat_map(word => word.items))

  pages = compiler.compile(words, options, box, name)
  proof only_effects_matter(pages, words)
  play_pages(pages, actions)
}

// The same story events fire in the same order with any continue mark, or with none, even though
// the pages may turn elsewhere and the player may skip at other moments.
pub proof fn mark_keeps_the_story(
  words: [Word],
  options: [Option],
  box: TextBox,
  mark: ContinueMark,
  name: PlayerName,
  actions: [Action],
  other_actions: [Action],
) {
  spec marked = TextBox { ..box, continue_mark: mark }

  require name.fits(box) and name.fits(marked)

  claim if play(words, options, marked, name, actions) returns with_mark
      and play(words, options, box, name, other_actions) returns otherwise {
    same_outcome(with_mark, otherwise)
  }
}

fn play_pages(pages: [Page], actions: [Action]) -> List<Item> {
  claim same_outcome(result, all_items(pages))

  var done = List<Item>()
  for at, page in pages {
    invariant same_outcome(done, all_items(pages[..at]))

    action = actions.get(at) else Action { skips_at: page.end_frame + 1, leaves: false }
    played = page.cues.filter(cue => cue.frame < action.skips_at)
    if action.leaves {
      rest = played.map(cue => cue.item)
        + skipping.owed_on_leaving(page, action.skips_at, pages[at + 1..])
      proof skipping.outcomes_join(
        done,
        all_items(pages[..at]),
        rest,
        items_of(page.cues) + all_items(pages[at + 1..]),
      )
      return done + rest
    }

    on_page = (played + skipping.owed(page, action.skips_at)).map(cue => cue.item)
    proof skipping.outcomes_join(done, all_items(pages[..at]), on_page, items_of(page.cues))
    done.append(on_page)
  }

  done
}

pub proof fn only_effects_matter(pages: [Page], words: [Word]) {
  require pages.flat_map(page => effects(items_of(page.cues)))
    == words.flat_map(word => effects(word.items))
  claim same_outcome(all_items(pages), words.flat_map(word => word.items))

  effects_of_pages(pages)
  effects_of_words(words)
  letters_are_ignored(all_items(pages))
  letters_are_ignored(words.flat_map(word => word.items))  // Both sides come down to their effects.
}

proof fn effects_of_pages(pages: [Page]) {
  claim effects(all_items(pages)) == pages.flat_map(page => effects(items_of(page.cues)))
}

proof fn effects_of_words(words: [Word]) {
  claim effects(words.flat_map(word => word.items)) == words.flat_map(word => effects(word.items))
}

pub proof fn letters_are_ignored(items: [Item]) {
  claim same_outcome(effects(items), items)

  filter_of_effects(items, item => item is :event(_))
  filter_of_effects(items, item => item is :portrait(_))
  filter_of_effects(items, item => item is :color(_))
}

proof fn filter_of_effects(items: [Item], is_wanted: fn(Item) -> Bool) {
  require every item in items { not (item.is_drawn() and is_wanted(item)) }
  claim effects(items).filter(is_wanted) == items.filter(is_wanted)
}
