// States the rules about skipping for a whole message, from the words that the writer wrote to what
// a game does with the answers of `skip`. game.stet does the same for one that follows the JSON.
// The command doesn't call this. It's here to be proved.
import ./compiler
import ./continue_mark { ContinueMark }
import ./dialogue { Item, Option, Word, effects }
import ./outcome { only_effects_matter, outcomes_join, same_outcome }
import ./player_name { PlayerName }
import ./skipping
import ./text_box { TextBox }
import ./timeline { Page, all_items, items_of }

// What a player does on one page. A frame after the page's end means that they watched all of it.
pub data Action { skips_at: Int, leaves: Bool }

// Returns all that a game does before any option is picked, given what the player does on each
// page. They watch any page that has no action.
pub fn play(
  words: [Word],
  options: [Option],
  box: TextBox,
  name: PlayerName,
  actions: [Action],
) -> List<Item> {
  proved require name.fits(box)
  claim same_outcome(result, words.flat_map(word => word.items))

  pages = compiler.compile(words, options, box, name)
  proof only_effects_matter(pages, words)
  play_pages(pages, actions)
}

// The same story events fire in the same order with any continue mark, or with none, even though
// the pages may turn elsewhere and the player may skip at other moments.
pub proof fn mark_keeps_the_story(
  words: [Word],
  options: [Option],
  box: TextBox,
  mark: ContinueMark,
  name: PlayerName,
  actions: [Action],
  other_actions: [Action],
) {
  spec marked = TextBox { ..box, continue_mark: mark }

  require name.fits(box) and name.fits(marked)

  claim if play(words, options, marked, name, actions) returns with_mark
      and play(words, options, box, name, other_actions) returns otherwise {
    same_outcome(with_mark, otherwise)
  }
}

fn play_pages(pages: [Page], actions: [Action]) -> List<Item> {
  claim same_outcome(result, all_items(pages))

  var done = List<Item>()
  for at, page in pages {
    invariant same_outcome(done, all_items(pages[..at]))

    action = actions.get(at) else Action { skips_at: page.end_frame + 1, leaves: false }
    played = page.cues.filter(cue => cue.frame < action.skips_at)
    if action.leaves {
      rest = played.map(cue => cue.item)
        + skipping.owed_on_leaving(page, action.skips_at, pages[at + 1..])
      proof outcomes_join(
        done,
        all_items(pages[..at]),
        rest,
        items_of(page.cues) + all_items(pages[at + 1..]),
      )
      return done + rest
    }

    on_page = (played + skipping.owed(page, action.skips_at)).map(cue => cue.item)
    proof outcomes_join(done, all_items(pages[..at]), on_page, items_of(page.cues))
    done.append(on_page)
  }

  done
}
