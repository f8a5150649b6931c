// A game that has only the printed JSON, and follows README.md's steps for playing and skipping.
// None of this runs. It's here so that the rules are proved from a script's text to what a game
// does.
part game_proofs

import ./compiler
import ./dialogue { Item, color_after, effects, portrait_after }
import ./player_name { PlayerName }
import ./playthrough { Action, letters_are_ignored, only_effects_matter }
import ./printed { PrintedCue, PrintedPage, printed_cues, printed_page, printed_pages }
import ./script { items_in, meanings_of, sections }
import ./skipping { outcomes_join, played_before, same_outcome }
import ./text_box { Setup }
import ./timeline { Cue, Page, all_items, items_of }

// The effects that the game runs. The player watches any page that has no action.
pub spec fn effects_run(pages: [PrintedPage], actions: [Action]) -> [Item] {
  page = pages.first() else return []
  later = pages[1..]
  action = actions.first() else return effects_in(page.cues) + effects_run(later, [])
  skipped_at(page, action.skips_at)
    + if action.leaves { all_owed(later) } else { effects_run(later, actions[1..]) }
}

spec fn skipped_at(page: PrintedPage, frame: Int) -> [Item] {
  effects_in(page.cues.filter(cue => cue.frame < frame))
    + effects_in(page.owed_on_skip.filter(cue => cue.frame >= frame))
}

spec fn all_owed(pages: [PrintedPage]) -> [Item] {
  pages.flat_map(page => effects_in(page.owed_on_skip))
}

spec fn effects_in(cues: [PrintedCue]) -> [Item] {
  cues.flat_map(cue => if cue.effect() is some(item) { [item] } else { [] })
}

// However the player skips, the game fires the story events that are written under a heading, once
// and in order, and ends with the last portrait and color that are written there.
pub proof fn game_follows_script(
  source: Str,
  setup: Setup,
  name: PlayerName,
  at: Size,
  actions: [Action],
) {
  require name.fits(setup.box)
  claim if script.parse(source, setup) returns messages
      and at < messages.size
      and compiler.compile(
        messages[at].words,
        messages[at].options,
        setup.box,
        name,
      ) returns pages {
    same_outcome(
      effects_run(printed_pages(pages), actions),
      items_in(meanings_of(sections(source)[at + 1], setup)),
    )
  }

  if script.parse(source, setup) returns messages
      and at < messages.size
      and compiler.compile(
        messages[at].words,
        messages[at].options,
        setup.box,
        name,
      ) returns pages {
    only_effects_matter(pages, messages[at].words)
    pages_are_faithful(pages)
    run_keeps_outcome(printed_pages(pages), pages, actions)
  }
}

// However the player got to a page, it opens with the portrait and color that the game already has.
pub proof fn turning_a_page_keeps_the_look(pages: [Page], at: Size, actions: [Action]) {
  require at < pages.size

  spec printed = printed_pages(pages)
  spec so_far = effects_run(printed[..at], actions)
  claim printed[at].portrait == portrait_after(so_far) and printed[at].color == color_after(so_far)

  pages_are_faithful(pages)
  run_keeps_outcome(printed[..at], pages[..at], actions)
}

pub proof fn no_pause_or_sound_is_owed(page: Page, earlier: [Page]) {
  claim every cue in printed_page(page, earlier).owed_on_skip {
    cue.kind is :event | :portrait | :color
  }
}
