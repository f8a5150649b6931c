// A game that has only the printed JSON, and follows README.md's steps for playing and skipping.
// None of this runs. It's here so that the rules are proved from a script's text to what a game
// does.
part game_proofs

import ./compiler
import ./dialogue { Item, Option, color_after, effects, portrait_after }
import ./menu
import ./outcome { letters_are_ignored, only_effects_matter, outcomes_join, same_outcome }
import ./player_name { PlayerName }
import ./playthrough { Action }
import ./printed {
  PrintedChoice, PrintedCue, PrintedPage, printed_choice, printed_cues, printed_page, printed_pages,
}
import ./script { items_in, meanings_of, parts_of, sections }
import ./skipping { played_before }
import ./text_box { Setup, TextBox }
import ./timeline { Choice, Cue, Page, all_items, items_of }
import ./tokens { Meaning }

// The effects that the game runs. The player watches any page that has no action.
pub spec fn effects_run(pages: [PrintedPage], actions: [Action]) -> [Item] {
  page = pages.first() else return []
  later = pages[1..]
  action = actions.first() else return effects_in(page.cues) + effects_run(later, [])
  skipped_at(page, action.skips_at)
    + if action.leaves { all_owed(later) } else { effects_run(later, actions[1..]) }
}

spec fn skipped_at(page: PrintedPage, frame: Int) -> [Item] {
  effects_in(page.cues.filter(cue => cue.frame < frame))
    + effects_in(page.owed_on_skip.filter(cue => cue.frame >= frame))
}

spec fn all_owed(pages: [PrintedPage]) -> [Item] {
  pages.flat_map(page => effects_in(page.owed_on_skip))
}

spec fn effects_in(cues: [PrintedCue]) -> [Item] {
  cues.flat_map(cue => if cue.effect() is some(item) { [item] } else { [] })
}

// However the player skips, the game fires the story events of a message's text, once and in order,
// and ends with the last portrait and color that are written there. It fires no option's events
// until the player picks one, on the last page, and then it fires just that one's.
pub proof fn game_follows_script(
  source: Str,
  setup: Setup,
  name: PlayerName,
  at: Size,
  actions: [Action],
) {
  require name.fits(setup.box)
  claim if script.parse(source, setup) returns messages
      and messages.get(at) is some(message)
      and compiler.compile(message.words, message.options, setup.box, name) returns pages {
    follows(printed_pages(pages), actions, parts_of(meanings_of(sections(source)[at + 1], setup)))
  }

  if script.parse(source, setup) returns messages
      and messages.get(at) is some(message)
      and compiler.compile(message.words, message.options, setup.box, name) returns pages {
    spec parts = parts_of(meanings_of(sections(source)[at + 1], setup))
    only_effects_matter(pages, message.words)
    pages_are_faithful(pages)
    run_keeps_outcome(printed_pages(pages), pages, actions)
    options_are_printed(pages, message.options, parts[1..], setup.box, name)
  }
}

spec fn follows(pages: [PrintedPage], actions: [Action], parts: [[Meaning]]) -> Bool {
  text = parts.first() else return false
  same_outcome(effects_run(pages, actions), items_in(text)) and end_with_options(pages, parts[1..])
}

spec fn end_with_options(pages: [PrintedPage], options: [[Meaning]]) -> Bool {
  last = pages.last() else return options.size == 0
  every page in pages[..pages.size - 1] { page.choices.size == 0 }
    and last.choices.size == options.size
    and every pick, choice in last.choices { plays(choice, options[pick]) }
}

spec fn plays(choice: PrintedChoice, option: [Meaning]) -> Bool {
  effects_in(choice.events) == effects(items_in(option))
    and every id: Text { (choice.goto == id) == option.has(:goto(id)) }
}

// However the player got to a page, it opens with the portrait and color that the game already has.
pub proof fn turning_a_page_keeps_the_look(pages: [Page], at: Size, actions: [Action]) {
  require at < pages.size

  spec printed = printed_pages(pages)
  spec so_far = effects_run(printed[..at], actions)
  claim printed[at].portrait == portrait_after(so_far) and printed[at].color == color_after(so_far)

  pages_are_faithful(pages)
  run_keeps_outcome(printed[..at], pages[..at], actions)
}

pub proof fn no_pause_or_sound_is_owed(page: Page, earlier: [Page]) {
  claim every cue in printed_page(page, earlier).owed_on_skip {
    cue.kind is :event | :portrait | :color
  }
}
