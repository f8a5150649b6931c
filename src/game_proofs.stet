part of game

// Watching the printed page, skipping it and never seeing it all end as watching `page` does.
spec fn is_faithful(printed: PrintedPage, page: Page) -> Bool {
  same_outcome(effects_in(printed.cues), items_of(page.cues))
    and same_outcome(effects_in(printed.owed_on_skip), items_of(page.cues))
    and every frame: Int {
      same_outcome(skipped_at(printed, frame), items_of(page.cues))
    }
}

spec fn are_faithful(printed: [PrintedPage], pages: [Page]) -> Bool {
  printed.size == pages.size and every at, page in pages { is_faithful(printed[at], page) }
}

spec fn stands_for(printed: [PrintedCue], cues: [Cue]) -> Bool {
  printed.size == cues.size and every at, cue in cues {
    printed[at].frame == cue.frame
      and if cue.item.is_drawn() {
        printed[at].effect() is none
      } else {
        printed[at].effect() == cue.item
      }
  }
}

proof fn cues_are_printed(cues: [Cue], played: [Item]) {
  claim stands_for(printed_cues(cues, played), cues)
}

proof fn same_effects(printed: [PrintedCue], cues: [Cue], is_wanted: fn(Int) -> Bool) {
  require stands_for(printed, cues)
  claim effects_in(printed) == effects(items_of(cues))
  claim effects_in(printed.filter(cue => is_wanted(cue.frame)))
    == effects(items_of(cues.filter(cue => is_wanted(cue.frame))))

  if cues.size > 0 {
    same_effects(printed[..cues.size - 1], cues[..cues.size - 1], is_wanted)
  }
}

proof fn page_is_faithful(page: Page, earlier: [Page], frame: Int) {
  spec printed = printed_page(page, earlier)
  claim same_outcome(effects_in(printed.cues), items_of(page.cues))
  claim same_outcome(effects_in(printed.owed_on_skip), items_of(page.cues))
  claim same_outcome(skipped_at(printed, frame), items_of(page.cues))

  spec owed = skipping.owed(page, 0)
  cues_are_printed(page.cues, all_items(earlier))
  cues_are_printed(owed, all_items(earlier))
  same_effects(printed.cues, page.cues, each => each < frame)
  same_effects(printed.owed_on_skip, owed, each => each >= frame)
  skipping.one_list_is_enough(page, frame)
  spec run = items_of(played_before(page, frame) + skipping.owed(page, frame))
  prove skipped_at(printed, frame) == effects(run)
  prove played_before(page, 0).size == 0
  letters_are_ignored(items_of(page.cues))
  letters_are_ignored(items_of(owed))
  letters_are_ignored(run)
}

proof fn pages_are_faithful(pages: [Page]) {
  claim are_faithful(printed_pages(pages), pages)

  prove every at in 0..pages.size {
    is_faithful(printed_page(pages[at], pages[..at]), pages[at])
  } by {
    page_is_faithful(pages[at], pages[..at], 0)
    prove every frame: Int {
      same_outcome(
        skipped_at(printed_page(pages[at], pages[..at]), frame),
        items_of(pages[at].cues),
      )
    } by {
      page_is_faithful(pages[at], pages[..at], frame)
    }
  }
}

proof fn leaving_keeps_outcome(printed: [PrintedPage], pages: [Page]) {
  require are_faithful(printed, pages)
  claim same_outcome(all_owed(printed), all_items(pages))

  if pages.size > 0 {
    leaving_keeps_outcome(printed[1..], pages[1..])
    outcomes_join(
      effects_in(printed[0].owed_on_skip),
      items_of(pages[0].cues),
      all_owed(printed[1..]),
      all_items(pages[1..]),
    )
  }
}

proof fn run_keeps_outcome(printed: [PrintedPage], pages: [Page], actions: [Action]) {
  require are_faithful(printed, pages)
  claim same_outcome(effects_run(printed, actions), all_items(pages))

  if pages.size == 0 { return }
  spec first = items_of(pages[0].cues)
  spec rest = all_items(pages[1..])
  prove all_items(pages) == first + rest
  if actions.first() is some(action) {
    spec skipped = skipped_at(printed[0], action.skips_at)
    leaving_keeps_outcome(printed[1..], pages[1..])
    outcomes_join(skipped, first, all_owed(printed[1..]), rest)
    run_keeps_outcome(printed[1..], pages[1..], actions[1..])
    outcomes_join(skipped, first, effects_run(printed[1..], actions[1..]), rest)
  } else {
    run_keeps_outcome(printed[1..], pages[1..], [])
    outcomes_join(effects_in(printed[0].cues), first, effects_run(printed[1..], []), rest)
  }
}

proof fn option_is_printed(choice: Choice, played: [Item], written: [Meaning]) {
  require items_of(choice.events) == effects(items_in(written))
  require script.is_goto_of(choice.goto, written)
  claim plays(printed_choice(choice, played), written)

  same_effects(printed_cues(choice.events, played), choice.events, _ => true)
}

proof fn options_are_printed(
  pages: [Page],
  options: [Option],
  written: [[Meaning]],
  box: TextBox,
  name: PlayerName,
) {
  require script.are_options_of(options, written, box) and (options.size == 0 or pages.size > 0)
  require every at, page in pages {
    if at == pages.size - 1 {
      menu.are_shown(page.choices, options, page.end_frame, box, name)
    } else {
      page.choices.size == 0
    }
  }

  claim end_with_options(printed_pages(pages), written)

  if pages.size == 0 { return }
  spec last = pages[pages.size - 1]
  spec played = all_items(pages[..pages.size - 1]) + items_of(last.cues)
  prove every at in 0..written.size {
    plays(printed_choice(last.choices[at], played), written[at])
  } by {
    option_is_printed(last.choices[at], played, written[at])
  }
}
