// Shows a writer each page as a box, with its timing and what a skip would owe.
import unicode
import ./dialogue { Goto }
import ./layout
import ./skipping
import ./text_box { TextBox }
import ./timeline { Cue, Page }

pub fn message(id: Str, goto: Goto?, pages: [Page], box: TextBox) -> Text {
  var out = ""
  for at, page in pages {
    if at > 0 { out.add("\n") }
    out.add("{id}, page {at + 1} of {pages.size}\n")
    out.add(picture(page, box))
    out.add(schedule(page))
    out.add(picks(page))
  }

  if goto is some(next) { out.add("Then: {next.written()}\n") }
  out
}

// A terminal's letters aren't the game's widths, so each line says how many pixels it takes.
fn picture(page: Page, box: TextBox) -> Text {
  var lines = List<Text>(), widths = List<Int>()
  for cue in page.cues {
    lines.grow_to(cue.line + 1, "")
    widths.grow_to(cue.line + 1, 0)
    if cue.item.is_drawn() { lines[cue.line].add(cue.item.written()) }
    widths[cue.line] += layout.width(cue.item, box)
  }

  for choice in page.choices {
    if choice.line < lines.size { lines[choice.line].add(" ") }
    lines.grow_to(choice.line + 1, "")
    widths.grow_to(choice.line + 1, 0)
    lines[choice.line].add("> ")
    for cue in choice.label {
      lines[cue.line].add(cue.item.written())
      widths[cue.line] = cue.x + layout.width(cue.item, box)
    }
  }

  columns = lines.map(line => unicode.display_width(line)).max() else 0
  var out = "┌{"─".repeat(columns + 2)}┐\n"
  for at, line in lines {
    out.add("│ {unicode.pad_end(line, columns)} │ {widths[at]}/{box.width}\n")
  }

  out + "└{"─".repeat(columns + 2)}┘\n"
}

data Row { frames: Text, what: Text }

fn schedule(page: Page) -> Text {
  // Letters that follow each other on a line share a row, and each effect has its own.
  var rows = List<Row>()
  for run in page.cues.chunks_by(cue => (cue.line, cue.item.is_drawn())) {
    if run[0].item.is_drawn() {
      text = run.map(cue => cue.item.written()).join("")
      rows.push(Row { frames: span(run[0].frame, run[run.size - 1].frame), what: "\"{text}\"" })
    } else {
      for cue in run {
        rows.push(Row { frames: "{cue.frame}", what: cue.item.written() })
      }
    }
  }

  rows.push(Row { frames: "{page.end_frame}", what: "waits for the player" })
  owed =
    skipping.owed(page, 0).map(cue => Row { frames: span(0, cue.frame), what: cue.item.written() })
  listed("frames", "cue", rows)
    + if owed.is_empty() { "A skip owes nothing.\n" } else { listed("a skip at", "owes", owed) }
}

fn picks(page: Page) -> Text {
  var out = ""
  for at, choice in page.choices {
    tags = skipping.played_by_pick(choice).join("")
    out.add("Pick {at + 1}: {if tags.is_empty() { "nothing" } else { tags }}\n")
  }

  out
}

fn span(first: Int, last: Int) -> Text {
  if first == last { "{first}" } else { "{first}-{last}" }
}

const frames_column = 9

fn listed(frames_title: Str, title: Str, rows: [Row]) -> Text {
  var out = "{frames_title.pad_start(frames_column)}  {title}\n"
  for row in rows {
    out.add("{row.frames.pad_start(frames_column)}  {row.what}\n")
  }

  out
}
