import ./samples { small_setup }
import ./script

fn played(skips_at: Int, leaves: Bool) -> Text {
  setup = small_setup()
  source = "== test\na[sound bell][event one]b[pause 5][page][portrait x]c[portrait y][event two]"
  message = script.parse(source + each("", "[choice]d[event unpicked]"), setup)[0]
  play(
    message.words,
    message.options,
    setup.box,
    PlayerName.unknown(),
    [Action { skips_at, leaves }; 2],
  )
    .map(item => item.written())
    .join("")
}

test "watching, skipping each page, and leaving" {
  expect played(99, false)
    == "a[sound bell][event one]b[pause 5][portrait x]c[portrait y][event two]"
  expect played(1, false) == "a[event one][portrait x]c[portrait y][event two]"
  expect played(1, true) == "a[event one][portrait y][event two]"
}
