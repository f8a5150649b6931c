// Helpers that several modules' tests share.
import ./compiler
import ./player_name { PlayerName }
import ./script
import ./text_box { Setup }
import ./timeline { Page }

// In this font, "i" is 1 wide, "W" is 3, and a space and most other letters are 2. A name is at
// most two letters, so it needs 6. An option's cursor takes 3. `more` has other fields, each with a
// comma after it.
pub fn small_setup(width: Int = 20, lines: Int = 2, more: Str = "") -> Setup {
  text_box.parse("""
    \{"width": {width}, "lines": {lines}, "frames_per_letter": 2, "name": \{"max_letters": 2},
      {more} "cursor_width": 3, "widths": \{"i": 1, "W": 3, " abcdefghé.#=[]\\\\": 2}}
    """)
}

// Compiles a message that has no options.
pub fn pages_of(body: Str, width: Int = 20) -> List<Page> {
  setup = small_setup(width)
  message = script.parse("== test\n{body}", setup)[0]
  compiler.compile(message.words, [], setup.box, PlayerName.unknown())
}
