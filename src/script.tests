import unicode
import ./samples { small_setup }

// Shows each word with the joint that comes before it.
fn words_of(body: Str) -> Text {
  parse("== test\n{body}", small_setup())[0].words
    .map(word => {
      "{word.joint.name}:{word.items.map(item => item.written()).join("")}"
    })
    .join(" ")
}

fn problems_in(source: Str) -> List<Text> {
  _ = parse(source, small_setup()) catch BadScript(e) {
    return e.problems.map(each => "{each.place.line}:{each.place.column}: {each.message}")
  }

  []
}

test "a script has messages, comments and any line endings" {
  messages =
    parse("\u{feff}# about\r\n\r\n== one\r\na\r\n # b\r\nc\r\n  == two \r\nd", small_setup())
  expect messages.map(message => "{message.id} {message.words.size}") == ["one 2", "two 1"]
  expect parse("", small_setup()).is_empty()
}

test "a line's first visible character, and what's around it, decide its kind" {
  for line in ["", " \t"] { expect kind_of(line) == :blank }
  for line in ["a = b # c", `\#1`, "\u{a0}"] { expect kind_of(line) == :dialogue }
  for line in ["== a", " ==\ta"] { expect kind_of(line) == :heading }
  for line in ["#", " # a", "##a"] { expect kind_of(line) == :comment }
  for line in ["=====", "==a", "＝＝ a"] { expect kind_of(line) == :bad_heading }
  expect kind_of("#1") == :bad_comment
  expect kind_of("\u{feff}== a") == :hidden_heading
  expect kind_of("\u{3000}# a") == :hidden_comment
}

test "gaps between words" {
  expect words_of("  a  b\nc \n") == "page:a space:b space:c"
  expect words_of("\na\n\n\nb[page]\n\nc\n\n") == "page:a page:b page:c"
  expect words_of("a[wrap]b [wrap]c [line]\nd[line]") == "page:a wrap:b space:c line:d"
  expect words_of("[line]a[line][line]b[line]\n\nc") == "page: line:a line: line:b page:c"
}

test "a tag joins the word that it touches, or else the nearest on its side of a break" {
  expect words_of("a[pause 1] [pause 2] [pause 3]b[pause 4]c")
    == "page:a[pause 1][pause 2] space:[pause 3]b[pause 4]c"
  expect words_of("[portrait x]\n\na [sound y]\n\n[event z]\n\nb")
    == "page:[portrait x]a[sound y] page:[event z]b"
  expect words_of("a[line][color red] b") == "page:a line:[color red]b"
}

test "the first lone portrait and all after it act as if they touched the next word" {
  gaps = [" ", "\n", "[wrap]", "\n# c\n"]
  (first, middle, last) = (each(gaps), each(gaps), each(gaps))
  moved = ["[portrait x]", "[event y]", "[portrait z]", "[pause 1]"]
  start = "a[portrait w] [sound v]"
  expect words_of("{start}{each("", first)}{moved.join(middle)}{last}[color u][name]")
    == words_of("{start} {moved.join("")}[color u][name]")
}

test "a lone portrait stays with the word before it if a break or no word follows" {
  rest = each("[line]b", "[wrap] [page]b", "\n\nb", "[line][line]b", "", "[choice]b")
  expect words_of("a [portrait x] [event y] {rest}") == words_of("a[portrait x][event y]{rest}")
}

test "a story event isn't lost when no word follows it" {
  expect words_of("a\n\n[event leave]\n\n") == "page:a[event leave]"
  expect words_of("[event leave] [event return]") == "page:[event leave][event return]"
}

test "a word has to fit on a line, with the longest name and across its tags" {
  expect problems_in("== a\naaaaa[pause 1]aaaaa [name]aaaaaaa aaaaaaaaaa[wrap]a").is_empty()
  expect problems_in("== a\nb [sound x]aaaaa[pause 1]aaaaai\n[name]aaaaaaaa b") == [
    "2:12: this word is 21 wide, but the box is 20. Split it with [wrap]",
    "3:1: this word is 22 wide, but the box is 20. Split it with [wrap]",
  ]
}

test "every mistake is reported, in order" {
  expect problems_in("\nab\n== a\nzaz [nod]\n== a\nz\n== b c\na\n== d\n# nothing\n== e\n[page]")
    == [
      `2:1: expected "== ID" before any dialogue`,
      `4:1: the box file has no width for "z" (U+007A)`,
      "4:5: there's no tag [nod]",
      "5:1: there's already a message called a",
      `7:1: expected "== ID", where ID is one word`,
      "9:1: this message is empty",
      "11:1: this message is empty",
    ]
}

expect problems_in("== a\u{1b}\na") == [`1:1: expected "== ID", where ID is one word`]

test "a bad heading is listed once with the other mistakes, and causes no more" {
  mistake = `expected "== ID", with a space before ID. To show =, write \=`
  expect problems_in("=====\n== a\n[nod][goto b]\n  ==b\nb[goto c]\n=====\n= c\nc[nod]\n==\na") == [
    "1:1: {mistake}",
    "3:1: there's no tag [nod]",
    "4:1: {mistake}",
    "6:1: {mistake}",
    "7:1: {mistake}",
    "8:2: there's no tag [nod]",
    "9:1: {mistake}",
  ]

  expect problems_in("== a\na\n \u{a0}== b\nb")
    == ["3:2: \"\u{a0}\" (U+00A0) can't come before a heading or a comment"]
}

test "a line that only looks blank isn't taken for a page break" {
  expect problems_in("== a\na\n\u{a0}\nb\n\u{b}\nc") == [
    "3:1: the box file has no width for \"\u{a0}\" (U+00A0)",
    "5:1: a line has to end with LF or CR LF, and not U+000B",
  ]

  var setup = small_setup()
  setup.font.default_width = 2
  expect parse("== a\na\n\u{a0}\nb", setup)[0].words.map(word => word.joint)
    == [:page, :space, :space]
  expect words_of("a\n \t\nb") == "page:a page:b"
}

test "a comment can't hide what follows a lone carriage return" {
  expect problems_in("== a\na\n# b\r[event give]")
    == ["3:4: a line has to end with LF or CR LF, and not U+000D"]
  expect problems_in("# about\r== a\ra[event give]\r")
    == ["1:8: a line has to end with LF or CR LF, and not U+000D"]
}

// With a default width, nothing is refused just because the font lacks it.
fn lenient_setup() -> Setup {
  var setup = small_setup(1000)
  setup.font.default_width = 2
  setup
}

fn refused_lines(source: Str) -> List<Int> {
  _ = parse(source, lenient_setup()) catch BadScript(e) {
    return Set.of(e.problems.map(each => each.place.line)).keys()
  }

  []
}

test "a comment can't hide what follows any other kind of line break" {
  ending = each("\u{b}", "\u{c}", "\u{85}", "\u{2028}", "\u{2029}")
  expect refused_lines("== a\na\n# b{ending}[event give]") == [3]
  expect refused_lines("# about{ending}== a{ending}a[event give]{ending}") == [1]
}

test "a comment isn't played for having a carriage return in a tag" {
  expect refused_lines("== a\na\n# cut: [event\rgive]") == [3]
}

test "a stray line break is a mistake in a heading, a word or a tag too" {
  ending = each("\r", "\u{b}", "\u{c}", "\u{85}", "\u{2028}", "\u{2029}")
  expect refused_lines("=={ending}a\na{ending}b\n[event give{ending}key]") == [1, 2, 3]
  expect problems_in("== a\n  é{ending}b")
    == ["2:4: a line has to end with LF or CR LF, and not {characters.describe(ending)}"]
}

test "a heading or a comment isn't played because something unseen comes before it" {
  // This is two files joined by cat, each of which began with a byte-order mark.
  expect refused_lines("\u{feff}== a\na\n\u{feff}== b\nb[event give]\n") == [3]
  expect refused_lines("== a\na\n\u{3000}# cut: [event give]") == [3]
}

test "dialogue may start with something unseen, and with a backslash it may look like a comment" {
  expect refused_lines("== a\n\u{3000}a # b\n\u{200f}\\#1\n\u{a0}\\== b\n\u{a0}\\= c").is_empty()
  expect problems_in("== a\na\n \u{a0}# b")[0]
    == "3:2: \"\u{a0}\" (U+00A0) can't come before a heading or a comment"
}

// Lists each message's ID and story events.
fn story_of(messages: [Message]) -> List<Text> {
  messages.map(message => {
    events = message.words.flat_map(word => word.items).filter(item => item is :event(_))
    message.id + events.map(item => item.written()).join("")
  })
}

test "nothing unseen at the start of a line changes which events a message fires" {
  setup = lenient_setup()
  lines = ["== a\n", "a[event one]\n", "# [event cut]\n", "== b\n", "[event two]\n"]
  at = each(0..lines.size)
  for code in 0..=0x10ffff {
    c = Char.of(u32(code)) else continue
    if not c.is_space() and not unicode.is_default_ignorable(c) { continue }
    for unseen in ["{c}", " {c}\t{c} "] {
      source = lines[..at].join("") + unseen + lines[at..].join("")
      messages = parse(source, setup) catch BadScript(e) {
        expect e.problems.any(problem => problem.place.line == at + 1)
        continue
      }

      expect (code, story_of(messages)) == (code, ["a[event one]", "b[event two]"])
    }
  }
}

// Every line of up to five of these characters whose first visible one is among `signs`.
fn lines_starting_with(signs: [Str]) -> List<Text> {
  characters = ["=", "＝", "#", "b", " ", "\t", "\u{c}", "\u{3000}", "\u{200b}"]
  var lines: List<Text> = [""]
  for _ in 0..5 {
    lines = [Text("")] + lines.flat_map(line => characters.map(c => "{line}{c}"))
  }

  lines.filter(
    line => signs.any(sign => unicode.trim(line.replace("\u{200b}", "")).starts_with(sign))
  )
}

test "a line that starts with an equals sign is a proper heading, or else is refused" {
  for line in lines_starting_with(["=", "＝"]) {
    source = "== a\na[event one]\n{line}\nb[event two]"
    words = line.trim_start()
      .replace("\t", " ")
      .split(' ')
      .filter(word => word != "")
      .map(word => Text(word))
    if words is ["==", id] and id.chars.all(c => c is '=' | '＝' | '#' | 'b') {
      expect story_of(parse(source, lenient_setup())) == ["a[event one]", "{id}[event two]"]
    } else {
      expect (line, refused_lines(source)) == (line, [3])
    }
  }
}

test "a line that starts with # is a proper comment, or else is refused" {
  for line in lines_starting_with(["#"]) {
    source = "== a\na\n{line}\r\nb"
    text = line.trim_start()
    is_proper = text == "#" or ["# ", "#\t", "##"].any(start => text.starts_with(start))
    if is_proper and not line.trim().contains("\u{c}") {
      expect parse(source, lenient_setup()) == parse("== a\na\nb", lenient_setup())
    } else {
      expect (line, refused_lines(source)) == (line, [3])
    }
  }
}

test "nothing unseen is accepted anywhere in a tag, or after a heading's ==" {
  setup = lenient_setup()

  // The character takes the place of each _.
  shape = each(
    "==_a\na",
    "== a_b\na",
    "== a_\r\na",
    "== a _ \na",
    "== a\n[_line]a",
    "== a\n[name_]",
    "== a\n[pause_1]",
    "== a\n[sound _x]",
    "== a\n[portrait x_]",
    "== a\n[color x_y]",
    "== a\n[event give_key]",
    "== a\na[goto b_]\n== b\nb",
    "== a\n[event give key _ 1]",
  )

  for code in 0..=0x10ffff {
    c = Char.of(u32(code)) else continue
    if c is ' ' | '\t' | '\n' { continue }
    if not c.is_space() and not unicode.is_default_ignorable(c) { continue }
    source = shape.replace("_", "{c}")
    _ = parse(source, setup) catch BadScript(e) {
      expect e.problems.any(problem => problem.message.contains("U+{code.hex(4).upper_ascii()}"))
      continue
    }

    panic("U+{code.hex(4)} was accepted")
  }
}

test "the first unseen character of a tag or a heading is listed with the other mistakes" {
  expect problems_in("== a b\u{a0}\u{3000}\n[nod][event a\u{2003}\u{a0} b\u{3000}]") == [
    "1:1: a heading can't have \"\u{a0}\" (U+00A0)",
    "2:1: there's no tag [nod]",
    "2:6: a tag can't have \"\u{2003}\" (U+2003)",
  ]
}

test "a tag or a heading may have spaces and tabs, and dialogue may have anything unseen" {
  source = "==\t鍵 \t\r\na\u{3000}\u{200b}[ event\tgive  鍵\t]\u{a0}\n# [event\u{a0}cut]"
  expect story_of(parse(source, lenient_setup())) == ["鍵[event give 鍵]"]
}

test "a [goto] comes last in its message, and doesn't affect its words" {
  text = each("a", "a b ", "a[line]", "a[line][line]", "a\n\n", "[event x]", "a[page][event x]")
  message = parse("== a\n{text}[goto b] \n\n# b\n== b\nb", small_setup())[0]
  expect message.goto?.id == "b"
  expect message.words == parse("== a\n{text}", small_setup())[0].words
}

test "nothing but whitespace may follow a [goto], and something has to come before it" {
  after = each("a", "\n\na", "[event x]", "[wrap]", "[line]", "[page]", "[goto b]")
  expect problems_in("== a\na[goto b]{after}\n== b\nb")
    == ["2:2: [goto b] has to end an option, or a message that has none"]
  expect problems_in("== a\n[line] [goto b]\n== b\nb") == ["1:1: this message has only a [goto]"]
}

test "a [goto] has to name a message" {
  expect problems_in("== a\na[goto bedroom]\n== bed\n[nod][goto a]")
    == ["2:2: there's no message called bedroom", "4:1: there's no tag [nod]"]
}

test "each circle is reported once, without the messages that only lead into it" {
  source = "== a\na[goto c]\n== b\na[goto c]\n== c\na[goto b]\n== d\na[goto d]\n== e\na[goto b]"
  expect problems_in(source) == [
    "6:2: this [goto] traps the player in a circle of messages: c, b",
    "8:2: this [goto] traps the player in a circle of messages: d",
  ]
}

fn options_of(body: Str) -> List<Text> {
  parse("== test\n{body}", small_setup(lines: 3))[0].options.map(option => {
    (option.label + option.events).map(item => item.written()).join("")
      + (option.goto?.written() else "")
  })
}

test "an option has a label, story events and a [goto], which may lead back" {
  expect options_of("a[choice]b[event x]c[event y][goto test]\n\n[choice][name]")
    == ["bc[event x][event y][goto test]", "[name]"]
  expect options_of("a[choice] [event x] b \n\n# c\n [event y] d\ne [event z] \n\n")
    == ["b d e[event x][event y][event z]"]
}

test "gaps and breaks before the options are ignored, and tags there join the last word" {
  gap = each("", " ", "\n\n", "[wrap]", "[line]", "[line][line][line]", "[page][line][page]")
  expect words_of("a[line][line]b{gap}[event x]{gap}[pause 1]{gap}[choice]c")
    == "page:a line: line:b[event x][pause 1]"
}

test "an option can't have other tags" {
  tag = each("wrap", "line", "page", "pause 1", "speed 1", "sound x", "portrait x", "color x")
  expect problems_in("== a\na[choice]b[{tag}]")
    == ["2:11: an option's only tags are [name], [event] and [goto]"]
}

test "options need a question, and each needs a label" {
  expect problems_in("== a\n[event x][line]\n[choice]b\n[choice] [event y]\n[choice]") == [
    "3:1: options need a letter or [name] before them",
    "4:1: this option has no label",
    "5:1: this option has no label",
  ]

  expect problems_in("== a\nz[choice]z") == [`2:1: the box file has no width for "z" (U+007A)`]
}

test "a message with options has a [goto] only at the end of one, and it has to name a message" {
  expect problems_in("== a\na[goto b]\n[choice]a[goto b][event x]\n[choice]a[goto c]\n== b\nb") == [
    "2:2: [goto b] has to end an option, or a message that has none",
    "3:10: [goto b] has to end an option, or a message that has none",
    "4:10: there's no message called c",
  ]
}

test "an option has to fit on a line, with its cursor and the longest name" {
  expect problems_in("== a\na[choice] [name]  aaaai ").is_empty()
  expect problems_in("== a\na[choice][name] aaaaa\n[choice]aaaaaaaaaaa") == [
    "2:2: this option is 21 wide with its cursor, but the box is 20",
    "3:1: this option is 25 wide with its cursor, but the box is 20",
  ]
}

test "options that can't share a line need one each" {
  expect problems_in("== a\na[choice]a[choice]b[choice]W").is_empty()
  expect problems_in("== a\na[choice]a[choice]W[choice]W")
    == ["2:2: these options need 3 lines, but the box has 2"]
}
