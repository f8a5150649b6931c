// Decides which line and page each word goes on, before any letter is revealed.
import ./dialogue { Item, Word, effects }
import ./font { Letter, Pixels }
import ./text_box { TextBox }

pub data Line { words: List<Word> }

// The lines that share one page.
pub data Sheet { lines: List<Line> }

pub fn width(item: Item, box: TextBox) -> Pixels {
  // Every claim about fitting or overlapping measures with this function.
  claim if item is :letter(letter) { result == letter.width }
  claim if item is :name { result == box.name_room }
  claim if not item.is_drawn() { result == 0 }

  match item {
    :letter(letter) => letter.width
    :name => box.name_room
    :pause(_) | :speed(_) | :sound(_) | :portrait(_) | :color(_) | :event(_) => 0
  }
}

pub spec fn total_width(items: [Item], box: TextBox) -> Int { items.sum(item => width(item, box)) }

pub fn measure(items: [Item], box: TextBox) -> Int {
  claim result == total_width(items, box)

  items.sum(item => Int(width(item, box)))
}

// What a line of these words shows. A space is only kept between two of them.
pub spec fn joined(words: [Word], box: TextBox) -> [Item] {
  claim effects(result) == words.flat_map(word => effects(word.items))

  last = words.last() else return []
  before = joined(words[..words.size - 1], box)
  if words.size > 1 and last.joint is :space {
    before + [space(box)] + last.items
  } else {
    before + last.items
  }
}

pub fn space(box: TextBox) -> Item { :letter(Letter { text: " ", width: box.space_width }) }

pub fn Line.items(self, box: TextBox) -> List<Item> {
  claim result == joined(@words, box)

  var items = List<Item>()
  for at, word in @words {
    if at > 0 and word.joint is :space { items.push(space(box)) }
    items.extend(word.items)
  }

  items
}

pub spec fn fits(words: [Word], box: TextBox) -> Bool {
  total_width(joined(words, box), box) <= box.width
}

pub fn lay_out(words: [Word], box: TextBox) -> List<Sheet> {
  require every word in words { word.items.sum(item => width(item, box)) <= box.width }

  // Each word is on one line, whole, and they're all there in order.
  claim result.flat_map(sheet => sheet.lines).flat_map(line => line.words) == words

  // Nothing spills out of the box.
  claim every sheet in result {
    1 <= sheet.lines.size <= box.lines and every line in sheet.lines { fits(line.words, box) }
  }

  paginate(wrap(words, box), box)
}

fn wrap(words: [Word], box: TextBox) -> List<Line> {
  proved require every word in words { total_width(word.items, box) <= box.width }
  claim result.flat_map(line => line.words) == words
  claim every line in result { fits(line.words, box) }

  var lines = List<Line>(), start = 0
  while start < words.size {
    rest = words[start..]
    count = words_on_line(rest, box)
    lines.push(Line { words: rest[..count] })
    start += count
  }

  lines
}

// Returns how many of these words go on a line that starts with the first of them.
fn words_on_line(words: [Word], box: TextBox) -> Int {
  proved require words.size > 0 and total_width(words[0].items, box) <= box.width
  claim 1 <= result <= words.size and fits(words[..result], box)

  // The line ends where the writer asked, and otherwise only when it's full.
  claim every at in 1..result { not words[at].joint.starts_line }
  claim result == words.size
    or words[result].joint.starts_line
    or not fits(words[..result + 1], box)

  var used = measure(words[0].items, box)
  for at in 1..words.size {
    invariant used == total_width(joined(words[..at], box), box) and used <= box.width

    word = words[at]
    if word.joint.starts_line { return at }
    used += measure(word.items, box) + if word.joint is :space { box.space_width } else { 0 }
    if used > box.width { return at }
  }

  words.size
}

fn paginate(take lines: List<Line>, box: TextBox) -> List<Sheet> {
  claim result.flat_map(sheet => sheet.lines) == old lines
  claim every sheet in result {
    1 <= sheet.lines.size <= box.lines and every line in sheet.lines { (old lines).has(line) }
  }

  var sheets = List<Sheet>(), current = List<Line>()
  for at, line in take lines {
    invariant sheets.flat_map(sheet => sheet.lines) + current == (old lines)[..at]

    if current.size == box.lines or (not current.is_empty() and line.starts_page()) {
      sheets.push(Sheet { lines: replace(edit current, []) })
    }

    current.push(line)
  }

  if not current.is_empty() { sheets.push(Sheet { lines: current }) }
  sheets
}

fn Line.starts_page(self) -> Bool { @words.first()?.joint == :page }
