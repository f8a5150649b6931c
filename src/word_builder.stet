// Groups a message's items into words.
//
// A tag that touches a word belongs to it. One that stands alone joins the word before it, or the
// word after it if it follows a line or page break. So tags never take up a space, a line or a
// page. Between two words with no break, the first portrait that stands alone belongs to the next
// speaker, so it and the tags after it join the word after.
import ./dialogue { Item, Joint, Word, letters, spellings }

pub type WordBuilder {
  words: List<Word> = [],
  joint: Joint = :page,                      // what comes before the next word
  pub readonly unfinished: List<Item> = [],  // the next word, so far
  pub readonly has_text: Bool = false,       // whether anything in `unfinished` is drawn
}
  claim @has_text == (letters(@unfinished).size > 0)

// All that has been added. The claims below say that none of it is lost, repeated or reordered.
pub spec fn WordBuilder.items(self) -> [Item] { @words.flat_map(word => word.items) + @unfinished }

// The letters of the words that have ended. The claims below say that each gap ends a word, and
// that nothing else does.
pub spec fn WordBuilder.ended(self) -> [[Item]] { spellings(@words) }

// The same, with the unfinished word.
pub spec fn WordBuilder.begun(self) -> [[Item]] {
  if @has_text { @ended() + [letters(@unfinished)] } else { @ended() }
}

pub fn WordBuilder.new() -> WordBuilder {
  claim result.items().size == 0 and result.begun().size == 0

  WordBuilder {}
}

pub fn WordBuilder.add_item(edit self, take item: Item) {
  claim @items() == (old self).items() + [old item]
  claim @ended() == (old self).ended() and @unfinished == old @unfinished + [old item]

  if item.is_drawn() { @has_text = true }
  @unfinished.push(item)
}

pub fn WordBuilder.add_gap(edit self, gap: Joint) {
  claim @items() == (old self).items()
  claim @ended() == (old self).begun() and not @has_text

  // Only a break can give a portrait that stands alone to the word before it.
  claim if not (old self).has_text and gap is :space | :wrap {
    @unfinished.count(item => item is :portrait(_))
      == (old @unfinished).count(item => item is :portrait(_))
  }

  is_blank_line = gap is :line and @joint.starts_line
  if @has_text or is_blank_line {
    @end_word()
    @joint = gap
  } else {
    if not @joint.starts_line { @join_last_word(tags_left_behind(@unfinished, gap)) }
    if Int(gap) > Int(@joint) { @joint = gap }
  }
}

// How many of these lone tags go to the word before. The rest wait to see what comes next.
fn tags_left_behind(tags: [Item], gap: Joint) -> Int {
  if gap.starts_line { return tags.size }
  tags.find_where(tag => tag is :portrait(_)) else tags.size
}

pub fn WordBuilder.finish(take self) -> List<Word> {
  claim result.flat_map(word => word.items) == (old self).items()
  claim spellings(result) == (old self).begun()

  if @has_text { @end_word() } else { @join_last_word(@unfinished.size) }
  @words
}

fn WordBuilder.end_word(edit self) {
  claim @items() == (old self).items() and @unfinished.is_empty()
  claim @ended() == (old self).begun()

  @words.push(Word { joint: @joint, items: @unfinished.split_off(0) })
  @has_text = false
}

// Moves the first `count` tags of `unfinished`. In a message that has only tags, they become a word
// of their own.
fn WordBuilder.join_last_word(edit self, count: Int) {
  proved require not @has_text and 0 <= count <= @unfinished.size
  claim @ended() == (old self).ended()
  claim @items() == (old self).items() and @unfinished == (old @unfinished)[count..]

  if count == 0 { return }
  var last = @words.pop() else Word { joint: @joint, items: [] }
  waiting = @unfinished.split_off(count)
  last.items.append(replace(edit @unfinished, waiting))
  @words.push(last)
}

// Removes the blank lines after the last word, and gives it their tags.
pub fn drop_closing_breaks(edit words: List<Word>) {
  claim words.flat_map(word => word.items) == (old words).flat_map(word => word.items)
  claim spellings(words) == spellings(old words)

  last = words.find_last_where(word => word.items.any(item => item.is_drawn())) else return
  blank_lines = words.split_off(last + 1)
  proof blank_lines_spell_nothing(blank_lines)
  words[last].items.append(blank_lines.flat_map(word => word.items))
}

proof fn blank_lines_spell_nothing(words: [Word]) {
  require every word in words { not word.items.any(item => item.is_drawn()) }
  claim spellings(words).size == 0 and letters(words.flat_map(word => word.items)).size == 0

  if words.size > 0 { blank_lines_spell_nothing(words[..words.size - 1]) }
}
