// What a script says, before it's laid out or timed.
import unicode
import ./font { Letter }
import ./numbers { Frames }

// Something that happens in the story, such as handing over an item. The game gives it its meaning.
pub data Event { name: Text, arguments: List<Text> }

// The smallest part of a message. Letters and the name are drawn, and the rest are effects.
pub type Item =
  | letter(Letter)
  | name
  | pause(Frames)
  | speed(Frames)
  | sound(Text)
  | portrait(Text)
  | color(Text)
  | event(Event)

pub fn Item.is_drawn(self) -> Bool { self is :letter(_) | :name }

// Writes the item as a script does, but without escapes.
pub fn Item.written(self) -> Text {
  match self {
    :letter(letter) => letter.text
    :name => "[name]"
    :pause(frames) => "[pause {frames}]"
    :speed(frames) => "[speed {frames}]"
    :sound(name) => "[sound {name}]"
    :portrait(name) => "[portrait {name}]"
    :color(name) => "[color {name}]"
    :event(event) => "[event {([event.name] + event.arguments).join(" ")}]"
  }
}

// A game looks up IDs and the words of tags, so each has to be just the one word that a writer
// sees.
pub spec fn is_visible(word: Str) -> Bool {
  every c in word.char_list() { not c.is_space() and not unicode.is_default_ignorable(c) }
}

pub spec fn Item.has_visible_words(self) -> Bool {
  match self {
    :sound(name) | :portrait(name) | :color(name) => is_visible(name)
    :event(event) => is_visible(event.name)
      and every argument in event.arguments { is_visible(argument) }
    :letter(_) | :name | :pause(_) | :speed(_) => true
  }
}

pub spec fn letters(items: [Item]) -> [Item] { items.filter(item => item.is_drawn()) }
pub spec fn effects(items: [Item]) -> [Item] { items.filter(item => not item.is_drawn()) }

// What comes between a word and the one before it. At `wrap`, a line may end, but there's no space.
// Where several gaps meet, the one that's lowest in this table counts.
pub table Joint | starts_line: Bool {
  wrap          | false
  space         | false
  line          | true
  page          | true
}

// Letters that stay on one line, with the effects among them. A blank line is a word with none.
pub data Word { joint: Joint, items: List<Item> }

// The letters of each word that has any.
pub spec fn spellings(words: [Word]) -> [[Item]] {
  words.map(word => letters(word.items)).filter(spelling => spelling.size > 0)
}

pub data Place { line: Int, column: Int }

// Names the message that plays next.
pub data Goto { id: Text, place: Place }

pub fn Goto.written(self) -> Text { "[goto {@id}]" }

// An answer that the player may pick. All of `label` is drawn, and `events` are story events.
pub data Option { label: List<Item>, events: List<Item>, goto: Goto? }

// Only a message with no options has a `goto` of its own.
pub data Message { id: Text, words: List<Word>, options: List<Option>, goto: Goto? }

pub fn Message.gotos(self) -> List<Goto> {
  claim if @goto is some(goto) { result.has(goto) }
  claim every option in @options {
    if option.goto is some(goto) { result.has(goto) }
  }

  ([@goto] + @options.map(option => option.goto)).filter_map(goto => goto)
}

// The portrait and the color in effect. Games show messages in any order, so each starts afresh.
pub data Look { portrait: Text = "none", color: Text = "default" }

pub fn Look.apply(edit self, item: Item, played: ProofOnly<List<Item>>) {
  proved require @is_left_by(played)
  claim @is_left_by(played + [item])

  if item is :portrait(name) { @portrait = name }
  if item is :color(name) { @color = name }
}

pub spec fn portrait_after(played: [Item]) -> Text {
  if played.filter(item => item is :portrait(_)).last() is some(:portrait(name)) {
    name
  } else {
    "none"
  }
}

pub spec fn color_after(played: [Item]) -> Text {
  if played.filter(item => item is :color(_)).last() is some(:color(name)) {
    name
  } else {
    "default"
  }
}

pub spec fn Look.is_left_by(self, played: [Item]) -> Bool {
  @portrait == portrait_after(played) and @color == color_after(played)
}
