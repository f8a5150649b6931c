// The letters that show that a sentence goes on to the next page.
import ./dialogue { Item, Word }
import ./font { Letter }

const punctuation = [".", ",", ";", ":", "!", "?", "…", "。", "、", "！", "？", "，", "；", "："]
const closers = [`"`, "'", "”", "’", "»", ")", "]", "」", "』", "）"]

// It has no letters if the box file gives none.
pub type ContinueMark { pub readonly letters: List<Letter>, pub readonly width: Int }
  claim @width == @letters.sum(letter => letter.width)

pub fn ContinueMark.new(take letters: List<Letter>) -> ContinueMark {
  width = letters.sum(letter => Int(letter.width))
  ContinueMark { letters, width }
}

pub fn ContinueMark.is_given(self) -> Bool { not @letters.is_empty() }

// A box file may give a mark whose letters are 0 wide. It's shown, but no word has to move for it.
pub fn ContinueMark.takes_room(self) -> Bool { @width > 0 }

pub fn ContinueMark.items(self) -> List<Item> { @letters.map(letter => Item.letter(letter)) }

// Effects, closing quotes and closing brackets don't hide the punctuation before them.
fn is_passed_over(item: Item) -> Bool {
  if item is :letter(letter) { closers.has(letter.text) } else { not item.is_drawn() }
}

pub spec fn ends_in_punctuation(line: [Word]) -> Bool {
  last = line.last() else return false
  match last.items.last_where(item => not is_passed_over(item)) {
    some(:letter(letter)) => punctuation.has(letter.text)
    some(_) => false
    none => last.joint is :wrap and ends_in_punctuation(line[..line.size - 1])
  }
}

pub spec fn goes_on(line: [Word], next: Word) -> Bool {
  next.joint is :space | :wrap and not ends_in_punctuation(line)
}

// Whether a line ends in punctuation once this word is added, given whether it did before.
pub fn is_punctuated_after(word: Word, was_punctuated: Bool) -> Bool {
  item = word.items.last_where(each => not is_passed_over(each))
    else return was_punctuated and word.joint is :wrap
  item is :letter(letter) and punctuation.has(letter.text)
}
