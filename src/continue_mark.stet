// The letters that show that a sentence goes on to the next page.
import ./dialogue { Item, Word }
import ./font { Letter }

const punctuation = [".", ",", ";", ":", "!", "?", "…", "。", "、", "！", "？"]

// It has no letters if the box file gives none.
pub type ContinueMark { pub readonly letters: List<Letter>, pub readonly width: Int }
  claim @width == @letters.sum(letter => letter.width)

pub fn ContinueMark.new(take letters: List<Letter>) -> ContinueMark {
  width = letters.sum(letter => Int(letter.width))
  ContinueMark { letters, width }
}

pub fn ContinueMark.items(self) -> List<Item> { @letters.map(letter => Item.letter(letter)) }

pub spec fn goes_on(last: Word, next: Word) -> Bool {
  next.joint is :space | :wrap and match last.items.last_where(item => item.is_drawn()) {
    some(:letter(letter)) => not punctuation.has(letter.text)
    some(:name) => true
    else => false
  }
}

// Whether a page that ends between these two words calls for the mark.
pub fn is_called_for(last: Word, next: Word) -> Bool {
  claim result == goes_on(last, next)

  if next.joint.starts_line { return false }
  item = last.items.last_where(each => each.is_drawn()) else return false
  not (item is :letter(letter) and punctuation.has(letter.text))
}
