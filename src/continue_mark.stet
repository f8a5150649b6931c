// The letters that show that a sentence goes on to the next page.
import ./font { Letter }

// It has no letters if the box file gives none.
pub type ContinueMark { pub readonly letters: List<Letter>, pub readonly width: Int }
  claim @width == @letters.sum(letter => letter.width)

pub fn ContinueMark.new(take letters: List<Letter>) -> ContinueMark {
  width = letters.sum(letter => Int(letter.width))
  ContinueMark { letters, width }
}
