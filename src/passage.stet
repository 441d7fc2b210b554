// A text to copy: its syllables and its punctuation.
import ./hangul { Syllable }

pub table Mark | char: Char {
  period       | '.'
  comma        | ','
  exclamation  | '!'
  question     | '?'
}

// What's written in one square.
pub type Sign = syllable(Syllable) | mark(Mark)

pub fn Sign.char(self) -> Char {
  match self {
    :syllable(syllable) => syllable.composed()
    :mark(mark) => mark.char
  }
}
