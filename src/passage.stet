// A text to copy: its syllables and its punctuation.

pub table Mark | char: Char {
  period       | '.'
  comma        | ','
  exclamation  | '!'
  question     | '?'
}
