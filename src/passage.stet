// A text to copy: its syllables and its punctuation.
import unicode
import ./hangul { Misspelling, Syllable }

pub table Mark | char: Char {
  period       | '.'
  comma        | ','
  exclamation  | '!'
  question     | '?'
}

// What's written in one square.
pub type Sign = syllable(Syllable) | mark(Mark)

pub fn Sign.char(self) -> Char {
  match self {
    :syllable(syllable) => syllable.composed()
    :mark(mark) => mark.char
  }
}

pub type Word = List<Sign> where it.first() is some(:syllable(_))

// The words between two of the text's line breaks.
pub type Paragraph = List<Word>

// Leaves out the lines that have no words.
pub fn read(text: Str) -> List<Paragraph> {
  // Some systems pass a composed syllable as a run of joining letters.
  chars = unicode.nfc(text).char_list()
  var paragraphs = List<Paragraph>()
  for line in chars.split_where(is_line_break) {
    words = line.split_where(char => char.is_space()).filter(word => not word.is_empty())
    if not words.is_empty() { paragraphs.push(words.map(read_word)) }
  }

  paragraphs
}

// Returns each different sign once, in order of first use.
pub fn distinct_signs(paragraphs: [Paragraph]) -> List<Sign> {
  // These are the signs that get compiled, so a plan would miss the problems of one that's left
  // out.
  claim every words in paragraphs {
    every word in words {
      every sign in word { result.has(sign) }
    }
  }

  Set.of(paragraphs.flat_map(words => words.flat_map(word => copy word))).keys()
}

pub fn is_line_break(char: Char) -> Bool {
  char is '\n' | '\u{b}' | '\u{c}' | '\r' | '\u{85}' | '\u{2028}' | '\u{2029}'
}

fn read_word(chars: [Char]) -> Word {
  word = chars.map(char => "{char}").join("")
  var signs = List<Sign>(), at = 0
  while at < chars.size {
    if Mark.all.first_where(mark => mark.char == chars[at]) is some(mark) {
      if signs.is_empty() {
        fail Misspelling {
          word,
          reason: "{mark.char} has to come right after a syllable or another mark",
        }
      }

      signs.push(:mark(mark))
      at += 1
    } else {
      (syllable, size) = hangul.first_syllable(word, chars[at..])
      signs.push(:syllable(syllable))
      at += size
    }
  }

  signs
}
