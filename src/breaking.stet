// Breaks a text into lines of squares.
import ./passage { Paragraph, Sign, Word }

// A line's squares, up to its last sign. A none is the empty square between two words.
pub type Line = List<Sign?>

// One of this word's syllables, with its marks, is longer than a line.
pub data Unbreakable { word: Word }

// `length` is the number of squares in a line.
pub fn into_lines(paragraphs: [Paragraph], length: Size) -> List<Line> {
  // No syllable or mark is lost, repeated or moved.
  claim if succeeds {
    signs_on(result) == paragraphs.flat_map(words => signs_of(words))
  }

  claim if succeeds {
    every line in result { is_well_formed(line, length) }
  }

  var lines = List<Line>()
  for words in paragraphs { lines.append(break_paragraph(words, length)) }

  lines
}

fn break_paragraph(words: [Word], length: Size) -> List<Line> {
  claim if succeeds { signs_on(result) == signs_of(words) }
  claim if succeeds {
    every line in result { is_well_formed(line, length) }
  }

  var lines = List<Line>()
  for at, word in words {
    invariant signs_on(lines) == signs_of(words[..at])
    invariant every line in lines { is_well_formed(line, length) }

    if edit lines.last() is some(current) and current.size + 1 + word.size <= length {
      current.push(none)
      current.append(squares_for(word))
    } else {
      lines.append(break_word(word, length))
    }
  }

  lines
}

fn break_word(word: Word, length: Size) -> List<Line> {
  claim if succeeds { signs_on(result) == word }
  claim if succeeds {
    every line in result { is_well_formed(line, length) }
  }

  var pieces = List<Line>(), from = 0
  while from < word.size {
    invariant from == word.size or word[from] is :syllable(_)

    size = first_piece_size(word[from..], length) else fail Unbreakable { word }
    pieces.push(squares_for(word[from..from + size]))
    from += size
  }

  pieces
}

// A word breaks as late as it can, but never just before a mark.
fn first_piece_size(signs: [Sign], length: Size) -> Size? {
  require not signs.is_empty()
  claim if result is some(size) { size <= length and can_end_at(signs, size) }
  claim every later in (result else 0) + 1..=length { not can_end_at(signs, later) }

  if signs.size <= length { return signs.size }
  1 + (try signs[1..length + 1].find_last_where(sign => sign is :syllable(_)))
}

fn squares_for(signs: [Sign]) -> Line {
  claim signs_in(result) == signs

  signs.map(sign => some(sign))
}

// Returns a line as a plan shows it, as in `기린,_나가다`.
pub fn shown(line: Line) -> Text { line.map(square => "{square?.char() else '_'}").join("") }

spec fn can_end_at(signs: [Sign], size: Int) -> Bool {
  0 < size <= signs.size and (size == signs.size or signs[size] is :syllable(_))
}

// It fits, and neither begins with a mark nor has an empty square at either end.
pub spec fn is_well_formed(line: [Sign?], length: Int) -> Bool {
  0 < line.size <= length and line[0] is some(:syllable(_)) and line[line.size - 1] is not none
}

pub spec fn signs_of(words: [Word]) -> [Sign] { words.flat_map(word => word) }

spec fn signs_in(line: [Sign?]) -> [Sign] { line.filter_map(square => square) }

pub spec fn signs_on(lines: [Line]) -> [Sign] { lines.flat_map(line => signs_in(line)) }
