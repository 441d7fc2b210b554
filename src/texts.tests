// Generated texts, and a plain model of how they're set, which calls none of the program's code.

// Each syllable or mark is one character here, and _ is the square between words.
pub table Piece    | text: Str {
  ga               | "가"
  nan              | "난"
  several          | "기다린"
  with_period      | "다."
  with_comma       | "길,"
  with_two_marks   | "나?!"
  with_three_marks | "라..."
  space            | " "
  line_break       | "\n"
}

pub type Pieces = List<Piece> where it.size <= 20

pub fn joined(pieces: [Piece]) -> Text { pieces.map(piece => piece.text).join("") }

// Returns none if a syllable with its marks is longer than a line.
pub fn model_lines(text: Str, length: Int) -> List<Text>? {
  var lines = List<Text>()
  for written in text.lines() {
    var line = ""
    for word in written.words() {
      if line != "" and "{line}_{word}".char_count() <= length {
        line.add("_{word}")
        continue
      }

      if line != "" { lines.push(replace(edit line, "")) }
      for cluster in syllables_with_marks(word) {
        if cluster.char_count() > length { return none }
        if (line + cluster).char_count() > length { lines.push(replace(edit line, "")) }
        line.add(cluster)
      }
    }

    if line != "" { lines.push(line) }
  }

  lines
}

fn syllables_with_marks(word: Str) -> List<Text> {
  var clusters = List<Text>()
  for char in word.chars {
    if char is '가'..='힣' { clusters.push("") }
    clusters[clusters.size - 1].push_char(char)
  }

  clusters
}
