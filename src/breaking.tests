import ./texts

fn broken(text: Str, length: Size) -> List<Text>? {
  lines = into_lines(passage.read(text), length) catch _ { return none }
  lines.map(shown)
}

test "a word joins a line only if all of it fits, after an empty square" {
  expect broken("가나 다라", 5) == ["가나_다라"]
  expect broken("가나 다라.", 5) == ["가나", "다라."]
  expect broken("가나다라마 바", 5) == ["가나다라마", "바"]
  expect broken("가\n\n나", 5) == ["가", "나"]
}

test "a long word begins a line, breaks late, and lets others join its last piece" {
  expect broken("난 가나다라가나다라길 간다", 4) == ["난", "가나다라", "가나다라", "길_간다"]
}

test "marks stay with their syllable" {
  expect broken("기다린다! 가", 4) == ["기다린", "다!_가"]
  expect broken("간다...가", 4) == ["간", "다...", "가"]
  expect broken("간다...", 3) is none
  expect broken("가나", 1) == ["가", "나"]
  expect broken("가나.", 1) is none
}

type Length = Int where 1 <= it <= 12

test "lines are broken as a plain model breaks them" (pieces: List<texts.Piece>, length: Length) {
  text = texts.joined(pieces)
  expect broken(text, length) == texts.model_lines(text, length)
}
