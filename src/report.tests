import ./geometry { Point, Trace }
import ./hangul { Place, Syllable }
import ./parser

// With only a few rules, neighboring strokes often share them.
type Name = stem | foot
type Trail = List<Name> where 1 <= it.size <= 2

fn block_of(strokes: [(Place, Trail)]) -> Block {
  dot = Trace { start: Point { x: 0, y: 0 }, segments: [] }
  Block {
    sign: :syllable(Syllable { initial: 'ㅎ', vowel: 'ㅏ', final: 'ㄴ' }),
    layout: Source { name: "stacked", line: 7 },
    strokes: strokes.map(((place, names)) => Stroke {
      trace: dot,
      place,
      sources: names.map(name => Source { name: name.name, line: Int(name) + 1 }),
    }),
  }
}

test "a legend covers each number once, with the rules that drew it" (
  strokes: List<(Place, Trail)>,
) {
  lines = legend(block_of(strokes))
  expect lines[0] == "한 (ㅎㅏㄴ), layout stacked"
  var named = List<Text>()
  for line in lines[1..] {
    (numbers, some(rules)) = line.cut_text(": ") else panic("a line has numbers and rules")
    (first, last) = numbers.cut_text("–")
    expect first.to_int() == named.size + 1
    named.grow_to((last else first).to_int() else panic("a range ends in a number"), rules)
  }

  expect named == strokes.map(((_, names)) => names.map(name => name.name).join(" > "))
}

test "an explanation has a line for each stroke, with its rules and their lines" (
  strokes: List<(Place, Trail)>,
) {
  text = explanation(block_of(strokes))
  lines = text.lines()
  expect lines[0] == "한 (ㅎㅏㄴ), layout stacked (line 7)" and lines.size == strokes.size + 1
  for at, (place, names) in strokes {
    cited = names.map(name => if name == :stem { "stem (line 1)" } else { "foot (line 2)" })
    expect lines[at + 1].words().list().join(" ") == "{at + 1} {place.name} {cited.join(" > ")}"
  }
}

test "a mark's legend names its rule" {
  style = parser.parse(`mark exclamation { stroke 50,0 to 50,70  stroke 50,90 to 50,90 }`)
  expect legend(compiler.compile_sign(style, :mark(:exclamation)))
    == ["! (mark)", "1–2: exclamation"]
}

test "a borrowed block's heading says so, and its other lines are the same" {
  own = block_of([(:vowel, [:stem])])
  borrowed = Block { ..own, is_borrowed: true }
  expect legend(borrowed) == ["한 (ㅎㅏㄴ), layout stacked, borrowed", "1: stem"]
  expect explanation(borrowed)
    == "한 (ㅎㅏㄴ), layout stacked (line 7), borrowed\n   1  vowel    stem (line 1)\n"
  expect legend(Block { ..borrowed, sign: :mark(:exclamation), layout: none })[0]
    == "! (mark), borrowed"
}
