import scan
import ./geometry { Point }
import ./parser
import ./samples

const sample = """
  layout open when final none \{ across \{ 1: draw initial  1: draw vowel } }
  layout closed when final any \{
    down \{ 1: across \{ 1: draw initial  1: draw vowel }  1: draw final }
  }
  part bar \{ stroke 0,0 to 100,0 }
  part bar backward when as final \{ stroke 100,0 to 0,0 }
  letter ㄱ \{ draw bar  stroke 100,0 to 100,100 }
  letter ㄱ slanted when as initial and vowel ㅏ \{ stroke 100,0 to 0,100 }
  letter ㄲ \{ across \{ 1: draw ㄱ  1: draw ㄱ } }
  letter ㅏ \{ stroke 50,0 to 50,100  draw bar in 50,50 to 100,100 }
  letter ㅣ \{ stroke 50,0 to 50,100 }
  letter ㅣ short when final any \{ stroke 50,0 to 50,80 }
  letter ㅣ long when initial ㄲ \{ stroke 60,0 to 60,100 }
  """

fn compiled(text: Str, block: Str) -> Block {
  compile(parser.parse(text), hangul.read_syllables(block)[0])
}

fn percent(point: Point) -> Text { "{F64(point.x) / 10_000.0},{F64(point.y) / 10_000.0}" }

// Describes straight strokes, with the rules behind them.
fn summary(block: Block) -> List<Text> {
  block.strokes.map(stroke => {
    [:line(end)] = stroke.trace.segments else panic("the sample has only lines")
    names = stroke.sources.map(source => source.name).join("/")
    "{names}: {percent(stroke.trace.start)} to {percent(end)}"
  })
}

test "a letter changes its shape with its neighbors" {
  expect summary(compiled(sample, "기"))
    == ["ㄱ/bar: 0,0 to 50,0", "ㄱ: 50,0 to 50,100", "ㅣ: 75,0 to 75,100"]
  expect summary(compiled(sample, "가"))
    == ["ㄱ slanted: 50,0 to 0,100", "ㅏ: 75,0 to 75,100", "ㅏ/bar: 75,50 to 100,50"]
}

test "a part inside a letter inside a letter has variants and proportions of its own" {
  block = compiled(sample, "갂")
  expect block.layout == Source { name: "closed", line: 2 }
  expect summary(block) == [
    "ㄱ slanted: 50,0 to 0,50",
    "ㅏ: 75,0 to 75,50",
    "ㅏ/bar: 75,25 to 100,25",
    "ㄲ/ㄱ/bar backward: 50,50 to 0,50",
    "ㄲ/ㄱ: 50,50 to 50,100",
    "ㄲ/ㄱ/bar backward: 100,50 to 50,50",
    "ㄲ/ㄱ: 100,50 to 100,100",
  ]
  expect block.strokes.map(stroke => stroke.place)
    == [:initial, :vowel, :vowel, :final, :final, :final, :final]
}

test "letters are written in the layout's order" {
  text = sample + `layout odd when final none and vowel ㅣ { draw vowel  draw initial }`
  expect compiled(text, "기").strokes.map(stroke => stroke.place) == [:vowel, :initial, :initial]
}

test "a tie is reported, and not broken by the order of the rules" {
  tied: List<Source> = [Source { name: "ㅣ short", line: 12 }, Source { name: "ㅣ long", line: 13 }]
  expect compiled(sample, "끽") fails Problem.tie(:shape("ㅣ"), tied)

  text = sample + `layout again when final none { draw initial  draw vowel }`
  expect compiled(text, "기") fails Problem.tie(:layout, _)
}

test "a missing letter or layout is reported" {
  expect compiled(sample, "간") fails Problem.no_rule(:shape("ㄴ"))
  expect compiled("", "가") fails Problem.no_rule(:layout)
}

test "a mark fills its block, and a part of the same name doesn't stand in for it" {
  style = parser.parse(
    `mark question { stroke 100,0 to 0,100  stroke 0,0 to 50,50 }  part comma { stroke 0,0 to 9,9 }`
  )
  expect summary(compile_sign(style, :mark(:question)))
    == ["question: 100,0 to 0,100", "question: 0,0 to 50,50"]
  expect compile_sign(style, :mark(:comma)) fails Problem.no_rule(:mark(:comma))
}

// The usual counts, from a primer and not from the style.
fn usual_stroke_count(letter: Char) -> Int {
  by_count = [
    "ㄱㄴㅇㅡㅣ", "ㄲㄷㅅㅈㅋㅏㅓㅗㅜㅢ", "ㄳㄵㄹㅁㅊㅌㅎㅐㅑㅔㅕㅚㅛㅟㅠ",
    "ㄶㄸㄺㅂㅆㅉㅍㅒㅖㅘㅝ", "ㄽㅙㅞ", "ㄻㄾㅀㅄ", "ㄼㄿ", "ㅃ",
  ]
  (by_count.find_where(letters => letters.contains("{letter}")) else panic("no count")) + 1
}

test "the studio style gives every letter of every syllable its usual strokes, in order" {
  studio = samples.studio()
  for syllable in hangul.all_syllables() {
    var expected = List<Place?>()
    for place in Place.all {
      if syllable.letter(place) is some(letter) {
        expected.grow_by(usual_stroke_count(letter), place)
      }
    }

    expect compile(studio, syllable).strokes.map(stroke => stroke.place) == expected
  }
}

// A plain model of choosing a variant, which goes from the words of a condition and calls none of
// the code. It finds what's more specific by listing where each variant applies.
table Clause   | words: Str {
  as_initial   | "as initial"
  as_final     | "as final"
  after_giyeok | "initial ㄱ"
  with_o       | "vowel ㅗ"
  with_flat    | "vowel ㅗ ㅜ"
  without_u    | "vowel not ㅜ"
  open         | "final none"
  closed       | "final any"
  not_nieun    | "final not ㄴ"
}

// The letters are a spelling, such as ㄱㅗㄴ, and `at` is the one that's being drawn.
data Case { letters: List<Char>, at: Int }

fn Clause.holds(self, case: Case) -> Bool {
  match self {
    :as_initial => case.at == 0
    :as_final => case.at == 2
    :after_giyeok => case.letters[0] == 'ㄱ'
    :with_o => case.letters[1] == 'ㅗ'
    :with_flat => case.letters[1] is 'ㅗ' | 'ㅜ'
    :without_u => case.letters[1] != 'ㅜ'
    :open => case.letters.size == 2
    :closed => case.letters.size == 3
    :not_nieun => case.letters.get(2) != 'ㄴ'
  }
}

// These have every combination that the clauses can tell apart.
fn spellings() -> List<Text> {
  ["ㄱ", "ㄴ"].flat_map(initial => {
    ["ㅗ", "ㅜ", "ㅏ"].flat_map(vowel => ["", "ㄱ", "ㄴ"].map(final => "{initial}{vowel}{final}"))
  })
}

fn cases_of(clauses: [Clause]) -> List<Case> {
  spellings()
    .flat_map(word => List.filled_by(word.char_count(), at => Case {
      letters: word.char_list(),
      at,
    }))
    .filter(case => clauses.all(clause => clause.holds(case)))
}

// Returns the matching variants that no other one is narrower than.
fn model_choice(scopes: [List<Case>], case: Case) -> List<Text> {
  var names = List<Text>()
  for at, scope in scopes {
    is_beaten = scopes.any(
      other => other.has(case) and other.size < scope.size and other.all(each => scope.has(each))
    )
    if scope.has(case) and not is_beaten { names.push("tick v{at}") }
  }

  names
}

type Variants = List<(Clause?, Clause?)> where 1 <= it.size <= 5

test "variants are chosen as a plain model chooses them" (drawn: Variants) {
  var text = `layout a when final none { draw initial draw vowel }`, scopes = List<List<Case>>()
  text.add(`layout b when final any { draw initial draw vowel draw final }`)
  for letter in "ㄱㄴㅗㅜㅏ".chars { text.add("letter {letter} \{ draw tick }") }
  for at, (first, second) in drawn {
    clauses = [first, second].filter_map(clause => clause)
    condition: Text = if clauses.is_empty() {
      ""
    } else {
      "when " + clauses.map(clause => clause.words).join(" and ")
    }

    text.add("part tick v{at} {condition} \{ stroke 0,0 to 9,9 }")
    scopes.push(cases_of(clauses))
  }

  if scopes.any(scope => scope.is_empty()) {
    expect parser.parse(text) fails scan.ParseError {
      message: "no syllable meets this condition",
      ..,
    }

    return
  }

  style = parser.parse(text)
  for word in spellings() {
    syllable = hangul.read_syllables(word)[0]
    choices = List.filled_by(word.char_count(), at => model_choice(scopes, Case {
      letters: word.char_list(),
      at,
    }))

    unsettled = choices.first_where(names => names.size != 1)
    block = compile(style, syllable) catch problem {
      match problem {
        :tie(_, tied) => expect unsettled == tied.map(source => source.name)
        :no_rule(_) => expect unsettled?.size == 0
        :blank(_) => panic("every variant here has a stroke")
      }

      continue
    }

    expect block.strokes.map(stroke => List.filled(1, stroke.sources[1].name)) == choices
  }
}
