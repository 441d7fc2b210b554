import ./geometry { Point }
import ./parser

const sample = """
  layout open when final none \{ across \{ 1: draw initial  1: draw vowel } }
  layout closed when final any \{
    down \{ 1: across \{ 1: draw initial  1: draw vowel }  1: draw final }
  }
  part bar \{ stroke 0,0 to 100,0 }
  part bar backward when as final \{ stroke 100,0 to 0,0 }
  letter ㄱ \{ draw bar  stroke 100,0 to 100,100 }
  letter ㄱ slanted when as initial and vowel ㅏ \{ stroke 100,0 to 0,100 }
  letter ㄲ \{ across \{ 1: draw ㄱ  1: draw ㄱ } }
  letter ㅏ \{ stroke 50,0 to 50,100  draw bar in 50,50 to 100,100 }
  letter ㅣ \{ stroke 50,0 to 50,100 }
  letter ㅣ short when final any \{ stroke 50,0 to 50,80 }
  letter ㅣ long when initial ㄲ \{ stroke 60,0 to 60,100 }
  """

fn compiled(text: Str, block: Str) -> Block {
  compile(parser.parse(text), hangul.read_syllables(block)[0])
}

fn percent(point: Point) -> Text { "{F64(point.x) / 10_000.0},{F64(point.y) / 10_000.0}" }

// Describes straight strokes, with the rules behind them.
fn summary(block: Block) -> List<Text> {
  block.strokes.map(stroke => {
    [:line(end)] = stroke.trace.segments else panic("the sample has only lines")
    names = stroke.sources.map(source => source.name).join("/")
    "{names}: {percent(stroke.trace.start)} to {percent(end)}"
  })
}

test "a letter changes its shape with its neighbors" {
  expect summary(compiled(sample, "기"))
    == ["ㄱ/bar: 0,0 to 50,0", "ㄱ: 50,0 to 50,100", "ㅣ: 75,0 to 75,100"]
  expect summary(compiled(sample, "가"))
    == ["ㄱ slanted: 50,0 to 0,100", "ㅏ: 75,0 to 75,100", "ㅏ/bar: 75,50 to 100,50"]
}

test "a part inside a letter inside a letter has variants and proportions of its own" {
  block = compiled(sample, "갂")
  expect block.layout == Source { name: "closed", line: 2 }
  expect summary(block) == [
    "ㄱ slanted: 50,0 to 0,50",
    "ㅏ: 75,0 to 75,50",
    "ㅏ/bar: 75,25 to 100,25",
    "ㄲ/ㄱ/bar backward: 50,50 to 0,50",
    "ㄲ/ㄱ: 50,50 to 50,100",
    "ㄲ/ㄱ/bar backward: 100,50 to 50,50",
    "ㄲ/ㄱ: 100,50 to 100,100",
  ]
  expect block.strokes.map(stroke => stroke.place)
    == [:initial, :vowel, :vowel, :final, :final, :final, :final]
}

test "letters are written in the layout's order" {
  text = sample + `layout odd when final none and vowel ㅣ { draw vowel  draw initial }`
  expect compiled(text, "기").strokes.map(stroke => stroke.place) == [:vowel, :initial, :initial]
}

test "a tie is reported, and not broken by the order of the rules" {
  tied: List<Source> = [Source { name: "ㅣ short", line: 12 }, Source { name: "ㅣ long", line: 13 }]
  expect compiled(sample, "끽") fails Problem.tie(:shape("ㅣ"), tied)

  text = sample + `layout again when final none { draw initial  draw vowel }`
  expect compiled(text, "기") fails Problem.tie(:layout, _)
}

test "a missing letter or layout is reported" {
  expect compiled(sample, "간") fails Problem.no_rule(:shape("ㄴ"))
  expect compiled("", "가") fails Problem.no_rule(:layout)
}

const studio_text: Str = embed "../styles/studio.hoek"

// The usual counts, from a primer and not from the style.
fn usual_stroke_count(letter: Char) -> Int {
  by_count = [
    "ㄱㄴㅇㅡㅣ", "ㄲㄷㅅㅈㅋㅏㅓㅗㅜㅢ", "ㄳㄵㄹㅁㅊㅌㅎㅐㅑㅔㅕㅚㅛㅟㅠ",
    "ㄶㄸㄺㅂㅆㅉㅍㅒㅖㅘㅝ", "ㄽㅙㅞ", "ㄻㄾㅀㅄ", "ㄼㄿ", "ㅃ",
  ]
  (by_count.find_where(letters => letters.contains("{letter}")) else panic("no count")) + 1
}

test "the studio style gives every letter of every syllable its usual strokes, in order" {
  studio = parser.parse(studio_text)
  for syllable in hangul.all_syllables() {
    var expected = List<Place>()
    for place in Place.all {
      if syllable.letter(place) is some(letter) {
        expected.grow_by(usual_stroke_count(letter), place)
      }
    }

    expect compile(studio, syllable).strokes.map(stroke => stroke.place) == expected
  }
}
