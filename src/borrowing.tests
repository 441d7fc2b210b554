import ./parser
import ./samples

const small = `layout open when final none { draw initial  draw vowel }  part later {}`
  + `letter ㄱ { stroke 0,0 to 1,1 }  letter ㅅ { draw later }  letter ㅏ { stroke 0,0 to 2,2 }`
  + `letter ㄷ wide when vowel ㅏ { stroke 0,0 to 3,3 }  letter ㅣ { stroke 0,0 to 4,4 }`
  + `mark period { stroke 5,5 to 5,5 }`

const tied_giyeok = `letter ㄱ first when as initial { stroke 0,0 to 6,6 }`
  + `letter ㄱ open when final none { stroke 0,0 to 7,7 }`

test "what her style can draw is hers, whatever the lender would do with it" {
  own = parser.parse(small)
  lender = parser.parse(each(samples.studio_text, "", small + tied_giyeok))
  for sign in ["가", "다", "."].map(char => samples.sign(char)) {
    expect block_for(own, lender, sign) == compiler.compile_sign(own, sign)
    expect not block_for(own, lender, sign).is_borrowed
  }
}

test "a missing letter, variant, layout or mark is borrowed, and so is a blank letter" {
  own = parser.parse(small)
  studio = samples.studio()
  for sign in ["나", "디", "각", "!", "시"].map(char => samples.sign(char)) {
    expect block_for(own, studio, sign)
      == Block { ..compiler.compile_sign(studio, sign), is_borrowed: true }
    expect block_for(own, none, sign) fails Refusal { lender: none, .. }
  }
}

test "two styles' letters are never put together, and each has its own reason" {
  lender = parser.parse(
    `layout open when final none { draw initial  draw vowel }  letter ㄴ { stroke 0,0 to 8,8 }`
  )
  expect block_for(parser.parse(small), lender, samples.sign("나")) fails Refusal {
    own: :no_rule(:shape("ㄴ")),
    lender: some(:no_rule(:shape("ㅏ"))),
  }
}

test "a tie between her variants or her layouts isn't borrowed" {
  extra = each(tied_giyeok, `layout again when final none { draw initial  draw vowel }`)
  expect block_for(
    parser.parse(small + extra),
    samples.studio(),
    samples.sign("가"),
  ) fails Refusal { own: :tie(_, _), lender: none }
}

test "a tie in the lender isn't drawn on a guess" {
  expect block_for(
    parser.parse(""),
    parser.parse(small + tied_giyeok),
    samples.sign("가"),
  ) fails Refusal { own: :no_rule(:layout), lender: some(:tie(:shape("ㄱ"), _)) }
}

test "a gap doesn't hide a tie, whichever comes first" {
  tied_i = `letter ㅣ one when initial ㄴ ㅅ ㄷ { stroke 0,0 to 6,6 }`
    + `letter ㅣ two when initial ㄴ ㅅ ㄷ ㅁ and final not ㄴ { stroke 0,0 to 7,7 }`
  own = parser.parse(small + tied_giyeok + tied_i)
  (char, tied): (Text, Text) = each(("고", "ㄱ"), ("니", "ㅣ"), ("시", "ㅣ"), ("딕", "ㅣ"))
  _ = block_for(own, samples.studio(), samples.sign(char)) catch Refusal(refusal) {
    expect refusal.own is :tie(:shape(name), sources) and name == tied and sources.size == 2
    return
  }

  panic("a syllable with a tie was drawn")
}

// A plain model, which calls none of the code that chooses. An outline says how many equally
// specific rules a style has for each thing that 가, 각, 나 and 낙 need.
type Count = Int where 0 <= it <= 2
data Outline { open: Count, closed: Count, giyeok: Count, nieun: Count, a: Count }

// Every stroke ends at `end`, which tells two styles' ink apart though their names are the same.
fn Outline.style(self, end: Int) -> Style {
  var text = "part ink \{ stroke 0,0 to {end},{end} }"
  for at in 0..@open {
    text.add("layout open{at} when final none \{ draw initial  draw vowel }")
  }

  for at in 0..@closed {
    text.add("layout closed{at} when final any \{ draw initial  draw vowel  draw final }")
  }

  for (count, letter) in [(@giyeok, 'ㄱ'), (@nieun, 'ㄴ'), (@a, 'ㅏ')] {
    for at in 0..count { text.add("letter {letter} v{at} \{ draw ink }") }
  }

  parser.parse(text)
}

fn Outline.needs(self) -> List<(Text, List<Count>)> {
  [
    ("가", [@open, @giyeok, @a]),
    ("각", [@closed, @giyeok, @a, @giyeok]),
    ("나", [@open, @nieun, @a]),
    ("낙", [@closed, @nieun, @a, @giyeok]),
  ]
}

// Returns whether the block is borrowed, and how far across each of its strokes ends.
fn outcome(own: Style, lender: Style, char: Str) -> Text {
  block = block_for(own, lender, samples.sign(char)) catch Refusal(refusal) {
    reason = if refusal.own is :tie(_, _) { "tie" } else { "gap" }
    return "{reason}, {if refusal.lender is none { "not lent" } else { "can't be lent" }}"
  }

  ends = block.strokes.map(stroke => {
    [:line(end)] = stroke.trace.segments else panic("an outline has only lines")
    end.x / 10_000
  })

  "{if block.is_borrowed { "borrowed" } else { "own" }} {ends}"
}

test "a block is hers, borrowed or refused as a plain model says" {
  theirs = each(
    Outline { open: 1, closed: 1, giyeok: 1, nieun: 1, a: 1 },
    Outline { open: 1, closed: 2, giyeok: 1, nieun: 0, a: 1 },
  )
  lender = theirs.style(20)
  mine = Outline {
    open: each(0..=2),
    closed: each(0..=2),
    giyeok: each(0..=2),
    nieun: each(0..=2),
    a: each(0..=2),
  }

  own = mine.style(10)
  for at, (char, counts) in mine.needs() {
    can_lend = theirs.needs()[at].1.all(count => count == 1)
    expected: Text = if counts.all(count => count == 1) {
      "own {List.filled(counts.size - 1, 10)}"
    } else if not can_lend {
      "{if counts.has(2) { "tie" } else { "gap" }}, can't be lent"
    } else if counts.has(2) {
      "tie, not lent"
    } else {
      "borrowed {List.filled(counts.size - 1, 20)}"
    }

    expect outcome(own, lender, char) == expected
  }
}
