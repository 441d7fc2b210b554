fn context(block: Str, place: Place = :initial) -> Context {
  Context { syllable: hangul.read_syllables(block)[0], place }
}

fn having(place: Place, letters: Str) -> Condition {
  var condition = Condition.always()
  condition.keep_letters(place, letter => letter is some(char) and letters.char_list().has(char))
  condition
}

fn drawn_as(place: Place) -> Condition {
  var condition = Condition.always()
  condition.keep_places([place])
  condition
}

fn choose_among(conditions: [Condition], wanted: Context) -> Choice {
  source = Source { name: "ㄱ", line: 1 }
  choose(conditions.map(condition => Rule<Int> { source, condition, steps: [] }), wanted)
}

test "the narrowest matching condition wins, wherever it's listed" {
  conditions = [having(:vowel, "ㅗㅜ"), having(:vowel, "ㅗ"), Condition.always()]
  expect choose_among(conditions, context("고")) == :winner(1)
  expect choose_among(conditions, context("구")) == :winner(0)
  expect choose_among(conditions, context("가")) == :winner(2)
  expect choose_among(conditions[..2], context("가")) == :no_match
  expect choose_among([], context("가")) == :no_match
}

test "conditions that only overlap tie, until a narrower one settles it" {
  var conditions: List<Condition> = [
    Condition.always(),
    having(:vowel, "ㅗ"),
    having(:final, "ㄴㅁ"),
  ]
  expect choose_among(conditions, context("곰")) == :tie([1, 2])

  var both = having(:vowel, "ㅗ")
  both.keep_letters(:final, final => final == 'ㅁ')
  conditions.push(both)
  expect choose_among(conditions, context("곰")) == :winner(3)
  expect choose_among(conditions, context("곤")) == :tie([1, 2])
}

test "equal conditions tie" {
  expect choose_among([having(:vowel, "ㅗㅜ"), having(:vowel, "ㅜㅗ")], context("고"))
    == :tie([0, 1])
}

test "being the final is more specific than having a final" {
  conditions = [having(:final, hangul.finals.map(final => "{final}").join("")), drawn_as(:final)]
  expect choose_among(conditions, context("각", :final)) == :winner(1)
  expect choose_among(conditions, context("각", :initial)) == :winner(0)
}

test "nothing is the final of a syllable that has none" {
  var condition = drawn_as(:final)
  expect not condition.is_impossible()
  condition.keep_letters(:final, final => final is none)
  expect condition.is_impossible()
}
