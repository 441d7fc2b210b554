import ./parser
import ./samples

// A style in which every letter is one stroke, unless it's in `left_out`.
fn plain_style(left_out: Str, extra_rules: Str) -> Style {
  var text = extra_rules + "\n"
  text.add(`layout open when final none { draw initial  draw vowel }` + "\n")
  text.add(`layout closed when final any { draw initial  draw vowel  draw final }` + "\n")
  for letter in Set.of(hangul.initials + hangul.vowels + hangul.finals) {
    if not left_out.contains("{letter}") { text.add("letter {letter} \{ stroke 0,0 to 9,9 }\n") }
  }

  parser.parse(text)
}

test "a complete style has nothing to report" {
  expect survey(plain_style("", "")).summary() == "11,172 of 11,172 syllables can be drawn.\n"
}

test "a tie is found behind a missing letter, and counted once for each syllable" {
  style = plain_style(
    "ㅏ",
    """
      letter ㄱ a when vowel ㅏ \{ stroke 0,0 to 9,9 }
      letter ㄱ b when final ㄱ \{ stroke 0,0 to 9,9 }
      """,
  )
  found = survey(style)
  tied: List<Source> = [Source { name: "ㄱ a", line: 1 }, Source { name: "ㄱ b", line: 2 }]
  expect found.problems.get(:tie(:shape("ㄱ"), tied))?.size == 19
  expect found.problems.get(:no_rule(:shape("ㅏ")))?.size == 19 * 28
  expect found.problems.size == 2 and found.unused.is_empty()
  expect found.drawable_count == 11_172 - 19 * 28
}

test "a rule that's never reached or always beaten is noted" {
  style = plain_style(
    "",
    """
      part spare \{}
      letter ㅏ open when final none \{ stroke 0,0 to 9,9 }
      letter ㅏ closed when final any \{ stroke 0,0 to 9,9 }
      """,
  )
  expect survey(style).unused.map(rule => rule.source.name) == ["spare", "ㅏ"]
}

test "the survey and the compiler agree on which syllables can be drawn" {
  style = plain_style(
    "ㄲㅢ",
    """
      letter ㄲ \{ draw hook  draw hook }
      part hook high when as initial and vowel not ㅗ \{ stroke 0,0 to 9,9 }
      part hook low when final ㄲ ㄴ \{ stroke 0,0 to 9,9 }
      layout other when initial ㅎ and final any \{ draw initial  draw vowel  draw final }
      layout third when vowel ㅜ and final any \{ draw initial  draw vowel  draw final }
      """,
  )
  found = survey(style)
  var drawn = 0
  for syllable in hangul.all_syllables() {
    _ = compiler.compile(style, syllable) catch problem {
      expect found.problems.get(problem)?.has(:syllable(syllable)) == true
      continue
    }

    drawn += 1
  }

  expect found.drawable_count == drawn and 9000 < drawn < 11_000
}

test "check and the compiler both refuse a blank letter, even inside another letter" {
  style = plain_style(
    "ㄱㄲㄺㅋ",
    """
      letter ㄱ \{ draw hook  draw hook }
      letter ㄲ \{ draw ㄱ  draw ㄱ }
      letter ㄺ \{ draw ㄹ  draw ㄱ }
      letter ㅋ \{ draw hook  stroke 0,0 to 9,9 }
      part hook \{ stroke 0,0 to 9,9 }
      part hook bare when as final \{ draw nothing }
      part nothing \{}
      """,
  )
  blank = Problem.blank(Source { name: "ㄱ", line: 1 })
  blocked = hangul.all_syllables().filter(syllable => syllable.final is some('ㄱ' | 'ㄲ' | 'ㄺ'))
  expect survey(style).problems
    == Map.of_pairs([(blank, blocked.map(syllable => Sign.syllable(syllable)))])
  for syllable in hangul.read_syllables("각갂닭") {
    expect compiler.compile(style, syllable) fails Problem.blank(Source { name: "ㄱ", line: 1 })
  }

  expect compiler.compile(style, hangul.read_syllables("엌")[0]).strokes.size == 3
}

test "the studio style has no ties, gaps or unused rules" {
  expect survey(samples.studio()).summary() == "11,172 of 11,172 syllables can be drawn.\n"
}
