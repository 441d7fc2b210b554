import ./passage
import ./samples { percent }
import ./variants

fn frame(left: Int, top: Int, right: Int, bottom: Int) -> Frame {
  Frame { top_left: percent(left, top), bottom_right: percent(right, bottom) }
}

fn steps_of(body: Str) -> List<Step> {
  letters =
    "ㄱㄴㄷㄹ".char_list().map(letter => "letter {letter} \{ stroke 0,0 to 9,9 }").join("\n")
  parse("part sample \{ {body} } {letters}").variants_of("sample")[0].steps
}

fn mistake(text: Str) -> Text {
  _ = parse(text) catch e { return "{e.line}:{e.column}: {e.message}" }
  "no mistake"
}

test "a stroke joins lines and curves" {
  expect steps_of("stroke 0,0 to 100,0 via 100,50 to 50,50 via 0,50 0,100 to 12.5,100") == [
    :stroke(Trace {
      start: percent(0, 0),
      segments: [
        :line(percent(100, 0)),
        :quadratic(percent(100, 50), percent(50, 50)),
        :cubic(percent(0, 50), percent(0, 100), Point { x: 125_000, y: 1_000_000 }),
      ],
    }),
  ]
}

test "a curve's second point can begin with a decimal point" {
  expect steps_of("stroke 0,0 via 1,1 .5,3 to 4,4") == steps_of("stroke 0,0 via 1,1 0.5,3 to 4,4")
}

test "a number is read, or refused, in the same way wherever it stands in a stroke" {
  number = each("7", "07", "7.", ".7", "0.70", "-0", "-7", "101", ".", "1.2.3")
  var numbers = List.filled(14, Text("9"))
  numbers[each(0..14)] = number
  [a, b, c, d, e, f, g] = numbers.chunks(2).map(pair => pair.join(",")) else panic("seven points")
  found = mistake("part a \{ stroke {a} to {b} via {c} to {d} via {e} {f} to {g} }")
  first = mistake("part a \{ stroke {number},9 to 9,9 }")
  expect found.cut_text(": ").1 == first.cut_text(": ").1
}

test "a step fills its rule's box, or the one that it's given" {
  expect steps_of("draw ㄱ  draw ㄴ in 0,50 to 40,100")
    == [:shape("ㄱ", frame(0, 0, 100, 100)), :shape("ㄴ", frame(0, 50, 40, 100))]
  expect steps_of("stroke 0,0 to 100,50 in 20,20 to 40,40") == steps_of("stroke 20,20 to 40,30")
}

test "variants keep their names and lines, past comments and a byte-order mark" {
  text =
    "\u{feff}# 기역\r\nletter ㄱ \{ draw a }\r\n\r\nletter ㄱ 흘림 \{ draw a } part a \{} # end"
  expect parse(text).variants_of("ㄱ").map(rule => rule.source)
    == [Source { name: "ㄱ", line: 2 }, Source { name: "ㄱ 흘림", line: 4 }]
}

test "a mistake in a shape is reported where it is" {
  (text, expected) = each(
    (`letter G {}`, "1:8: expected one Korean letter, such as ㄱ or ㅏ"),
    (`letter ㄱ {}`, "1:1: ㄱ draws nothing"),
    (`part ㄱ {}`, "1:6: ㄱ is a letter, so it can't name a part"),
    (`part {}`, "1:6: expected a name for the part"),
    (`part a {} part a {}`, "1:11: a is already on line 1, so give this one another name"),
    (`part a { draw }`, "1:15: expected the name of what to draw"),
    (`part a { stroke 0,0 }`, "1:21: expected `to`"),
    (`part a { stroke 0,0 to }`, "1:24: expected a number"),
    (`part a { stroke 0,0 to 101,0 }`, "1:24: expected a number from 0 to 100"),
    (`part a { stroke 0,-1 to 1,0 }`, "1:19: expected a number from 0 to 100"),
    (
      `part a { stroke 0.00001,0 }`,
      "1:17: can't read 0.00001 as a number with up to 4 decimal places",
    ),
    (
      `part a { draw ㄱ in 9,0 to 1,9 }`,
      "1:20: a box has to go from its top left corner to its bottom right",
    ),
    (
      `part a { draw ㄱ in 0,5 to 9,5 }`,
      "1:20: a box has to go from its top left corner to its bottom right",
    ),
  )
  expect mistake(text) == expected
}

// Lists where in 가, 고, 곰 and 놀 a condition holds.
fn where_met(condition: Str) -> Text {
  groups = `group lips { ㅁ ㅂ ㅃ }  group flat { ㅗ ㅜ }  group soft { lips ㄴ ㄹ }`
  rule = parse("{groups} part a when {condition} \{}").variants_of("a")[0]
  var found = List<Text>()
  for syllable in hangul.read_syllables("가고곰놀") {
    places = Place.all.filter(place => rule.condition.matches(variants.Context { syllable, place }))
    if places.is_empty() { continue }
    found.push("{syllable.composed()}:" + places.map(place => place.name[..1]).join(""))
  }

  found.join(" ")
}

test "a condition tests a shape's neighbors and its own place" {
  expect where_met("vowel flat") == "고:iv 곰:ivf 놀:ivf"
  expect where_met("vowel not flat ㅓ") == "가:iv"
  expect where_met("initial soft") == "놀:ivf"
  expect where_met("final any") == "곰:ivf 놀:ivf"
  expect where_met("final none ㄹ") == "가:iv 고:iv 놀:ivf"
  expect where_met("final not lips") == "가:iv 고:iv 놀:ivf"
  expect where_met("as final") == "곰:f 놀:f"
  expect where_met("as initial final and initial ㄱ and vowel ㅗ") == "고:i 곰:if"
  expect where_met("final soft and final not ㅁ") == "놀:ivf"
}

// The numbers pick letters that can stand in the place, and may repeat them.
type Picks = List<u8> where 1 <= it.size <= 60

test "a clause holds for just the letters that it lists, or just the others" (
  place: Place,
  picks: Picks,
  is_negated: Bool,
  is_grouped: Bool,
) {
  alphabet = place.letters()
  listed = picks.map(pick => alphabet[Int(pick) % alphabet.size])
  letters = listed.map(letter => "{letter}").join(" ")
  clause = "{place.name} {if is_negated { "not" } else { "" }} {if is_grouped { "some" } else { letters[..] }}"
  text = "group some \{ {letters} }  part a when {clause} \{}"
  if is_negated and place != :final and alphabet.all(letter => listed.has(letter)) {
    expect mistake(text).ends_with("no syllable meets this condition")
    return
  }

  condition = parse(text).variants_of("a")[0].condition
  open = hangul.Syllable { initial: 'ㄱ', vowel: 'ㅏ', final: none }
  for letter in alphabet {
    syllable = match place {
      :initial => hangul.Syllable { ..open, initial: letter }
      :vowel => hangul.Syllable { ..open, vowel: letter }
      :final => hangul.Syllable { ..open, final: letter }
    }

    expect condition.matches(variants.Context { syllable, place })
      == (listed.has(letter) != is_negated)
  }

  if place == :final {
    expect condition.matches(variants.Context { syllable: open, place: :vowel }) == is_negated
  }
}

test "a mistake in a condition is reported where it is" {
  (text, expected) = each(
    (`part a when {}`, "1:13: expected `initial`, `vowel`, `final` or `as`"),
    (`part a when vowel {}`, "1:19: expected a letter or a group"),
    (`part a when vowel flat {}`, "1:19: flat isn't one letter, or a group that's defined above"),
    (`part a when vowel ㄱ {}`, "1:19: ㄱ can't be a syllable's vowel"),
    (`part a when final ㄸ {}`, "1:19: ㄸ can't be a syllable's final"),
    (`part a when as first {}`, "1:16: expected `initial`, `vowel` or `final`"),
    (`part a when as final and final none {}`, "1:8: no syllable meets this condition"),
    (`part a when vowel ㅏ and vowel ㅓ {}`, "1:8: no syllable meets this condition"),
    (`part a when initial not any {}`, "1:8: no syllable meets this condition"),
    (`group g { ㄱ } group g { ㄴ }`, "1:21: there's already a group named g"),
    (`group any { ㄱ }`, "1:7: `any` has a meaning in conditions, so it can't name a group"),
  )
  expect mistake(text) == expected
}

test "a box is shared out in proportion, and strips can nest" {
  expect steps_of(
    `across { 2: draw ㄱ  1: gap  2: down { 0.5: draw ㄴ  1.5: { draw ㄷ draw ㄹ } } }`
  )
    == [
      :shape("ㄱ", frame(0, 0, 40, 100)),
      :shape("ㄴ", frame(60, 0, 100, 25)),
      :shape("ㄷ", frame(60, 25, 100, 100)),
      :shape("ㄹ", frame(60, 25, 100, 100)),
    ]
  expect steps_of(`down { 1: gap  1: draw ㄱ in 50,0 to 100,100 } in 0,0 to 50,50`)
    == [:shape("ㄱ", frame(25, 25, 50, 50))]
  expect steps_of(`down { 1: stroke 0,0 to 100,0  3: stroke 0,0 to 0,100 }`)
    == steps_of("stroke 0,0 to 100,0  stroke 0,25 to 0,100")
}

test "a long list of steps keeps its order" {
  (opening, share) = each(("", ""), ("across", "1: "), ("down", "2.5: "))
  names = List.filled_by(100, at => "p{at}")
  list = names.map(name => "{share}draw {name}").join("  ")
  parts = names.map(name => "part {name} \{}").join("\n")
  steps = parse("part all \{ {opening} \{ {list} } } {parts}").variants_of("all")[0].steps
  expect steps.filter_map(step => if step is :shape(name, _) { some(copy name) } else { none })
    == names
}

test "shares have to be positive and add up" {
  expect mistake(`part a { down { 0: gap } }`) == "1:17: a share has to be above 0"
  expect mistake(`part a { down { 900000000000000: gap 900000000000000: gap } }`)
    == "1:38: the shares are too large to add up"
}

test "endless nesting is refused" {
  expect mistake("part a " + "\{".repeat(100_000)).ends_with("boxes are nested more than 1000 deep")
}

test "every shape that's drawn has to be defined, and none may contain itself" {
  expect mistake(`part a { draw b } part b {}`) == "no mistake"
  expect mistake(`part a {} part b { draw c }`) == "1:11: b draws c, which isn't defined"
  expect mistake(`letter ㄲ { draw ㄱ }`) == "1:1: ㄲ draws ㄱ, which isn't defined"
  expect mistake(`part a { draw a }`) == "1:1: a is drawn inside itself, by way of a"
  expect mistake(
    `part c { draw a } part a { draw b } part b {} part b low when as final { draw a }`
  ) == "1:19: a is drawn inside itself, by way of b"
}

fn chain_of_parts(length: Int) -> Text {
  var text = `part p1 {}`
  for at in 1..length { text.add("\npart p{at + 1} \{ draw p{at} }") }
  text
}

test "parts nest up to the limit" {
  expect mistake(chain_of_parts(1000)) == "no mistake"
  expect mistake(chain_of_parts(1001)) == "1001:1: parts are nested more than 1000 deep"
}

test "a layout puts each letter in a frame" {
  layout =
    parse(`layout beside when final none { across { 3: draw initial  2: draw vowel } }`).layouts[0]
  expect layout.source == Source { name: "beside", line: 1 }
  expect layout.steps == [
    Slot { place: :initial, frame: frame(0, 0, 60, 100) },
    Slot { place: :vowel, frame: frame(60, 0, 100, 100) },
  ]
}

test "a layout that would lose or repeat a letter is refused" {
  (rest, expected) = each(
    (`when final none { draw vowel }`, "doesn't draw the initial"),
    (`when final none { draw initial }`, "doesn't draw the vowel"),
    (`when final none { draw initial draw vowel draw vowel }`, "draws the vowel more than once"),
    (
      `when final any { draw initial draw vowel draw final draw final }`,
      "draws the final more than once",
    ),
    (
      `when final none ㄴ { draw initial draw vowel }`,
      "doesn't draw the final, so its condition needs `final none`",
    ),
    (
      `{ draw initial draw vowel draw final }`,
      "draws the final, so its condition needs `final any`",
    ),
  )
  expect mistake("layout a {rest}") == "1:1: layout a {expected}"
}

test "a layout has no strokes or place of its own" {
  expected = "1:1: a layout can only draw `initial`, `vowel` and `final`"
  expect mistake(each(`layout a { stroke 0,0 to 1,1 }`, `layout a { draw ㄱ }`)) == expected
  expect mistake(`layout a when as final {}`) == "1:15: `as` is for letters and parts, not layouts"
}

test "a style can choose its brush and its square" {
  expect parse("").sizes == Sizes { brush: 2.4, square: 36 }
  expect parse("brush 40mm  square 180 mm").sizes == Sizes { brush: 40, square: 180 }
  expect mistake("brush 2") == "1:8: expected `mm`"
  expect mistake("brush 2 mm brush 3 mm") == "1:12: this size is already set"
  expect mistake("brush 0 mm") == "1:1: the brush has to be wider than 0 mm"
  expect mistake("brush 9 mm\nsquare 9 mm") == "2:1: a 9 mm brush doesn't fit in a 9 mm square"
  expect mistake("square 180.01 mm") == "1:1: a square can be at most 180 mm wide, to fit the page"
}

test "a mark has a letter's steps" {
  mark = each(Mark.all)
  body = `down { 7: stroke 50,0 via 90,50 to 50,100  2: gap  1: { stroke 9,9 to 0,0 } }`
    + `across { 1: gap  1: stroke 50,50 to 50,50 in 0,0 to 50,50 }`
  marks = parse("\nmark {mark.name} \{ {body} }").marks
  expect marks.keys() == [mark]
  rule = marks.values()[0]
  expect rule.source == Source { name: mark.name, line: 2 }
  expect rule.traces.size == 3 and rule.traces.map(trace => Step.stroke(trace)) == steps_of(body)
}

test "a mistake in a mark is reported where it is" {
  (text, expected) = each(
    (`mark colon {}`, "1:6: expected `period`, `comma`, `exclamation` or `question`"),
    (`mark . {}`, "1:6: expected `period`, `comma`, `exclamation` or `question`"),
    (`mark comma {}`, "1:1: mark comma draws nothing"),
    (`mark comma { down { 1: gap } }`, "1:1: mark comma draws nothing"),
    (`mark comma low { stroke 0,0 to 1,1 }`, "1:1: mark comma can't have variants or a condition"),
    (`mark comma when final any {}`, "1:1: mark comma can't have variants or a condition"),
    (
      `part a {} mark comma { stroke 0,0 to 1,1  down { 1: draw a } }`,
      "1:11: mark comma can't use `draw`",
    ),
    (
      `mark comma { stroke 0,0 to 1,1 } mark comma { stroke 0,0 to 1,1 }`,
      "1:34: mark comma is already on line 1",
    ),
  )
  expect mistake(text) == expected
}

test "a mark and a part of the same name have nothing to do with each other" {
  mark = `mark period { stroke 0,0 to 1,1 }`
  both = parse(`part period {}` + mark)
  expect both.marks.keys() == [:period]
  expect both.variants_of("period").map(rule => rule.steps.size) == [0]
  expect parse(`part period { stroke 0,0 to 1,1 }`).marks.is_empty()
  expect mistake(`part a { draw period }` + mark) == "1:1: a draws period, which isn't defined"
}

test "the studio style has all four marks" {
  expect parse(samples.studio_text).marks.keys() == [:period, :comma, :exclamation, :question]
}

table LineBreak       | text: Str {
  lf                  | "\n"
  cr_lf               | "\r\n"
  cr                  | "\r"
  vertical_tab        | "\u{b}"
  form_feed           | "\u{c}"
  next_line           | "\u{85}"
  line_separator      | "\u{2028}"
  paragraph_separator | "\u{2029}"
}

// What comes before a word: one line break or two, perhaps with a comment or an indent.
data Gap { has_comment: Bool, breaks: Breaks, is_indented: Bool }
type Breaks = List<LineBreak> where 1 <= it.size <= 2

// Puts the gaps between the words in turn, with a space in place of each that's none. Returns the
// text with the gaps' own line breaks, and with LF for each of them.
fn written_with(words: [Str], gaps: [Gap?]) -> (Text, Text) {
  var text = "", plain = ""
  for at, word in words {
    (gap, plain_gap): (Text, Text) = if gaps[at % gaps.size] is some(chosen) {
      comment = if chosen.has_comment { "# 획 }" } else { "" }
      indent = if chosen.is_indented { "  " } else { "" }
      count = if chosen.breaks == [:cr, :lf] { 1 } else { chosen.breaks.size }
      breaks = chosen.breaks.map(end => end.text).join("")
      ("{comment}{breaks}{indent}", "{comment}{"\n".repeat(count)}{indent}")
    } else {
      (" ", " ")
    }

    text.add(gap + word)
    plain.add(plain_gap + word)
  }

  (text, plain)
}

type Gaps = List<Gap?> where 1 <= it.size <= 12

const every_definition = `brush 2 mm group tall { ㅏ ㅣ }`
  + ` layout open when vowel tall and final none { across { 1: draw initial 1: draw vowel } }`
  + ` part stem { stroke 50,0 via 60,20 40,70 to 50,100 } letter ㅣ { draw stem in 0,0 to 50,100 }`
  + ` letter ㅣ 흘림 when as vowel { draw stem } mark period { stroke 20,90 to 20,90 }`

test "a style has the same rules on the same lines, whichever line breaks it has" (gaps: Gaps) {
  (text, plain) = written_with(every_definition.words().list(), gaps)
  expect parse(text) == parse(plain)
}

test "a mistake has the same line and column, whichever line breaks come before it" (
  gaps: Gaps,
  position: u8,
) {
  var words = every_definition.words().list()
  words[Int(position) % words.size] = "?"
  (text, plain) = written_with(words, gaps)
  expect mistake(text) == mistake(plain) and mistake(plain) != "no mistake"
}

test "a comment ends at just the characters that end a copybook's line" {
  for code in 0..=0x3000 {
    char = Char.of(u32(code)) else panic("surrogates come later")
    is_break = char.is_space() and passage.read("가{char}나").size == 2
    expect (parse("#{char}brush 1 mm").sizes.brush == 1) == is_break
  }
}
