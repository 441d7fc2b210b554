import ./hangul
import ./paper { Sizes }
import ./parser
import ./report
import ./samples
import ./texts
import ./viewer { Page, Square }

const usual = Ruling { sizes: paper.usual_sizes, traced: 1, blank: 1, is_down: false }

test "a plan lists each page's lines, and a page has as many whole sets as fit" {
  text = passage.read("ㄱㅏ 나!\n다\n라\n마")
  expect Copybook(text, usual).plan() == "page 1\n가_나!\n다\npage 2\n라\n마\n"
  expect Copybook(text, Ruling { ..usual, blank: 0 }).plan()
    == "page 1\n가_나!\n다\n라\npage 2\n마\n"
  expect Copybook(text[..2], Ruling { ..usual, is_down: true }).plan()
    == "page 1\n가_나!\npage 2\n다\n"
}

// No two of its letters or marks look alike.
const style_text = `layout open when final none { across { 1: draw initial  1: draw vowel } }`
  + `layout closed when final any { down { 1: draw initial  1: draw vowel  1: draw final } }`
  + `letter ㄱ { stroke 0,10 to 80,10 to 80,90 }  letter ㄴ { stroke 10,10 via 10,90 to 90,90 }`
  + `letter ㄷ { stroke 10,10 to 90,10  stroke 10,10 to 10,90 }  letter ㄹ { stroke 90,0 to 0,90 }`
  + `letter ㅣ { stroke 50,0 to 50,100 }  letter ㅏ { stroke 50,0 to 50,100  stroke 50,50 to 90,50 }`
  + `mark period { stroke 20,90 to 20,90 }  mark comma { stroke 20,85 to 15,100 }`
  + `mark exclamation { stroke 50,0 to 50,70  stroke 50,90 to 50,90 }`
  + `mark question { stroke 30,20 via 90,0 70,40 to 50,70  stroke 50,90 to 50,90 }`

fn checked_copybook(text: Str, ruling: Ruling) -> List<Page> {
  style = parser.parse(style_text)
  paragraphs = passage.read(text)
  blocks = passage.distinct_signs(paragraphs).map(sign => compiler.compile_sign(style, sign))
  viewer.checked_pages(Copybook(paragraphs, ruling).document(blocks))
}

// The blocks for the text's characters, in order of first use.
fn blocks_for(text: Str) -> Map<Char, Block> {
  style = parser.parse(style_text)
  Map.of(
    text.char_list().filter(char => not char.is_space()),
    char => (char, compiler.compile_sign(style, samples.sign("{char}"))),
  )
}

// Finds a square by counting from the margin at which the sets begin.
fn square_at(page: Page, ruling: Ruling, set: Int, line: Int, at: Int) -> read Square {
  side = F64(ruling.sizes.square)
  breadth = F64(1 + ruling.traced + ruling.blank) * side
  (x, y) = if ruling.is_down {
    (195.0 - F64(set + 1) * breadth + F64(line) * side, 15.0 + F64(at) * side)
  } else {
    (15.0 + F64(at) * side, 15.0 + F64(set) * breadth + F64(line) * side)
  }

  page.squares.first_where(
    square => (square.corner.x - x).abs() + (square.corner.y - y).abs() < 1e-6
  ) else panic("a square is missing")
}

fn expect_square(square: Square, block: Block?, line: Int, ruling: Ruling) {
  layers = Set.of(square.elements.map(element => Text(element.get("class")))).keys()
  if block is some(written) and line == 0 {
    expect layers == ["", "model", "arrows", "numbers"]
    samples.expect_ink(square, "model", written, ruling.sizes)
    expect square.elements_of("numbers", "text").map(number => copy number.text)
      == List.filled_by(written.strokes.size, at => "{at + 1}")
  } else if block is some(written) and line <= ruling.traced {
    expect layers == ["", "tracing"]
    samples.expect_ink(square, "tracing", written, ruling.sizes)
  } else {
    expect layers == [""] and square.side == F64(ruling.sizes.square)
  }
}

fn expect_key(pages: [Page], blocks: [Block]) {
  expect pages.all(page => page.squares.is_empty() and not page.labels.is_empty())
  expect pages.all(page => page.labels.is_sorted_by(label => label.position().y))
  expect pages.flat_map(page => page.labels.map(label => copy label.text)).join(" ")
    == blocks.map(block => report.legend(block).join(" · ")).join(" ")
}

// Compares the plan, and every square of the pages, with the plain model's lines.
fn expect_as_modeled(text: Str, ruling: Ruling) {
  (across, down) = (180_00 / ruling.sizes.square.units, 264_00 / ruling.sizes.square.units)
  (length, line_count) = if ruling.is_down { (down, across) } else { (across, down) }
  set_size = 1 + ruling.traced + ruling.blank
  lines = texts.model_lines(text, length) else {
    expect Copybook(passage.read(text), ruling) fails breaking.Unbreakable { .. }
    return
  }

  wanted = lines.chunks(line_count / set_size).list()
  expect Copybook(passage.read(text), ruling).plan()
    == List.filled_by(wanted.size, at => "page {at + 1}\n{wanted[at].join("\n")}\n").join("")

  pages = checked_copybook(text, ruling)
  blocks = blocks_for(text)
  for number, page in pages[..wanted.size] {
    expect page.labels.is_empty() and page.squares.size == wanted[number].size * set_size * length
    for set, written in wanted[number] {
      for at, char in (written + "_".repeat(length)).char_list()[..length] {
        for line in 0..set_size {
          expect_square(square_at(page, ruling, set, line, at), blocks.get(char), line, ruling)
        }
      }
    }
  }

  expect_key(pages[wanted.size..], blocks.values())
}

// The command refuses a set that doesn't fit. Tiny squares are left to test/largest.sh.
type Fitting = Ruling where it.sizes.square >= 9 and it.sets_per_page() > 0

test "the plan and the pages both hold what a plain model says" (
  pieces: texts.Pieces,
  ruling: Fitting,
) {
  expect_as_modeled(texts.joined(pieces) + "가", ruling)
}

test "a poem goes on over several pages, in rows or in columns" {
  (traced, blank) = each((1, 1), (0, 0), (2, 0), (0, 2))
  expect_as_modeled(
    "기린, 나가다 난 길\n가나다라가나다라길 간다?!\n기다린다... 달린다!\n가\n나",
    Ruling {
      sizes: Sizes { brush: 1.25, square: each(26.4, 45) },
      traced,
      blank,
      is_down: each(false, true),
    },
  )
}

test "the key names each different sign once, in order of first use" {
  [_, key] = checked_copybook("나! 가ㄴㅏ.!", usual) else panic("two pages")
  expect key.labels.map(label => copy label.text) == [
    "나 (ㄴㅏ), layout open · 1: ㄴ · 2–3: ㅏ",
    "! (mark) · 1–2: exclamation",
    "가 (ㄱㅏ), layout open · 1: ㄱ · 2–3: ㅏ",
    ". (mark) · 1: period",
  ]
}

test "a long key goes on to further pages" {
  text = hangul.all_syllables()
    .filter(
      syllable => syllable.spelling().char_list().all(letter => "ㄱㄴㄷㄹㅏㅣ".contains("{letter}"))
    )
    .map(syllable => "{syllable.composed()}")
    .join("")
  expect checked_copybook(text, usual).count(page => page.squares.is_empty()) == 2
  expect_as_modeled(text, usual)
}
