import ./hangul
import ./paper { Millimeters }
import ./parser
import ./report
import ./samples { Blocks, SheetSizes }
import ./viewer { Page, Square }

fn studio_sheet(syllables: Str, square: Millimeters) -> Text {
  studio = samples.studio()
  blocks = hangul.read_syllables(syllables).map(syllable => compiler.compile(studio, syllable))
  document(blocks, Sizes { brush: 1, square })
}

// `class` is "model" or "tracing".
fn inked_squares(page: Page, class: Str) -> List<Square> {
  page.squares.filter(square => not square.elements_of(class, "path").is_empty())
}

fn models_on(pages: [Page]) -> List<Int> { pages.map(page => inked_squares(page, "model").size) }

test "a syllable has a row with a model, squares to trace and empty squares" {
  html = studio_sheet("가", 36)
  [page] = viewer.checked_pages(html) else panic("one page")
  expect page.squares.map(square => square.side) == List.filled(5, 36.0)
  expect inked_squares(page, "model").size == 1 and inked_squares(page, "tracing").size == 2
  expect page.squares.sum(square => square.elements.count(element => element.tag == "circle")) == 3
  expect page.labels.map(label => copy label.text)
    == ["가 (ㄱㅏ), layout beside · 1: ㄱ sweeping · 2: ㅏ > stem · 3: ㅏ"]

  // The viewer would read this the same if it weren't escaped.
  expect html.contains("ㅏ &gt; stem")
}

test "a square to trace has the model's strokes and brush" {
  page = viewer.checked_pages(studio_sheet("붓", 60))[0]
  routes = ["model", "tracing"].map(class => {
    [square] = inked_squares(page, class) else panic("one square of each kind")
    paths = square.elements_of(class, "path")
    expect paths.all(path => path.get("stroke-width") == "1")
    paths.map(path => Text(path.get("d")))
  })

  expect routes[0].size == 8 and routes[0] == routes[1]
}

test "syllables go on to further pages, in order" {
  pages = viewer.checked_pages(studio_sheet("가나다라마바사아", 36))
  expect models_on(pages) == [6, 2]
  expect pages[1].labels.map(label => Text(label.text.cut_text(", layout").0))
    == ["사 (ㅅㅏ)", "아 (ㅇㅏ)"]
}

test "squares that are too large to share a row or a page are all kept" {
  expect models_on(viewer.checked_pages(studio_sheet("가나", 90))) == [1, 1]
  pages = viewer.checked_pages(studio_sheet("가", 180))
  expect pages.map(page => page.squares.count(square => square.side == 180.0)) == [1, 1, 1]
}

type SquareSide = Int where 15 <= it <= 180

test "nothing runs off the bottom of a page" (side: SquareSide) {
  pages = viewer.checked_pages(studio_sheet("가쀍뼯이훑", Millimeters(side)))
  expect models_on(pages).sum() == 5
  for page in pages {
    expect page.squares.all(square => square.corner.y + F64(side) <= 297.0 - 15.0)
    expect page.labels.all(label => label.position().y <= 297.0 - 15.0)
  }
}

// Lists what a student meets, from left to right and down each page. A model is ■, and a run of
// other squares is one □.
fn in_reading_order(pages: [Page]) -> Text {
  var items = List<Text>()
  for page in pages {
    squares = page.squares.map(
      square => (
        square.corner,
        Text(
          if square.elements.any(element => element.get("class") == "arrows") { "■" } else { "□" }
        ),
      )
    )
    labels = page.labels.map(label => (label.position(), copy label.text))
    for (_, text) in (squares + labels).sorted_by(((spot, _)) => (spot.y, spot.x)) {
      if text != "□" or items.last() != "□" { items.push(text) }
    }
  }

  items.join(" ")
}

fn expect_laid_out(blocks: [Block], sizes: Sizes) {
  pages = viewer.checked_pages(document(blocks, sizes))
  expect in_reading_order(pages)
    == blocks.map(block => "■ □ " + report.legend(block).join(" · ")).join(" ")
}

test "each exercise is followed by its rules, within the margins, and nothing overlaps" (
  sketches: Blocks,
  sizes: SheetSizes,
) {
  expect_laid_out(sketches.map(strokes => samples.sketched(strokes)), sizes)
}

test "a long lesson with long captions is laid out in the same way" {
  studio = samples.studio()
  blocks = hangul.read_syllables("쀍뼯가훑이쬃뙗붓글씨")
    .map(syllable => compiler.compile(studio, syllable))
  expect_laid_out(blocks, Sizes { brush: 2, square: each(15, 36, 60, 60.01, 84.5, 90, 90.01, 180) })
}

test "a rule's name stays on the page, however long it is" {
  name = each("long-", "긴이름").repeat(60)
  text = "layout {name} when final none \{ draw initial  draw vowel }"
    + `letter ㅇ { stroke 0,0 to 9,9 }  letter ㅣ { draw ㅇ }`
  block = compiler.compile(parser.parse(text), hangul.read_syllables("이")[0])
  [page] = viewer.checked_pages(document([block], paper.usual_sizes)) else panic("one page")
  expect page.labels.map(label => copy label.text).join("").contains(name)
}

test "any rule's name is within the margins" (name: samples.Name) {
  _ = viewer.checked_pages(document([samples.block_named(name)], paper.usual_sizes))
}

// Cuts the style short, or changes one of its characters.
test "a damaged style is refused or drawn, and never crashes" (position: u16, new_char: Char?) {
  var chars = samples.studio_text.char_list()
  at = Int(position) % chars.size
  if new_char is some(char) { chars[at] = char } else { chars.truncate(at) }
  style = parser.parse(chars.map(char => "{char}").join("")) catch e {
    expect e.line >= 1 and not e.message.is_empty()
    return
  }

  for syllable in hangul.read_syllables("가쀍황") {
    block = compiler.compile(style, syllable) catch _ { continue }
    expect document([block], style.sizes).count("<circle") == block.strokes.size
  }
}
