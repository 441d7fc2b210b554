// Sets a whole text on pages. The plan and the printed pages are two views of one Copybook.
import markup
import ./breaking { Line }
import ./compiler { Block }
import ./drawing
import ./paging { Pages }
import ./passage { Paragraph, Sign }
import ./ruling { Ruling }

// Each page has its lines of text in reading order, one for each set.
pub type Copybook { ruling: Ruling, pages: List<List<Line>> }
  // Only the squares that are ruled get drawn, so anything beyond them would be lost.
  claim every page in @pages { fits(page, @ruling) }

spec fn fits(page: [Line], ruling: Ruling) -> Bool {
  0 < page.size <= ruling.sets_per_page()
    and every line in page { breaking.is_well_formed(line, ruling.squares_per_line()) }
}

pub fn Copybook.new(paragraphs: [Paragraph], ruling: Ruling) -> Copybook {
  require ruling.sets_per_page() > 0
  claim if succeeds { result.ruling == ruling }

  // Read in order, the pages have exactly the text's syllables and marks.
  claim if succeeds {
    breaking.signs_on(result.pages.flat_map(page => page))
      == paragraphs.flat_map(words => breaking.signs_of(words))
  }

  // Only the last page has room for another set.
  claim if succeeds {
    every at in 0..result.pages.size - 1 { result.pages[at].size == ruling.sets_per_page() }
  }

  lines = breaking.into_lines(paragraphs, ruling.squares_per_line())
  Copybook { ruling, pages: lines.chunks(ruling.sets_per_page()).map(page => copy page) }
}

pub fn Copybook.plan(self) -> Text {
  var text = ""
  for at, page in @pages {
    text.add("page {at + 1}\n")
    for line in page { text.add("{breaking.shown(line)}\n") }
  }

  text
}

// `blocks` has one for each different sign in the text, in the order that the key lists them.
pub fn Copybook.document(self, blocks: [Block]) -> Text {
  by_sign = Map.of(blocks, block => (block.sign, block))
  var printed = Pages()
  for page in @pages { printed.add_page(draw_page(page, by_sign, @ruling)) }
  for block in blocks { printed.add_group(paging.caption(block)) }
  printed.into_document()
}

fn draw_page(page: [Line], blocks: Map<Sign, Block>, ruling: Ruling) -> Html {
  var squares = List<Html>()
  for set, text in page {
    for line in 0..ruling.lines_per_set() {
      for at in 0..ruling.squares_per_line() {
        sign = if at < text.size { text[at] } else { none }
        corner = ruling.corner(set, line, at)
        square = draw_square(sign, line, blocks, ruling)
        squares.push(drawing.moved(F64(corner.x), F64(corner.y), square))
      }
    }
  }

  "{squares}"
}

// `line` is the position of the square's line in its set.
fn draw_square(sign: Sign?, line: Size, blocks: Map<Sign, Block>, ruling: Ruling) -> Html {
  if sign is some(written) and line <= ruling.traced {
    block = blocks.get(written) else panic("every sign in the text has a block")
    if line == 0 {
      drawing.model(block, ruling.sizes)
    } else {
      drawing.tracing(block, ruling.sizes)
    }
  } else {
    drawing.empty_square(ruling.sizes)
  }
}
