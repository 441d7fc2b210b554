// Lays out practice sheets: A4 pages of SVG, in one HTML file that a browser can print.
import markup
import unicode
import unicode/wrapping
import ./compiler { Block }
import ./drawing
import ./paper { Sizes }
import ./report

const page_width = 210.0

// This is a little short of A4, so that rounding in a browser can't spill onto a blank page.
const page_height = 294.0

const margin = 15.0
const usable_width = F64(paper.widest_square)
const usable_height = F64(paper.usable_height)
const space_between_exercises = 4.0

// A model, a square to trace and an empty one.
const fewest_squares = 3

// A row of squares or a line of text, which is never split between pages.
type Band { height: F64, contents: Html }

type Pages { finished: List<Html> = [], current: List<Html> = [], used_height: F64 = 0.0 }

pub fn document(blocks: [Block], sizes: Sizes) -> Text {
  var pages = Pages {}
  for block in blocks {
    pages.add_exercise(square_rows(block, sizes) + caption(block))
  }

  pages.into_document()
}

// Each of `drawn` fills the space inside a page's margins. The blocks' captions follow them.
pub fn document_with_key(take drawn: List<Html>, blocks: [Block]) -> Text {
  var pages = Pages {}
  for contents in take drawn {
    pages.add_exercise([Band { height: usable_height, contents }])
  }

  for block in blocks { pages.add_exercise(caption(block)) }
  pages.into_document()
}

fn Pages.into_document(take self) -> Text {
  @finish_page()
  html: Html = """
    <!doctype html>
    <html><head><meta charset="utf-8"><title>Practice sheet</title>
    <style>@page \{ size: A4; margin: 0 } body \{ margin: 0 } svg \{ display: block } svg + svg \{ break-before: page }</style>
    </head><body>
    {@finished}
    </body></html>

    """
  html.into_text()
}

// The model comes first. Half of the other squares are for tracing, and the rest are empty.
fn square_rows(block: Block, sizes: Sizes) -> List<Band> {
  per_row = paper.widest_square.units / sizes.square.units
  count = fewest_squares.round_up(per_row)
  var squares: List<Html> = [drawing.model(block, sizes)]
  squares.grow_by(count / 2, drawing.tracing(block, sizes))
  squares.grow_to(count, drawing.empty_square(sizes))

  side = F64(sizes.square)
  squares.chunks(per_row).map(row => {
    placed = List.filled_by(row.size, at => drawing.moved(F64(at) * side, 0.0, row[at]))
    Band { height: side, contents: "{placed}" }
  })
}

fn caption(block: Block) -> List<Band> {
  text = report.legend(block).join(" · ")
  wrapping.at_spaces(text, usable_width, drawing.text_width).flat_map(cut_to_fit).map(line => {
    Band { height: drawing.line_height, contents: drawing.label(0.0, drawing.line_height, line) }
  })
}

// Wrapping leaves a name that's wider than the page on a line of its own.
fn cut_to_fit(line: Text) -> List<Text> {
  if line.has(' ') { return [line] }
  var pieces = List<Text>(), piece = ""
  for letter in unicode.graphemes(line) {
    if drawing.text_width(piece + letter) > usable_width { pieces.push(replace(edit piece, "")) }
    piece.add(letter)
  }

  pieces.push(piece)
  pieces
}

// An exercise stays on one page, unless it's too tall for any.
fn Pages.add_exercise(edit self, bands: [Band]) {
  @make_room(bands.sum(band => band.height))
  for band in bands {
    @make_room(band.height)
    @current.push(drawing.moved(margin, margin + @used_height, band.contents))
    @used_height += band.height
  }

  @used_height += space_between_exercises
}

fn Pages.make_room(edit self, height: F64) {
  if not @current.is_empty() and @used_height + height > usable_height { @finish_page() }
}

fn Pages.finish_page(edit self) {
  @current.push(drawing.label(page_width / 2.0, page_height - margin / 2.0, "{@finished.size + 1}"))
  @finished.push(drawing.canvas(page_width, page_height, @current))
  @current.clear()
  @used_height = 0.0
}
