// Fills the A4 pages of a sheet or a copybook, as SVG in one HTML file that a browser can print.
import markup
import unicode
import unicode/wrapping
import ./compiler { Block }
import ./drawing
import ./paper
import ./report

const page_width = 210.0

// This is a little short of A4, so that rounding in a browser can't spill onto a blank page.
const page_height = 294.0

const margin = 15.0
const usable_width = F64(paper.usable_width)
const usable_height = F64(paper.usable_height)
const space_between_groups = 4.0

// A row of squares or a line of text, which is never split between pages.
pub data Band { height: F64, contents: Html }

pub type Pages { finished: List<Html>, current: List<Html>, used_height: F64 }

pub fn Pages.new() -> Pages { Pages { finished: [], current: [], used_height: 0.0 } }

// The bands stay on one page, unless they're too tall for any.
pub fn Pages.add_group(edit self, bands: [Band]) {
  @make_room(bands.sum(band => band.height))
  for band in bands { @add(band.height, band.contents) }
  @used_height += space_between_groups
}

// `contents` has all of the space inside a page's margins.
pub fn Pages.add_page(edit self, contents: Html) { @add(usable_height, contents) }

fn Pages.add(edit self, height: F64, contents: Html) {
  @make_room(height)
  @current.push(drawing.moved(margin, margin + @used_height, contents))
  @used_height += height
}

fn Pages.make_room(edit self, height: F64) {
  if not @current.is_empty() and @used_height + height > usable_height { @finish_page() }
}

fn Pages.finish_page(edit self) {
  @current.push(drawing.label(page_width / 2.0, page_height - margin / 2.0, "{@finished.size + 1}"))
  @finished.push(drawing.canvas(page_width, page_height, @current))
  @current.clear()
  @used_height = 0.0
}

pub fn Pages.into_document(take self) -> Text {
  @finish_page()
  html: Html = """
    <!doctype html>
    <html><head><meta charset="utf-8"><title>Practice sheet</title>
    <style>@page \{ size: A4; margin: 0 } body \{ margin: 0 } svg \{ display: block } svg + svg \{ break-before: page }</style>
    </head><body>
    {@finished}
    </body></html>

    """
  html.into_text()
}

// Returns the names of a block's rules, as lines that fit the page.
pub fn caption(block: Block) -> List<Band> {
  text = report.legend(block).join(" · ")
  wrapping.at_spaces(text, usable_width, drawing.text_width).flat_map(cut_to_fit).map(line => {
    Band { height: drawing.line_height, contents: drawing.label(0.0, drawing.line_height, line) }
  })
}

// Wrapping leaves a name that's wider than the page on a line of its own.
fn cut_to_fit(line: Text) -> List<Text> {
  if line.has(' ') { return [line] }
  var pieces = List<Text>(), piece = ""
  for letter in unicode.graphemes(line) {
    if drawing.text_width(piece + letter) > usable_width { pieces.push(replace(edit piece, "")) }
    piece.add(letter)
  }

  pieces.push(piece)
  pieces
}
