// Draws blocks as SVG. One unit is a millimeter, and nothing is ever scaled by a transform, since
// that would scale the brush too.
import markup
import vectors { Vec2 }
import ./annotating { Annotation }
import ./compiler { Block }
import ./ink
import ./paper { Sizes, number, xy }
import ./pointing
import ./report
import ./track { Station }

pub const text_size = 2.8
pub const line_height = 4.0

const padding = 4.0

// Returns one picture, with each block on a row of its own and its rules beside it.
pub fn picture(blocks: [Block], sizes: Sizes) -> Text {
  side = F64(sizes.square)
  text_left = side + 2.0 * padding
  var rows = List<Html>(), top = padding, width = text_left
  for block in blocks {
    rows.push(moved(padding, top, model(block, sizes)))
    lines = report.legend(block)
    for at, line in lines {
      rows.push(label(text_left, top + F64(at + 1) * line_height, line))
      width = max(width, text_left + text_width(line) + padding)
    }

    top += max(side, F64(lines.size) * line_height) + padding
  }

  canvas(width, top, rows).xml() + "\n"
}

pub fn canvas(width: F64, height: F64, contents: [Html]) -> Html {
  """
    <svg xmlns="http://www.w3.org/2000/svg" width="{number(width)}mm" height="{number(height)}mm" viewBox="0 0 {number(width)} {number(height)}" font-family="sans-serif" stroke-linecap="round" stroke-linejoin="round">
    <rect width="100%" height="100%" fill="white"/>
    {contents}</svg>
    """
}

pub fn moved(x: F64, y: F64, contents: Html) -> Html {
  "<g transform=\"translate({number(x)} {number(y)})\">\n{contents}</g>\n"
}

pub fn label(x: F64, y: F64, text: Str) -> Html {
  "<text x=\"{number(x)}\" y=\"{number(y)}\" font-size=\"{text_size}\" fill=\"#555\">{text}</text>\n"
}

pub fn text_width(text: Str) -> F64 { text.char_list().sum(char_width) * text_size }

// As a share of the text's size. The viewer chooses the font, so these are generous.
table char_width(char: Char) -> F64 {
  ' ' or ',' or ':' or '·' or '(' or ')' or '-' => 0.4
  'f' or 'i' or 'j' or 'l' or 'r' or 't' => 0.42
  'm' or 'w' or 'M' or 'W'               => 1.0
  'a'..='z' or '0'..='9' or '_' or '–'   => 0.65
  'A'..='Z' or '>'                       => 0.85
  else                                   => 1.2
}

// Returns the square that a student copies from.
pub fn model(block: Block, sizes: Sizes) -> Html {
  claim result.text()
    .starts_with(empty_square(sizes).text() + ink.strokes(block.strokes, :model, sizes).text())

  annotations = annotating.annotate(block.strokes.map(stroke => stroke.trace), sizes)
  inked = ink.strokes(block.strokes, :model, sizes)
  "{empty_square(sizes)}{inked}{arrows(annotations, sizes)}{numbers(annotations, sizes)}"
}

// Arrowheads are drawn in white, within the ink.
fn arrows(annotations: [Annotation], sizes: Sizes) -> Html {
  brush = F64(sizes.brush)
  heads =
    annotations.filter_map(annotation => annotation.arrow).map(station => arrowhead(station, brush))
  "<g class=\"arrows\" fill=\"white\"><path d=\"{heads.join(" ")}\"/></g>\n"
}

// It's notched, because a small plain triangle seems to point three ways.
fn arrowhead(station: Station, brush: F64) -> Text {
  forward = station.heading.scale(brush)
  sideways = Vec2 { x: -forward.y, y: forward.x }
  corners = [(0.35, 0.0), (-0.65, 0.33), (-0.35, 0.0), (-0.65, -0.33)].map(
    ((ahead, aside)) => xy(station.spot + forward.scale(ahead) + sideways.scale(aside))
  )
  "M{corners.join(" L")}Z"
}

fn numbers(annotations: [Annotation], sizes: Sizes) -> Html {
  radius = sizes.number_radius()
  var pointers = List<Html>(), discs = List<Html>()
  for at, annotation in annotations {
    center = annotation.number_at
    if annotation.pointer is some(pointer) {
      pieces = pointer.pieces(sizes).map(piece => "M{xy(piece.from)} L{xy(piece.to)}")
      pointers.push("""
        <path d="{pieces.join(" ")}" stroke="#d22" stroke-width="{number(pointing.width(sizes))}"/>

        """)
    }

    digits = "{at + 1}"
    font_size = radius * min(1.6, 2.6 / F64(digits.size))
    baseline = center.y + font_size * 0.36
    discs.push("""
      <circle cx="{number(center.x)}" cy="{number(center.y)}" r="{number(radius)}" fill="#d22"/>
      <text x="{number(center.x)}" y="{number(baseline)}" font-size="{number(font_size)}">{digits}</text>

      """)
  }

  "<g class=\"numbers\" fill=\"white\" font-weight=\"bold\" text-anchor=\"middle\">\n{pointers}{discs}</g>\n"
}

// Returns a square with the same strokes in pale gray, for a student to paint over.
pub fn tracing(block: Block, sizes: Sizes) -> Html {
  claim result.text()
    == empty_square(sizes).text() + ink.strokes(block.strokes, :tracing, sizes).text()

  "{empty_square(sizes)}{ink.strokes(block.strokes, :tracing, sizes)}"
}

pub fn empty_square(sizes: Sizes) -> Html {
  side = paper.plain(sizes.square)
  middle = number(F64(sizes.square) / 2.0)
  """
    <g fill="none" stroke="#d99" stroke-width="0.2"><rect width="{side}" height="{side}"/>
    <path d="M{middle} 0V{side}M0 {middle}H{side}" stroke-width="0.1" stroke-dasharray="0.8 1"/></g>

    """
}
