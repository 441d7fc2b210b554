// Compares the whole way from a style's text to a block's strokes with a plain model. The model
// hands real boxes down from the block, where the code rounds and works outward from the strokes.
import ./compiler
import ./geometry { Point, Trace }
import ./hangul
import ./parser

type Percent = Int where 0 <= it <= 100
type Portion = Int where 1 <= it <= 99
type Position = (Percent, Percent)

data Span { low: Percent, high: Percent } where low < high

// A curve's control points and then its end.
type Piece = List<Position> where 1 <= it.size <= 3
type Pieces = List<Piece> where 1 <= it.size <= 3

type Sketch =
  | stroke(Position, Pieces)
  | draw
  | braces(List<Sketch>)
  | within(Sketch, Span, Span)
  | across(List<(Portion, Sketch?)>)
  | down(List<(Portion, Sketch?)>)

// `draw` stands for drawing the shape `inner`.
fn Sketch.source(self, inner: Str) -> Text {
  match self {
    :stroke(start, pieces) => {
      var text = "stroke {start.0},{start.1}"
      for piece in pieces {
        positions = piece.map(((x, y)) => "{x},{y}")
        if piece.size > 1 { text.add(" via {positions[..piece.size - 1].join(" ")}") }
        text.add(" to {positions[piece.size - 1]}")
      }

      text
    }
    :draw => "draw {inner}"
    :braces(items) => "\{ {items.map(item => item.source(inner)).join("  ")} }"
    :within(item, x, y) => {
      step: Text = if item is :within(_, _, _) {
        "\{ {item.source(inner)} }"
      } else {
        item.source(inner)
      }

      "{step} in {x.low},{y.low} to {x.high},{y.high}"
    }
    :across(shares) => "across \{ {shares_source(shares, inner)} }"
    :down(shares) => "down \{ {shares_source(shares, inner)} }"
  }
}

fn shares_source(shares: [(Portion, Sketch?)], inner: Str) -> Text {
  shares.map(((portion, item)) => "{portion}: {item?.source(inner) else "gap"}").join("  ")
}

// In percent of the block. `depth` counts the boxes that it's inside.
data Area { left: F64, top: F64, width: F64, height: F64, depth: Int }

fn Area.part(self, left: F64, top: F64, width: F64, height: F64) -> Area {
  Area {
    left: @left + @width * left,
    top: @top + @height * top,
    width: @width * width,
    height: @height * height,
    depth: @depth + 1,
  }
}

// The first piece is just the start.
data Expected { area: Area, pieces: List<List<Position>>, trail: Text }

// `shapes` has the name and the sketch of what a `draw` leads to, and then of what its own do.
fn expected(sketch: Sketch, area: Area, trail: Str, shapes: [(Text, Sketch)]) -> List<Expected> {
  match sketch {
    :stroke(start, pieces) => {
      var all: List<List<Position>> = [[start]]
      for piece in pieces { all.push(piece) }
      [Expected { area, pieces: all, trail }]
    }
    :draw => {
      (name, inner) = shapes.first() else return []
      expected(inner, area.part(0.0, 0.0, 1.0, 1.0), "{trail}/{name}", shapes[1..])
    }
    :braces(items) => items.flat_map(item => expected(item, area, trail, shapes))
    :within(item, x, y) => {
      box = area.part(
        F64(x.low) / 100.0,
        F64(y.low) / 100.0,
        F64(x.high - x.low) / 100.0,
        F64(y.high - y.low) / 100.0,
      )
      expected(item, box, trail, shapes)
    }
    :across(shares) | :down(shares) => {
      total = F64(shares.sum(share => Int(share.0)))
      var strokes = List<Expected>(), offset = 0.0
      for (portion, item) in shares {
        length = F64(portion) / total
        box = if sketch is :across(_) {
          area.part(offset, 0.0, length, 1.0)
        } else {
          area.part(0.0, offset, 1.0, length)
        }

        if item is some(drawn) { strokes.append(expected(drawn, box, trail, shapes)) }
        offset += length
      }

      strokes
    }
  }
}

fn pieces_of(trace: Trace) -> List<List<Point>> {
  var pieces: List<List<Point>> = [[trace.start]]
  for segment in trace.segments {
    pieces.push(match segment {
      :line(end) => [end]
      :quadratic(control, end) => [control, end]
      :cubic(first, second, end) => [first, second, end]
    })
  }

  pieces
}

// Each box can lose a millionth in rounding its edges, and another in placing what's inside.
fn is_at(point: Point, position: Position, area: Area) -> Bool {
  x = (area.left + area.width * F64(position.0) / 100.0) * 10_000.0
  y = (area.top + area.height * F64(position.1) / 100.0) * 10_000.0
  max((F64(point.x) - x).abs(), (F64(point.y) - y).abs()) <= 2.0 * F64(area.depth)
}

test "nested boxes and parts put strokes where a plain model does" (
  letter: Sketch,
  part: Sketch,
  inner: Sketch,
) {
  text = """
    layout a when final none \{ down \{ 1: gap  2: across \{ 3: draw initial  4: draw vowel } } }
    letter ㄱ \{ {letter.source("outer")}  draw nothing }
    letter ㅣ \{ draw outer in 10,20 to 60,100 }
    part outer \{ {part.source("inner")} }
    part inner \{ {inner.source("nothing")} }
    part nothing \{}
    """
  shapes: List<(Text, Sketch)> = [("outer", part), ("inner", inner)]
  row = Area { left: 0.0, top: 0.0, width: 100.0, height: 100.0, depth: 0 }.part(
    0.0,
    1.0 / 3.0,
    1.0,
    2.0 / 3.0,
  )
  vowel_box = row.part(3.0 / 7.0, 0.0, 4.0 / 7.0, 1.0).part(0.1, 0.2, 0.5, 0.8)
  initial = expected(letter, row.part(0.0, 0.0, 3.0 / 7.0, 1.0), "ㄱ", shapes)
  vowel = expected(:draw, vowel_box, "ㅣ", shapes)
  blank_letter: Str? = if initial.is_empty() {
    "ㄱ"
  } else if vowel.is_empty() {
    "ㅣ"
  } else {
    none
  }

  block = compiler.compile(parser.parse(text), hangul.read_syllables("기")[0]) catch problem {
    expect problem is :blank(source) and blank_letter == source.name[..]
    return
  }

  expect blank_letter is none
  wanted = initial + vowel
  strokes = block.strokes
  expect strokes.map(stroke => stroke.sources.map(source => source.name).join("/"))
    == wanted.map(stroke => stroke.trail)
  for at, stroke in wanted {
    pieces = pieces_of(strokes[at].trace)
    expect pieces.map(piece => piece.size) == stroke.pieces.map(piece => piece.size)
    positions = stroke.pieces.flat_map(piece => piece)
    for index, point in pieces.flat_map(piece => piece) {
      expect is_at(point, positions[index], stroke.area)
    }
  }
}
