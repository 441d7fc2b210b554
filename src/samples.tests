// Styles, signs and blocks that the tests share, and where their strokes belong on paper.
import vectors { Vec2 }
import ./compiler { Block, Stroke }
import ./geometry { Point, Trace }
import ./hangul { Syllable }
import ./paper { Millimeters, Sizes, Spot }
import ./parser
import ./passage { Sign }
import ./style { Style }
import ./variants { Source }
import ./viewer { Command, Square }

pub const studio_text: Str = embed "../styles/studio.hoek"

pub fn studio() -> Style { parser.parse(studio_text) }

// Returns the sign for one syllable or mark. A mark can only be read after a syllable, so this
// reads a word that begins with 가.
pub fn sign(text: Str) -> Sign {
  [_, second] = passage.read("가{text}")[0][0] else panic("{text} isn't one sign")
  second
}

// Each number is written to the nearest 0.01 mm.
pub const rounding = 0.0051

// As in a style, a stroke that's written out in a test is in percent of its block.
pub fn percent(x: Int, y: Int) -> Point { Point { x: x * 10_000, y: y * 10_000 } }

pub fn line(x: Int, y: Int, to_x: Int, to_y: Int) -> Trace {
  Trace { start: percent(x, y), segments: [:line(percent(to_x, to_y))] }
}

pub fn block(traces: [Trace]) -> Block {
  Block {
    sign: :syllable(Syllable { initial: 'ㄱ', vowel: 'ㅏ', final: none }),
    layout: Source { name: "beside", line: 1 },
    strokes: List.filled_by(traces.size, at => Stroke {
      trace: traces[at],
      place: :initial,
      sources: [Source { name: "rule{at}", line: 1 }],
    }),
  }
}

// A sketch is a generated stroke. Generated millionths would mostly be tiny, so it's on a grid.
type Tenths = Int where 0 <= it <= 10
type Position = (Tenths, Tenths)

type Piece = line(Position) | quadratic(Position, Position) | cubic(Position, Position, Position)

type Pieces = List<Piece> where 1 <= it.size <= 3

pub data Sketch { start: Position, pieces: Pieces }
pub type Sketches = List<Sketch> where it.size <= 8
pub type Blocks = List<Sketches> where 1 <= it.size <= 4

// A row of tiny squares has thousands of them, so that's left to a test of its own.
pub type SheetSizes = Sizes where it.square >= 10

fn point(position: Position) -> Point { Point { x: position.0 * 100_000, y: position.1 * 100_000 } }

pub fn traces_of(sketches: [Sketch]) -> List<Trace> {
  sketches.map(sketch => {
    segments: List<geometry.Segment> = sketch.pieces.map(piece => match piece {
      :line(end) => :line(point(end))
      :quadratic(control, end) => :quadratic(point(control), point(end))
      :cubic(first, second, end) => :cubic(point(first), point(second), point(end))
    })

    Trace { start: point(sketch.start), segments }
  })
}

pub fn sketched(sketches: [Sketch]) -> Block { block(traces_of(sketches)) }

// Each bit of `choice` says whether a stroke goes back to its start.
pub fn with_rings(traces: [Trace], choice: u8) -> List<Trace> {
  List.filled_by(traces.size, at => {
    trace = traces[at]
    if (choice >> at) & 1 == 0 { return copy trace }
    Trace { ..trace, segments: trace.segments.first_items(2) + [:line(trace.start)] }
  })
}

// Each bit of `choice` says whether a stroke is just a dot at its start.
pub fn with_dots(traces: [Trace], choice: u8) -> List<Trace> {
  List.filled_by(traces.size, at => {
    start = traces[at].start
    if (choice >> at) & 1 == 0 {
      copy traces[at]
    } else {
      Trace { start, segments: [:line(start)] }
    }
  })
}

// Fits the strokes into the top left corner of a block, in a square of `side` millionths.
pub fn shrunk(traces: [Trace], side: geometry.Fraction) -> Block {
  corner = geometry.Frame {
    ..geometry.full_frame,
    bottom_right: geometry.Point { x: side, y: side },
  }

  block(traces.map(trace => trace.placed(corner)))
}

// A rule's name, as a few of the characters that a name can have, repeated.
pub data Name { picks: Picks, repeats: Repeats }
type Picks = List<u8> where 1 <= it.size <= 4
type Repeats = Int where 1 <= it <= 60

pub fn block_named(name: Name) -> Block {
  chars = "ABCDEFGHIJKLMNOPQRSTUVWXYZabcdefghijklmnopqrstuvwxyz0123456789-_획ㄱ".char_list()
  text = name.picks.map(pick => "{chars[Int(pick) % chars.size]}").join("").repeat(name.repeats)
  var named = block([line(0, 0, 50, 50)])
  named.strokes[0].sources = List.filled(3, Source { name: text, line: 1 })
  named
}

// The block runs from 10 to 92 mm.
pub const large = Sizes { brush: 2, square: 102 }

pub fn is_at(spot: Spot, x: F64, y: F64) -> Bool { (spot - Vec2 { x, y }).length() < 0.001 }

// Returns a stroke's exact route on the page, in the square that has that corner.
pub fn commands(trace: Trace, corner: Spot, sizes: Sizes) -> List<Command> {
  var route: List<(Text, List<Point>)> = [("M", [trace.start])]
  for segment in trace.segments {
    route.push(match segment {
      :line(end) => ("L", [end])
      :quadratic(control, end) => ("Q", [control, end])
      :cubic(first, second, end) => ("C", [first, second, end])
    })
  }

  route.map(((letter, points)) => Command {
    letter,
    points: points.map(
      each => corner + Vec2 { x: on_paper(each.x, sizes), y: on_paper(each.y, sizes) }
    ),
  })
}

fn on_paper(millionths: Int, sizes: Sizes) -> F64 {
  F64(sizes.brush) / 2.0 + F64(sizes.square - sizes.brush) * (0.09 + 0.82 * F64(millionths) / 1e6)
}

pub fn expect_ink(square: Square, class: Str, block: Block, sizes: Sizes) {
  paths = square.elements_of(class, "path")
  expect square.side == F64(sizes.square) and paths.size == block.strokes.size
  for at, path in paths {
    expect Millimeters.read(path.get("stroke-width")) == sizes.brush

    // With these, the ink is just what a round brush of that width would leave, even for a dot.
    expect path.get("stroke-linecap") == "round" and path.get("stroke-linejoin") == "round"
    expect path.get("fill") == "none" and path.get("stroke-dasharray") == ""
    expect path.get("stroke") == if class == "model" { "#222" } else { "#ddd" }
    if class == "model" {
      expect path.text == "{at + 1}: {block.strokes[at].sources[0].name} (line 1)"
    }

    found = path.commands()
    wanted = commands(block.strokes[at].trace, square.corner, sizes)
    expect found.map(step => (copy step.letter, step.points.size))
      == wanted.map(step => (copy step.letter, step.points.size))
    for index, step in found {
      for which, point in step.points {
        expect (point - wanted[index].points[which]).max_abs_component() <= rounding
      }
    }
  }
}

// A short straight piece of a stroke, which begins `along` millimeters from the stroke's start.
pub data Stretch { from: Spot, to: Spot, along: F64 }

pub fn Stretch.distance_to(self, spot: Spot) -> F64 {
  span = @to - @from
  progress = if span.length() == 0.0 {
    0.0
  } else {
    (spot - @from).dot(span) / span.length_squared()
  }

  (@from + span.scale(progress.clamp(0.0, 1.0)) - spot).length()
}

// Follows a stroke's exact route by Bernstein's polynomials, which the program doesn't use.
pub fn stretches(trace: Trace, corner: Spot, sizes: Sizes) -> List<Stretch> {
  route = commands(trace, corner, sizes)
  var found = List<Stretch>(), from = route[0].points[0], along = 0.0
  for command in route[1..] {
    start = from
    for step in 1..=64 {
      (t, u) = (F64(step) / 64.0, 1.0 - F64(step) / 64.0)
      offset = match command.points.map(spot => spot - start) {
        [end] => end.scale(t)
        [control, end] => control.scale(2.0 * t * u) + end.scale(t * t)
        [first, second, end] =>
          first.scale(3.0 * t * u * u) + second.scale(3.0 * t * t * u) + end.scale(t * t * t)
        else => panic("a command has one to three points")
      }

      found.push(Stretch { from, to: start + offset, along })
      along += (start + offset - from).length()
      from = start + offset
    }
  }

  found
}
