import ./geometry { Segment, Trace }
import ./hangul
import ./models { Model, printed }
import ./paper { Millimeters, Spot }
import ./parser
import ./passage
import ./samples { Blocks, Sketches, Stretch, percent }
import ./viewer { Command, Square }

const sample = """
  layout beside when final none \{ across \{ 3: draw initial  1: draw vowel } }
  letter ㄱ \{ stroke 0,0 to 100,0 via 100,100 to 0,100 }
  letter ㅣ \{ stroke 100,100 via 0,100 0,0 to 100,0 }
  """

fn drawn(text: Str, syllables: Str, sizes: Sizes) -> Text {
  style = parser.parse(text)
  picture(hangul.read_syllables(syllables).map(each => compiler.compile(style, each)), sizes)
}

// The viewer refuses any transform or viewBox that would scale what's in it.
fn sample_square(sizes: Sizes) -> Square { viewer.pages(drawn(sample, "기", sizes))[0].squares[0] }

// The block runs from 10 to 92 mm: half the brush and 9% of the other 100 mm are left on each side.
test "each stroke is one path, in order, from its start to its end" {
  paths = sample_square(Sizes { brush: 2, square: 102 }).elements_of("model", "path")
  expect paths.map(path => Text(path.get("d")))
    == ["M10,10 L71.5,10 Q71.5,92 10,92", "M92,92 C71.5,92 71.5,10 92,10"]
  expect paths[1].text == "2: ㅣ (line 3)"
}

test "at any size the brush is the chosen one, and its ink stays in the square" (sizes: Sizes) {
  square = sample_square(sizes)
  paths = square.elements_of("model", "path")
  expect paths.map(path => Millimeters.read(path.get("stroke-width"))) == [sizes.brush, sizes.brush]

  reach = F64(sizes.brush) / 2.0 - samples.rounding
  for command in paths.flat_map(path => path.commands()) {
    for point in command.points {
      inside = point - square.corner
      expect reach <= min(inside.x, inside.y)
        and max(inside.x, inside.y) <= F64(sizes.square) - reach
    }
  }
}

test "the rules are named beside the block" {
  text = sample + `letter ㄲ { draw ㄱ  draw ㄱ }`
  svg = drawn(text, "끼", paper.usual_sizes)
  for line in ["끼 (ㄲㅣ), layout beside", "1–2: ㄲ &gt; ㄱ", "3: ㅣ"] {
    expect svg.contains(">{line}</text>")
  }
}

test "a rule's name in capitals isn't cut off by the picture's edge" {
  var block = samples.block([samples.line(0, 0, 50, 50)])
  block.strokes[0].sources[0].name = "DOWNWARD-SWEEP > ROUND-HOOK"
  [page] = viewer.pages(picture([block], paper.usual_sizes)) else panic("one picture")

  // This is the line's length in DejaVu Sans, a common default font.
  expect page.labels[1].position().x + 56.3 < page.width
}

test "any rule's name is inside the picture" (name: samples.Name) {
  expect viewer.pages(picture([samples.block_named(name)], paper.usual_sizes))[0].margin() >= 3.9
}

test "each stroke has its number, where it starts" {
  square = sample_square(Sizes { brush: 2, square: 102 })
  expect square.elements_of("numbers", "text").map(digits => copy digits.text) == ["1", "2"]
  expect square.elements_of("numbers", "circle").map(disc => "{disc.get("cx")},{disc.get("cy")}")
    == ["10,10", "92,92"]
}

test "blocks go down the picture, each with its rules beside it, and nothing overlaps" (
  sketches: Blocks,
  sizes: Sizes,
) {
  blocks = sketches.map(strokes => samples.sketched(strokes))
  [page] = viewer.pages(picture(blocks, sizes)) else panic("one picture")
  expect page.squares.size == blocks.size
  expect not page.has_overlap() and page.margin() >= 3.9
  for at, square in page.squares {
    bottom = page.squares.get(at + 1)?.corner.y else page.height
    beside = page.labels.filter(line => square.corner.y < line.position().y < bottom)
    expect beside.map(line => copy line.text) == report.legend(blocks[at])
    expect beside.is_sorted_by(line => line.position().y)
    expect beside.all(line => line.position().x > square.corner.x + square.side)
  }
}

// With a thinner brush, rounding to 0.01 mm leaves an arrowhead with no shape to test.
type ArrowSizes = Sizes where it.brush >= 0.5

test "each arrowhead is on a stroke, and points the way that it runs" (
  sketches: Sketches,
  sizes: ArrowSizes,
) {
  printed(samples.sketched(sketches), sizes).expect_arrows(alignment: 0.0)
}

test "an arrowhead may clear a number by less than positions are rounded" {
  block = samples.block([
    Trace { start: percent(50, 10), segments: [:quadratic(percent(0, 0), percent(0, 0))] },
    Trace {
      start: percent(0, 0),
      segments: [:cubic(percent(60, 0), percent(0, 0), percent(0, 40))],
    },
    Trace {
      start: percent(20, 0),
      segments: [:cubic(percent(30, 0), percent(10, 10), percent(100, 40)), :line(percent(10, 70))],
    },
  ])
  printed(block, Sizes { brush: 0.61, square: 1.14 }).expect_arrows(alignment: 0.0)
}

test "an arrowhead points straight along a line, in any direction" {
  (x, y) = each((50, 0), (100, 0), (100, 50), (100, 80), (50, 100), (20, 100), (0, 50), (0, 0))
  shown = printed(samples.block([samples.line(50, 50, x, y)]), Sizes { brush: 4, square: 60 })
  expect shown.arrows().size == 1
  shown.expect_arrows(alignment: 0.9999)
}

test "a point that's repeated after a curve doesn't turn the arrowhead" {
  stroke = Trace {
    start: percent(0, 0),
    segments: [:cubic(percent(0, 0), percent(0, 50), percent(10, 10)), :line(percent(10, 10))],
  }

  shown = printed(samples.block([stroke]), Sizes { brush: 2.35, square: 62.47 })
  expect shown.arrows().size == 1
  shown.expect_arrows(alignment: 0.98)
}

// A brush often ends a stroke by going a little way back over it (회봉).
test "a stroke that runs down and turns back at its end has an arrowhead that points down" {
  ending: Segment = each(:line(percent(50, 90)), :quadratic(percent(50, 100), percent(50, 80)))
  stroke = Trace { start: percent(50, 0), segments: [:line(percent(50, 100)), ending] }
  shown = printed(samples.block([stroke]), paper.usual_sizes)
  [arrow] = shown.arrows() else panic("one arrowhead")
  expect arrow.heading.y > 0.99
  shown.expect_arrows_off_numbers()
}

// Eight numbers always have room, even around a corner of the block.
test "each number is on its own stroke or points to it, and none overlaps" (
  sketches: Sketches,
  sizes: Sizes,
) {
  shown = printed(samples.sketched(sketches), sizes)
  shown.expect_numbers()
  expect not shown.has_overlapping_numbers()
  shown.expect_arrows_off_numbers()
}

// The strokes are shrunk, since it's the small ones that a number could cover.
test "some of every stroke shows, whichever numbers are near it" (
  sketches: Sketches,
  sizes: Sizes,
) {
  shown = printed(
    samples.shrunk(samples.traces_of(sketches), each(50_000, 200_000, geometry.whole)),
    sizes,
  )
  discs = shown.square.elements_of("numbers", "circle")
  for route in shown.routes {
    spots = [route[0].from] + route.map(stretch => stretch.to)
    expect spots.any(
      spot => discs.all(
        disc => (disc.position() - spot).length() >= disc.length("r") - 3.0 * samples.rounding
      )
    )
  }

  shown.expect_arrows_off_numbers()
}

test "a dot isn't hidden under its number" {
  shown = printed(samples.block([samples.line(50, 50, 50, 50)]), Sizes { brush: 2, square: 36 })
  [disc] = shown.square.elements_of("numbers", "circle") else panic("one number")
  expect (disc.position() - shown.routes[0][0].from).length()
    > disc.length("r") + shown.brush() / 2.0
  shown.expect_numbers()
  shown.expect_arrows_off_numbers()
}

test "crowded numbers point to their own strokes, and none is left out" {
  corners = [
    samples.line(0, 0, 0, 0),
    samples.line(70, 30, 70, 40),
    samples.line(100, 100, 90, 100),
  ]
  (count, must_overlap) = each((24, false), (150, true))
  shown = printed(samples.block(List.filled_by(count, at => corners[at % 3])), paper.usual_sizes)
  shown.expect_numbers()
  expect shown.square.elements_of("numbers", "path").size >= count - 6
  expect shown.has_overlapping_numbers() == must_overlap
  shown.expect_arrows_off_numbers()
}

test "numbers, pointers and rule names can be seen on white paper" {
  dots = samples.block(List.filled(12, samples.line(50, 50, 50, 50)))
  [page] = viewer.pages(picture([dots], paper.usual_sizes)) else panic("one picture")
  expect page.background == "white" and page.labels.size == 13
  expect page.labels.all(line => line.get("fill") == "#555" and line.length("font-size") >= 2.5)

  // Each number fills most of its disc.
  square = page.squares[0]
  discs = square.elements_of("numbers", "circle")
  expect discs.all(disc => disc.get("fill") == "#d22" and disc.length("r") >= 1.25)
  for at, digits in square.elements_of("numbers", "text") {
    expect 1.2 < digits.length("font-size") / discs[at].length("r") < 1.7
  }

  pointers = square.elements_of("numbers", "path")
  expect pointers.size == 12
  expect pointers.all(line => line.get("stroke") == "#d22" and line.length("stroke-width") >= 0.2)
}

// These have every initial and each of the layouts.
fn studio_models() -> List<Model> {
  studio = samples.studio()
  hangul.read_syllables("가깩냐댁떤레멶볘뽈솬쐐읽죠쭘춰퀭튀픔흰")
    .map(syllable => printed(compiler.compile(studio, syllable), studio.sizes))
}

test "the studio style's numbers and arrowheads follow its strokes" {
  for shown in studio_models() {
    shown.expect_numbers()
    shown.expect_arrows(alignment: 0.98)
  }
}

test "the studio style's marks are numbered, and no arrowhead covers a dot" {
  studio = samples.studio()
  (mark, arrowheads): (passage.Mark, Int) =
    each((:period, 0), (:comma, 1), (:exclamation, 1), (:question, 1))
  shown = printed(compiler.compile_sign(studio, :mark(mark)), studio.sizes)
  shown.expect_numbers()
  shown.expect_arrows(alignment: 0.98)
  expect shown.arrows().size == arrowheads
}

test "with a thick brush, the number of a ring under a bar is still on its start" {
  block = compiler.compile(samples.studio(), hangul.read_syllables("좋")[0])
  shown = printed(block, Sizes { brush: 4, square: 60 })
  disc = shown.square.elements_of("numbers", "circle")[6]
  expect (disc.position() - shown.routes[6][0].from).length() < disc.length("r")
  shown.expect_arrows_off_numbers()
}

test "a model shows where each ring starts, and its numbers keep apart" (
  sketches: Sketches,
  choice: u8,
  sizes: Sizes,
) {
  side = each(50_000, 200_000, geometry.whole)
  shown = printed(
    samples.shrunk(samples.with_rings(samples.traces_of(sketches), each(choice, 255)), side),
    sizes,
  )
  shown.expect_numbers()
  shown.expect_ring_starts()
  expect not shown.has_overlapping_numbers()
  shown.expect_arrows_off_numbers()
}

test "a ring's start shows when other strokes share it, even if they have no room" {
  ring = Trace {
    start: percent(50, 50),
    segments: [:cubic(percent(0, 100), percent(100, 100), percent(50, 50))],
  }

  strokes = [ring, samples.line(50, 50, 50, 0), samples.line(50, 50, 50, 50)]
  (count, must_overlap) = each((2, false), (4, false), (12, false), (100, true))
  first = each(0..3)
  block = samples.block(List.filled_by(count, at => strokes[(first + at) % 3]))
  shown = printed(block, paper.usual_sizes)
  shown.expect_numbers()
  shown.expect_ring_starts()
  expect shown.has_overlapping_numbers() == must_overlap
  shown.expect_arrows_off_numbers()
}

test "the studio style's rings show their starts at any sizes" (sizes: Sizes) {
  studio = samples.studio()
  for syllable in hangul.read_syllables("좋흥") {
    shown = printed(compiler.compile(studio, syllable), sizes)
    shown.expect_ring_starts()
    shown.expect_arrows_off_numbers()
  }
}

test "the studio style's dots show with a very fine brush" {
  sizes = each(Sizes { brush: 0.2, square: 36 }, Sizes { brush: 0.5, square: 85 })
  mark: passage.Mark = each(:period, :exclamation, :question)
  shown = printed(compiler.compile_sign(samples.studio(), :mark(mark)), sizes)
  expect shown.share_showing(shown.start_of(shown.routes.size - 1), shown.brush()) == 1.0
  shown.expect_numbers()
  shown.expect_arrows_off_numbers()
}

// In thousandths of the square. Generated sizes would seldom have a brush as fine as a pointer.
type Fineness = Int where 1 <= it <= 40

fn with_fine_brush(sizes: Sizes, fineness: Fineness) -> Sizes {
  Sizes { ..sizes, brush: Millimeters.units(max(sizes.square.units * fineness / 1000, 1)) }
}

test "no pointer hides a dot, whichever stroke it leads to" (
  sketches: Sketches,
  choice: u8,
  sizes: Sizes,
  fineness: Fineness,
) {
  strokes = samples.with_dots(
    samples.with_rings(samples.traces_of(sketches), choice / 2),
    each(choice, 255),
  )
  block = samples.shrunk(strokes, each(200_000, geometry.whole))
  shown = printed(block, each(sizes, with_fine_brush(sizes, fineness)))
  shown.expect_dots()
  shown.expect_numbers()
  shown.expect_ring_starts()
  shown.expect_arrows_off_numbers()
}

test "many pointers together don't hide a dot that's wider than any of them" (fineness: Fineness) {
  dots = samples.block(List.filled(each(3, 24), samples.line(50, 50, 50, 50)))
  shown = printed(dots, with_fine_brush(paper.usual_sizes, fineness))
  shown.expect_dots()
  shown.expect_numbers()
  shown.expect_arrows_off_numbers()
}

// A teacher may write a dot as a very short stroke.
test "no pointer hides a short stroke by lying along it" {
  (x, y) = each((40, 50), (60, 50), (50, 40), (50, 60), (40, 40))
  var block = samples.block([samples.line(50, 50, x, y)])
  half = each(5_000, 50_000, 150_000)
  block.strokes[0].trace = block.strokes[0].trace.placed(geometry.Frame {
    top_left: geometry.Point { x: 500_000 - half, y: 500_000 - half },
    bottom_right: geometry.Point { x: 500_000 + half, y: 500_000 + half },
  })

  shown = printed(block, Sizes { brush: 0.2, square: 36 })
  expect shown.routes[0].any(stretch => shown.share_showing(stretch.to, shown.brush()) == 1.0)
  shown.expect_numbers()
  shown.expect_arrows_off_numbers()
}

test "a pointer goes all the way to a dot that it can't hide" {
  shown = printed(samples.block([samples.line(50, 50, 50, 50)]), Sizes {
    brush: each(0.5, 2),
    square: 36,
  })

  [pointer] = shown.square.elements_of("numbers", "path") else panic("one pointer")
  expect pointer.commands().last()?.points == [shown.start_of(0)]
  shown.expect_arrows_off_numbers()
}

test "each of a row of fine dots has a pointer in one piece, which ends next to it" {
  dots = List.filled_by(3, at => samples.line(50 + 10 * at, 90, 50 + 10 * at, 90))
  sizes = Sizes { brush: each(0.2, 0.4), square: 36 }
  shown = printed(samples.shrunk(dots, each(250_000, 400_000)), sizes)
  discs = shown.square.elements_of("numbers", "circle")
  pointers = shown.square.elements_of("numbers", "path")
  expect pointers.size == 3
  for at, pointer in pointers {
    [_, end] = pointer.commands().flat_map(step => copy step.points) else panic("one piece")
    expect (end - shown.start_of(at)).length() < 0.5
    expect (end - discs[at].position()).length() > discs[at].length("r") + 1.0
  }

  shown.expect_arrows_off_numbers()
}
