import ./compiler
import ./geometry
import ./models { printed }
import ./paper { Millimeters }
import ./passage
import ./samples { Sketches }

fn across(from: F64, to: F64) -> Span {
  Span { from: Vec2 { x: from, y: 0.0 }, to: Vec2 { x: to, y: 0.0 } }
}

fn pieces(spots: [(F64, F64)]) -> List<Span> {
  across(0.0, 64.0).around(spots.map(((x, y)) => Vec2 { x, y }), 5.0)
}

test "a line is whole unless a spot is near it" {
  expect pieces([]) == [across(0.0, 64.0)]
  expect pieces([(30.0, 5.0), (70.0, 0.0), (-6.0, 0.0)]) == [across(0.0, 64.0)]
}

test "a line stops short of a spot at its end, and goes on past any other" {
  expect pieces([(64.0, 0.0)]) == [across(0.0, 59.0)]
  expect pieces([(50.0, -3.0), (20.0, 0.0), (26.0, 0.0)])
    == [across(0.0, 15.0), across(31.0, 46.0), across(54.0, 64.0)]
}

test "a line always begins at its number" {
  expect pieces([(1.0, 0.0)]) == [across(0.0, 0.0), across(6.0, 64.0)]
  expect across(2.0, 2.0).around([Vec2 { x: 2.0, y: 0.0 }], 5.0) == [across(2.0, 2.0)]
}

test "the studio style's dots show with a very fine brush" {
  sizes = each(Sizes { brush: 0.2, square: 36 }, Sizes { brush: 0.5, square: 85 })
  mark: passage.Mark = each(:period, :exclamation, :question)
  shown = printed(compiler.compile_sign(samples.studio(), :mark(mark)), sizes)
  expect shown.share_showing(shown.start_of(shown.routes.size - 1), shown.brush()) == 1.0
  shown.expect_numbers()
  shown.expect_arrows_off_numbers()
}

// In thousandths of the square. Generated sizes would seldom have a brush as fine as a pointer.
type Fineness = Int where 1 <= it <= 40

fn with_fine_brush(sizes: Sizes, fineness: Fineness) -> Sizes {
  Sizes { ..sizes, brush: Millimeters.units(max(sizes.square.units * fineness / 1000, 1)) }
}

test "no pointer hides a dot, whichever stroke it leads to" (
  sketches: Sketches,
  choice: u8,
  sizes: Sizes,
  fineness: Fineness,
) {
  strokes = samples.with_dots(
    samples.with_rings(samples.traces_of(sketches), choice / 2),
    each(choice, 255),
  )
  block = samples.shrunk(strokes, each(200_000, geometry.whole))
  shown = printed(block, each(sizes, with_fine_brush(sizes, fineness)))
  shown.expect_dots()
  shown.expect_numbers()
  shown.expect_ring_starts()
  shown.expect_arrows_off_numbers()
}

test "many pointers together don't hide a dot that's wider than any of them" (fineness: Fineness) {
  dots = samples.block(List.filled(each(3, 24), samples.line(50, 50, 50, 50)))
  shown = printed(dots, with_fine_brush(paper.usual_sizes, fineness))
  shown.expect_dots()
  shown.expect_numbers()
  shown.expect_arrows_off_numbers()
}

// A teacher may write a dot as a very short stroke.
test "no pointer hides a short stroke by lying along it" {
  (x, y) = each((40, 50), (60, 50), (50, 40), (50, 60), (40, 40))
  var block = samples.block([samples.line(50, 50, x, y)])
  half = each(5_000, 50_000, 150_000)
  block.strokes[0].trace = block.strokes[0].trace.placed(geometry.Frame {
    top_left: geometry.Point { x: 500_000 - half, y: 500_000 - half },
    bottom_right: geometry.Point { x: 500_000 + half, y: 500_000 + half },
  })

  shown = printed(block, Sizes { brush: 0.2, square: 36 })
  expect shown.routes[0].any(stretch => shown.share_showing(stretch.to, shown.brush()) == 1.0)
  shown.expect_numbers()
  shown.expect_arrows_off_numbers()
}

test "a pointer goes all the way to a dot that it can't hide" {
  shown = printed(samples.block([samples.line(50, 50, 50, 50)]), Sizes {
    brush: each(0.5, 2),
    square: 36,
  })

  [pointer] = shown.square.elements_of("numbers", "path") else panic("one pointer")
  expect pointer.commands().last()?.points == [shown.start_of(0)]
  shown.expect_arrows_off_numbers()
}

test "each of a row of fine dots has a pointer in one piece, which ends next to it" {
  dots = List.filled_by(3, at => samples.line(50 + 10 * at, 90, 50 + 10 * at, 90))
  sizes = Sizes { brush: each(0.2, 0.4), square: 36 }
  shown = printed(samples.shrunk(dots, each(250_000, 400_000)), sizes)
  discs = shown.square.elements_of("numbers", "circle")
  pointers = shown.square.elements_of("numbers", "path")
  expect pointers.size == 3
  for at, pointer in pointers {
    [_, end] = pointer.commands().flat_map(step => copy step.points) else panic("one piece")
    expect (end - shown.start_of(at)).length() < 0.5
    expect (end - discs[at].position()).length() > discs[at].length("r") + 1.0
  }

  shown.expect_arrows_off_numbers()
}
