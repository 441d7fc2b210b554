import ./annotating { Annotation, annotate }
import ./compiler
import ./geometry { Point, Trace }
import ./hangul
import ./models { printed }
import ./samples { Sketches, is_at, large, percent }

fn are_apart(annotations: [Annotation], sizes: Sizes) -> Bool {
  for at, annotation in annotations {
    for earlier in annotations[..at] {
      if (earlier.number_at - annotation.number_at).length() < 2.0 * sizes.number_radius() {
        return false
      }
    }
  }

  true
}

test "each stroke has its number, where it starts" {
  block = samples.block([
    Trace {
      start: percent(0, 0),
      segments: [:line(percent(75, 0)), :quadratic(percent(75, 100), percent(0, 100))],
    },
    Trace {
      start: percent(100, 100),
      segments: [:cubic(percent(75, 100), percent(75, 0), percent(100, 0))],
    },
  ])
  square = printed(block, large).square
  expect square.elements_of("numbers", "text").map(digits => copy digits.text) == ["1", "2"]
  expect square.elements_of("numbers", "circle").map(disc => "{disc.get("cx")},{disc.get("cy")}")
    == ["10,10", "92,92"]
}

test "strokes that begin at one corner have their numbers along their own sides" {
  [down, across] = annotate([samples.line(0, 0, 0, 100), samples.line(0, 0, 100, 0)], large)
    else panic("two strokes")
  expect down.number_at.x == 10.0 and 13.0 < down.number_at.y < 20.0
  expect across.number_at.y == 10.0 and 13.0 < across.number_at.x < 20.0
}

// The hook is short, but as a curve it has more stations than the line before it.
test "a number stays on the first half of a stroke that ends in a hook" {
  var hooked = samples.line(0, 0, 10, 0)
  hooked.segments.push(:quadratic(Point { x: 110_000, y: 0 }, Point { x: 110_000, y: 20_000 }))
  [_, second] = annotate([samples.line(0, 0, 0, 100), hooked], large) else panic("two strokes")
  expect second.pointer is some(pointer) and is_at(pointer.way.to, 10.0, 10.0)
}

// Eight numbers always have room, even around a corner of the block.
test "each number is on its own stroke or points to it, and none overlaps" (
  sketches: Sketches,
  sizes: Sizes,
) {
  shown = printed(samples.sketched(sketches), sizes)
  shown.expect_numbers()
  expect not shown.has_overlapping_numbers()
  shown.expect_arrows_off_numbers()
}

// The strokes are shrunk, since it's the small ones that a number could cover.
test "some of every stroke shows, whichever numbers are near it" (
  sketches: Sketches,
  sizes: Sizes,
) {
  shown = printed(
    samples.shrunk(samples.traces_of(sketches), each(50_000, 200_000, geometry.whole)),
    sizes,
  )
  discs = shown.square.elements_of("numbers", "circle")
  for route in shown.routes {
    spots = [route[0].from] + route.map(stretch => stretch.to)
    expect spots.any(
      spot => discs.all(
        disc => (disc.position() - spot).length() >= disc.length("r") - 3.0 * samples.rounding
      )
    )
  }

  shown.expect_arrows_off_numbers()
}

test "a dot isn't hidden under its number" {
  shown = printed(samples.block([samples.line(50, 50, 50, 50)]), Sizes { brush: 2, square: 36 })
  [disc] = shown.square.elements_of("numbers", "circle") else panic("one number")
  expect (disc.position() - shown.routes[0][0].from).length()
    > disc.length("r") + shown.brush() / 2.0
  shown.expect_numbers()
  shown.expect_arrows_off_numbers()
}

test "dots in one place have no arrows, and their numbers point to them" {
  found = annotate(List.filled(5, samples.line(0, 0, 0, 0)), large)
  expect are_apart(found, large) and found.all(annotation => annotation.arrow is none)
  expect found.all(
    annotation => annotation.pointer is some(pointer) and is_at(pointer.way.to, 10.0, 10.0)
  )
}

test "crowded numbers point to their own strokes, and none is left out" {
  corners = [
    samples.line(0, 0, 0, 0),
    samples.line(70, 30, 70, 40),
    samples.line(100, 100, 90, 100),
  ]
  (count, must_overlap) = each((24, false), (150, true))
  shown = printed(samples.block(List.filled_by(count, at => corners[at % 3])), paper.usual_sizes)
  shown.expect_numbers()
  expect shown.square.elements_of("numbers", "path").size >= count - 6
  expect shown.has_overlapping_numbers() == must_overlap
  shown.expect_arrows_off_numbers()
}

test "any strokes can be numbered, within the square" (traces: List<Trace>, sizes: Sizes) {
  for annotation in annotate(traces.first_items(8), sizes) {
    spot = annotation.number_at
    expect 0.0 <= min(spot.x, spot.y) and max(spot.x, spot.y) <= F64(sizes.square)
  }
}

// 29 shares no factor with the number of initials, vowels or finals, so each of them is tried.
test "numbers don't overlap in the studio style" {
  studio = samples.studio()
  syllables = hangul.all_syllables()
  for at in 0..syllables.size by 29 {
    traces = compiler.compile(studio, syllables[at]).strokes.map(stroke => stroke.trace)
    expect are_apart(annotate(traces, studio.sizes), studio.sizes)
  }
}
