import ./annotating { Annotation, annotate }
import ./compiler
import ./geometry { Point, Trace }
import ./hangul
import ./samples { Sketches }

// The block runs from 10 to 92 mm.
const large = Sizes { brush: 2, square: 102 }

fn is_at(spot: Spot, x: F64, y: F64) -> Bool { (spot - Vec2 { x, y }).length() < 0.001 }

fn are_apart(annotations: [Annotation], sizes: Sizes) -> Bool {
  for at, annotation in annotations {
    for earlier in annotations[..at] {
      if (earlier.number_at - annotation.number_at).length() < 2.0 * sizes.number_radius() {
        return false
      }
    }
  }

  true
}

test "a number marks a stroke's start, and an arrow points to its end" {
  found = annotate([samples.line(100, 0, 0, 0), samples.line(50, 50, 50, 100)], large)
  expect is_at(found[0].number_at, 92.0, 10.0) and is_at(found[1].number_at, 51.0, 51.0)
  expect found[0].arrow is some(left)
    and is_at(left.spot, 10.0, 10.0)
    and is_at(left.heading, -1.0, 0.0)
  expect found[1].arrow is some(down)
    and is_at(down.spot, 51.0, 92.0)
    and is_at(down.heading, 0.0, 1.0)
}

test "strokes that begin at one corner have their numbers along their own sides" {
  [down, across] = annotate([samples.line(0, 0, 0, 100), samples.line(0, 0, 100, 0)], large)
    else panic("two strokes")
  expect down.number_at.x == 10.0 and 13.0 < down.number_at.y < 20.0
  expect across.number_at.y == 10.0 and 13.0 < across.number_at.x < 20.0
}

// The hook is short, but as a curve it has more stations than the line before it.
test "a number stays on the first half of a stroke that ends in a hook" {
  var hooked = samples.line(0, 0, 10, 0)
  hooked.segments.push(:quadratic(Point { x: 110_000, y: 0 }, Point { x: 110_000, y: 20_000 }))
  [_, second] = annotate([samples.line(0, 0, 0, 100), hooked], large) else panic("two strokes")
  expect second.pointer is some(pointer) and is_at(pointer.way.to, 10.0, 10.0)
}

type Entry = Int where 0 <= it <= 25
type Return = Int where 0 <= it <= 100

// A brush may begin by going backward, and end by going back. Each is in percent of the stroke.
test "going back over a stroke at either end never turns its arrowhead round" (
  entry: Entry,
  back: Return,
  others: Sketches,
  sizes: Sizes,
) {
  (x, y, to_x, to_y) = each((0, 50, 100, 50), (30, 90, 30, 20), (90, 10, 50, 60), (10, 0, 20, 30))
  [start, first, last, end] = [entry, 0, 100, 100 - back].map(percent => Point {
    x: x * 10_000 + (to_x - x) * percent * 100,
    y: y * 10_000 + (to_y - y) * percent * 100,
  }) else panic("four points")

  var traces: List<Trace> = [Trace { start, segments: [:line(first), :line(last), :line(end)] }]
  traces.append(samples.traces_of(others))
  forward = (sizes.spot(last) - sizes.spot(first)).normalize_or_zero()
  if annotate(traces, sizes)[0].arrow is some(arrow) { expect arrow.heading.dot(forward) > 0.999 }
}

test "an arrowhead at the very point where a stroke turns back points forward" {
  var turning = samples.line(1, 50, 0, 50)
  for x in [1_000_000, 790_000] { turning.segments.push(:line(Point { x, y: 500_000 })) }
  found = annotate([turning, samples.line(30, 0, 0, 0)], Sizes { brush: 0.02, square: 0.04 })
  expect found[0].arrow is some(arrow) and is_at(arrow.heading, 1.0, 0.0)
}

test "a thick brush doesn't carry the arrowhead back to a stroke's entry" {
  var entered = samples.line(0, 0, 90, 10)
  entered.start = Point { x: 844_000, y: 170_000 }
  entered.segments.push(:line(Point { x: 500_000, y: 600_000 }))
  found = annotate([entered, samples.line(0, 0, 10, 0)], Sizes { brush: 0.02, square: 0.04 })
  expect found[0].arrow is some(arrow) and arrow.heading.x < 0.0 < arrow.heading.y
}

test "dots in one place have no arrows, and their numbers point to them" {
  found = annotate(List.filled(5, samples.line(0, 0, 0, 0)), large)
  expect are_apart(found, large) and found.all(annotation => annotation.arrow is none)
  expect found.all(
    annotation => annotation.pointer is some(pointer) and is_at(pointer.way.to, 10.0, 10.0)
  )
}

test "any strokes can be numbered, within the square" (traces: List<Trace>, sizes: Sizes) {
  for annotation in annotate(traces.first_items(8), sizes) {
    spot = annotation.number_at
    expect 0.0 <= min(spot.x, spot.y) and max(spot.x, spot.y) <= F64(sizes.square)
  }
}

// 29 shares no factor with the number of initials, vowels or finals, so each of them is tried.
test "numbers don't overlap in the studio style" {
  studio = samples.studio()
  syllables = hangul.all_syllables()
  for at in 0..syllables.size by 29 {
    traces = compiler.compile(studio, syllables[at]).strokes.map(stroke => stroke.trace)
    expect are_apart(annotate(traces, studio.sizes), studio.sizes)
  }
}
