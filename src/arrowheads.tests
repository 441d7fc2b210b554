import ./annotating { annotate }
import ./geometry { Point, Segment, Trace }
import ./models { printed }
import ./samples { Sketches, is_at, percent }

// With a thinner brush, rounding to 0.01 mm leaves an arrowhead with no shape to test.
type ArrowSizes = Sizes where it.brush >= 0.5

test "each arrowhead is on a stroke, and points the way that it runs" (
  sketches: Sketches,
  sizes: ArrowSizes,
) {
  printed(samples.sketched(sketches), sizes).expect_arrows(alignment: 0.0)
}

test "an arrowhead may clear a number by less than positions are rounded" {
  block = samples.block([
    Trace { start: percent(50, 10), segments: [:quadratic(percent(0, 0), percent(0, 0))] },
    Trace {
      start: percent(0, 0),
      segments: [:cubic(percent(60, 0), percent(0, 0), percent(0, 40))],
    },
    Trace {
      start: percent(20, 0),
      segments: [:cubic(percent(30, 0), percent(10, 10), percent(100, 40)), :line(percent(10, 70))],
    },
  ])
  printed(block, Sizes { brush: 0.61, square: 1.14 }).expect_arrows(alignment: 0.0)
}

test "an arrowhead points straight along a line, in any direction" {
  (x, y) = each((50, 0), (100, 0), (100, 50), (100, 80), (50, 100), (20, 100), (0, 50), (0, 0))
  shown = printed(samples.block([samples.line(50, 50, x, y)]), Sizes { brush: 4, square: 60 })
  expect shown.arrows().size == 1
  shown.expect_arrows(alignment: 0.9999)
}

test "a point that's repeated after a curve doesn't turn the arrowhead" {
  stroke = Trace {
    start: percent(0, 0),
    segments: [:cubic(percent(0, 0), percent(0, 50), percent(10, 10)), :line(percent(10, 10))],
  }

  shown = printed(samples.block([stroke]), Sizes { brush: 2.35, square: 62.47 })
  expect shown.arrows().size == 1
  shown.expect_arrows(alignment: 0.98)
}

// A brush often ends a stroke by going a little way back over it (회봉).
test "a stroke that runs down and turns back at its end has an arrowhead that points down" {
  ending: Segment = each(:line(percent(50, 90)), :quadratic(percent(50, 100), percent(50, 80)))
  stroke = Trace { start: percent(50, 0), segments: [:line(percent(50, 100)), ending] }
  shown = printed(samples.block([stroke]), paper.usual_sizes)
  [arrow] = shown.arrows() else panic("one arrowhead")
  expect arrow.heading.y > 0.99
  shown.expect_arrows_off_numbers()
}

type Entry = Int where 0 <= it <= 25
type Return = Int where 0 <= it <= 100

// A brush may begin by going backward, and end by going back. Each is in percent of the stroke.
test "going back over a stroke at either end never turns its arrowhead round" (
  entry: Entry,
  back: Return,
  others: Sketches,
  sizes: Sizes,
) {
  (x, y, to_x, to_y) = each((0, 50, 100, 50), (30, 90, 30, 20), (90, 10, 50, 60), (10, 0, 20, 30))
  [start, first, last, end] = [entry, 0, 100, 100 - back].map(percent => Point {
    x: x * 10_000 + (to_x - x) * percent * 100,
    y: y * 10_000 + (to_y - y) * percent * 100,
  }) else panic("four points")

  var traces: List<Trace> = [Trace { start, segments: [:line(first), :line(last), :line(end)] }]
  traces.append(samples.traces_of(others))
  forward = (sizes.spot(last) - sizes.spot(first)).normalize_or_zero()
  if annotate(traces, sizes)[0].arrow is some(arrow) { expect arrow.heading.dot(forward) > 0.999 }
}

test "an arrowhead at the very point where a stroke turns back points forward" {
  var turning = samples.line(1, 50, 0, 50)
  for x in [1_000_000, 790_000] { turning.segments.push(:line(Point { x, y: 500_000 })) }
  found = annotate([turning, samples.line(30, 0, 0, 0)], Sizes { brush: 0.02, square: 0.04 })
  expect found[0].arrow is some(arrow) and is_at(arrow.heading, 1.0, 0.0)
}

test "a thick brush doesn't carry the arrowhead back to a stroke's entry" {
  var entered = samples.line(0, 0, 90, 10)
  entered.start = Point { x: 844_000, y: 170_000 }
  entered.segments.push(:line(Point { x: 500_000, y: 600_000 }))
  found = annotate([entered, samples.line(0, 0, 10, 0)], Sizes { brush: 0.02, square: 0.04 })
  expect found[0].arrow is some(arrow) and arrow.heading.x < 0.0 < arrow.heading.y
}
