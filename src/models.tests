// Reads a numbered model back from its picture, and checks its numbers, pointers and arrowheads
// against the exact routes of its strokes. It measures for itself, so that a slip in the program's
// geometry can't hide here too.
import vectors { Vec2 }
import ./annotating
import ./compiler { Block }
import ./drawing
import ./geometry { Trace }
import ./paper { Sizes, Spot }
import ./samples { Stretch }
import ./viewer { Command, Square }

// A model as it's printed, what it was drawn from, and the exact routes of its strokes.
pub data Model { square: Square, traces: List<Trace>, sizes: Sizes, routes: List<List<Stretch>> }

pub fn printed(block: Block, sizes: Sizes) -> Model {
  square = viewer.pages(drawing.picture([block], sizes))[0].squares[0]
  traces = block.strokes.map(stroke => copy stroke.trace)
  routes = traces.map(trace => samples.stretches(trace, square.corner, sizes))
  Model { square, traces, sizes, routes }
}

pub fn Model.brush(self) -> F64 { F64(@sizes.brush) }

// Where a stroke's ink is written to begin.
pub fn Model.start_of(self, at: Size) -> Spot {
  @square.elements_of("model", "path")[at].commands()[0].points[0]
}

// The program follows a curve by straight pieces, which stray by less than 1% of the square.
fn Model.is_on(self, stretch: Stretch, spot: Spot) -> Bool {
  stretch.distance_to(spot) <= @square.side / 100.0 + 2.0 * samples.rounding
}

// Numbers and their pointers

pub fn Model.expect_numbers(self) {
  discs = @square.elements_of("numbers", "circle")
  digits = @square.elements_of("numbers", "text")
  pointers = @square.elements_of("numbers", "path").map(pointer => pointer.commands())
  expect discs.size == @routes.size and digits.size == @routes.size
  for pointer in pointers {
    expect pointer.chunks(2).all(piece => piece.map(step => copy step.letter) == ["M", "L"])
  }

  for at, route in @routes {
    center = discs[at].position()
    expect digits[at].text == "{at + 1}" and digits[at].get("text-anchor") == "middle"
    expect digits[at].get("fill") != discs[at].get("fill")
    expect (digits[at].position() - center).length()
      <= discs[at].length("r") + 2.0 * samples.rounding

    expect @is_on_first_half(route, center)
      or pointers.any(pointer => @leads(pointer, center, route))

    inside = center - @square.corner
    reach = discs[at].length("r") - 3.0 * samples.rounding
    expect reach <= min(inside.x, inside.y) and max(inside.x, inside.y) <= @square.side - reach
  }

  for pointer in pointers {
    expect List
      .filled_by(discs.size, at => @leads(pointer, discs[at].position(), @routes[at]))
      .has(true)
  }
}

fn Model.is_on_first_half(self, route: [Stretch], spot: Spot) -> Bool {
  length = route.sum(stretch => (stretch.to - stretch.from).length())
  route.any(
    stretch => stretch.along <= length / 2.0 + @square.side / 100.0 and @is_on(stretch, spot)
  )
}

// The program allows 0.02 mm for rounding near a dot, and rounding itself can add as much again.
const rounding_near_dot = 0.04

// A pointer runs straight from its number to the stroke's start, and only leaves out a little of
// that way where there's a dot on it.
fn Model.leads(self, pointer: [Command], number: Spot, route: [Stretch]) -> Bool {
  way = Stretch { from: number, to: route[0].from, along: 0.0 }
  spots = pointer.flat_map(step => copy step.points)

  // The number and each spot are rounded in both x and y, which can come to 2√2 roundings.
  off_course = 3.0 * samples.rounding
  if spots[0] != number or spots.any(spot => way.distance_to(spot) > off_course) { return false }

  is_at_start = (spots[spots.size - 1] - way.to).max_abs_component() <= samples.rounding
  if spots.size == 2 and is_at_start { return true }

  // A pointer is a sixth of a radius wide, so it touches ink within half of that and half a brush.
  radius = @square.elements_of("numbers", "circle")[0].length("r")
  reach = @brush() / 2.0 + radius / 12.0 + rounding_near_dot
  dots = @routes.filter(other => other.all(stretch => way.distance_to(stretch.to) <= reach))

  // A gap ends two pointers' widths from its dot.
  half_gap = radius / 3.0 + rounding_near_dot
  gap_ends = if is_at_start { spots[1..spots.size - 1] } else { spots[1..] }
  gap_ends.all(end => dots.any(dot => (dot[0].from - end).length() <= half_gap))
    and (is_at_start or dots.any(dot => (dot[0].from - way.to).length() <= half_gap))
}

pub fn Model.has_overlapping_numbers(self) -> Bool {
  discs = @square.elements_of("numbers", "circle")
  for at, disc in discs {
    least = 2.0 * disc.length("r") - 5.0 * samples.rounding
    if discs[..at].any(other => (other.position() - disc.position()).length() < least) {
      return true
    }
  }

  false
}

// Rings

// Discs are painted over pointers, in the same red, so a pointer's end has to be clear of them all.
pub fn Model.expect_ring_starts(self) {
  discs = @square.elements_of("numbers", "circle")
  pointers = @square.elements_of("numbers", "path").map(pointer => pointer.commands())
  for at, route in @routes {
    if not is_ring(route) { continue }
    (start, center, radius) = (route[0].from, discs[at].position(), discs[at].length("r"))
    if (center - start).length() <= max(radius, 2.0 * samples.rounding) { continue }
    expect pointers.any(pointer => @leads(pointer, center, route))
    expect discs.all(
      disc => (disc.position() - start).length() > 1.2 * radius - 4.0 * samples.rounding
    )
  }
}

fn is_ring(route: [Stretch]) -> Bool {
  last = route[route.size - 1]
  last.along > 0.0 and (last.to - route[0].from).length() < 1e-9
}

// Dots

// Either a third of each dot shows, or all of its middle does, as wide as three pointers.
pub fn Model.expect_dots(self) {
  for at, route in @routes {
    if route[route.size - 1].along > 0.0 { continue }
    middle = min(@brush(), 3.0 * @square.elements_of("numbers", "path")[0].length("stroke-width"))
    dot = @start_of(at)
    expect @share_showing(dot, @brush()) > 1.0 / 3.0 or @share_showing(dot, middle) == 1.0
  }
}

// The share of a round patch of ink that no pointer is painted over, by a grid of points in it.
pub fn Model.share_showing(self, dot: Spot, width: F64) -> F64 {
  var lines = List<(Stretch, F64)>()
  for pointer in @square.elements_of("numbers", "path") {
    for piece in pointer.commands().chunks(2) {
      line = Stretch { from: piece[0].points[0], to: piece[1].points[0], along: 0.0 }
      lines.push((line, pointer.length("stroke-width") / 2.0))
    }
  }

  var inked = 0, showing = 0
  for x in -7..=7 {
    for y in -7..=7 {
      if x * x + y * y > 56 { continue }
      spot = dot + Vec2 { x: F64(x), y: F64(y) }.scale(width / 15.0)
      inked += 1
      if lines.all(((line, reach)) => line.distance_to(spot) >= reach) { showing += 1 }
    }
  }

  F64(showing) / F64(inked)
}

// Arrowheads

pub data Arrow { center: Spot, heading: Spot }

// An arrowhead points away from its barbs, and has its notch between them and its tip.
pub fn Model.arrows(self) -> List<Arrow> {
  [heads] = @square.elements_of("arrows", "path") else panic("one path has the arrowheads")
  expect heads.get("fill") == "white"
  heads.commands().chunks(5).map(outline => {
    expect outline.map(step => copy step.letter) == ["M", "L", "L", "L", "Z"]
    [tip, left, notch, right] =
      outline.flat_map(step => copy step.points) else panic("four corners")
    tail = (left + right).scale(0.5)
    heading = (tip - tail).normalize() else panic("an arrowhead has a length")
    expect 0.0 < (notch - tail).dot(heading) < (tip - tail).length() / 2.0
    expect @brush() / 2.0
      < (left - right).length()
      < (tip - tail).length()
      <= @brush() + 4.0 * samples.rounding
    Arrow { center: (tip + notch).scale(0.5), heading }
  })
}

pub fn Model.expect_arrows(self, alignment: F64) {
  @expect_arrows_off_numbers()
  heads = @arrows()
  discs = @square.elements_of("numbers", "circle")
  expect heads.size <= @routes.size
  for arrow in heads {
    expect @routes.any(route => @follows(arrow, route, alignment))

    // In the picture, both centers and the radius are rounded.
    expect discs.all(
      disc => (disc.position() - arrow.center).length() > disc.length("r") - 4.0 * samples.rounding
    )
  }

  // Only a dot, or a stroke that numbers cover, may go without one.
  room = @brush() / 2.0 + @square.side / 50.0
  for route in @routes {
    is_clear = route.any(
      stretch => stretch.along > 0.0
        and discs.all(disc => (disc.position() - stretch.to).length() > disc.length("r") + room)
    )
    if is_clear { expect heads.any(arrow => @follows(arrow, route, alignment)) }
  }

  // White only shows if it's painted after the ink.
  expect @square.elements
    .map(element => element.get("class"))
    .filter(class => class != "")
    .is_sorted_by(
      class => ["model", "arrows", "numbers"].find(class) else panic("an unknown layer")
    )
}

// `alignment` is the least cosine of the angle between the arrow and the stroke.
fn Model.follows(self, arrow: Arrow, route: [Stretch], alignment: F64) -> Bool {
  route.any(
    stretch => @is_on(stretch, arrow.center)
      and (stretch.to - stretch.from).normalize_or_zero().dot(arrow.heading) > alignment
  )
}

// No arrowhead is under a number. This takes the program's exact positions, since an arrowhead may
// clear a number by less than the picture's are rounded.
pub fn Model.expect_arrows_off_numbers(self) {
  annotations = annotating.annotate(@traces, @sizes)
  for arrow in annotations.filter_map(annotation => annotation.arrow) {
    expect annotations.all(
      other => (other.number_at - arrow.spot).length() > @sizes.number_radius()
    )
  }
}
