// Points, boxes and stroke paths. Each is measured in millionths of the box that holds it, from
// its top left corner. A path has no width, so nothing here can resize the brush.

pub const whole = 1_000_000

pub type Fraction = Int where 0 <= it <= whole

pub data Point { x: Fraction, y: Fraction }

// The corners can't be swapped, since that would mirror the strokes inside.
pub data Frame { top_left: Point, bottom_right: Point }
  where top_left.x <= bottom_right.x and top_left.y <= bottom_right.y

// The last point of each case is where it ends. The others are a Bézier curve's control points.
pub type Segment = line(Point) | quadratic(Point, Point) | cubic(Point, Point, Point)

// The way that the brush travels, from touching the paper to leaving it.
pub data Trace { start: Point, segments: List<Segment> }

pub type Axis = across | down

pub const full_frame = Frame {
  top_left: Point { x: 0, y: 0 },
  bottom_right: Point { x: whole, y: whole },
}

// Whether `part` is that fraction of `length`, rounded down.
spec fn is_in_proportion(part: Int, length: Int, fraction: Int) -> Bool {
  part * whole <= length * fraction < (part + 1) * whole
}

fn between(low: Fraction, high: Fraction, fraction: Fraction) -> Fraction {
  require low <= high
  claim low <= result <= high and is_in_proportion(result - low, high - low, fraction)

  low + (high - low) * fraction / whole
}

pub spec fn Frame.holds(self, point: Point) -> Bool {
  @top_left.x <= point.x <= @bottom_right.x and @top_left.y <= point.y <= @bottom_right.y
}

// Takes a point that's measured within `frame`, and measures it within the box around `frame`.
pub fn Point.placed(self, frame: Frame) -> Point {
  claim frame.holds(result)
  claim if frame == full_frame { result == self }
  claim is_in_proportion(result.x - frame.top_left.x, frame.bottom_right.x - frame.top_left.x, @x)
  claim is_in_proportion(result.y - frame.top_left.y, frame.bottom_right.y - frame.top_left.y, @y)

  Point {
    x: between(frame.top_left.x, frame.bottom_right.x, @x),
    y: between(frame.top_left.y, frame.bottom_right.y, @y),
  }
}

// A stroke that runs right or down never runs left or up after it's resized, nor the reverse.
pub proof fn placing_keeps_direction(from: Point, to: Point, frame: Frame) {
  claim if from.x <= to.x { from.placed(frame).x <= to.placed(frame).x }
  claim if from.y <= to.y { from.placed(frame).y <= to.placed(frame).y }
}

pub fn Frame.placed(self, outer: Frame) -> Frame {
  claim outer.holds(result.top_left) and outer.holds(result.bottom_right)
  claim result.top_left == @top_left.placed(outer)
  claim result.bottom_right == @bottom_right.placed(outer)

  Frame { top_left: @top_left.placed(outer), bottom_right: @bottom_right.placed(outer) }
}

// Two nested frames can be merged into one. A point then lands where it would have if it had been
// placed in each in turn, to within a millionth.
pub proof fn nested_proportions_multiply(point: Point, inner: Frame, outer: Frame) {
  spec merged = point.placed(inner.placed(outer))
  spec in_turn = point.placed(inner).placed(outer)
  claim -1 <= merged.x - in_turn.x <= 1 and -1 <= merged.y - in_turn.y <= 1

  nesting_along_axis(
    outer.top_left.x, outer.bottom_right.x, inner.top_left.x, inner.bottom_right.x, point.x,
  )
  nesting_along_axis(
    outer.top_left.y, outer.bottom_right.y, inner.top_left.y, inner.bottom_right.y, point.y,
  )
}

// Each way rounds down twice, so both fall short of the exact position by less than 2 millionths.
proof fn nesting_along_axis(
  low: Fraction,
  high: Fraction,
  near: Fraction,
  far: Fraction,
  fraction: Fraction,
) {
  require low <= high, near <= far, between(low, high, near) <= between(low, high, far)

  spec merged = between(between(low, high, near), between(low, high, far), fraction) - low
  spec in_turn = between(low, high, between(near, far, fraction)) - low
  claim -1 <= merged - in_turn <= 1

  spec length = high - low
  spec exact = length * (near * (whole - fraction) + far * fraction)

  // Placing in turn rounds down once in the inner frame, and again in the outer one.
  spec inside = between(near, far, fraction)
  prove length * inside * whole <= exact <= length * (inside + 1) * whole
  prove in_turn * whole * whole <= exact < (in_turn + 2) * whole * whole

  spec start = between(low, high, near) - low
  spec end = between(low, high, far) - low

  // The merged frame's near edge is rounded down, which counts for less the farther the point is.
  prove start * whole * (whole - fraction)
    <= length * near * (whole - fraction)
    <= (start + 1) * whole * (whole - fraction)

  // The far edge is rounded like the near one, and the two errors together are at most a millionth.
  prove end * whole * fraction <= length * far * fraction <= (end + 1) * whole * fraction

  // Placing the point between them rounds once more.
  prove merged * whole * whole <= exact < (merged + 2) * whole * whole
}

pub spec fn Segment.points(self) -> [Point] {
  match self {
    :line(end) => [end]
    :quadratic(control, end) => [control, end]
    :cubic(first, second, end) => [first, second, end]
  }
}

fn Segment.placed(self, frame: Frame) -> Segment {
  claim result.points() == @points().map(point => point.placed(frame))

  match self {
    :line(end) => :line(end.placed(frame))
    :quadratic(control, end) => :quadratic(control.placed(frame), end.placed(frame))
    :cubic(first, second, end) =>
      :cubic(first.placed(frame), second.placed(frame), end.placed(frame))
  }
}

// A Bézier curve never leaves a box that holds its control points.
pub spec fn Trace.is_inside(self, frame: Frame) -> Bool {
  frame.holds(@start) and every segment in @segments {
    every point in segment.points() { frame.holds(point) }
  }
}

pub fn Trace.placed(self, frame: Frame) -> Trace {
  // It passes through the same points in the same order, each moved into the frame.
  claim result.start == @start.placed(frame)
  claim result.segments.size == @segments.size
  claim every at in 0..@segments.size {
    result.segments[at].points() == @segments[at].points().map(point => point.placed(frame))
  }

  claim result.is_inside(frame)

  Trace { start: @start.placed(frame), segments: @segments.map(segment => segment.placed(frame)) }
}

spec fn Point.along(self, axis: Axis) -> Int {
  if axis == :across { @x } else { @y }
}

spec fn Point.sideways(self, axis: Axis) -> Int {
  if axis == :across { @y } else { @x }
}

// Whether `fraction` is `part` out of `total`, rounded down.
spec fn is_share(fraction: Int, part: Int, total: Int) -> Bool {
  fraction * total <= whole * part < (fraction + 1) * total
}

// Returns the strip of a box that runs from `from` to `to`, out of `total`, along an axis.
// Neighbors share an edge exactly, since each edge is rounded from its own running total.
pub fn strip(axis: Axis, from: Int, to: Int, total: Int) -> Frame {
  require 0 <= from <= to <= total and total > 0
  claim is_share(result.top_left.along(axis), from, total)
  claim is_share(result.bottom_right.along(axis), to, total)
  claim result.top_left.sideways(axis) == 0 and result.bottom_right.sideways(axis) == whole

  near = edge(from, total)
  far = edge(to, total)
  match axis {
    :across => Frame { top_left: Point { x: near, y: 0 }, bottom_right: Point { x: far, y: whole } }
    :down => Frame { top_left: Point { x: 0, y: near }, bottom_right: Point { x: whole, y: far } }
  }
}

// Strips that follow each other neither overlap nor leave a gap, and together they fill the box.
pub proof fn strips_meet(axis: Axis, from: Int, middle: Int, to: Int, total: Int) {
  require 0 <= from <= middle <= to <= total and total > 0

  spec first = strip(axis, from, middle, total)
  spec second = strip(axis, middle, to, total)
  claim first.bottom_right.along(axis) == second.top_left.along(axis)
  claim if from == 0 { first.top_left == full_frame.top_left }
  claim if to == total { second.bottom_right == full_frame.bottom_right }
}

fn edge(part: Int, total: Int) -> Fraction {
  require 0 <= part <= total and total > 0
  claim is_share(result, part, total)

  whole.mul_div(part, total, :floor) else never
}
