// Points, boxes and stroke paths. Each is measured in millionths of the box that holds it, from
// its top left corner. A path has no width, so nothing here can resize the brush.

pub const whole = 1_000_000

pub type Fraction = Int where 0 <= it <= whole

pub data Point { x: Fraction, y: Fraction }

// The corners can't be swapped, since that would mirror the strokes inside.
pub data Frame { top_left: Point, bottom_right: Point }
  where top_left.x <= bottom_right.x and top_left.y <= bottom_right.y

// The last point of each case is where it ends. The others are a Bézier curve's control points.
pub type Segment = line(Point) | quadratic(Point, Point) | cubic(Point, Point, Point)

// The way that the brush travels, from touching the paper to leaving it.
pub data Trace { start: Point, segments: List<Segment> }

pub type Axis = across | down

pub const full_frame = Frame {
  top_left: Point { x: 0, y: 0 },
  bottom_right: Point { x: whole, y: whole },
}

// Whether `part` is that fraction of `length`, rounded down.
spec fn is_in_proportion(part: Int, length: Int, fraction: Int) -> Bool {
  part * whole <= length * fraction < (part + 1) * whole
}

fn between(low: Fraction, high: Fraction, fraction: Fraction) -> Fraction {
  require low <= high
  claim low <= result <= high and is_in_proportion(result - low, high - low, fraction)

  low + (high - low) * fraction / whole
}

pub spec fn Frame.holds(self, point: Point) -> Bool {
  @top_left.x <= point.x <= @bottom_right.x and @top_left.y <= point.y <= @bottom_right.y
}

// Takes a point that's measured within `frame`, and measures it within the box around `frame`.
pub fn Point.placed(self, frame: Frame) -> Point {
  claim frame.holds(result)
  claim if frame == full_frame { result == self }
  claim is_in_proportion(result.x - frame.top_left.x, frame.bottom_right.x - frame.top_left.x, @x)
  claim is_in_proportion(result.y - frame.top_left.y, frame.bottom_right.y - frame.top_left.y, @y)

  Point {
    x: between(frame.top_left.x, frame.bottom_right.x, @x),
    y: between(frame.top_left.y, frame.bottom_right.y, @y),
  }
}

// A stroke that runs right or down never runs left or up after it's resized, nor the reverse.
pub proof fn placing_keeps_direction(from: Point, to: Point, frame: Frame) {
  claim if from.x <= to.x { from.placed(frame).x <= to.placed(frame).x }
  claim if from.y <= to.y { from.placed(frame).y <= to.placed(frame).y }
}

pub fn Frame.placed(self, outer: Frame) -> Frame {
  claim outer.holds(result.top_left) and outer.holds(result.bottom_right)

  Frame { top_left: @top_left.placed(outer), bottom_right: @bottom_right.placed(outer) }
}

spec fn Segment.points(self) -> [Point] {
  match self {
    :line(end) => [end]
    :quadratic(control, end) => [control, end]
    :cubic(first, second, end) => [first, second, end]
  }
}

fn Segment.placed(self, frame: Frame) -> Segment {
  claim result.points() == @points().map(point => point.placed(frame))

  match self {
    :line(end) => :line(end.placed(frame))
    :quadratic(control, end) => :quadratic(control.placed(frame), end.placed(frame))
    :cubic(first, second, end) =>
      :cubic(first.placed(frame), second.placed(frame), end.placed(frame))
  }
}

// A Bézier curve never leaves a box that holds its control points.
pub spec fn Trace.is_inside(self, frame: Frame) -> Bool {
  frame.holds(@start) and every segment in @segments {
    every point in segment.points() { frame.holds(point) }
  }
}

pub fn Trace.placed(self, frame: Frame) -> Trace {
  // It passes through the same points in the same order, each moved into the frame.
  claim result.start == @start.placed(frame)
  claim result.segments.size == @segments.size
  claim every at in 0..@segments.size {
    result.segments[at].points() == @segments[at].points().map(point => point.placed(frame))
  }

  claim result.is_inside(frame)

  Trace { start: @start.placed(frame), segments: @segments.map(segment => segment.placed(frame)) }
}

// Returns the strip of a box that runs from `from` to `to`, out of `total`, along an axis.
// Neighbors share an edge exactly, since each edge is rounded from its own running total.
pub fn strip(axis: Axis, from: Int, to: Int, total: Int) -> Frame {
  require 0 <= from <= to <= total and total > 0

  near = edge(from, total)
  far = edge(to, total)
  match axis {
    :across => Frame { top_left: Point { x: near, y: 0 }, bottom_right: Point { x: far, y: whole } }
    :down => Frame { top_left: Point { x: 0, y: near }, bottom_right: Point { x: whole, y: far } }
  }
}

fn edge(part: Int, total: Int) -> Fraction {
  require 0 <= part <= total and total > 0
  claim result * total <= whole * part < (result + 1) * total

  whole.mul_div(part, total, :floor) else never
}
