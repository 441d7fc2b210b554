// Finds room on each stroke for its number and its arrowhead.
import vectors { Vec2 }
import ./geometry { Segment, Trace }
import ./paper { Sizes, Spot }
import ./pointing { Line }

// `heading` has a length of 1, and `along` is how far the brush has come from the stroke's start.
pub data Station { spot: Spot, heading: Spot, along: F64 }

pub data Annotation {
  number_at: Spot,
  pointer_to: Spot?,        // the stroke's start, if the number had to go beside the stroke
  arrow: Station?,          // none if the stroke is a dot, or numbers cover all of it
  spared: List<Spot> = [],  // the dots that the pointer has to keep off
}

// Returns the pieces in which the pointer is drawn, if there is one.
pub fn Annotation.pointer(self, sizes: Sizes) -> List<Line> {
  whole = @line() else return []

  // This leaves white paper between the pointer's round end and any dot that it could hide alone.
  whole.around(@spared, 2.0 * pointer_width(sizes) + paper.written_error)
}

fn Annotation.line(self) -> Line? { Line { from: @number_at, to: try @pointer_to } }

// A stroke on paper, as closely spaced stations from its start to its end. A dot has none.
// A ring is any other stroke that ends where it began, so that its ink doesn't show its start.
type Track { start: Spot, stations: List<Station>, length: F64, is_ring: Bool }

const pieces_per_curve = 16
const directions_tried = 12
const distances_tried = 6

// The cosine of 120 degrees. A stroke that has turned by more than that is going back.
const turned_back = -0.5

// In millimeters. Two spots that are this close are one point, with no direction between them.
const rounding_error = 1e-9

// The radius of the disc behind a number.
pub fn radius(sizes: Sizes) -> F64 { F64(sizes.square) * 0.036 }

pub fn pointer_width(sizes: Sizes) -> F64 { radius(sizes) / 6.0 }

// How far a pointer's red may spread from its line, once it's written.
fn pointer_reach(sizes: Sizes) -> F64 { pointer_width(sizes) / 2.0 + paper.written_error }

// A mark that's closer than this to a line seems to be on it.
fn ink_reach(sizes: Sizes) -> F64 { max(F64(sizes.brush), radius(sizes)) * 0.9 }

// Returns one annotation for each stroke, in the same order.
pub fn annotate(traces: [Trace], sizes: Sizes) -> List<Annotation> {
  claim result.size == traces.size

  // A pointer leads to where its own stroke starts.
  claim every at in 0..traces.size {
    if result[at].pointer_to is some(spot) { identical(spot, sizes.spot(traces[at].start)) }
  }

  tracks = traces.map(trace => track_of(trace, sizes))
  var annotations = List<Annotation>()
  for at in 0..tracks.size {
    annotations.push(place_number(tracks, at, annotations, sizes))
  }

  // A number that had no room may be on its start, and then covers all of its own pointer.
  pointers = annotations.filter_map(each => each.line()).filter(line => line.from != line.to)
  dots = tracks.filter(track => track.is_hidden_by(pointers, sizes))
  for at in 0..tracks.size {
    annotations[at].arrow = place_arrow(tracks, at, annotations, sizes)
    if annotations[at].line() is some(pointer) {
      annotations[at].spared =
        dots.filter(dot => dot.lies_along(pointer, sizes)).map(dot => dot.start)
    }
  }

  annotations
}

// Whether a pointer touches the ink all along a stroke, which is then a dot or not much more.
fn Track.lies_along(self, pointer: Line, sizes: Sizes) -> Bool {
  reach = F64(sizes.brush) / 2.0 + pointer_reach(sizes)
  pointer.distance_to(@start) < reach
    and @stations.all(station => pointer.distance_to(station.spot) < reach)
}

// Whether the pointers that it lies along would cover most of its ink.
fn Track.is_hidden_by(self, pointers: [Line], sizes: Sizes) -> Bool {
  over = pointers.filter(pointer => @lies_along(pointer, sizes))
  if over.is_empty() { return false }
  ink = @ink_samples(sizes)
  2 * ink.count(spot => over.any(line => line.distance_to(spot) < pointer_reach(sizes))) > ink.size
}

// Returns a grid of points under the brush, at the start and at each station.
fn Track.ink_samples(self, sizes: Sizes) -> List<Spot> {
  var samples = List<Spot>()
  for center in [@start] + @stations.map(station => station.spot) {
    for x in -4..=4 {
      for y in -4..=4 {
        offset = Vec2 { x: F64(x), y: F64(y) }.scale(1.0 / 9.0)
        if offset.length() <= 0.5 { samples.push(center + offset.scale(F64(sizes.brush))) }
      }
    }
  }

  samples
}

fn place_number(tracks: [Track], at: Size, placed: [Annotation], sizes: Sizes) -> Annotation {
  claim if result.pointer_to is some(spot) { identical(spot, tracks[at].start) }

  if free_spot_on(tracks, at, placed, sizes) is some(spot) {
    return Annotation { number_at: spot, pointer_to: none, arrow: none }
  }

  beside = free_spot_near(tracks, at, placed, sizes) else crowded_spot(tracks, at, sizes)
  Annotation { number_at: beside, pointer_to: tracks[at].start, arrow: none }
}

// A number goes on the first half of its stroke, as early as it can. It avoids other strokes, since
// a number at a junction could belong to either. But it matters more to show where a ring starts.
fn free_spot_on(tracks: [Track], at: Size, placed: [Annotation], sizes: Sizes) -> Spot? {
  track = tracks[at]
  free = track.first_half().filter(spot => has_room(spot, tracks, at, placed, sizes))
  best = free[try clearest(free, tracks, at, sizes)]
  if not track.is_ring or covers(best, track.start, sizes) { return best }
  free.first_where(spot => covers(spot, track.start, sizes))
}

fn covers(number_at: Spot, spot: Spot, sizes: Sizes) -> Bool {
  (number_at - spot).length() <= max(radius(sizes) - paper.written_error, 0.0)
}

// If the whole neighborhood is full, a number that overlaps another is better than a missing one.
// It still keeps off other rings' starts, which the square's blank margin always does.
fn crowded_spot(tracks: [Track], at: Size, sizes: Sizes) -> Spot {
  start = tracks[at].start
  if is_by_other_ring(start, tracks, at, sizes) {
    Vec2 { x: radius(sizes), y: start.y }
  } else {
    start
  }
}

// This goes by length, since stations are closer together on a tight curve than on a line.
fn Track.first_half(self) -> List<Spot> {
  reached = @stations.filter(station => station.along <= @length / 2.0 + rounding_error)
  [@start] + reached.map(station => station.spot)
}

// Whether a number at `spot` would be apart from the others, and leave some of each stroke showing.
// Discs that don't touch can't cover a stroke between them, so it's enough to try this one.
fn has_room(spot: Spot, tracks: [Track], own: Size, placed: [Annotation], sizes: Sizes) -> Bool {
  is_free(spot, placed, 2.05 * radius(sizes))
    and not is_by_other_ring(spot, tracks, own, sizes)
    and not tracks.any(track => track.is_within(radius(sizes), spot))
}

// A number on or just beside another ring's start would hide the end of that ring's pointer.
fn is_by_other_ring(spot: Spot, tracks: [Track], own: Size, sizes: Sizes) -> Bool {
  reach = 1.25 * radius(sizes)
  for at, track in tracks {
    if at != own and track.is_ring and (track.start - spot).length() < reach { return true }
  }

  false
}

fn Track.is_within(self, distance: F64, center: Spot) -> Bool {
  (@start - center).length() <= distance
    and @stations.all(station => (station.spot - center).length() <= distance)
}

fn free_spot_near(tracks: [Track], at: Size, placed: [Annotation], sizes: Sizes) -> Spot? {
  center = tracks[at].start
  reach = radius(sizes)
  var second_best: Spot? = none
  for distance in 1..=distances_tried {
    for turn in 0..directions_tried {
      angle = (360.0 * F64(turn) / F64(directions_tried)).to_radians()
      spot = center - Vec2 { x: angle.cos(), y: angle.sin() }.scale(F64(distance + 1) * 1.1 * reach)
      is_in_square =
        reach <= min(spot.x, spot.y) and max(spot.x, spot.y) <= F64(sizes.square) - reach
      if not (is_in_square and has_room(spot, tracks, at, placed, sizes)) { continue }
      if not is_obstructed(Line { from: spot, to: center }, tracks, sizes) { return spot }
      if second_best is none { second_best = spot }
    }
  }

  second_best
}

// Whether a pointer would have to break for something other than a dot at its very end.
fn is_obstructed(pointer: Line, tracks: [Track], sizes: Sizes) -> Bool {
  tip = Line { from: pointer.to, to: pointer.to }
  tracks.any(track => track.is_hidden_by([pointer], sizes) and not track.lies_along(tip, sizes))
}

// An arrowhead goes as late as it can, where no number hides it.
fn place_arrow(tracks: [Track], at: Size, numbers: [Annotation], sizes: Sizes) -> Station? {
  distance = radius(sizes) + F64(sizes.brush) * 0.4
  free = tracks[at].stations.reversed().filter(station => is_free(station.spot, numbers, distance))
  latest = free[try clearest(free.map(station => station.spot), tracks, at, sizes)]

  // A brush often goes a little way back over a stroke, and an arrowhead there would seem to
  // reverse the whole of it.
  opposite = tracks[at].opposite(latest, ink_reach(sizes)) else return latest
  should_move =
    tracks[at].is_main_pass(opposite, latest) and is_free(opposite.spot, numbers, radius(sizes))
  if should_move { opposite } else { latest }
}

// Of two passes over one place, the main one is on the longer side of the turn between them, or
// else it's the first.
fn Track.is_main_pass(self, pass: Station, other: Station) -> Bool {
  is_first = pass.along < other.along - rounding_error
  turn = (pass.along + other.along) / 2.0
  is_first == (turn >= @length / 2.0 - rounding_error)
}

// Returns the nearest place at which the stroke passes a station the other way, within `reach`.
fn Track.opposite(self, station: Station, reach: F64) -> Station? {
  var nearest: Station? = none, least = reach, previous = 0.0
  for other in @stations {
    step = other.along - replace(edit previous, other.along)
    beyond = (other.spot - station.spot).dot(other.heading)
    if other.heading.dot(station.heading) >= turned_back or beyond.abs() > 2.0 * step { continue }

    // The brush came to `other` by one straight step, so this is the nearest point on that step.
    back = beyond.clamp(0.0, step)
    spot = other.spot - other.heading.scale(back)
    if (spot - station.spot).length() < least {
      nearest = Station { spot, heading: other.heading, along: other.along - back }
      least = (spot - station.spot).length()
    }
  }

  nearest
}

fn is_free(spot: Spot, numbers: [Annotation], distance: F64) -> Bool {
  numbers.all(other => (other.number_at - spot).length_squared() >= distance * distance)
}

// Returns the first spot that's clear of the other strokes, or else the one that's farthest from
// them.
fn clearest(spots: [Spot], tracks: [Track], own: Size, sizes: Sizes) -> Size? {
  enough = ink_reach(sizes)
  spots.find_where(spot => clearance(spot, tracks, own) >= enough)
    else spots.find_max_by(spot => clearance(spot, tracks, own))
}

fn clearance(spot: Spot, tracks: [Track], own: Size) -> F64 {
  var least = F64.infinity()
  for at, track in tracks {
    if at == own { continue }
    for station in track.stations { least = min(least, (station.spot - spot).length_squared()) }
  }

  least.sqrt()
}

fn track_of(trace: Trace, sizes: Sizes) -> Track {
  claim identical(result.start, sizes.spot(trace.start))

  start = sizes.spot(trace.start)
  spacing = radius(sizes) / 3.0
  var stations = List<Station>(), from = start, total_length = 0.0
  for segment in trace.segments {
    for to in corners(from, segment, sizes) {
      length = (to - from).length()
      if length > rounding_error and (to - from).normalize() is some(heading) {
        count = (length / spacing).ceil().to_int() else panic("a square is finite")
        for step in 1..=count {
          progress = F64(step) / F64(count)
          along = total_length + length * progress
          stations.push(Station { spot: mix(from, to, progress), heading, along })
        }
      }

      total_length += length
      from = to
    }
  }

  is_ring = not stations.is_empty() and (from - start).length() <= rounding_error
  Track { start, stations, length: total_length, is_ring }
}

// Returns the ends of straight pieces that follow a segment.
fn corners(from: Spot, segment: Segment, sizes: Sizes) -> List<Spot> {
  match segment {
    :line(end) => [sizes.spot(end)]
    :quadratic(control, end) => along_curve([from, sizes.spot(control), sizes.spot(end)])
    :cubic(first, second, end) =>
      along_curve([from, sizes.spot(first), sizes.spot(second), sizes.spot(end)])
  }
}

// This is de Casteljau's algorithm.
fn along_curve(controls: [Spot]) -> List<Spot> {
  List.filled_by(pieces_per_curve, piece => {
    progress = F64(piece + 1) / F64(pieces_per_curve)
    var spots = copy controls
    for last in reverse 1..spots.size {
      for at in 0..last { spots[at] = mix(spots[at], spots[at + 1], progress) }
    }

    spots[0]
  })
}

fn mix(from: Spot, to: Spot, progress: F64) -> Spot { from + (to - from).scale(progress) }
