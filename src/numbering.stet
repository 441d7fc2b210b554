// Finds room on each stroke for its number and its arrowhead.
import vectors { Vec2 }
import ./geometry { Trace }
import ./paper { Sizes, Spot }
import ./pointing { Line }
import ./track { Station, Track, clearest, ink_reach, rounding_error }

pub data Annotation {
  number_at: Spot,
  pointer_to: Spot?,        // the stroke's start, if the number had to go beside the stroke
  arrow: Station?,          // none if the stroke is a dot, or numbers cover all of it
  spared: List<Spot> = [],  // the dots that the pointer has to keep off
}

// Returns the pieces in which the pointer is drawn, if there is one.
pub fn Annotation.pointer(self, sizes: Sizes) -> List<Line> {
  whole = @line() else return []

  // This leaves white paper between the pointer's round end and any dot that it could hide alone.
  whole.around(@spared, 2.0 * pointer_width(sizes) + paper.written_error)
}

fn Annotation.line(self) -> Line? { Line { from: @number_at, to: try @pointer_to } }

const directions_tried = 12
const distances_tried = 6

// The cosine of 120 degrees. A stroke that has turned by more than that is going back.
const turned_back = -0.5

pub fn pointer_width(sizes: Sizes) -> F64 { sizes.number_radius() / 6.0 }

// How far a pointer's red may spread from its line, once it's written.
fn pointer_reach(sizes: Sizes) -> F64 { pointer_width(sizes) / 2.0 + paper.written_error }

// Returns one annotation for each stroke, in the same order.
pub fn annotate(traces: [Trace], sizes: Sizes) -> List<Annotation> {
  claim result.size == traces.size

  // A pointer leads to where its own stroke starts.
  claim every at in 0..traces.size {
    if result[at].pointer_to is some(spot) { identical(spot, sizes.spot(traces[at].start)) }
  }

  tracks = traces.map(trace => Track(trace, sizes))
  var annotations = List<Annotation>()
  for at in 0..tracks.size {
    annotations.push(place_number(tracks, at, annotations, sizes))
  }

  // A number that had no room may be on its start, and then covers all of its own pointer.
  pointers = annotations.filter_map(each => each.line()).filter(line => line.from != line.to)
  dots = tracks.filter(track => is_hidden_by(track, pointers, sizes))
  for at in 0..tracks.size {
    annotations[at].arrow = place_arrow(tracks, at, annotations, sizes)
    if annotations[at].line() is some(pointer) {
      annotations[at].spared =
        dots.filter(dot => lies_along(dot, pointer, sizes)).map(dot => dot.start)
    }
  }

  annotations
}

// Whether a pointer touches the ink all along a stroke, which is then a dot or not much more.
fn lies_along(track: Track, pointer: Line, sizes: Sizes) -> Bool {
  reach = F64(sizes.brush) / 2.0 + pointer_reach(sizes)
  pointer.distance_to(track.start) < reach
    and track.stations.all(station => pointer.distance_to(station.spot) < reach)
}

// Whether the pointers that it lies along would cover most of its ink.
fn is_hidden_by(track: Track, pointers: [Line], sizes: Sizes) -> Bool {
  over = pointers.filter(pointer => lies_along(track, pointer, sizes))
  if over.is_empty() { return false }
  ink = ink_samples(track, sizes)
  2 * ink.count(spot => over.any(line => line.distance_to(spot) < pointer_reach(sizes))) > ink.size
}

// Returns a grid of points under the brush, at the start and at each station.
fn ink_samples(track: Track, sizes: Sizes) -> List<Spot> {
  var samples = List<Spot>()
  for center in [track.start] + track.stations.map(station => station.spot) {
    for x in -4..=4 {
      for y in -4..=4 {
        offset = Vec2 { x: F64(x), y: F64(y) }.scale(1.0 / 9.0)
        if offset.length() <= 0.5 { samples.push(center + offset.scale(F64(sizes.brush))) }
      }
    }
  }

  samples
}

fn place_number(tracks: [Track], at: Size, placed: [Annotation], sizes: Sizes) -> Annotation {
  claim if result.pointer_to is some(spot) { identical(spot, tracks[at].start) }

  if free_spot_on(tracks, at, placed, sizes) is some(spot) {
    return Annotation { number_at: spot, pointer_to: none, arrow: none }
  }

  beside = free_spot_near(tracks, at, placed, sizes) else crowded_spot(tracks, at, sizes)
  Annotation { number_at: beside, pointer_to: tracks[at].start, arrow: none }
}

// A number goes on the first half of its stroke, as early as it can. It avoids other strokes, since
// a number at a junction could belong to either. But it matters more to show where a ring starts.
fn free_spot_on(tracks: [Track], at: Size, placed: [Annotation], sizes: Sizes) -> Spot? {
  track = tracks[at]
  free = track.first_half().filter(spot => has_room(spot, tracks, at, placed, sizes))
  best = free[try clearest(free, tracks, at, sizes)]
  if not track.is_ring or covers(best, track.start, sizes) { return best }
  free.first_where(spot => covers(spot, track.start, sizes))
}

fn covers(number_at: Spot, spot: Spot, sizes: Sizes) -> Bool {
  (number_at - spot).length() <= max(sizes.number_radius() - paper.written_error, 0.0)
}

// If the whole neighborhood is full, a number that overlaps another is better than a missing one.
// It still keeps off other rings' starts, which the square's blank margin always does.
fn crowded_spot(tracks: [Track], at: Size, sizes: Sizes) -> Spot {
  start = tracks[at].start
  if is_by_other_ring(start, tracks, at, sizes) {
    Vec2 { x: sizes.number_radius(), y: start.y }
  } else {
    start
  }
}

// Whether a number at `spot` would be apart from the others, and leave some of each stroke showing.
// Discs that don't touch can't cover a stroke between them, so it's enough to try this one.
fn has_room(spot: Spot, tracks: [Track], own: Size, placed: [Annotation], sizes: Sizes) -> Bool {
  is_free(spot, placed, 2.05 * sizes.number_radius())
    and not is_by_other_ring(spot, tracks, own, sizes)
    and not tracks.any(track => track.is_within(sizes.number_radius(), spot))
}

// A number on or just beside another ring's start would hide the end of that ring's pointer.
fn is_by_other_ring(spot: Spot, tracks: [Track], own: Size, sizes: Sizes) -> Bool {
  reach = 1.25 * sizes.number_radius()
  for at, track in tracks {
    if at != own and track.is_ring and (track.start - spot).length() < reach { return true }
  }

  false
}

fn free_spot_near(tracks: [Track], at: Size, placed: [Annotation], sizes: Sizes) -> Spot? {
  center = tracks[at].start
  reach = sizes.number_radius()
  var second_best: Spot? = none
  for distance in 1..=distances_tried {
    for turn in 0..directions_tried {
      angle = (360.0 * F64(turn) / F64(directions_tried)).to_radians()
      spot = center - Vec2 { x: angle.cos(), y: angle.sin() }.scale(F64(distance + 1) * 1.1 * reach)
      is_in_square =
        reach <= min(spot.x, spot.y) and max(spot.x, spot.y) <= F64(sizes.square) - reach
      if not (is_in_square and has_room(spot, tracks, at, placed, sizes)) { continue }
      if not is_obstructed(Line { from: spot, to: center }, tracks, sizes) { return spot }
      if second_best is none { second_best = spot }
    }
  }

  second_best
}

// Whether a pointer would have to break for something other than a dot at its very end.
fn is_obstructed(pointer: Line, tracks: [Track], sizes: Sizes) -> Bool {
  tip = Line { from: pointer.to, to: pointer.to }
  tracks.any(track => is_hidden_by(track, [pointer], sizes) and not lies_along(track, tip, sizes))
}

// An arrowhead goes as late as it can, where no number hides it.
fn place_arrow(tracks: [Track], at: Size, numbers: [Annotation], sizes: Sizes) -> Station? {
  distance = sizes.number_radius() + F64(sizes.brush) * 0.4
  free = tracks[at].stations.reversed().filter(station => is_free(station.spot, numbers, distance))
  latest = free[try clearest(free.map(station => station.spot), tracks, at, sizes)]

  // A brush often goes a little way back over a stroke, and an arrowhead there would seem to
  // reverse the whole of it.
  opposite = opposite_pass(tracks[at], latest, ink_reach(sizes)) else return latest
  should_move = is_main_pass(tracks[at], opposite, latest)
    and is_free(opposite.spot, numbers, sizes.number_radius())
  if should_move { opposite } else { latest }
}

// Of two passes over one place, the main one is on the longer side of the turn between them, or
// else it's the first.
fn is_main_pass(track: Track, pass: Station, other: Station) -> Bool {
  is_first = pass.along < other.along - rounding_error
  turn = (pass.along + other.along) / 2.0
  is_first == (turn >= track.length / 2.0 - rounding_error)
}

// Returns the nearest place at which the stroke passes a station the other way, within `reach`.
fn opposite_pass(track: Track, station: Station, reach: F64) -> Station? {
  var nearest: Station? = none, least = reach, previous = 0.0
  for other in track.stations {
    step = other.along - replace(edit previous, other.along)
    beyond = (other.spot - station.spot).dot(other.heading)
    if other.heading.dot(station.heading) >= turned_back or beyond.abs() > 2.0 * step { continue }

    // The brush came to `other` by one straight step, so this is the nearest point on that step.
    back = beyond.clamp(0.0, step)
    spot = other.spot - other.heading.scale(back)
    if (spot - station.spot).length() < least {
      nearest = Station { spot, heading: other.heading, along: other.along - back }
      least = (spot - station.spot).length()
    }
  }

  nearest
}

fn is_free(spot: Spot, numbers: [Annotation], distance: F64) -> Bool {
  numbers.all(other => (other.number_at - spot).length_squared() >= distance * distance)
}
