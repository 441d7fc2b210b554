// Finds room for each stroke's number, on the stroke or else beside it.
import vectors { Vec2 }
import ./paper { Sizes, Spot }
import ./pointing { Span }
import ./track { Track, clearest }

pub data Number {
  center: Spot,
  way_to_start: Span?,  // where a pointer has to go, if the number isn't on its stroke
}

const directions_tried = 12
const distances_tried = 6

// Returns one number for each stroke, in the same order. Earlier strokes have the first choice.
pub fn place_all(tracks: [Track], sizes: Sizes) -> List<Number> {
  claim result.size == tracks.size
  claim every at in 0..tracks.size {
    if result[at].way_to_start is some(way) { identical(way.to, tracks[at].start) }
  }

  var numbers = List<Number>()
  for at in 0..tracks.size { numbers.push(place_number(tracks, at, numbers, sizes)) }
  numbers
}

fn place_number(tracks: [Track], at: Size, placed: [Number], sizes: Sizes) -> Number {
  claim if result.way_to_start is some(way) { identical(way.to, tracks[at].start) }

  if free_spot_on(tracks, at, placed, sizes) is some(spot) {
    return Number { center: spot, way_to_start: none }
  }

  beside = free_spot_near(tracks, at, placed, sizes) else crowded_spot(tracks, at, sizes)
  Number { center: beside, way_to_start: Span { from: beside, to: tracks[at].start } }
}

// A number goes on the first half of its stroke, as early as it can. It avoids other strokes, since
// a number at a junction could belong to either. But it matters more to show where a ring starts.
fn free_spot_on(tracks: [Track], at: Size, placed: [Number], sizes: Sizes) -> Spot? {
  track = tracks[at]
  free = track.first_half().filter(spot => has_room(spot, tracks, at, placed, sizes))
  best = free[try clearest(free, tracks, at, sizes)]
  if not track.is_ring or covers(best, track.start, sizes) { return best }
  free.first_where(spot => covers(spot, track.start, sizes))
}

fn covers(number_at: Spot, spot: Spot, sizes: Sizes) -> Bool {
  (number_at - spot).length() <= max(sizes.number_radius() - paper.written_error, 0.0)
}

// If the whole neighborhood is full, a number that overlaps another is better than a missing one.
// It still keeps off other rings' starts, which the square's blank margin always does.
fn crowded_spot(tracks: [Track], at: Size, sizes: Sizes) -> Spot {
  start = tracks[at].start
  if is_by_other_ring(start, tracks, at, sizes) {
    Vec2 { x: sizes.number_radius(), y: start.y }
  } else {
    start
  }
}

// Whether a number at `spot` would be apart from the others, and leave some of each stroke showing.
// Discs that don't touch can't cover a stroke between them, so it's enough to try this one.
fn has_room(spot: Spot, tracks: [Track], own: Size, placed: [Number], sizes: Sizes) -> Bool {
  is_free(spot, placed, 2.05 * sizes.number_radius())
    and not is_by_other_ring(spot, tracks, own, sizes)
    and not tracks.any(track => track.is_within(sizes.number_radius(), spot))
}

// A number on or just beside another ring's start would hide the end of that ring's pointer.
fn is_by_other_ring(spot: Spot, tracks: [Track], own: Size, sizes: Sizes) -> Bool {
  reach = 1.25 * sizes.number_radius()
  for at, track in tracks {
    if at != own and track.is_ring and (track.start - spot).length() < reach { return true }
  }

  false
}

fn free_spot_near(tracks: [Track], at: Size, placed: [Number], sizes: Sizes) -> Spot? {
  center = tracks[at].start
  reach = sizes.number_radius()
  var second_best: Spot? = none
  for distance in 1..=distances_tried {
    for turn in 0..directions_tried {
      angle = (360.0 * F64(turn) / F64(directions_tried)).to_radians()
      spot = center - Vec2 { x: angle.cos(), y: angle.sin() }.scale(F64(distance + 1) * 1.1 * reach)
      is_in_square =
        reach <= min(spot.x, spot.y) and max(spot.x, spot.y) <= F64(sizes.square) - reach
      if not (is_in_square and has_room(spot, tracks, at, placed, sizes)) { continue }
      if not pointing.is_obstructed(Span { from: spot, to: center }, tracks, sizes) { return spot }
      if second_best is none { second_best = spot }
    }
  }

  second_best
}

// Whether a spot is at least `distance` from the center of every number.
pub fn is_free(spot: Spot, numbers: [Number], distance: F64) -> Bool {
  numbers.all(other => (other.center - spot).length_squared() >= distance * distance)
}
