// Finds room for each stroke's number, on the stroke or else beside it.
import vectors { Vec2 }
import ./paper { Sizes, Spot }
import ./pointing { Span }
import ./rings { RingRule }
import ./track { Track, clearest }

pub data Number {
  center: Spot,
  way_to_start: Span?,  // where a pointer has to go, if the number isn't on its stroke
}

// The least distance between two numbers' centers, in radii. At 2 their discs would touch.
const number_spacing = 2.05

// Spots beside a stroke are tried on circles around its start, which are this many radii apart.
// The first is two of these steps out, which just clears another number that's on the start.
const circle_spacing = 1.1

const circles_tried = 6
const directions_tried = 12

// Returns one number for each stroke, in the same order. Earlier strokes have the first choice.
pub fn place_all(tracks: [Track], sizes: Sizes) -> List<Number> {
  claim result.size == tracks.size
  claim every at in 0..tracks.size {
    if result[at].way_to_start is some(way) { identical(way.to, tracks[at].start) }
  }

  var numbers = List<Number>()
  for at in 0..tracks.size { numbers.push(place_number(tracks, at, numbers, sizes)) }
  numbers
}

fn place_number(tracks: [Track], at: Size, placed: [Number], sizes: Sizes) -> Number {
  claim if result.way_to_start is some(way) { identical(way.to, tracks[at].start) }

  // A number goes on the first half of its stroke, as early as it can. It avoids other strokes,
  // since a number at a junction could belong to either.
  ring_rule = RingRule(tracks, at, sizes)
  free = tracks[at].first_half().filter(spot => has_room(spot, tracks, placed, ring_rule, sizes))
  if clearest(free, tracks, at, sizes) is some(best)
      and ring_rule.choose(free[best], free) is some(center) {
    return Number { center, way_to_start: none }
  }

  start = tracks[at].start
  beside =
    spot_beside(start, tracks, sizes, spot => has_room(spot, tracks, placed, ring_rule, sizes))

  // If the whole neighborhood is full, a number that overlaps another is better than a missing one.
  center = beside else ring_rule.moved_clear(start)
  Number { center, way_to_start: Span { from: center, to: start } }
}

// Returns the nearest usable spot from which a pointer needs no break, or else just the nearest.
fn spot_beside(start: Spot, tracks: [Track], sizes: Sizes, is_usable: fn(Spot) -> Bool) -> Spot? {
  radius = sizes.number_radius()
  var second_best: Spot? = none
  for circle in 1..=circles_tried {
    distance = F64(circle + 1) * circle_spacing * radius
    for turn in 0..directions_tried {
      angle = (360.0 * F64(turn) / F64(directions_tried)).to_radians()
      spot = start - Vec2 { x: angle.cos(), y: angle.sin() }.scale(distance)
      is_in_square =
        radius <= min(spot.x, spot.y) and max(spot.x, spot.y) <= F64(sizes.square) - radius
      if not (is_in_square and is_usable(spot)) { continue }
      if not pointing.is_obstructed(Span { from: spot, to: start }, tracks, sizes) { return spot }
      if second_best is none { second_best = spot }
    }
  }

  second_best
}

// Whether a number may go at `spot`. In a crowded model, the tests are quickest in this order.
fn has_room(spot: Spot, tracks: [Track], placed: [Number], rule: RingRule, sizes: Sizes) -> Bool {
  is_free(spot, placed, number_spacing * sizes.number_radius())
    and rule.allows(spot)
    and not hides_a_stroke(spot, tracks, sizes)
}

// Discs that don't touch can't cover a stroke between them, so it's enough to try this one.
fn hides_a_stroke(center: Spot, tracks: [Track], sizes: Sizes) -> Bool {
  tracks.any(track => track.is_within(sizes.number_radius(), center))
}

// Whether a spot is at least `distance` from the center of every number.
pub fn is_free(spot: Spot, numbers: [Number], distance: F64) -> Bool {
  numbers.all(other => (other.center - spot).length_squared() >= distance * distance)
}
