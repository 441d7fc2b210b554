// Finds room on a stroke for the arrowhead that shows its direction.
import ./numbering { Number, is_free }
import ./paper { Sizes }
import ./track { Station, Track, clearest, ink_reach, rounding_error }

// How far an arrowhead's station stays from a number's edge, in brush widths. `drawing.arrowhead`
// reaches 0.35 ahead and 0.33 to each side, so this is just enough to keep its tip showing.
const gap_from_numbers = 0.4

// The cosine of 120 degrees. A stroke that has turned by more than that is going back.
const turned_back = -0.5

// An arrowhead goes as late as it can, where no number hides it.
pub fn place(tracks: [Track], at: Size, numbers: [Number], sizes: Sizes) -> Station? {
  distance = sizes.number_radius() + F64(sizes.brush) * gap_from_numbers
  free = tracks[at].stations.reversed().filter(station => is_free(station.spot, numbers, distance))
  latest = free[try clearest(free.map(station => station.spot), tracks, at, sizes)]

  // A brush often goes a little way back over a stroke, and an arrowhead there would seem to
  // reverse the whole of it.
  opposite = opposite_pass(tracks[at], latest, ink_reach(sizes)) else return latest
  should_move = is_main_pass(tracks[at], opposite, latest)
    and is_free(opposite.spot, numbers, sizes.number_radius())
  if should_move { opposite } else { latest }
}

// Returns the nearest place at which the stroke passes a station the other way, within `reach`.
fn opposite_pass(track: Track, station: Station, reach: F64) -> Station? {
  var nearest: Station? = none, least = reach, previous = 0.0
  for other in track.stations {
    step = other.along - replace(edit previous, other.along)
    beyond = (other.spot - station.spot).dot(other.heading)
    if other.heading.dot(station.heading) >= turned_back or beyond.abs() > 2.0 * step { continue }

    // The brush came to `other` by one straight step, so this is the nearest point on that step.
    back = beyond.clamp(0.0, step)
    spot = other.spot - other.heading.scale(back)
    if (spot - station.spot).length() < least {
      nearest = Station { spot, heading: other.heading, along: other.along - back }
      least = (spot - station.spot).length()
    }
  }

  nearest
}

// Of two passes over one place, the main one is on the longer side of the turn between them, or
// else it's the first.
fn is_main_pass(track: Track, pass: Station, other: Station) -> Bool {
  is_first = pass.along < other.along - rounding_error
  turn = (pass.along + other.along) / 2.0
  is_first == (turn >= track.length / 2.0 - rounding_error)
}
