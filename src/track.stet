// Follows a stroke's lines and curves on paper, so that things can be placed along it.
import ./geometry { Segment, Trace }
import ./paper { Sizes, Spot }

// `heading` has a length of 1, and `along` is how far the brush has come from the stroke's start.
pub data Station { spot: Spot, heading: Spot, along: F64 }

// A stroke on paper, as closely spaced stations from its start to its end. A dot has none.
// A ring is any other stroke that ends where it began, so that its ink doesn't show its start.
pub data Track { start: Spot, stations: List<Station>, length: F64, is_ring: Bool }

const pieces_per_curve = 16

// In millimeters. Two spots that are this close are one point, with no direction between them.
pub const rounding_error = 1e-9

pub fn Track.new(trace: Trace, sizes: Sizes) -> Track {
  claim identical(result.start, sizes.spot(trace.start))

  start = sizes.spot(trace.start)
  spacing = sizes.number_radius() / 3.0
  var stations = List<Station>(), from = start, total_length = 0.0
  for segment in trace.segments {
    for to in corners(from, segment, sizes) {
      length = (to - from).length()
      if length > rounding_error and (to - from).normalize() is some(heading) {
        count = (length / spacing).ceil().to_int() else panic("a square is finite")
        for step in 1..=count {
          progress = F64(step) / F64(count)
          along = total_length + length * progress
          stations.push(Station { spot: mix(from, to, progress), heading, along })
        }
      }

      total_length += length
      from = to
    }
  }

  is_ring = not stations.is_empty() and (from - start).length() <= rounding_error
  Track { start, stations, length: total_length, is_ring }
}

// Returns the ends of straight pieces that follow a segment.
fn corners(from: Spot, segment: Segment, sizes: Sizes) -> List<Spot> {
  match segment {
    :line(end) => [sizes.spot(end)]
    :quadratic(control, end) => along_curve([from, sizes.spot(control), sizes.spot(end)])
    :cubic(first, second, end) =>
      along_curve([from, sizes.spot(first), sizes.spot(second), sizes.spot(end)])
  }
}

// This is de Casteljau's algorithm.
fn along_curve(controls: [Spot]) -> List<Spot> {
  List.filled_by(pieces_per_curve, piece => {
    progress = F64(piece + 1) / F64(pieces_per_curve)
    var spots = copy controls
    for last in reverse 1..spots.size {
      for at in 0..last { spots[at] = mix(spots[at], spots[at + 1], progress) }
    }

    spots[0]
  })
}

fn mix(from: Spot, to: Spot, progress: F64) -> Spot { from + (to - from).scale(progress) }

// This goes by length, since stations are closer together on a tight curve than on a line.
pub fn Track.first_half(self) -> List<Spot> {
  reached = @stations.filter(station => station.along <= @length / 2.0 + rounding_error)
  [@start] + reached.map(station => station.spot)
}

pub fn Track.is_within(self, distance: F64, center: Spot) -> Bool {
  (@start - center).length() <= distance
    and @stations.all(station => (station.spot - center).length() <= distance)
}

// A number or an arrowhead that's closer than this to a stroke seems to be on it.
pub fn ink_reach(sizes: Sizes) -> F64 { max(F64(sizes.brush), sizes.number_radius()) * 0.9 }

// Returns the first spot that's clear of the other strokes, or else the one that's farthest from
// them.
pub fn clearest(spots: [Spot], tracks: [Track], own: Size, sizes: Sizes) -> Size? {
  enough = ink_reach(sizes)
  spots.find_where(spot => clearance(spot, tracks, own) >= enough)
    else spots.find_max_by(spot => clearance(spot, tracks, own))
}

fn clearance(spot: Spot, tracks: [Track], own: Size) -> F64 {
  var least = F64.infinity()
  for at, track in tracks {
    if at == own { continue }
    for station in track.stations { least = min(least, (station.spot - spot).length_squared()) }
  }

  least.sqrt()
}
