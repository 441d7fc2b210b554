// The pointer from a number to its stroke's start, and the gaps that keep it from hiding a dot.
// Here a dot is any stroke that's short enough to lie under a pointer.
import vectors { Vec2 }
import ./paper { Sizes, Spot }
import ./track { Track }

// The straight way between two spots.
pub data Span { from: Spot, to: Spot }

// `way` runs from the number to the stroke's start, and `spared` has the dots to keep off.
pub data Pointer { way: Span, spared: List<Spot> }

// `dots` are those that `dots_to_spare` found for the whole model.
pub fn Pointer.new(way: Span, dots: [Track], sizes: Sizes) -> Pointer {
  claim identical(result.way, way)

  Pointer { way, spared: dots.filter(dot => lies_along(dot, way, sizes)).map(dot => dot.start) }
}

// Returns the pieces in which the pointer is drawn.
pub fn Pointer.pieces(self, sizes: Sizes) -> List<Span> {
  // This leaves white paper between the pointer's round end and any dot that it could hide alone.
  @way.around(@spared, 2.0 * width(sizes) + paper.written_error)
}

pub fn width(sizes: Sizes) -> F64 { sizes.number_radius() / 6.0 }

// How far a pointer's red may spread from its line, once it's written.
fn pointer_reach(sizes: Sizes) -> F64 { width(sizes) / 2.0 + paper.written_error }

// Returns the dots that pointers would hide if they went the whole of these ways.
pub fn dots_to_spare(tracks: [Track], ways: [Span], sizes: Sizes) -> List<Track> {
  // A number that had no room may be on its start, and then covers all of its own pointer.
  showing = ways.filter(way => way.from != way.to)
  tracks.filter(track => is_hidden_by(track, showing, sizes))
}

// Whether a pointer would have to break for something other than a dot at its very end.
pub fn is_obstructed(way: Span, tracks: [Track], sizes: Sizes) -> Bool {
  // A span of no length is just the pointer's round tip. A dot under that is in the way from every
  // side, so it's no reason to choose another.
  tip = Span { from: way.to, to: way.to }
  tracks.any(track => is_hidden_by(track, [way], sizes) and not lies_along(track, tip, sizes))
}

// Whether the pointers that a stroke lies along would cover most of its ink.
fn is_hidden_by(track: Track, ways: [Span], sizes: Sizes) -> Bool {
  over = ways.filter(way => lies_along(track, way, sizes))
  if over.is_empty() { return false }
  ink = ink_samples(track, sizes)
  2 * ink.count(spot => over.any(way => way.distance_to(spot) < pointer_reach(sizes))) > ink.size
}

// Whether a pointer touches the ink all along a stroke, which is then a dot or not much more.
fn lies_along(track: Track, way: Span, sizes: Sizes) -> Bool {
  reach = F64(sizes.brush) / 2.0 + pointer_reach(sizes)
  way.distance_to(track.start) < reach
    and track.stations.all(station => way.distance_to(station.spot) < reach)
}

// Returns a grid of points under the brush, at the start and at each station.
fn ink_samples(track: Track, sizes: Sizes) -> List<Spot> {
  var samples = List<Spot>()
  for center in [track.start] + track.stations.map(station => station.spot) {
    for x in -4..=4 {
      for y in -4..=4 {
        offset = Vec2 { x: F64(x), y: F64(y) }.scale(1.0 / 9.0)
        if offset.length() <= 0.5 { samples.push(center + offset.scale(F64(sizes.brush))) }
      }
    }
  }

  samples
}

fn Span.distance_to(self, spot: Spot) -> F64 {
  heading = (@to - @from).normalize_or_zero()
  along = (spot - @from).dot(heading).clamp(0.0, (@to - @from).length())
  (@from + heading.scale(along) - spot).length()
}

// Returns the pieces that are at least `clearance` from each of the spots, in order. The first
// always begins at `from`, even if that leaves it no length.
fn Span.around(self, spots: [Spot], clearance: F64) -> List<Span> {
  heading = (@to - @from).normalize() else return [self]
  gaps = spots.filter(spot => @distance_to(spot) < clearance).map(spot => {
    along = (spot - @from).dot(heading)
    aside = (spot - @from).cross(heading)
    half = max(clearance * clearance - aside * aside, 0.0).sqrt()
    (max(along - half, 0.0), along + half)
  })

  var pieces = List<Span>(), reached = 0.0
  for (begin, end) in gaps.sorted_by(gap => gap.0) {
    if begin > reached or pieces.is_empty() {
      pieces.push(Span { from: @from + heading.scale(reached), to: @from + heading.scale(begin) })
    }

    reached = max(reached, end)
  }

  if reached < (@to - @from).length() {
    pieces.push(Span { from: @from + heading.scale(reached), to: @to })
  }

  pieces
}
