// The line from a number to its stroke's start, and the gaps that keep it from hiding a dot.
import ./paper { Spot }

pub data Line { from: Spot, to: Spot }

pub fn Line.distance_to(self, spot: Spot) -> F64 {
  heading = (@to - @from).normalize_or_zero()
  along = (spot - @from).dot(heading).clamp(0.0, (@to - @from).length())
  (@from + heading.scale(along) - spot).length()
}

// Returns the pieces that are at least `clearance` from each of the spots, in order. The first
// always begins at `from`, even if that leaves it no length.
pub fn Line.around(self, spots: [Spot], clearance: F64) -> List<Line> {
  heading = (@to - @from).normalize() else return [self]
  gaps = spots.filter(spot => @distance_to(spot) < clearance).map(spot => {
    along = (spot - @from).dot(heading)
    aside = (spot - @from).cross(heading)
    half = max(clearance * clearance - aside * aside, 0.0).sqrt()
    (max(along - half, 0.0), along + half)
  })

  var pieces = List<Line>(), reached = 0.0
  for (begin, end) in gaps.sorted_by(gap => gap.0) {
    if begin > reached or pieces.is_empty() {
      pieces.push(Line { from: @from + heading.scale(reached), to: @from + heading.scale(begin) })
    }

    reached = max(reached, end)
  }

  if reached < (@to - @from).length() {
    pieces.push(Line { from: @from + heading.scale(reached), to: @to })
  }

  pieces
}
