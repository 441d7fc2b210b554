// Keeps each ring's start showing. A ring's ink doesn't show where it starts, so its number has to
// cover that spot, or else have a pointer that can be seen to end there.
import vectors { Vec2 }
import ./paper { Sizes, Spot }
import ./track { Track }

// A number that's closer than this to another ring's start, in radii, would hide the end of that
// ring's pointer.
const room_for_pointer = 1.25

// What a model's rings ask of one stroke's number. Only a ring has an `own_start`.
pub type RingRule { own_start: Spot?, other_starts: List<Spot>, radius: F64 }

pub fn RingRule.new(tracks: [Track], own: Size, sizes: Sizes) -> RingRule {
  var own_start: Spot? = none, other_starts = List<Spot>()
  for at, track in tracks {
    if not track.is_ring { continue }
    if at == own { own_start = track.start } else { other_starts.push(track.start) }
  }

  RingRule { own_start, other_starts, radius: sizes.number_radius() }
}

// Whether a number at `spot` would keep off the other rings' starts.
pub fn RingRule.allows(self, spot: Spot) -> Bool {
  not @other_starts.any(start => (start - spot).length() < room_for_pointer * @radius)
}

// Chooses among the free spots on the stroke. A ring's number gives up the preferred one to cover
// its start, even at a junction. Returns none if it can't, and so needs a pointer.
pub fn RingRule.choose(self, preferred: Spot, free: [Spot]) -> Spot? {
  start = @own_start else return preferred
  if @covers(preferred, start) { return preferred }
  free.first_where(spot => @covers(spot, start))
}

fn RingRule.covers(self, center: Spot, start: Spot) -> Bool {
  (center - start).length() <= max(@radius - paper.written_error, 0.0)
}

// Returns `spot` if it's allowed, or else one in the square's left margin, where no ring can start.
pub fn RingRule.moved_clear(self, spot: Spot) -> Spot {
  if @allows(spot) { spot } else { Vec2 { x: @radius, y: spot.y } }
}
