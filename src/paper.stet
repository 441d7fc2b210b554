// Lengths on paper, and where a block's points fall in a practice square.
import vectors { Vec2 }
import ./geometry { Fraction, Point }

pub type Millimeters = Decimal(2)

// An A4 page is this wide and this high between its margins.
pub const usable_width: Millimeters = 180
pub const usable_height: Millimeters = 264

// A square has to fit across the page.
const widest_square = usable_width

// The brush's width, and the side of the square that holds a syllable.
pub data Sizes { brush: Millimeters, square: Millimeters } where 0 < brush < square <= widest_square

pub const usual_sizes = Sizes { brush: 2.4, square: 36 }

pub data BadSizes { reason: Text }

// A position in millimeters, from a square's top left corner.
pub type Spot = Vec2<F64>

// The share of a square that's left blank on each side of the ink.
const margin = 0.09

// Returns these sizes, with any that's given in place of its own.
pub fn Sizes.changed(self, new_brush: Millimeters?, new_square: Millimeters?) -> Sizes {
  claim if succeeds {
    result.brush == (new_brush else @brush) and result.square == (new_square else @square)
  }

  brush = new_brush else @brush
  square = new_square else @square
  if brush <= 0 {
    fail BadSizes { reason: "the brush has to be wider than 0 mm" }
  }

  if square > widest_square {
    fail BadSizes {
      reason: "a square can be at most {plain(widest_square)} mm wide, to fit the page",
    }
  }

  if brush >= square {
    fail BadSizes { reason: "a {plain(brush)} mm brush doesn't fit in a {plain(square)} mm square" }
  }

  Sizes { brush, square }
}

// The radius of the disc behind a stroke's number.
pub fn Sizes.number_radius(self) -> F64 { F64(@square) * 0.036 }

pub fn plain(length: Millimeters) -> Text { length.text().without_trailing_zeros() }

// The block is inset by half the brush, so that ink at its very edge is still inside the square.
pub fn Sizes.spot(self, point: Point) -> Spot {
  claim is_near(result.x, @position(point.x)) and is_near(result.y, @position(point.y))

  // Wherever the brush is, all of its width is inside the square.
  claim @has_room_at(result.x) and @has_room_at(result.y)

  room = F64(@square - @brush)
  inset = F64(@brush) / 2.0 + room * margin
  scale = room * (1.0 - 2.0 * margin) / F64(geometry.whole)
  Vec2 { x: inset + F64(point.x) * scale, y: inset + F64(point.y) * scale }
}

// The block is centered, and takes up 82% of the room that the middle of the brush has.
spec fn Sizes.position(self, fraction: Fraction) -> F64 {
  from_middle = F64(fraction) / 1_000_000.0 - 0.5
  F64(@square) / 2.0 + from_middle * 0.82 * (F64(@square) - F64(@brush))
}

spec fn is_near(length: F64, exact: F64) -> Bool { (length - exact).abs() <= 1e-9 }

spec fn Sizes.has_room_at(self, position: F64) -> Bool {
  F64(@brush) / 2.0 <= position <= F64(@square) - F64(@brush) / 2.0
}

// Positions are written to the nearest 0.01 mm.
pub fn number(length: F64) -> Text { length.to_fixed(2).without_trailing_zeros() }

// So the room between two things that are written can be off by this much.
pub const written_error = 0.02

pub fn xy(spot: Spot) -> Text { "{number(spot.x)},{number(spot.y)}" }
