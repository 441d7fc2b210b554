// Where a copybook's squares go on a page.
import ./paper { Millimeters, Sizes }

pub type Repeats = Int where 0 <= it <= 9

// Each line of text is printed as a set: once as models, then to trace, and then blank.
pub data Ruling { sizes: Sizes, traced: Repeats, blank: Repeats, is_down: Bool }

// A square's top left corner, measured from that of the space inside the margins.
pub data Corner { x: Millimeters, y: Millimeters }

pub fn Ruling.lines_per_set(self) -> Size { 1 + @traced + @blank }

pub fn Ruling.squares_per_line(self) -> Size {
  claim is_as_many_as_fit(result, @sizes.square.units, if @is_down { 264_00 } else { 180_00 })

  room = if @is_down { paper.usable_height } else { paper.usable_width }
  room.units / @sizes.square.units
}

// This is 0 if a set is too large for a page.
pub fn Ruling.sets_per_page(self) -> Size {
  claim is_as_many_as_fit(
    result,
    (1 + @traced + @blank) * @sizes.square.units,
    if @is_down { 180_00 } else { 264_00 },
  )

  room = if @is_down { paper.usable_width } else { paper.usable_height }
  room.units / (@lines_per_set() * @sizes.square.units)
}

// The lengths are in hundredths of a millimeter.
spec fn is_as_many_as_fit(count: Int, each: Int, room: Int) -> Bool {
  count * each <= room < (count + 1) * each
}

// Sets of columns go from right to left, but the columns within one go from left to right, so that
// the writing hand doesn't cover the model.
pub fn Ruling.corner(self, set: Size, line: Size, square: Size) -> Corner {
  require set < @sets_per_page(), line < @lines_per_set(), square < @squares_per_line()
  claim 0 <= result.x and result.x + @sizes.square <= 180
  claim 0 <= result.y and result.y + @sizes.square <= 264

  side = @sizes.square
  if @is_down {
    from_right = (set + 1) * @lines_per_set() - line
    Corner { x: paper.usable_width - side * from_right, y: side * square }
  } else {
    Corner { x: side * square, y: side * (set * @lines_per_set() + line) }
  }
}
