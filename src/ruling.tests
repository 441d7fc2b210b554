fn ruling(square: Millimeters, is_down: Bool) -> Ruling {
  Ruling { sizes: Sizes { brush: 1, square }, traced: 1, blank: 1, is_down }
}

// Returns the squares in a line, and the sets on a page.
fn capacity(square: Millimeters, is_down: Bool) -> (Int, Int) {
  (ruling(square, is_down).squares_per_line(), ruling(square, is_down).sets_per_page())
}

test capacity {
  36, false    => (5, 2)
  36.01, false => (4, 2)
  88, false    => (2, 1)
  88.01, false => (2, 0)
  8.8, false   => (20, 10)
  36, true     => (7, 1)
  60, true     => (4, 1)
  60.01, true  => (4, 0)
  26.4, true   => (10, 2)
}

test "rows fill the page from the top left" {
  rows = ruling(25, is_down: false)
  expect rows.corner(0, 0, 0) == Corner { x: 0, y: 0 }
  expect rows.corner(1, 2, 3) == Corner { x: 75, y: 125 }
}

test "sets of columns fill the page from the right, each with its model on the left" {
  columns = ruling(25, is_down: true)
  expect columns.corner(0, 0, 0) == Corner { x: 105, y: 0 }
  expect columns.corner(0, 2, 0) == Corner { x: 155, y: 0 }
  expect columns.corner(1, 0, 3) == Corner { x: 30, y: 75 }
}
