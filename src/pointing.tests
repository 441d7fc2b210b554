import vectors { Vec2 }

fn across(from: F64, to: F64) -> Span {
  Span { from: Vec2 { x: from, y: 0.0 }, to: Vec2 { x: to, y: 0.0 } }
}

fn pieces(spots: [(F64, F64)]) -> List<Span> {
  across(0.0, 64.0).around(spots.map(((x, y)) => Vec2 { x, y }), 5.0)
}

test "a line is whole unless a spot is near it" {
  expect pieces([]) == [across(0.0, 64.0)]
  expect pieces([(30.0, 5.0), (70.0, 0.0), (-6.0, 0.0)]) == [across(0.0, 64.0)]
}

test "a line stops short of a spot at its end, and goes on past any other" {
  expect pieces([(64.0, 0.0)]) == [across(0.0, 59.0)]
  expect pieces([(50.0, -3.0), (20.0, 0.0), (26.0, 0.0)])
    == [across(0.0, 15.0), across(31.0, 46.0), across(54.0, 64.0)]
}

test "a line always begins at its number" {
  expect pieces([(1.0, 0.0)]) == [across(0.0, 0.0), across(6.0, 64.0)]
  expect across(2.0, 2.0).around([Vec2 { x: 2.0, y: 0.0 }], 5.0) == [across(2.0, 2.0)]
}
