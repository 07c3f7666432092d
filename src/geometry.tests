fn square(left: Coordinate, top: Coordinate) -> Rect {
  Rect { left, top, right: left + 10, bottom: top + 10 }
}

test "rectangles meet if they share so much as a corner" {
  expect square(0, 0).meets(square(each(-10, 0, 10), each(-10, 0, 10)))
  expect not square(0, 0).meets(square(each(-11, 11), 0))
  expect not square(0, 0).meets(square(0, each(-11, 11)))
}

test "a rectangle contains itself, but nothing that sticks out" {
  expect square(0, 0).contains(square(0, 0))
  expect not square(0, 0).contains(square(each(-1, 1), 0))
  expect not square(0, 0).contains(square(0, each(-1, 1)))
}

test "floats are rounded, and those that are no coordinate are refused" {
  expect Point.nearest(1.4, -2.6) == Point(1, -3)

  bad = each(0.0 / 0.0, F64.infinity(), -500_000_001.0)
  expect Point.nearest(bad, 0.0) is none and Point.nearest(0.0, bad) is none
}
