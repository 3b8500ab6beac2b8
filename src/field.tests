fn square(x: Coordinate, y: Coordinate, side: Side = 10) -> Plot {
  Plot { name: "plot", x, y, width: side, length: side }
}

test "distance is measured between the nearest edges" {
  // The corners are 30 m across and 40 m along from each other.
  other = square(each(-40.0, 40.0), each(-50.0, 50.0))
  expect not square(0, 0).is_within(50, other)
  expect square(0, 0).is_within(50.01, other)
}

test "neighboring plots are within any distance but zero, and don't overlap" {
  expect square(0, 0).is_within(0.01, square(10, 5))
  expect not square(0, 0).is_within(0, square(10, 5))
  expect not square(0, 0).overlaps(square(10, 5))
  expect square(0, 0).overlaps(square(9.99, 5)) and square(0, 0).overlaps(square(2, 2, 1))
}

test "the farthest plots don't overflow" {
  expect not square(-10_000_000, -10_000_000, 0.01)
    .is_within(10_000_000, square(10_000_000, 10_000_000, 10_000_000))
}

test "the smallest plots and cages come first" {
  cages = [Cage { name: "large", area: 20 }, Cage { name: "small", area: 5 }]
  field = Field([square(0, 0, 10), square(20, 0, 2.5)], cages)
  expect field.plots[0].area() == 6.25 and field.cages[0].name == "small"
}
