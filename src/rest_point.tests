import ./drawn_samples { positions }

test "the rest point is the median of each axis, or the smaller of two middles" {
  expect rest_point_of(positions([(5, 0), (31, 1), (6, -31)])) == Position { x: 6, y: 0 }
  expect rest_point_of(positions([(-2, 2), (-3, 3)])) == Position { x: -3, y: 2 }
}
