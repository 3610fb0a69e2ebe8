test "the turns are exactly what quarter turns about x and z can reach" {
  var reached: List<Point> = [[1, 2, 3]], next = 0
  while next < reached.size {
    [x, y, z] = reached[next]
    reached.push_unique([x, -z, y])
    reached.push_unique([-y, x, z])
    next += 1
  }

  turned = List.filled_by(turn_count, turn => rotation(turn).apply([1, 2, 3]))
  expect turned.sorted() == reached.sorted()
}

// Packed files hold these numbers, so they can't change.
test "the numbers of the turns" {
  expect rotation(0).apply([1, 2, 3]) == [1, 2, 3]
  expect rotation(1).apply([1, 2, 3]) == [-1, 2, -3]
  expect rotation(6).apply([1, 2, 3]) == [2, -3, -1]
  expect rotation(17).apply([1, 2, 3]) == [-2, 1, 3]
  expect rotation(23).apply([1, 2, 3]) == [-3, -2, -1]
}

test "a placement within a box takes the box to the origin" {
  bounds = Bounds { low: [-5, 10, 100], high: [-4, 12, 103] }
  placement = placement_within(bounds, each(0..turn_count))
  moved = geometry.bounds_of([placement.to_shape(bounds.low), placement.to_shape(bounds.high)])
  expect moved.low == [0, 0, 0] and moved.high.sorted() == [1, 2, 3]
}
