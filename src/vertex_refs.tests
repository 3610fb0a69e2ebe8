test "a reference leads to its vertex, or out of the block, even at the limits" {
  number = each(1, 7, max_count) * each(1, -1)
  (above_block, earlier) = (each(0, 6, 7, max_count), each(0, 6, 7, max_count))
  vertex = of(number, earlier) else panic("it's within the limits")
  found = index(vertex, u32(above_block + 1))
  expected = if number < 0 { earlier + number } else { number - 1 - above_block }
  expect if expected < 0 { found > max_count } else { found == expected }
  expect if number < 0 { file_number(vertex) is none } else { file_number(vertex) == number }
  expect offsets([-Int(number < 0); 4], earlier).all(added => number + added == vertex)
}

test "there's no vertex 0, and none past the limit" {
  expect of(each(0, max_count + 1, -max_count - 1), 5) is none
}
