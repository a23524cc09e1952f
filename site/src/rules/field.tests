test "a sheep in the open has six neighbors" { expect neighbors[15] == [1, 2, 14, 16, 28, 29] }

test "the rows don't wrap round" {
  expect neighbors[0] == [1, 14]
  expect neighbors[13] == [12, 26]
  expect neighbors[14] == [0, 1, 15, 27, 28]
  expect neighbors[27] == [14, 28, 41]
  expect neighbors[134] == [120, 121, 133]
}

expect row_of(flock_size - 1) == row_count - 1

test "a step stops at the field's edge" {
  expect step_from(0, -1, -1) == 0 and step_from(134, 1, 1) == 134
  expect step_from(13, 1, 0) == 13 and step_from(13, 0, 1) == 26
  expect step_from(step_from(5, 0, 1), 0, 1) == 32
}
