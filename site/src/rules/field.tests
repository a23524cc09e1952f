test "a sheep in the open has six neighbors" { expect neighbors[15] == [1, 2, 14, 16, 28, 29] }

test "the rows don't wrap round" {
  expect neighbors[0] == [1, 14]
  expect neighbors[13] == [12, 26]
  expect neighbors[14] == [0, 1, 15, 27, 28]
  expect neighbors[27] == [14, 28, 41]
  expect neighbors[134] == [120, 121, 133]
}

expect row_of(flock_size - 1) == row_count - 1
