import ../rules/fixtures { bands }

test "a rail is midway between the two sheep that it parts" {
  for i, (a, b) in borders {
    expect border_rails[i].from + border_rails[i].to == geometry.center(a) + geometry.center(b)
  }
}

test "two fences across the field each have one more post than rails" {
  expect rails(bands(3)).size == 54
  expect posts(rails(bands(3))).size == 56
}

test "the outer fence is a closed ring" {
  expect outer_rails.size == 135 * 6 - borders.size * 2
  expect posts(outer_rails).size == outer_rails.size
}
