import ./fixtures { bands, black_where }

test "the lines run from black's best district to white's" {
  // The bands have 3, 23 and 30 black sheep out of 45.
  lines = line_up(black_where(sheep => 42 <= sheep < 68 or sheep >= 105), bands(3))
  expect lines.map(line => line.district) == [2, 1, 0]
  expect lines[2].members[..5] == [42, 43, 44, 0, 1]
  expect lines.flat_map(line => line.members).sorted() == field.all_sheep

  stretches =
    lines.map(line => line.stretches().map(it => "{it.count} {it.fate.name} at {it.start}"))
  expect stretches[0] == ["23 needed at 0", "7 surplus at 23", "15 losing at 30"]
  expect stretches[1] == ["23 needed at 0", "22 losing at 23"]
  expect stretches[2] == ["3 losing at 0", "19 surplus at 3", "23 needed at 22"]
}
