import ./rules/fixtures { bands, black_where }

fn verdict_in_bands(count: DistrictCount, flock: Flock) -> Text {
  verdict(flock, Election(flock, bands(count)))
}

test "the verdict compares the vote with the council" {
  well_placed = black_where(sheep => sheep < 90 and sheep % 45 < 23)
  expect verdict_in_bands(3, well_placed) == "Black loses the vote, and wins the council."
  expect verdict_in_bands(3, well_placed.swapped()) == "White loses the vote, and wins the council."
  expect verdict_in_bands(4, black_where(sheep => sheep < 67))
    == "White wins the vote, but the council is split."
  expect verdict_in_bands(3, black_where(sheep => sheep < 68))
    == "Black wins the vote, and the council."
  expect verdict_in_bands(3, black_where(sheep => sheep < 22))
    == "White wins the vote, and every seat."
}

test "the caption gives the number of plans that were tried, or a plan's place in the heap" {
  var lesson = Lesson(black_where(sheep => sheep < 60), 3, :favor_white)
  while lesson.is_searching() { lesson.work() }
  tries = lesson.leaders.plans_tried.with_commas()
  expect plan_caption(lesson)
    == "The best plan found for electing white sheep, in {tries} tries. A better one may exist."

  lesson.show_sampled(199)
  expect plan_caption(lesson) == "Plan 200 from the heap, drawn without looking at any votes."
}

test "an empty pile is beyond the heap only if all the plans are on one side of it" {
  haystack = Haystack { piles: [[], [0], [], [1, 2], []] }
  expect List.filled_by(5, seats => place_in_heap(haystack, seats)) == [
    "These fences give black fewer seats than any of these 3 plans.",
    "Black gets 1 seat in 1 of these 3 plans, fewer in none and more in 2.",
    "Black gets 2 seats in none of these 3 plans, fewer in 1 and more in 2.",
    "Black gets 3 seats in 2 of these 3 plans, fewer in 1 and more in none.",
    "These fences give black more seats than any of these 3 plans.",
  ]
}
