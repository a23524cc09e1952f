import ./rules/fixtures { bands, black_where }

fn verdict_in_bands(count: DistrictCount, flock: Flock) -> Text {
  verdict(flock, Election(flock, bands(count)))
}

test "the verdict compares the vote with the council" {
  well_placed = black_where(sheep => sheep < 90 and sheep % 45 < 23)
  expect verdict_in_bands(3, well_placed) == "Black loses the vote, and wins the council."
  expect verdict_in_bands(3, well_placed.swapped()) == "White loses the vote, and wins the council."
  expect verdict_in_bands(4, black_where(sheep => sheep < 67))
    == "White wins the vote, but the council is split."
  expect verdict_in_bands(3, black_where(sheep => sheep < 68))
    == "Black wins the vote, and the council."
  expect verdict_in_bands(3, black_where(sheep => sheep < 22))
    == "White wins the vote, and every seat."
}

test "the caption gives the number of plans that were tried, or a plan's place in the heap" {
  var lesson = Lesson(black_where(sheep => sheep < 60), 3, :favor_white)
  while lesson.is_searching() { lesson.work() }
  tries = lesson.leaders.plans_tried.with_commas()
  expect plan_caption(lesson)
    == "The best plan found for electing white sheep, in {tries} tries. A better one may exist."

  lesson.show_sampled(199)
  expect plan_caption(lesson) == "Plan 200 from the heap, drawn without looking at any votes."
}

test "an empty pile is beyond the heap only if all the plans are on one side of it" {
  haystack = Haystack { piles: [[], [0], [], [1, 2], []] }
  expect List.filled_by(5, seats => place_in_heap(haystack, seats)) == [
    "These fences give black fewer seats than any of these 3 plans.",
    "Black gets 1 seat in 1 of these 3 plans, fewer in none and more in 2.",
    "Black gets 2 seats in none of these 3 plans, fewer in 1 and more in 2.",
    "Black gets 3 seats in 2 of these 3 plans, fewer in 1 and more in none.",
    "These fences give black more seats than any of these 3 plans.",
  ]
}

fn caption_for(count: DistrictCount, letters: Str) -> Text {
  draft_caption(Draft.from_letters(count, letters) else panic("these letters aren't a draft"))
}

test "a draft's caption gives its first problem" {
  stripes = bands(5).letters()
  expect caption_for(5, stripes) == "Ready to put up."
  expect caption_for(5, "E" + stripes[1..134] + "_") == "1 sheep has no district."
  expect caption_for(5, "_".repeat(12) + stripes[12..]) == "12 sheep have no district."
  expect caption_for(5, stripes.replace("A", "B")) == "A has 0 sheep, and needs 27."
  expect caption_for(5, stripes[..134] + "A") == "A has 28 sheep, and needs 27."
  expect caption_for(4, bands(4).letters().replace("CD", "CC"))
    == "C has 35 sheep, and needs 33 or 34."

  // A's pieces come before the sizes of C and D.
  expect caption_for(5, "E" + stripes[1..134].replace("CD", "DD") + "A") == "A is in 2 pieces."
}
