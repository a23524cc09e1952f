import test_tabs { css, open_tab, wait }
import ../page_driving { open_settled, pile_for, settle, slide_to, use }
import ../page_reading {
  black_sheep, caption, drawn_pens, drawn_rails, expect_held, held_caption, text_of,
}
import ../rules/fixtures { bands }

with test_tabs

test "the slider refences the same flock, even in the middle of a search" {
  set_time_limit(120s)
  tab = open_tab("/")
  ballots = black_sheep(tab)
  tab.type("Districts", "11")
  wait(300ms)
  slide_to(tab, 7)
  expect text_of(tab, ".district-sizes") == "7 districts of 19 or 20"
  expect drawn_pens(tab).map(pen => pen.members.size).sorted() == [19, 19, 19, 19, 19, 20, 20]
  expect tab.count(css(".councilor")) == 7 and black_sheep(tab) == ballots
}

test "held fences count a new flock's votes, until a goal is picked" {
  set_time_limit(120s)
  tab = open_settled()
  fences = drawn_rails(tab)
  tab.click("Hold fences")
  use(tab, "Swap colors")
  expect drawn_rails(tab) == fences and tab.count(css(".goal[aria-pressed=true]")) == 0
  expect text_of(tab, ".council b") == "75 | 60 | 2 | 7"
  expect text_of(tab, ".council h2") == "White loses the vote, and wins the council."
  expect caption(tab) == held_caption

  use(tab, "Favor black")
  expect drawn_rails(tab) != fences
}

test "a flock of one color takes every seat, and washing it twice is one step to undo" {
  set_time_limit(120s)
  tab = open_tab("/")
  tab.click("All white")
  use(tab, "All white")
  expect text_of(tab, ".council b") == "0 | 135 | 0 | 9"
  tab.click("Undo")
  expect text_of(tab, ".votes b") == "60 | 75" and tab.is_disabled("Undo")
}

test "a ready-made flock replaces the painted one" {
  tab = open_tab("/")
  tab.click("All white")
  tab.click("Two sides")
  black = black_sheep(tab)
  expect black.size == 60 and black.has(108) and not black.has(121)
}

test "held fences come back with the slider, even if no search has had time to end" {
  set_time_limit(240s)
  tab = open_settled()
  tab.click("Hold fences")
  fences = drawn_rails(tab)
  slide_to(tab, 8)
  expect caption(tab) == "Plan 1 from the heap, drawn without looking at any votes."
  slide_to(tab, 9)
  expect text_of(tab, ".members b") == "7 | 2"
  expect_held(tab, fences)

  for count in [11, 3] { tab.type("Districts", "{count}") }
  slide_to(tab, 9)
  expect text_of(tab, ".members b") == "7 | 2"
  expect_held(tab, fences)
}

test "fences that come back count today's votes, and the cards know of them at once" {
  set_time_limit(240s)
  tab = open_settled()
  use(tab, "Favor white")
  tab.click("Hold fences")
  fences = drawn_rails(tab)
  slide_to(tab, 5)
  use(tab, "Swap colors")
  tab.type("Districts", "9")
  expect text_of(tab, "#found-favor_black b") == "9 black seats"
  settle()
  expect text_of(tab, ".council b") == "75 | 60 | 9 | 0"
  expect_held(tab, fences)

  use(tab, "Undo")
  expect text_of(tab, ".council b") == "60 | 75 | 0 | 9"
  expect_held(tab, fences)
}

test "fences from the heap come back as held" {
  set_time_limit(240s)
  tab = open_settled()
  use(tab, pile_for(6))
  fences = drawn_rails(tab)
  slide_to(tab, 3)
  slide_to(tab, 9)
  expect text_of(tab, ".members b") == "6 | 3"
  expect_held(tab, fences)
}

test "with a goal picked the fences follow it, and those come back once there's none" {
  set_time_limit(240s)
  tab = open_settled()
  tab.click("Hold fences")
  slide_to(tab, 5)
  use(tab, "Favor white")
  fences_at_five = drawn_rails(tab)
  slide_to(tab, 9)
  expect text_of(tab, ".members b") == "0 | 9"
  expect caption(tab).starts_with("The best plan found for electing white sheep")

  tab.click("Hold fences")
  slide_to(tab, 5)
  expect_held(tab, fences_at_five)
}

test "the address has the fences that came back, and none for another number of districts" {
  set_time_limit(240s)
  tab = open_tab("/?districts=3&goal=&fences={bands(3).letters()}")
  fences = drawn_rails(tab)
  tab.type("Districts", "4")
  tab.type("Districts", "3")
  tab.reload()
  expect_held(tab, fences)
  tab.type("Districts", "4")
  expect caption(tab) == "Plan 1 from the heap, drawn without looking at any votes."
}
