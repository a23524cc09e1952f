// The Previous fences button, and what each kind of fences comes back as.
import test_tabs { BrowserTab, css, wait }
import ./page_driving {
  open_settled, pile_for, point_at, settle, sheep_in, slide_to, stripes_address, stripes_rails,
  trade_two_sheep, use, walk_to,
}
import ./page_reading { caption, drawn_rails, expect_held, held_caption, text_of }

with test_tabs

const button = "Previous fences"
const best_for_black = "The best plan found for electing black sheep"
const best_for_white = "The best plan found for electing white sheep"

fn from_heap(number: Int) -> Text {
  "Plan {number} from the heap, drawn without looking at any votes."
}

// `card` is the one that's marked, if any, and `opening` is how the caption begins.
fn expect_shown(tab: BrowserTab, seats: Str, card: Str, opening: Str) {
  expect text_of(tab, ".members b").replace("|", "to") == seats
  expect text_of(tab, ".choice[aria-pressed=true] strong") == card
  expect caption(tab).starts_with(opening)
}

test "the button flips between held fences and a goal's, and the posts walk" {
  set_time_limit(240s)
  tab = open_settled(stripes_address())
  expect tab.is_disabled(button)
  use(tab, "Favor white")
  expect_shown(tab, "0 to 5", "Favor white", best_for_white)
  (rails, words) = (drawn_rails(tab), caption(tab))

  tab.click(button)
  wait(300ms)
  expect tab.count(css(".walker")) > 0
  settle()
  expect drawn_rails(tab) == stripes_rails()
  expect_shown(tab, "2 to 3", "", held_caption)
  use(tab, button)
  expect drawn_rails(tab) == rails
  expect_shown(tab, "0 to 5", "Favor white", words)
}

test "picking the marked goal again, or holding its fences, leaves the previous ones" {
  set_time_limit(240s)
  tab = open_settled()
  use(tab, "Favor white")
  expect_shown(tab, "0 to 9", "Favor white", best_for_white)
  use(tab, button)
  expect_shown(tab, "7 to 2", "Favor black", best_for_black)
  for control in ["Favor black", "Hold fences", button] { use(tab, control) }
  expect_shown(tab, "0 to 9", "Favor white", best_for_white)
  use(tab, button)
  expect_shown(tab, "7 to 2", "", held_caption)
}

test "plans from the heap come back with their numbers, even while the posts are walking" {
  set_time_limit(240s)
  tab = open_settled()
  use(tab, pile_for(4))
  second = drawn_rails(tab)
  use(tab, pile_for(4))
  fourth = drawn_rails(tab)
  for (rails, number) in [(second, 2), (fourth, 4)] {
    use(tab, button)
    expect drawn_rails(tab) == rails
    expect_shown(tab, "4 to 5", "", from_heap(number))
  }

  tab.click(button)
  wait(300ms)
  use(tab, button)
  expect drawn_rails(tab) == fourth and fourth != second
}

test "Your plan comes back marked and with its letters, and the button is off in a draft" {
  set_time_limit(240s)
  tab = open_settled(stripes_address())
  tab.click("Draw fences")
  trade_two_sheep(tab)
  use(tab, "Put up fences")
  expect text_of(tab, ".members b") == "3 | 2"
  use(tab, button)
  expect drawn_rails(tab) == stripes_rails() and text_of(tab, ".own b") == "3 to 2"
  expect_shown(tab, "2 to 3", "", held_caption)

  tab.click("Draw fences")
  expect tab.is_disabled(button)
  tab.click("Discard")
  use(tab, button)
  expect_shown(tab, "3 to 2", "Your plan", "Your own plan, with 106 fence rails and 1 close race.")
  walk_to(tab, 6, 13)
  expect text_of(tab, ".easel p").ends_with("in district D")
}

test "a plan from the heap keeps its number when a draft replaces it" {
  set_time_limit(240s)
  tab = open_settled(stripes_address())
  use(tab, pile_for(1))
  expect_shown(tab, "1 to 4", "", from_heap(1))
  tab.click("Draw fences")
  for row in 1..=10 {
    tab.press(["a", "b", "c", "d", "e"][(row - 1) / 2])
    point_at(tab, sheep_in(row, 1))
    tab.pointer_down()
    point_at(tab, sheep_in(row, if row % 2 == 1 { 14 } else { 13 }))
    tab.pointer_up()
  }

  use(tab, "Put up fences")
  expect_shown(tab, "2 to 3", "Your plan", "Your own plan")
  use(tab, button)
  expect_shown(tab, "1 to 4", "", from_heap(1))
}

test "the fences that come back count the present flock, and Undo doesn't cover the button" {
  set_time_limit(240s)
  tab = open_settled(stripes_address())
  use(tab, pile_for(1))
  expect_shown(tab, "1 to 4", "", from_heap(1))
  first = drawn_rails(tab)
  use(tab, "Swap colors")
  expect text_of(tab, ".members b") == "4 | 1"
  use(tab, button)
  expect drawn_rails(tab) == stripes_rails() and text_of(tab, ".council b") == "75 | 60 | 3 | 2"
  use(tab, "Undo")
  expect drawn_rails(tab) == stripes_rails() and text_of(tab, ".council b") == "60 | 75 | 2 | 3"
  use(tab, button)
  expect drawn_rails(tab) == first and tab.is_disabled("Undo")
  expect_shown(tab, "1 to 4", "", from_heap(1))
}

test "the slider and a reload forget the previous fences" {
  set_time_limit(240s)
  tab = open_settled(stripes_address())
  use(tab, pile_for(1))
  for count in [9, 5] {
    slide_to(tab, count)
    expect tab.is_disabled(button)
  }

  use(tab, pile_for(2))
  expect tab.is_enabled(button)
  tab.reload()
  settle()
  expect tab.is_disabled(button)
}

test "a plan that a search has replaced comes back as held, and the address follows" {
  set_time_limit(240s)
  tab = open_settled()
  rails = drawn_rails(tab)
  use(tab, each("Search longer", "Swap colors"))
  expect drawn_rails(tab) != rails
  use(tab, button)
  expect_held(tab, rails)
  expect tab.count(css(".choice[aria-pressed=true]")) == 0
  tab.reload()
  expect_held(tab, rails)
}

test "a search that ends between two presses loses neither plan" {
  set_time_limit(240s)
  tab = open_settled()
  rails = drawn_rails(tab)
  use(tab, pile_for(4))
  tab.click("Search longer")
  use(tab, button)
  expect drawn_rails(tab) == rails
  expect_shown(tab, "7 to 2", "", held_caption)
  use(tab, button)
  expect_shown(tab, "4 to 5", "", from_heap(2))
}

test "a goal's plan that comes back during a search is the best found once that's over" {
  set_time_limit(240s)
  tab = open_settled()
  use(tab, "Keep compact")
  rails = drawn_rails(tab)
  for control in [button, "Search longer", button] { tab.click(control) }
  expect text_of(tab, ".choice[aria-pressed=true] strong") == "Keep compact"
  expect caption(tab) == "Searching for a plan for using the least fence…"
  settle()
  expect drawn_rails(tab) == rails
  expect caption(tab).starts_with("The best plan found for using the least fence")
}
