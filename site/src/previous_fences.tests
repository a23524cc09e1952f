import test_tabs { BrowserTab, css, wait }
import ./drawing/fence
import ./page_driving { open_settled, settle, stripes_address, trade_two_sheep, walk_to }
import ./page_reading { drawn_rails, text_of }
import ./rules/fixtures { bands }

with test_tabs

const button = "Previous fences"
const held = "These fences stay put while you paint. Pick a goal to move them."
const best_for_black = "The best plan found for electing black sheep"
const best_for_white = "The best plan found for electing white sheep"

fn from_heap(number: Int) -> Text {
  "Plan {number} from the heap, drawn without looking at any votes."
}

fn stripes() -> Text { fence.rails_path(fence.rails(bands(5))) }

fn use(tab: BrowserTab, control: Str) {
  tab.click(control)
  settle()
}

fn pull_from_pile(tab: BrowserTab, seats: Int) {
  tab.click(css(".pile b", text: "{seats}"))
  settle()
}

// `card` is the one that's marked, if any, and `caption` is how the caption begins.
fn expect_shown(tab: BrowserTab, seats: Str, card: Str, caption: Str) {
  expect text_of(tab, ".members b").replace("|", "to") == seats
  expect text_of(tab, ".choice[aria-pressed=true] strong") == card
  expect text_of(tab, ".caption p").starts_with(caption)
}

test "the button flips between held fences and a goal's, and the posts walk" {
  set_time_limit(240s)
  tab = open_settled(stripes_address())
  expect tab.is_disabled(button)
  use(tab, "Favor white")
  expect_shown(tab, "0 to 5", "Favor white", best_for_white)
  (rails, caption) = (drawn_rails(tab), text_of(tab, ".caption p"))

  tab.click(button)
  wait(300ms)
  expect tab.count(css(".walker")) > 0
  settle()
  expect drawn_rails(tab) == stripes()
  expect_shown(tab, "2 to 3", "", held)
  use(tab, button)
  expect drawn_rails(tab) == rails
  expect_shown(tab, "0 to 5", "Favor white", caption)
}

test "picking the marked goal again, or holding its fences, leaves the previous ones" {
  set_time_limit(240s)
  tab = open_settled()
  use(tab, "Favor white")
  expect_shown(tab, "0 to 9", "Favor white", best_for_white)
  use(tab, button)
  expect_shown(tab, "7 to 2", "Favor black", best_for_black)
  for control in ["Favor black", "Hold fences", button] { use(tab, control) }
  expect_shown(tab, "0 to 9", "Favor white", best_for_white)
  use(tab, button)
  expect_shown(tab, "7 to 2", "", held)
}

test "plans from the heap come back with their numbers, even while the posts are walking" {
  set_time_limit(240s)
  tab = open_settled()
  pull_from_pile(tab, 4)
  second = drawn_rails(tab)
  pull_from_pile(tab, 4)
  fourth = drawn_rails(tab)
  for (rails, number) in [(second, 2), (fourth, 4)] {
    use(tab, button)
    expect drawn_rails(tab) == rails
    expect_shown(tab, "4 to 5", "", from_heap(number))
  }

  tab.click(button)
  wait(300ms)
  use(tab, button)
  expect drawn_rails(tab) == fourth and fourth != second
}

test "Your plan comes back marked and with its letters, and the button is off in a draft" {
  set_time_limit(240s)
  tab = open_settled(stripes_address())
  tab.click("Draw fences")
  trade_two_sheep(tab)
  use(tab, "Put up fences")
  expect text_of(tab, ".members b") == "3 | 2"
  use(tab, button)
  expect drawn_rails(tab) == stripes() and text_of(tab, ".own b") == "3 to 2"
  expect_shown(tab, "2 to 3", "", held)

  tab.click("Draw fences")
  expect tab.is_disabled(button)
  tab.click("Discard")
  use(tab, button)
  expect_shown(tab, "3 to 2", "Your plan", "Your own plan, with 106 fence rails and 1 close race.")
  walk_to(tab, 6, 13)
  expect text_of(tab, ".easel p").ends_with("in district D")
}

test "the fences that come back count the present flock, and Undo doesn't cover the button" {
  set_time_limit(240s)
  tab = open_settled(stripes_address())
  pull_from_pile(tab, 1)
  expect_shown(tab, "1 to 4", "", from_heap(1))
  first = drawn_rails(tab)
  use(tab, "Swap colors")
  expect text_of(tab, ".members b") == "4 | 1"
  use(tab, button)
  expect drawn_rails(tab) == stripes() and text_of(tab, ".council b") == "75 | 60 | 3 | 2"
  use(tab, "Undo")
  expect drawn_rails(tab) == stripes() and text_of(tab, ".council b") == "60 | 75 | 2 | 3"
  use(tab, button)
  expect drawn_rails(tab) == first and tab.is_disabled("Undo")
  expect_shown(tab, "1 to 4", "", from_heap(1))
}

test "the slider and a reload forget the previous fences" {
  set_time_limit(240s)
  tab = open_settled(stripes_address())
  pull_from_pile(tab, 1)
  for count in ["9", "5"] {
    tab.type("Districts", count)
    settle()
    expect tab.is_disabled(button)
  }

  pull_from_pile(tab, 2)
  expect tab.is_enabled(button)
  tab.reload()
  settle()
  expect tab.is_disabled(button)
}

test "a plan that a search has replaced comes back as held, and the address follows" {
  set_time_limit(240s)
  tab = open_settled()
  rails = drawn_rails(tab)
  use(tab, each("Search longer", "Swap colors"))
  expect drawn_rails(tab) != rails
  use(tab, button)
  expect drawn_rails(tab) == rails and text_of(tab, ".caption p") == held
  expect tab.count(css(".choice[aria-pressed=true]")) == 0
  tab.reload()
  expect drawn_rails(tab) == rails and text_of(tab, ".caption p") == held
}

test "a search that ends between two presses loses neither plan" {
  set_time_limit(240s)
  tab = open_settled()
  rails = drawn_rails(tab)
  pull_from_pile(tab, 4)
  tab.click("Search longer")
  tab.click(button)
  settle()
  expect drawn_rails(tab) == rails
  expect_shown(tab, "7 to 2", "", held)
  use(tab, button)
  expect_shown(tab, "4 to 5", "", from_heap(2))
}

test "a goal's plan that comes back during a search is the best found once that's over" {
  set_time_limit(240s)
  tab = open_settled()
  use(tab, "Keep compact")
  rails = drawn_rails(tab)
  for control in [button, "Search longer", button] { tab.click(control) }
  expect text_of(tab, ".choice[aria-pressed=true] strong") == "Keep compact"
  expect text_of(tab, ".caption p") == "Searching for a plan for using the least fence…"
  settle()
  expect drawn_rails(tab) == rails
  expect text_of(tab, ".caption p").starts_with("The best plan found for using the least fence")
}
