import test_tabs { BrowserTab, css, wait }
import ./page_driving {
  bands_address, click_on, on_screen, open_page, open_settled, point_at, settle, sheep_in,
  stripes_address, stripes_rails, trade_two_sheep, use, walk_to,
}
import ./page_reading {
  attribute_of, belled_sheep, black_sheep, caption, card_figure, drawn_letters, drawn_pens,
  drawn_rails, expect_held, numbers_in, text_of, ticked_districts,
}
import ./rules/fixtures { bands, tidy_letters }

with test_tabs

fn draft_the_stripes() -> BrowserTab {
  tab = open_page(stripes_address())
  tab.click("Draw fences")
  tab
}

// The stripes stand, with no draft over them and no plan of the class's own.
fn expect_bare_stripes(tab: BrowserTab) {
  expect_held(tab, stripes_rails())
  expect text_of(tab, ".own small") == "None yet" and tab.count(css(".chalk")) == 0
}

test "a draft opens as a copy in chalk, in place of the fences and bells" {
  set_time_limit(120s)
  tab = open_page(bands_address("b".repeat(17)))
  fences = drawn_rails(tab)
  tab.click("Draw fences")
  expect attribute_of(tab, ".chalk", "d") == fences and drawn_letters(tab) == bands(4).letters()
  expect tab.count(css(".built")) == 0 and belled_sheep(tab) == []
  expect text_of(tab, ".easel p") == "Row 1, sheep 1: black, in district A"
  expect text_of(tab, ".district[aria-pressed=true]") == "A: 17 black, 17 white"
  expect ticked_districts(tab) == "ABCD" and tab.is_focused(css(".easel"))

  tab.click("Clear")
  expect drawn_letters(tab) == "_".repeat(135) and ticked_districts(tab) == ""
  expect text_of(tab, ".easel p") == "Row 1, sheep 1: black, in no district"
  tab.press_in(css(".easel"), "space")
  expect numbers_in(attribute_of(tab, ".chalk", "d")).size == 2 * 4

  tab.click("Discard")
  expect drawn_rails(tab) == fences and belled_sheep(tab) == [0] and tab.is_focused("Draw fences")
}

test "the keyboard picks a district by its letter, and a reload keeps the draft" {
  set_time_limit(120s)
  tab = draft_the_stripes()
  tab.press_in(css(".easel"), each("e", "shift+e"))
  for other_key in ["f", "ctrl+b", "backspace"] { tab.press(other_key) }
  tab.press("space")
  expect text_of(tab, ".easel p") == "Row 1, sheep 1: white, in district E"
  expect caption(tab) == "A has 26 sheep, and needs 27."

  tab.press("a")
  walk_to(tab, 10, 1)
  tab.press("space")
  expect caption(tab) == "A is in 2 pieces." and ticked_districts(tab) == "BCD"

  letters = drawn_letters(tab)
  tab.reload()
  expect drawn_letters(tab) == letters and caption(tab) == "A is in 2 pieces."
  tab.click("Discard")
  expect_bare_stripes(tab)
  tab.reload()
  expect_bare_stripes(tab)
}

test "Undo covers the draft's strokes and Clear, and then the painting from before it" {
  set_time_limit(120s)
  tab = open_page(stripes_address())
  click_on(tab, 0)
  expect text_of(tab, ".votes b") == "61 | 74"
  tab.click("Draw fences")
  expect tab.is_disabled("Undo")
  tab.click("Clear")
  expect caption(tab) == "135 sheep have no district."
  point_at(tab, sheep_in(1, 1))
  tab.pointer_down()
  for place in [5, 14] { point_at(tab, sheep_in(1, place)) }
  tab.pointer_up()
  expect caption(tab) == "121 sheep have no district." and tab.is_visible("A: 6 black, 8 white")

  tab.click("Undo")
  expect caption(tab) == "135 sheep have no district."
  tab.click("Undo")
  expect caption(tab) == "Ready to put up."
  tab.press("ctrl+z")
  expect caption(tab) == "Ready to put up." and text_of(tab, ".votes b") == "61 | 74"
  tab.click("Redo")
  tab.press("ctrl+shift+z")
  expect caption(tab) == "121 sheep have no district."

  tab.click("Discard")
  tab.click("Undo")
  expect text_of(tab, ".votes b") == "60 | 75"
}

test "a new draft has none of the last one's steps or its pick, and painting keeps its Redo" {
  set_time_limit(120s)
  tab = open_page(stripes_address())
  tab.click("All white")
  tab.click("Undo")
  tab.click("Draw fences")
  tab.press("ctrl+shift+z")
  expect tab.is_disabled("Redo") and text_of(tab, ".votes b") == "60 | 75"
  for key in ["b", "space", "c", "space", "ctrl+z"] { tab.press(key) }
  tab.click("Discard")

  tab.click("Draw fences")
  expect tab.is_disabled("Undo") and tab.is_disabled("Redo")
  expect text_of(tab, ".district[aria-pressed=true] b") == "A:"
  tab.click("Discard")
  tab.click("Redo")
  expect text_of(tab, ".votes b") == "0 | 135"
}

test "a stroke is a step for Undo just if it changes something, wherever it begins" {
  set_time_limit(120s)
  tab = draft_the_stripes()
  tab.press("space")
  click_on(tab, 0)
  expect tab.is_disabled("Undo")

  (from, to) = (on_screen(tab, sheep_in(1, 3)), on_screen(tab, sheep_in(3, 2)))
  tab.finger_down(css(".easel"), from.x, from.y)
  tab.finger_move(css(".easel"), to.x, to.y)
  tab.finger_up()
  expect caption(tab) == "A has 28 sheep, and needs 27." and text_of(tab, ".votes b") == "60 | 75"
  tab.click("Undo")
  expect drawn_letters(tab) == bands(5).letters() and tab.is_disabled("Undo")
}

test "a letter that's typed during a stroke takes over from the sheep under the brush" {
  set_time_limit(120s)
  tab = draft_the_stripes()
  tab.click("Clear")
  point_at(tab, sheep_in(1, 1))
  tab.pointer_down()
  point_at(tab, sheep_in(1, 3))
  tab.press("b")
  point_at(tab, sheep_in(1, 6))
  tab.pointer_up()
  expect drawn_letters(tab) == "AABBBB" + "_".repeat(129)
  expect caption(tab) == "129 sheep have no district."
  tab.click("Undo")
  expect caption(tab) == "135 sheep have no district."
}

test "the search goes on under a stroke on a draft" {
  set_time_limit(240s)
  tab = open_settled(stripes_address())
  for control in ["Search longer", "Draw fences"] { tab.click(control) }
  point_at(tab, sheep_in(3, 3))
  tab.pointer_down()
  expect tab.count(css(".searching")) == 1 and card_figure(tab, :favor_black) == 3
  settle()
  expect tab.count(css(".searching")) == 0 and card_figure(tab, :favor_black) == 4
  expect text_of(tab, ".members b") == "2 | 3" and caption(tab) == "A has 28 sheep, and needs 27."
}

test "a finger that's down when the draft closes paints nothing, whether resting or dragging" {
  set_time_limit(120s)
  tab = draft_the_stripes()
  ballots = black_sheep(tab)
  (from, to) = (on_screen(tab, 40), on_screen(tab, 36))
  tab.finger_down(css(".easel"), from.x, from.y)
  tab.finger_move(css(".easel"), from.x - each(2.0, 40.0), from.y)
  tab.press_in("Discard", "enter")
  tab.finger_move(css(".easel"), to.x, to.y)
  tab.finger_up()
  expect black_sheep(tab) == ballots and tab.is_disabled("Undo")
}

const switched_off = [
  "Favor black", "Favor white", "Keep compact", "Close races", "Search longer", "Districts",
  "Two huddles", "One huddle", "Two sides", "Scattered", "Swap colors", "All white",
  "6 black seats: 2 plans", "Previous fences",
]

test "a draft holds the fences, switches off the other controls, and changes no result" {
  set_time_limit(240s)
  tab = open_settled()
  (fences, results) = (drawn_rails(tab), text_of(tab, ".goal, .results, .returns"))
  tab.click("Draw fences")
  expect tab.count(css(".goal[aria-pressed=true], .pile:enabled")) == 0
  expect switched_off.filter(control => tab.is_enabled(control)) == []
  expect tab.count(css(".drafting .results")) == 1

  for key in ["i", "space", "down", "space"] { tab.press(key) }
  expect text_of(tab, ".goal, .results, .returns") == results
  use(tab, "Clear")
  expect text_of(tab, ".goal, .results, .returns") == results

  tab.click("Discard")
  expect_held(tab, fences)
  expect switched_off.filter(control => tab.is_disabled(control)) == []
  expect tab.count(css(".drafting")) == 0
}

test "a draft goes up only when it's ready, and the posts then walk to it" {
  set_time_limit(240s)
  tab = open_page(stripes_address())
  expect text_of(tab, ".own small") == "None yet" and tab.is_disabled("Your plan")
  tab.click("Draw fences")
  expect caption(tab) == "Ready to put up."
  tab.click("D: 13 black, 14 white")
  click_on(tab, sheep_in(6, 13))
  expect caption(tab) == "C has 26 sheep, and needs 27." and ticked_districts(tab) == "ABE"
  expect tab.is_visible("C: 17 black, 9 white") and tab.is_visible("D: 14 black, 14 white")
  expect tab.is_disabled("Put up fences")
  tab.press_in("Put up fences", "enter")
  expect caption(tab) == "C has 26 sheep, and needs 27."
    and text_of(tab, ".own small") == "None yet"

  tab.click("C: 17 black, 9 white")
  click_on(tab, sheep_in(7, 1))
  expect caption(tab) == "Ready to put up." and text_of(tab, ".members b") == "2 | 3"
  chalk = attribute_of(tab, ".chalk", "d")
  tab.click("Put up fences")
  wait(300ms)
  expect tab.count(css(".walker")) > 0 and tab.count(css(".chalk")) == 0
  settle()
  expect drawn_rails(tab) == chalk and drawn_pens(tab).count(pen => pen.is_black_win) == 3
  expect text_of(tab, ".council b") == "60 | 75 | 3 | 2" and text_of(tab, ".own b") == "3 to 2"
  expect caption(tab) == "Your own plan, with 106 fence rails and 1 close race."
  expect text_of(tab, ".choice[aria-pressed=true] strong") == "Your plan"
  expect attribute_of(tab, ".own .outline", "d").ends_with(chalk)
  expect tab.count(css(".own i.black")) == 3 and tab.count(css(".own i.white")) == 2
  expect tab.is_disabled("Undo") and tab.is_focused("Draw fences")
}

test "Your plan stays marked but off in another draft, which changes it only by going up" {
  set_time_limit(120s)
  tab = draft_the_stripes()
  tab.click("Put up fences")
  (sketch, own_caption) = (attribute_of(tab, ".own .outline", "d"), caption(tab))
  for (ending, is_changed) in [("Discard", false), ("Put up fences", true)] {
    tab.click("Draw fences")
    expect tab.is_disabled("Your plan") and attribute_of(tab, ".own", "aria-pressed") == "true"
    trade_two_sheep(tab)
    expect caption(tab) == "Ready to put up." and attribute_of(tab, ".own .outline", "d") == sketch
    tab.click(ending)
    expect (attribute_of(tab, ".own .outline", "d") != sketch) == is_changed
    expect (caption(tab) != own_caption) == is_changed
  }
}

test "Your plan outlasts a goal, the slider and a reload, and stays put during painting" {
  set_time_limit(240s)
  tab = draft_the_stripes()
  trade_two_sheep(tab)
  use(tab, "Put up fences")
  fences = drawn_rails(tab)
  use(tab, "Favor white")
  expect text_of(tab, ".members b") == "0 | 5" and text_of(tab, ".own b") == "3 to 2"
  expect text_of(tab, ".choice[aria-pressed=true] strong") == "Favor white"

  tab.type("Districts", "9")
  expect text_of(tab, ".own small") == "None yet" and not tab.address().contains("own")
  tab.type("Districts", "5")
  tab.reload()
  use(tab, "Your plan")
  expect drawn_rails(tab) == fences
  expect caption(tab) == "Your own plan, with 106 fence rails and 1 close race."
  expect text_of(tab, ".choice[aria-pressed=true] strong") == "Your plan"

  use(tab, "Swap colors")
  expect drawn_rails(tab) == fences
  expect text_of(tab, ".members b") == "2 | 3" and text_of(tab, ".own b") == "2 to 3"
}

test "a draft in the address overrides the goal, and may go up with a tie" {
  set_time_limit(240s)
  letters = "A".repeat(34) + "B".repeat(34) + "C".repeat(35) + "D".repeat(31) + "_"
  tab = open_settled("/?districts=4&goal=favor_black&draft={letters}")
  expect tab.count(css(".goal[aria-pressed=true]")) == 0
  expect caption(tab) == "1 sheep has no district."
  walk_to(tab, 10, 13)
  tab.press("d")
  tab.press("space")
  expect caption(tab) == "C has 35 sheep, and needs 33 or 34."

  walk_to(tab, 8, 8)
  tab.press("space")
  expect tab.is_visible("C: 17 black, 17 white")
  use(tab, "Put up fences")
  expect text_of(tab, ".members b") == "1 | 3" and belled_sheep(tab) == [sheep_in(6, 1)]
  expect not black_sheep(tab).has(sheep_in(6, 1))
  expect caption(tab) == "Your own plan, with 80 fence rails and 3 close races."
}

test "a draft that beats the search takes the goal's card as it goes up, and keeps its letters" {
  set_time_limit(240s)
  tab = open_settled("/?districts=9&draft={tidy_letters}")
  expect card_figure(tab, :compact) == 89
  tab.click("Put up fences")
  expect card_figure(tab, :compact) <= 86
  settle()
  walk_to(tab, 1, 7)
  expect text_of(tab, ".easel p").ends_with("in district E")
  expect text_of(tab, ".members b") == "5 | 4"
  expect caption(tab) == "Your own plan, with 86 fence rails and 0 close races."
}

test "an own plan in the address is judged for the cards, and leaves the goal alone" {
  set_time_limit(240s)
  tab = open_page("/?districts=9&own={tidy_letters}")
  expect card_figure(tab, :compact) <= 86
  settle()
  expect caption(tab).starts_with("The best plan found for electing black sheep")
  expect text_of(tab, ".own b") == "5 to 4" and card_figure(tab, :compact) <= 86
}

test "a draft or an own plan that can't be one is ignored" {
  set_time_limit(120s)
  expect_bare_stripes(
    open_page(
      stripes_address() + each(
        "&draft={"A".repeat(134)}",
        "&draft={"F".repeat(135)}",
        "&own={"A".repeat(135)}",
        "&own={bands(5).letters()[..134]}_",
        "&own={bands(4).letters()}",
      )
    )
  )
}

test "a draft that's ignored doesn't override the goal" {
  set_time_limit(120s)
  tab = open_page("/?goal=compact&draft=AB")
  expect text_of(tab, ".goal[aria-pressed=true] strong") == "Keep compact"
}

test "a draft that breaks the rules for districts still opens" {
  set_time_limit(120s)
  tab = open_page("{stripes_address()}&draft={"A".repeat(135)}")
  expect caption(tab) == "A has 135 sheep, and needs 27."
}
