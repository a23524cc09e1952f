import test_tabs { BrowserTab, css, open_tab, wait }
import ./page_driving { first_pile, open_page, open_settled, settle, use }
import ./page_reading {
  black_sheep, caption, card_figure, drawn_pens, drawn_rails, expect_held, held_caption, text_of,
}
import ./rules/field { Sheep }
import ./rules/fixtures { bands, tidy_letters }

with test_tabs

test "a reload keeps a row of sheep that were painted without a pause" {
  set_time_limit(120s)
  tab = open_page(frame_rate: 1)
  tab.focus(css(".easel"))
  for _ in 0..14 {
    tab.press("space")
    tab.press("right")
    wait(250ms)
  }

  painted = black_sheep(tab)
  tab.reload()
  expect black_sheep(tab) == painted
}

// Each way to change the lesson or the address.
type Change = paint | use_pattern | undo | divide | pick_goal | go_back

fn make(tab: BrowserTab, change: Change) {
  match change {
    :paint => tab.press_in(css(".easel"), "space")
    :use_pattern => tab.click("Scattered")
    :undo => tab.click("Undo")
    :divide => tab.type("Districts", "4")
    :pick_goal => tab.click("Close races")
    :go_back => {
      tab.visit(tab.address() + "#top")
      tab.click("Swap colors")
      wait(1s)
      tab.back()
    }
  }
}

fn lesson_shown(tab: BrowserTab) -> (List<Sheep>, Text) {
  (black_sheep(tab), text_of(tab, ".district-sizes, .goal[aria-pressed=true] strong"))
}

test "straight after any change, the address opens the lesson that's on the page" {
  set_time_limit(240s)
  tab = open_page("/?districts=3", frame_rate: 4)
  tab.click("Two sides")
  wait(1s)
  make(tab, each(Change.all))
  other = open_tab(tab.address(), browser: "pupil")
  expect lesson_shown(other) == lesson_shown(tab)
}

test "a reload keeps fences that are held, and so their council" {
  set_time_limit(240s)
  tab = open_settled()
  tab.click("Favor white")
  use(tab, "Hold fences")
  fences = drawn_rails(tab)
  expect text_of(tab, ".members b") == "0 | 9"

  tab.reload()
  settle()
  expect text_of(tab, ".members b") == "0 | 9"
  expect_held(tab, fences)
}

fn expect_address_to_match(tab: BrowserTab) {
  other = open_tab(tab.address(), browser: "pupil")
  expect drawn_rails(other) == drawn_rails(tab)
  expect lesson_shown(other) == lesson_shown(tab)
  other.close()
}

// Each way that fences come to stand, and then a change of votes inside them.
test "the address opens on the same fences, and with the same goal or none" {
  set_time_limit(480s)
  tab = open_settled("/?districts={each(3, 11)}")
  tab.click(each("Keep compact", "Hold fences", first_pile(tab)))
  wait(2s)
  expect_address_to_match(tab)
  tab.click("Swap colors")
  expect_address_to_match(tab)
}

test "fences that are missing, or in pieces, are searched for afresh" {
  tab = open_tab("/?districts=3&goal=" + each("", "&fences={"ABC".repeat(45)}"))
  expect drawn_pens(tab).map(pen => pen.members.size) == [45, 45, 45]
  expect caption(tab) == "Searching for a plan for electing black sheep…"
}

test "a reload, or the address in another browser, brings back the flock, districts and goal" {
  tab = open_tab("/")
  tab.click("Scattered")
  tab.type("Districts", "5")
  tab.click("Close races")
  wait(500ms)
  ballots = black_sheep(tab)
  other = open_tab(tab.address(), browser: "pupil")
  tab.reload()
  for opened in [tab, other] {
    expect black_sheep(opened) == ballots
    expect text_of(opened, ".district-sizes") == "5 districts of 27"
    expect text_of(opened, ".goal[aria-pressed=true] strong") == "Close races"
  }
}

test "a mangled address opens the usual lesson" {
  tab = open_tab("/?districts=99&goal=cheat&flock=bbw")
  expect text_of(tab, ".votes b") == "60 | 75"
  expect text_of(tab, ".district-sizes") == "9 districts of 15"
}

test "a found plan beyond the goals' four is judged too" {
  set_time_limit(120s)
  tab = open_page("/?districts=9&goal=&fences={bands(9).letters()}&found=----{tidy_letters}")
  expect card_figure(tab, :compact) == 86
  expect caption(tab) == held_caption and text_of(tab, ".members b") == "4 | 5"
}

test "found plans are ignored if there are no fences" {
  set_time_limit(120s)
  tab = open_settled("/?districts=9&goal=&found=----{tidy_letters}")
  expect card_figure(tab, :compact) == 89
  expect text_of(tab, ".goal[aria-pressed=true] strong") == "Favor black"
}
