import test_tabs { BrowserTab, css }
import ./page_reading { numbers_in, open_settled, settle, text_of }

with test_tabs

fn figure(tab: BrowserTab, goal: Str) -> F64 { numbers_in(text_of(tab, "#found-{goal} b"))[0] }

test "the cards are no worse after a sheep is painted at another number of districts" {
  set_time_limit(240s)
  tab = open_settled()
  expect figure(tab, "compact") == 89.0 and figure(tab, "close_races") == 8.0
  expect figure(tab, "favor_black") == 7.0

  tab.type("Districts", "8")
  settle()
  tab.press_in(css(".easel"), "space")
  settle()
  tab.type("Districts", "9")
  settle()
  expect text_of(tab, ".votes b") == "61 | 74"
  expect figure(tab, "compact") <= 89.0 and figure(tab, "close_races") >= 8.0
  expect figure(tab, "favor_black") >= 7.0
}
