import test_tabs { css, open_tab, wait }
import ./page_reading { black_sheep, drawn_pens, open_page, open_settled, settle, text_of }

with test_tabs

test "the page opens on a fenced flock" {
  set_time_limit(120s)
  tab = open_settled()
  expect tab.count(css(".pasture .sheep.black")) == 60
  expect tab.count(css(".pasture .sheep.white")) == 75
  expect tab.texts(css(".pasture .sign")).join("") == "ABCDEFGHI"
  expect tab.count(css(".pasture .grass.black")) == 7
}

test "a reload, or the address in another browser, brings back the flock, districts and goal" {
  tab = open_tab("/")
  tab.click("Scattered")
  tab.type("Districts", "5")
  tab.click("Close races")
  wait(500ms)
  ballots = black_sheep(tab)
  other = open_tab(tab.address(), browser: "pupil")
  tab.reload()
  for opened in [tab, other] {
    expect black_sheep(opened) == ballots
    expect text_of(opened, ".district-sizes") == "5 districts of 27"
    expect text_of(opened, ".goal[aria-pressed=true] strong") == "Close races"
  }
}

test "a mangled address opens the usual lesson" {
  tab = open_tab("/?districts=99&goal=cheat&flock=bbw")
  expect text_of(tab, ".votes b") == "60 | 75"
  expect text_of(tab, ".district-sizes") == "9 districts of 15"
}

test "pressing things at random breaks nothing" {
  set_time_limit(480s)
  tab = open_page()
  tab.run_random_steps(40)
  settle()
  pens = drawn_pens(tab)
  expect tab.count(css(".councilor")) == pens.size
  expect tab.count(css(".councilor.black")) == pens.count(pen => pen.is_black_win)
}

test "the page fits a phone" {
  set_time_limit(120s)
  tab = open_page()
  tab.resize(360, 740)
  tab.type("Districts", "11")
  tab.click(css(".returns summary"))
  expect not tab.overflows_horizontally(css("html"))
}
