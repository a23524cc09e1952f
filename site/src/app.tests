import test_tabs { BrowserTab, css }
import ./page_driving { open_page, open_settled, settle, use }
import ./page_reading { drawn_pens, text_of }

with test_tabs

test "the page opens on a fenced flock" {
  set_time_limit(120s)
  tab = open_settled()
  expect tab.count(css(".pasture .sheep.black")) == 60
  expect tab.count(css(".pasture .sheep.white")) == 75
  expect tab.texts(css(".pasture .sign")).join("") == "ABCDEFGHI"
  expect tab.count(css(".pasture .grass.black")) == 7
}

test "the lesson in README.md runs as shown" {
  set_time_limit(240s)
  tab = open_settled()
  expect text_of(tab, ".goal[aria-pressed=true] strong") == "Favor black"
  expect text_of(tab, ".council b") == "60 | 75 | 7 | 2"
  for (control, seats) in [
    ("Favor white", "0 | 9"),
    ("Keep compact", "4 | 5"),
    ("6 black seats: 2 plans", "6 | 3"),
    ("Previous fences", "4 | 5"),
  ] {
    use(tab, control)
    expect text_of(tab, ".council b") == "60 | 75 | {seats}"
  }

  expect tab.is_disabled("7 black seats: 0 plans")
}

test "pressing things at random breaks nothing" {
  set_time_limit(480s)
  tab = open_page()
  tab.run_random_steps(40)
  settle()
  pens = drawn_pens(tab)
  expect tab.count(css(".councilor")) == pens.size
  expect tab.count(css(".councilor.black")) == pens.count(pen => pen.is_black_win)
}

test "the page fits a phone" {
  set_time_limit(120s)
  tab = open_page()
  tab.resize(360, 740)
  tab.type("Districts", "11")
  tab.click(css(".returns summary"))
  expect not tab.overflows_horizontally(css("html"))
  tab.click("Draw fences")
  expect not tab.overflows_horizontally(css("html"))
}

// The heading is among them, so the page can't have scrolled.
fn expect_all_in_view(tab: BrowserTab, width: Int, height: Int) {
  parts = css("h1, .choice, .caption, .pasture, .toolbar, .district, .members")
  for box in tab.bounding_boxes(parts) {
    expect 0.0 <= box.x and box.x + box.width <= F64(width)
    expect 0.0 <= box.y and box.y + box.height <= F64(height)
  }
}

test "the pasture and its controls fit a laptop or a projector, and a draft doesn't move it" {
  set_time_limit(240s)
  tab = open_settled("/?districts=11&goal=close_races")
  var widths = List<F64>()
  for (width, height) in [(1366, 768), (1920, 1080)] {
    tab.resize(width, height)
    expect_all_in_view(tab, width, height)
    pasture = tab.bounding_box(css(".pasture"))
    widths.push(pasture.width)
    tab.click("Draw fences")
    expect_all_in_view(tab, width, height)
    expect tab.bounding_box(css(".pasture")) == pasture
    tab.click("Put up fences")
    expect tab.bounding_box(css(".pasture")) == pasture
  }

  expect widths[1] >= 1.25 * widths[0]
}
