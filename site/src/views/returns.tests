import test_tabs { css }
import ../page_driving { open_page, slide_to }
import ../page_reading { drawn_pens }

with test_tabs

test "the returns agree with a count of the pasture" {
  set_time_limit(120s)
  tab = open_page()
  slide_to(tab, 11)
  tab.click(css(".returns summary"))
  pens = drawn_pens(tab)
  expect pens.any(pen => pen.black == pen.white)
  for i, pen in pens {
    (most, fewest) = (max(pen.black, pen.white), min(pen.black, pen.white))
    winner = (if pen.is_black_win { "Black" } else { "White" })
      + (if most == fewest { ", by the bell" } else { "" })
    surplus = max(most - fewest - 1, 0) / 2
    expect tab.texts(css(".returns td"))[i * 6..i * 6 + 6]
      == ["{letter(i)}", winner, "{pen.black}", "{pen.white}", "{surplus}", "{fewest}"]
  }
}

test "the open table follows the number of districts" {
  set_time_limit(120s)
  tab = open_page()
  tab.click(css(".returns summary"))
  for count in [11, 3] {
    slide_to(tab, count)
    expect tab.count(css(".returns td")) == count * 6
  }
}
