import test_tabs { css }
import ../page_driving { bands_address, open_page, settle, slide_to }
import ../page_reading { attribute_of, belled_sheep, drawn_pens, numbers_in, text_of }

with test_tabs

test "the bar of ballots is as black as the flock" {
  set_time_limit(120s)
  percent = numbers_in(attribute_of(open_page(), ".ballots .black", "style"))[0]
  expect percent.to_fixed(1) == "44.4"
}

test "the council counts its ties, and says nothing if there are none" {
  set_time_limit(120s)
  tab = open_page(bands_address("b".repeat(17)))
  expect text_of(tab, ".ties") == "1 seat was a tie, settled by the bell."
  tab.type("Districts", "5")
  expect not tab.has_text(css(".council"), "bell")
  tab.type("Districts", "4")
  expect text_of(tab, ".ties") == "1 seat was a tie, settled by the bell."
  tab.press_in(css(".easel"), "space")
  expect not tab.has_text(css(".council"), "bell")

  two_ties = open_page(bands_address("b".repeat(17) + "w".repeat(34) + "b".repeat(17)))
  expect text_of(two_ties, ".ties") == "2 seats were ties, settled by the bell."
}

test "the pasture, the lineup, the council and the returns all show the ties that the rails make" {
  set_time_limit(240s)
  tab = open_page()
  tab.click("Favor white")
  slide_to(tab, 11)
  expect text_of(tab, ".ties") == "4 seats were ties, settled by the bell."
  tab.click("Hold fences")
  tab.click(css(".returns summary"))
  for is_swapped in [false, true] {
    if is_swapped { tab.click("Swap colors") }
    pens = drawn_pens(tab)
    bellwethers = pens.filter(pen => pen.black == pen.white).map(pen => pen.members[0])
    expect text_of(tab, ".ties") == "{bellwethers.size} seats were ties, settled by the bell."
    expect belled_sheep(tab).sorted() == bellwethers
    expect bellwethers == field.all_sheep.filter(
      sheep => tab.count(css(".voters > :nth-child({sheep + 1}) .bell")) == 1
    )

    winner = if is_swapped { "Black, by the bell" } else { "White, by the bell" }
    expect tab.texts(css(".returns td")).chunks(6).map(row => row[1] == winner)
      == pens.map(pen => pen.black == pen.white)
  }
}

// The results keep room for a tie, so that nothing jumps. This paints by key, since under the brush
// `least_page_height` holds the page still as well.
test "a tie that comes or goes doesn't move the pasture, or resize the council or the lineup" {
  set_time_limit(240s)
  tab = open_page(bands_address("b".repeat(17)))
  tab.resize(each(360, 1366), 900)
  settle()
  tab.press_in(css(".easel"), "space")
  layout = tab.bounding_boxes(css(".pasture, .council, .lineup"))
  expect not tab.has_text(css(".council"), "bell")
  tab.press("space")
  expect tab.has_text(css(".council"), "bell")
  expect tab.bounding_boxes(css(".pasture, .council, .lineup")) == layout
}
