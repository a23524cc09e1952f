import test_tabs
import ../page_driving { bands_address, open_page, slide_to }
import ../page_reading { attribute_of, belled_sheep, black_sheep, text_of }

with test_tabs

test "a tied district's bellwether wears the lineup's bell, and again when its fences come back" {
  set_time_limit(120s)
  tab = open_page(bands_address("b".repeat(17)))
  expect belled_sheep(tab) == [0] and text_of(tab, ".members b") == "1 | 3"
  expect attribute_of(tab, ".pasture .bell", "d") == attribute_of(tab, ".lineup .bell", "d")

  slide_to(tab, 5)
  expect belled_sheep(tab) == []
  slide_to(tab, 4)
  expect belled_sheep(tab) == [0] and text_of(tab, ".members b") == "1 | 3"
}

test "two ties have a bell each, on a black sheep and on a white one" {
  tab = open_page(bands_address("b".repeat(17) + "w".repeat(34) + "b".repeat(17)))
  expect belled_sheep(tab) == [0, 34] and text_of(tab, ".members b") == "1 | 3"
  expect black_sheep(tab).has(0) and not black_sheep(tab).has(34)
}
