import test_tabs { css }
import ./page_reading { open_settled }

with test_tabs

test "the page opens on a fenced flock" {
  tab = open_settled()
  expect tab.count(css(".pasture .sheep.black")) == 60
  expect tab.count(css(".pasture .sheep.white")) == 75
  expect tab.texts(css(".pasture .sign")).join("") == "ABCDEFGHI"
  expect tab.count(css(".pasture .grass.black")) == 7
}
