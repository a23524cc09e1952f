import test_tabs
import ../page_reading { attribute_of, numbers_in, open_page }

test "the bar of ballots is as black as the flock" with test_tabs {
  set_time_limit(120s)
  percent = numbers_in(attribute_of(open_page(), ".ballots .black", "style"))[0]
  expect percent.to_fixed(1) == "44.4"
}
