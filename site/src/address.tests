import test_tabs { css, open_tab, wait }
import ./page_reading { black_sheep }

with test_tabs

test "a reload keeps a row of sheep that were painted without a pause" {
  set_time_limit(120s)
  tab = open_tab("/")
  tab.set_frame_rate(1)
  tab.focus(css(".easel"))
  for _ in 0..14 {
    tab.press("space")
    tab.press("right")
    wait(250ms)
  }

  painted = black_sheep(tab)
  tab.reload()
  expect black_sheep(tab) == painted
}
