// Helpers that open the page, and work its controls.
import test_tabs { BrowserTab, css, open_blank_tab, open_tab, wait }
import ./drawing/fence
import ./drawing/geometry { Point, center }
import ./page_reading { numbers_in, text_of }
import ./rules/field { Sheep, all_sheep }
import ./rules/fixtures { bands }

// Long enough for a search to end, and for the posts to walk to its answer.
pub fn settle() { wait(8s) }

// The tests that run in Chromium spend most of their time painting, so this halves the frames.
pub fn open_page(address: Str = "/", frame_rate: Int = 30) -> BrowserTab {
  tab = open_tab(address)
  tab.set_frame_rate(frame_rate)
  tab
}

pub fn open_settled(address: Str = "/") -> BrowserTab {
  tab = open_page(address)
  settle()
  tab
}

// A touch screen has to be there before the page loads.
pub fn open_on_touch_screen(
  address: Str,
  width: Int,
  height: Int,
  frame_rate: Int = 30,
) -> BrowserTab {
  tab = open_blank_tab()
  tab.add_touch_screen()
  tab.resize(width, height)
  tab.visit(address)
  tab.set_frame_rate(frame_rate)
  tab
}

// Held fences round four bands of 34, 34, 34 and 33 sheep. The flock is white after `first_sheep`.
pub fn bands_address(first_sheep: Str) -> Text {
  flock = first_sheep.pad_end(all_sheep.size, fill: 'w')
  "/?districts=4&goal=&flock={flock}&fences={bands(4).letters()}"
}

// Held fences round five bands of 27, on the opening flock. They elect 2 black sheep and 3 white.
pub fn stripes_address() -> Text { "/?districts=5&goal=&fences={bands(5).letters()}" }

pub fn stripes_rails() -> Text { fence.rails_path(fence.rails(bands(5))) }

// These two work a control, and then let its search and the posts' walk end.
pub fn use(tab: BrowserTab, control: Str) {
  tab.click(control)
  settle()
}

pub fn slide_to(tab: BrowserTab, districts: Int) {
  tab.type("Districts", "{districts}")
  settle()
}

// The control that pulls a plan with this many black seats from the heap.
pub fn pile_for(seats: Int) -> Text { css(".pile b", text: "{seats}") }

pub fn first_pile(tab: BrowserTab) -> Text {
  css(".pile b", text: tab.texts(css(".pile:enabled b"))[0])
}

// Rows and places are counted from 1, as the page counts them.
pub fn sheep_in(row: Int, place: Int) -> Sheep {
  all_sheep.filter(sheep => field.row_of(sheep) == row - 1)[place - 1]
}

// Moves the keyboard's cursor to a sheep, from wherever it is.
pub fn walk_to(tab: BrowserTab, row: Int, place: Int) {
  tab.focus(css(".easel"))
  for (axis, wanted, back, on) in [(0, row, "up", "down"), (1, place, "left", "right")] {
    steps = wanted - numbers_in(text_of(tab, ".easel p"))[axis].to_int_clamped(1, 14)
    for _ in 0..steps.abs() {
      tab.press(if steps < 0 { back } else { on })
    }
  }
}

// Trades a sheep between the stripes' C and D, which wins black a third seat.
pub fn trade_two_sheep(tab: BrowserTab) {
  for (key, row, place) in [("d", 6, 13), ("c", 7, 1)] {
    walk_to(tab, row, place)
    tab.press(key)
    tab.press("space")
  }
}

pub fn on_screen(tab: BrowserTab, sheep: Sheep) -> Point {
  center(sheep) * (tab.bounding_box(css(".easel")).width / geometry.width)
}

pub fn point_at(tab: BrowserTab, sheep: Sheep) {
  place = on_screen(tab, sheep)
  tab.point_at(css(".easel"), place.x, place.y)
}

pub fn click_on(tab: BrowserTab, sheep: Sheep) {
  point_at(tab, sheep)
  tab.pointer_down()
  tab.pointer_up()
}
