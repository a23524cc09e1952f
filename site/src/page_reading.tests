// Helpers that open the page, and read back what it draws without going through its state.
import test_tabs { BrowserTab, css, open_tab, wait }
import ./drawing/geometry { Point, center }
import ./rules/field { Sheep, all_sheep, neighbors }
import ./rules/fixtures { bands }

// Long enough for a search to end, and for the posts to walk to its answer.
pub fn settle() { wait(8s) }

// The tests that run in Chromium spend most of their time painting, so this halves the frames.
pub fn open_page() -> BrowserTab {
  tab = open_tab("/")
  tab.set_frame_rate(30)
  tab
}

pub fn open_settled() -> BrowserTab {
  tab = open_page()
  settle()
  tab
}

// Held fences round four bands of 34, 34, 34 and 33 sheep. The flock is white after `first_sheep`.
pub fn open_in_bands(first_sheep: Str) -> BrowserTab {
  flock = first_sheep.pad_end(all_sheep.size, fill: 'w')
  tab = open_tab("/?districts=4&goal=&flock={flock}&fences={bands(4).letters()}")
  tab.set_frame_rate(30)
  tab
}

// Held fences round five bands of 27, on the opening flock. They elect 2 black sheep and 3 white.
pub fn stripes_address() -> Text { "/?districts=5&goal=&fences={bands(5).letters()}" }

pub fn open_at(address: Str) -> BrowserTab {
  tab = open_tab(address)
  tab.set_frame_rate(30)
  tab
}

// Rows and places are counted from 1, as the page counts them.
pub fn sheep_in(row: Int, place: Int) -> Sheep {
  all_sheep.filter(sheep => field.row_of(sheep) == row - 1)[place - 1]
}

// Moves the keyboard's cursor to a sheep, from wherever it is.
pub fn walk_to(tab: BrowserTab, row: Int, place: Int) {
  tab.focus(css(".easel"))
  for (axis, wanted, back, on) in [(0, row, "up", "down"), (1, place, "left", "right")] {
    steps = wanted - numbers_in(text_of(tab, ".easel p"))[axis].to_int_clamped(1, 14)
    for _ in 0..steps.abs() {
      tab.press(if steps < 0 { back } else { on })
    }
  }
}

// Trades a sheep between the stripes' C and D, which wins black a third seat.
pub fn trade_two_sheep(tab: BrowserTab) {
  for (key, row, place) in [("d", 6, 13), ("c", 7, 1)] {
    walk_to(tab, row, place)
    tab.press(key)
    tab.press("space")
  }
}

// The letter that's drawn on each sheep in a draft, or "_" if there's none.
pub fn drawn_letters(tab: BrowserTab) -> Text {
  tab.texts(css(".letters text")).map(it => if it.is_empty() { "_" } else { it }).join("")
}

pub fn ticked_districts(tab: BrowserTab) -> Text {
  tab.texts(css(".district:has(.tick) b")).join("").replace(":", "")
}

pub fn text_of(tab: BrowserTab, selector: Str) -> Text { tab.texts(css(selector)).join(" | ") }

pub fn attribute_of(tab: BrowserTab, selector: Str, name: Str) -> Text {
  tab.attribute(css(selector), name) else panic("{selector} has no {name}")
}

// The numbers in a path, a transform or a style.
pub fn numbers_in(text: Str) -> List<F64> {
  var spaced = ""
  for c in text.chars {
    spaced.push_char(if c is '0'..='9' | '.' | '-' { c } else { ' ' })
  }

  spaced.words().list().filter_map(word => word.to_float())
}

pub fn on_screen(tab: BrowserTab, sheep: Sheep) -> Point {
  center(sheep) * (tab.bounding_box(css(".easel")).width / geometry.width)
}

pub fn point_at(tab: BrowserTab, sheep: Sheep) {
  place = on_screen(tab, sheep)
  tab.point_at(css(".easel"), place.x, place.y)
}

pub fn click_on(tab: BrowserTab, sheep: Sheep) {
  point_at(tab, sheep)
  tab.pointer_down()
  tab.pointer_up()
}

pub fn drawn_rails(tab: BrowserTab) -> Text { attribute_of(tab, ".built .lower", "d") }

pub fn black_sheep(tab: BrowserTab) -> List<Sheep> {
  all_sheep.filter(sheep => tab.count(css(".flock > :nth-child({sheep + 1}) .black")) == 1)
}

// The sheep that each of the pasture's bells is drawn on.
pub fn belled_sheep(tab: BrowserTab) -> List<Sheep> {
  List.filled_by(tab.count(css(".pasture .bell")), i => {
    place = numbers_in(attribute_of(tab, ".bells > :nth-child({i + 1})", "transform"))
    geometry.sheep_at(Point { x: place[0], y: place[1] }) else panic("a bell is on no sheep")
  })
}

pub data Pen { members: List<Sheep>, black: Int, white: Int, is_black_win: Bool }

// Holds the election again from the picture alone, by seeing which sheep the drawn rails shut in
// together. The pens are in reading order.
pub fn drawn_pens(tab: BrowserTab) -> List<Pen> {
  black = black_sheep(tab)
  var rail_middles = List<Point>(), pens = List<Pen>()
  for ends in numbers_in(drawn_rails(tab)).chunks(4) {
    rail_middles.push(Point { x: ends[0] + ends[2], y: ends[1] + ends[3] } / 2.0)
  }

  for first in all_sheep {
    if pens.any(pen => pen.members.has(first)) { continue }
    members = roam(first, rail_middles)
    votes = members.count(sheep => black.has(sheep))
    is_black_win = votes * 2 > members.size or (votes * 2 == members.size and black.has(first))
    pens.push(Pen { black: votes, white: members.size - votes, members, is_black_win })
  }

  pens
}

fn roam(first: Sheep, rail_middles: [Point]) -> List<Sheep> {
  var met: List<Sheep> = [first], waiting: List<Sheep> = [first]
  while waiting.pop() is some(sheep) {
    for other in neighbors[sheep] {
      if met.has(other) or rail_middles.has((center(sheep) + center(other)) / 2.0) { continue }
      met.push(other)
      waiting.push(other)
    }
  }

  met.sorted()
}
