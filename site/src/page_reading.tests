// Helpers that read back what the page draws, without going through its state.
import test_tabs { BrowserTab, css }
import ./drawing/geometry { Point, center }
import ./rules/field { Sheep, all_sheep, neighbors }
import ./rules/goal { Goal }

pub fn text_of(tab: BrowserTab, selector: Str) -> Text { tab.texts(css(selector)).join(" | ") }

pub fn attribute_of(tab: BrowserTab, selector: Str, name: Str) -> Text {
  tab.attribute(css(selector), name) else panic("{selector} has no {name}")
}

// The numbers in a path, a transform or a style.
pub fn numbers_in(text: Str) -> List<F64> {
  var spaced = ""
  for c in text.chars {
    spaced.push_char(if c is '0'..='9' | '.' | '-' { c } else { ' ' })
  }

  spaced.words().list().filter_map(word => word.to_float())
}

pub const held_caption = "These fences stay put while you paint. Pick a goal to move them."

pub fn caption(tab: BrowserTab) -> Text { text_of(tab, ".caption p") }

// The seats, rails or close races that a goal's card gives.
pub fn card_figure(tab: BrowserTab, goal: Goal) -> Int {
  figure = text_of(tab, "#found-{goal.name} b").cut(' ').0
  figure.to_int() else panic("a card has no figure")
}

// The letter that's drawn on each sheep in a draft, or "_" if there's none.
pub fn drawn_letters(tab: BrowserTab) -> Text {
  tab.texts(css(".letters text")).map(it => if it.is_empty() { "_" } else { it }).join("")
}

pub fn ticked_districts(tab: BrowserTab) -> Text {
  tab.texts(css(".district:has(.tick) b")).join("").replace(":", "")
}

pub fn drawn_rails(tab: BrowserTab) -> Text { attribute_of(tab, ".built .lower", "d") }

pub fn expect_held(tab: BrowserTab, rails: Str) {
  expect caption(tab) == held_caption and drawn_rails(tab) == rails
}

pub fn black_sheep(tab: BrowserTab) -> List<Sheep> {
  all_sheep.filter(sheep => tab.count(css(".flock > :nth-child({sheep + 1}) .black")) == 1)
}

// The sheep that each of the pasture's bells is drawn on.
pub fn belled_sheep(tab: BrowserTab) -> List<Sheep> {
  List.filled_by(tab.count(css(".pasture .bell")), i => {
    place = numbers_in(attribute_of(tab, ".bells > :nth-child({i + 1})", "transform"))
    geometry.sheep_at(Point { x: place[0], y: place[1] }) else panic("a bell is on no sheep")
  })
}

pub data Pen { members: List<Sheep>, black: Int, white: Int, is_black_win: Bool }

// Holds the election again from the picture alone, by seeing which sheep the drawn rails shut in
// together. The pens are in reading order.
pub fn drawn_pens(tab: BrowserTab) -> List<Pen> {
  black = black_sheep(tab)
  var rail_middles = List<Point>(), pens = List<Pen>()
  for ends in numbers_in(drawn_rails(tab)).chunks(4) {
    rail_middles.push(Point { x: ends[0] + ends[2], y: ends[1] + ends[3] } / 2.0)
  }

  for first in all_sheep {
    if pens.any(pen => pen.members.has(first)) { continue }
    members = roam(first, rail_middles)
    votes = members.count(sheep => black.has(sheep))
    is_black_win = votes * 2 > members.size or (votes * 2 == members.size and black.has(first))
    pens.push(Pen { black: votes, white: members.size - votes, members, is_black_win })
  }

  pens
}

fn roam(first: Sheep, rail_middles: [Point]) -> List<Sheep> {
  var met: List<Sheep> = [first], waiting: List<Sheep> = [first]
  while waiting.pop() is some(sheep) {
    for other in neighbors[sheep] {
      if met.has(other) or rail_middles.has((center(sheep) + center(other)) / 2.0) { continue }
      met.push(other)
      waiting.push(other)
    }
  }

  met.sorted()
}
