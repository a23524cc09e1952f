import test_tabs { BoundingBox, BrowserTab, css, open_tab }
import ../page_driving { open_page, open_settled, slide_to, use }
import ../page_reading { attribute_of, black_sheep, drawn_pens, numbers_in, text_of }
import ../rules/plan { letter }
import ../rules/redraw

with test_tabs

// Each fate that's marked on a lane's ground, with its left and right ends.
fn markings(tab: BrowserTab, lane: Str) -> List<(Fate, F64, F64)> {
  Fate.all.filter(fate => tab.count(css("{lane} .{fate.name}")) > 0).map(fate => {
    left = numbers_in(attribute_of(tab, "{lane} .{fate.name}", "x"))[0]
    (fate, left, left + numbers_in(attribute_of(tab, "{lane} .{fate.name}", "width"))[0])
  })
}

fn place_of(tab: BrowserTab, voter: Str) -> Point {
  style = attribute_of(tab, voter, "style")
  numbers = numbers_in(style.cut_text("translate:").1 else panic("a sheep has no place"))
  Point { x: numbers[0], y: numbers[1] }
}

test "each sheep stands in its district's lane, on what became of its vote" {
  set_time_limit(480s)
  tab = open_page()
  tab.type("Districts", each("4", "9"))
  use(tab, "Keep compact")
  (pens, black, letters) = (drawn_pens(tab), black_sheep(tab), tab.texts(css(".lane .sign")))
  var seen = List<(Bool, Fate)>()
  for district, pen in pens {
    row = letters.find(letter(district)) else panic("a district has no lane")
    lane = ".lane:nth-child({row + 1})"
    expect text_of(tab, "{lane} .count") == "{pen.black} | {pen.white}"
    expect text_of(tab, "{lane} .winner") == "{max(pen.black, pen.white)}"

    ground = markings(tab, lane)
    var needed = 0
    for sheep in pen.members {
      voter = ".voters > :nth-child({sheep + 1})"
      place = place_of(tab, voter)
      (fate, _, _) =
        ground.first_where(it => it.1 < place.x < it.2) else panic("a sheep is off its lane")
      expect (tab.count(css("{voter} .black")) == 1) == black.has(sheep)
      expect (place.y / height * F64(pens.size)).floor() == F64(row)
      expect (fate == :losing) == (black.has(sheep) != pen.is_black_win)
      if fate == :needed { needed += 1 }
      seen.push((black.has(sheep), fate))
    }

    expect needed == min(pen.members.size / 2 + 1, max(pen.black, pen.white))
  }

  for fate in Fate.all {
    expect text_of(tab, ".fates .{fate.name} dd")
      == "{seen.count(it => it == (true, fate))} black, {seen.count(it => it == (false, fate))} white"
  }

  wasted = seen.filter(it => it.1 != :needed)
  expect text_of(tab, ".waste b")
    == "{wasted.count(it => it.0)} of black's | {wasted.count(it => not it.0)} of white's"
}

test "a bell is worn, and explained, only where there's a tie" {
  set_time_limit(120s)
  tab = open_settled()
  expect tab.count(css(".bell")) == 0 and not tab.is_visible(css(".tie"))
  slide_to(tab, 11)
  ties = drawn_pens(tab).filter(pen => pen.black == pen.white)
  expect ties.size > 0
    and tab.count(css(".lineup .bell")) == ties.size
    and tab.is_visible(css(".tie"))
  expect ties.all(pen => tab.count(css(".voters > :nth-child({pen.members[0] + 1}) .bell")) == 1)
}

test "pointing at a lane picks out its district in the pasture" {
  set_time_limit(120s)
  tab = open_settled()
  tab.hover(css(".lane .sign", text: "C"))
  inside = drawn_pens(tab)[2].members
  expect attribute_of(tab, ".mist", "d")
    == geometry.patches_path(field.all_sheep.filter(sheep => not inside.has(sheep)))
  tab.hover(css("h1"))
  expect tab.count(css(".mist")) == 0
}

fn is_within(inner: BoundingBox, outer: BoundingBox) -> Bool {
  outer.x <= inner.x
    and inner.x + inner.width <= outer.x + outer.width
    and outer.y <= inner.y
    and inner.y + inner.height <= outer.y + outer.height
}

test "no sheep is drawn over the edge of a stretch, even where one vote is surplus or losing" {
  set_time_limit(240s)
  count = each(3, 4, 7, 8, 9)
  plan = redraw.furrows(count)
  (first, second) = (plan.members(0), plan.members(1))
  black = first[..first.size / 2 + 2] + second[..1]
  flock = field.all_sheep.map(sheep => if black.has(sheep) { "b" } else { "w" }).join("")
  tab = open_tab("/?districts={count}&goal=&flock={flock}&fences={plan.letters()}")
  stretches = tab.bounding_boxes(css(".stretch"))
  sheep = tab.bounding_boxes(css(".voters use"))
  expect sheep.count(box => stretches.any(stretch => is_within(box, stretch))) == flock_size
}
