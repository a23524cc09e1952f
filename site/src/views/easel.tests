import test_tabs { BrowserTab, css }
import ../page_driving {
  bands_address, click_on, on_screen, open_on_touch_screen, open_page, open_settled, point_at,
  settle, sheep_in, stripes_address,
}
import ../page_reading {
  belled_sheep, black_sheep, caption, drawn_letters, drawn_pens, drawn_rails, text_of,
}

with test_tabs

// Sheep 9 to 13, at the top right, start out white.
fn press_top_right(tab: BrowserTab) {
  point_at(tab, 13)
  tab.pointer_down()
}

test "a quick drag paints every sheep that it crosses one color, and is undone in one step" {
  set_time_limit(120s)
  tab = open_page()
  before = black_sheep(tab)
  press_top_right(tab)
  point_at(tab, 0)
  tab.pointer_up()
  point_at(tab, 26)
  after = field.all_sheep.filter(sheep => sheep <= 13 or before.has(sheep))
  expect black_sheep(tab) == after

  tab.click("Undo")
  expect black_sheep(tab) == before and tab.is_disabled("Undo")
  tab.click("Redo")
  expect black_sheep(tab) == after and tab.is_disabled("Redo")
}

test "the fences wait for the brush to lift, but are no longer called the best found" {
  set_time_limit(120s)
  tab = open_settled()
  fences = drawn_rails(tab)
  press_top_right(tab)
  point_at(tab, 0)
  settle()
  expect drawn_rails(tab) == fences and caption(tab).starts_with("Searching")
  tab.pointer_up()
  settle()
  expect drawn_rails(tab) != fences and caption(tab).starts_with("The best plan found")
}

test "Undo in the middle of a stroke ends it" {
  set_time_limit(120s)
  tab = open_page()
  press_top_right(tab)
  expect text_of(tab, ".votes b") == "61 | 74"
  tab.press("ctrl+z")
  point_at(tab, 9)
  expect text_of(tab, ".votes b") == "60 | 75"
}

test "a stroke that's let go outside the pasture paints no more when the pointer comes back" {
  set_time_limit(120s)
  tab = open_page()
  press_top_right(tab)
  tab.point_at(css(".easel"), on_screen(tab, 13).x, -60.0)
  tab.pointer_up()
  point_at(tab, 9)
  expect text_of(tab, ".votes b") == "61 | 74"
}

test "a stroke that's interrupted doesn't hold up the search" {
  set_time_limit(240s)
  tab = open_page()
  place = on_screen(tab, 13)
  tab.finger_down(css(".easel"), place.x, place.y)
  tab.finger_move(css(".easel"), place.x - 20.0, place.y)
  tab.cancel_touch()
  settle()
  expect text_of(tab, ".votes b") == "61 | 74"
  expect caption(tab).starts_with("The best plan found")
}

test "losing the focus ends a stroke, but a finger that's still down can tap" {
  set_time_limit(120s)
  tab = open_page()
  press_top_right(tab)
  tab.focus("Swap colors")
  point_at(tab, 9)
  tab.pointer_up()
  expect text_of(tab, ".votes b") == "61 | 74"

  place = on_screen(tab, 9)
  tab.focus(css(".easel"))
  tab.finger_down(css(".easel"), place.x, place.y)
  tab.focus("Swap colors")
  tab.finger_up()
  expect text_of(tab, ".votes b") == "62 | 73"
}

test "a click that slips over any side of its patch marks just the sheep that was pressed" {
  set_time_limit(120s)
  tab = open_page(stripes_address())
  tab.click("All white")
  is_draft = each(false, true)
  if is_draft {
    for control in ["Draw fences", "Clear"] { tab.click(control) }
  }

  pressed = sheep_in(5, 7)
  for neighbor in field.neighbors[pressed] {
    (middle, beyond) = (on_screen(tab, pressed), on_screen(tab, neighbor))
    (edge, pixel) = ((middle + beyond) / 2.0, (beyond - middle) / middle.distance_to(beyond))
    (from, to) = (edge - pixel * 1.5, edge + pixel * 1.5)
    tab.point_at(css(".easel"), from.x, from.y)
    tab.pointer_down()
    tab.point_at(css(".easel"), to.x, to.y)
    tab.pointer_up()
    letters = drawn_letters(tab)
    marked = if is_draft {
      field.all_sheep.filter(it => letters[it] == 'A')
    } else {
      black_sheep(tab)
    }

    expect marked == [pressed]
    tab.click("Undo")
  }
}

test "a tap that slips over its patch's side paints one sheep, and a longer slide paints both" {
  set_time_limit(120s)
  tab = open_on_touch_screen(stripes_address(), 1024, 768)
  (before, pressed, next) = (black_sheep(tab), sheep_in(1, 9), sheep_in(1, 10))
  edge = (on_screen(tab, pressed) + on_screen(tab, next)) / 2.0
  for (slide, count, votes) in [(8.0, 1, "61 | 74"), (30.0, 2, "62 | 73")] {
    tab.finger_down(css(".easel"), edge.x - 4.0, edge.y)
    tab.finger_move(css(".easel"), edge.x - 4.0 + slide, edge.y)
    tab.finger_up()
    painted = black_sheep(tab).filter(sheep => not before.has(sheep))
    expect painted == [pressed, next][..count]
    expect text_of(tab, ".votes b") == votes
    tab.click("Undo")
  }
}

test "a right click paints nothing" {
  set_time_limit(120s)
  tab = open_page()
  point_at(tab, 13)
  tab.right_click(css(".easel"))
  expect text_of(tab, ".votes b") == "60 | 75" and tab.is_disabled("Undo")
}

test "a press outside the fence paints nothing" {
  set_time_limit(120s)
  tab = open_page()
  tab.point_at(css(".easel"), 10.0, 10.0)
  tab.pointer_down()
  tab.pointer_up()
  expect text_of(tab, ".votes b") == "60 | 75" and tab.is_disabled("Undo")
}

test "a finger's drag paints from where it landed, and is undone in one step" {
  set_time_limit(120s)
  tab = open_page()
  tab.click("All white")
  (from, to) = (on_screen(tab, 9), on_screen(tab, 12))
  tab.finger_down(css(".easel"), from.x, from.y)
  tab.finger_move(css(".easel"), to.x, to.y)
  tab.finger_up()
  expect black_sheep(tab) == [9, 10, 11, 12]
  tab.click("Undo")
  expect text_of(tab, ".votes b") == "0 | 135"
}

test "a click on a bell paints its sheep, and the bell is there just while the district ties" {
  set_time_limit(120s)
  tab = open_page(bands_address("b".repeat(17)))
  (easel, bell) = (tab.bounding_box(css(".easel")), tab.bounding_box(css(".pasture .bell")))
  (x, y) = (bell.x + bell.width / 2.0, bell.y + bell.height / 2.0)
  tab.point_at(css(".easel"), x - easel.x, y - easel.y)
  tab.pointer_down()
  tab.pointer_up()
  expect black_sheep(tab) == field.all_sheep[1..17]
  expect belled_sheep(tab) == [] and text_of(tab, ".members b") == "0 | 4"

  point_at(tab, 17)
  tab.pointer_down()
  tab.pointer_up()
  expect black_sheep(tab) == field.all_sheep[1..18]
  expect belled_sheep(tab) == [0] and text_of(tab, ".members b") == "0 | 4"
}

test "the keyboard paints too" {
  set_time_limit(120s)
  tab = open_page()
  expect not black_sheep(tab).has(26)
  tab.focus(css(".easel"))
  for _ in 0..13 { tab.press("right") }
  tab.press("down")
  tab.press("space")
  expect black_sheep(tab).has(26) and text_of(tab, ".votes b") == "61 | 74"
  expect text_of(tab, ".easel p").starts_with("Row 2, sheep 13: black")
}

test "the keys go on from the sheep that was clicked, and one that's held paints just once" {
  set_time_limit(120s)
  tab = open_page(stripes_address())
  click_on(tab, sheep_in(1, 9))
  expect text_of(tab, ".votes b") == "61 | 74"
  tab.press("right")
  tab.key_down("enter")
  for _ in 0..3 { tab.key_repeat("enter") }
  tab.key_up("enter")
  expect black_sheep(tab).has(sheep_in(1, 10)) and text_of(tab, ".votes b") == "62 | 73"
  tab.click("Undo")
  expect text_of(tab, ".votes b") == "61 | 74"
}

test "a screen reader is told the district that each sheep is fenced in" {
  set_time_limit(120s)
  tab = open_settled()
  pens = drawn_pens(tab)
  tab.focus(css(".easel"))
  for sheep in 0..14 {
    district = pens.find_where(pen => pen.members.has(sheep)) else panic("a sheep has no pen")
    expect text_of(tab, ".easel p").ends_with(", in district {letter(district)}")
    tab.press("right")
  }
}

test "a screen reader is told of a bell, on just the sheep that wear one" {
  set_time_limit(120s)
  tab = open_page(bands_address("b".repeat(17) + "w".repeat(34) + "b".repeat(17)))
  tab.focus(css(".easel"))
  expect text_of(tab, ".easel p") == "Row 1, sheep 1: black, in district A, wearing the bell"
  for key in ["down", "down"] + List.filled(6, "right") { tab.press(key) }
  expect text_of(tab, ".easel p") == "Row 3, sheep 7: white, in district A"
  tab.press("right")
  expect text_of(tab, ".easel p") == "Row 3, sheep 8: white, in district B, wearing the bell"
  tab.press("space")
  expect text_of(tab, ".easel p") == "Row 3, sheep 8: black, in district B"
}
