// A second finger, anywhere on the page, stops the first from painting.
import test_tabs { BrowserTab, css }
import ./drawing/geometry { Point }
import ./page_driving {
  on_screen, open_on_touch_screen, open_page, settle, sheep_in, stripes_address,
}
import ./page_reading { black_sheep, caption, drawn_letters, text_of }

with test_tabs

// A finger is on an element, at a place that's measured from the element's top left corner.
type Finger { number: Int, selector: Text, place: Point }

fn on_sheep(tab: BrowserTab, row: Int, place: Int) -> Finger {
  Finger { number: 1, selector: ".easel", place: on_screen(tab, sheep_in(row, place)) }
}

// A second finger, which is this far from the first, and on another element.
fn Finger.beside(self, tab: BrowserTab, gap: Point, selector: Str) -> Finger {
  (own, other) = (tab.bounding_box(css(@selector)), tab.bounding_box(css(selector)))
  place = @place + gap + Point { x: own.x - other.x, y: own.y - other.y }
  Finger { number: 2, selector, place }
}

fn Finger.land(self, tab: BrowserTab) {
  tab.finger_down(css(@selector), @place.x, @place.y, finger: @number)
}

fn Finger.slide(self, tab: BrowserTab, by: Point) {
  tab.finger_move(css(@selector), @place.x + by.x, @place.y + by.y, finger: @number)
}

fn Finger.lift(self, tab: BrowserTab) { tab.finger_up(finger: @number) }

// The first finger lands first and moves by `spread`, and the second moves the opposite way.
fn pinch(tab: BrowserTab, first: Finger, second: Finger, spread: Point) {
  first.land(tab)
  second.land(tab)
  first.slide(tab, spread)
  second.slide(tab, spread * -1.0)
  first.lift(tab)
  second.lift(tab)
}

test "a pinch from a sheep to the caption changes no vote, and a tap afterward does" {
  set_time_limit(120s)
  tab = open_on_touch_screen("/", 390, 800)
  settle()
  tab.click("Hold fences")
  finger = on_sheep(tab, 1, 3)
  pinch(tab, finger, finger.beside(tab, Point { y: -100.0 }, ".caption"), Point { y: 60.0 })
  expect text_of(tab, ".council b") == "60 | 75 | 7 | 2" and tab.is_disabled("Undo")

  finger.land(tab)
  finger.lift(tab)
  expect text_of(tab, ".votes b") == "59 | 76"
}

test "a pinch from a sheep to the results changes no vote, whichever finger lands first" {
  set_time_limit(120s)
  tab = open_on_touch_screen("/", 1024, 768)
  settle()
  left = on_sheep(tab, 5, 13)
  right = left.beside(tab, Point { x: 160.0 }, ".results")
  if each(true, false) {
    pinch(tab, left, right, Point { x: -60.0 })
  } else {
    pinch(tab, right, left, Point { x: 60.0 })
  }

  expect text_of(tab, ".votes b") == "60 | 75"
}

test "a pinch from a draft to the caption gives no sheep away" {
  set_time_limit(120s)
  tab = open_on_touch_screen(stripes_address(), 390, 800)
  tab.click("Draw fences")
  other = Finger { number: 2, selector: ".caption p", place: Point { x: 60.0, y: 10.0 } }
  pinch(tab, on_sheep(tab, 3, 3), other, Point { y: 60.0 })
  expect caption(tab) == "Ready to put up." and tab.is_disabled("Undo")
}

// Each kind of place for another finger. The toolbar begins with a button that's off, and the
// margin is outside all that the page draws.
const elsewhere = [".easel", ".caption p", ".council", ".easel + .toolbar", "html"]

fn marks(tab: BrowserTab) -> (Text, Text) { (text_of(tab, ".votes b"), drawn_letters(tab)) }

type Opening = other_lands_first | finger_rests | finger_drags

test "a finger paints only until another lands, wherever that is and whichever lifts first" {
  set_time_limit(480s)
  tab = open_on_touch_screen(stripes_address(), 900, 1400, frame_rate: 4)
  tab.click("All white")
  if each(false, true) { tab.click("Draw fences") }
  (finger, blank) = (on_sheep(tab, 5, 3), marks(tab))
  stride = on_screen(tab, 1) - on_screen(tab, 0)
  for selector in elsewhere {
    other = Finger { number: 2, selector, place: Point { x: 30.0, y: 12.0 } }
    for opening in Opening.all {
      for (slide, other_lifts_first) in [(1.0, false), (1.0, true), (150.0, false), (150.0, true)] {
        if opening == :other_lands_first { other.land(tab) }
        finger.land(tab)
        if opening == :finger_drags { finger.slide(tab, stride) }
        painted = marks(tab)
        expect (painted != blank) == (opening == :finger_drags)

        if opening != :other_lands_first { other.land(tab) }
        if other_lifts_first { other.lift(tab) }
        finger.slide(tab, Point { x: slide })
        finger.lift(tab)
        if not other_lifts_first { other.lift(tab) }
        expect marks(tab) == painted
        if painted != blank { tab.click("Undo") }
      }
    }
  }
}

test "two fingers don't paint a line between them" {
  set_time_limit(120s)
  tab = open_page()
  (left, right) = (on_screen(tab, 9), on_screen(tab, 13))
  tab.finger_down(css(".easel"), left.x, left.y)
  tab.finger_down(css(".easel"), right.x, right.y, finger: 2)
  tab.finger_move(css(".easel"), left.x + 2.0, left.y)
  expect text_of(tab, ".votes b") == "60 | 75"
}

test "pinching to zoom in on a phone changes no vote" {
  set_time_limit(120s)
  tab = open_page()
  tab.resize(390, 800)
  tab.finger_down(css(".easel"), 270.0, 40.0)
  tab.finger_down(css(".easel"), 320.0, 40.0, finger: 2)
  tab.finger_move(css(".easel"), 200.0, 100.0)
  tab.finger_up()
  tab.finger_up(finger: 2)
  expect text_of(tab, ".votes b") == "60 | 75"
}

test "of all the ways to touch the pasture and let go, only a lone finger's tap paints" {
  set_time_limit(480s)
  tab = open_page(frame_rate: 4)
  tab.click("All white")
  for fingers in 1..=3 {
    for is_interrupted in [true, false] {
      tab.click("Swap colors")
      tab.click("Undo")
      for finger in 1..=fingers {
        place = on_screen(tab, finger * 3)
        tab.finger_down(css(".easel"), place.x, place.y, finger: finger)
        tab.finger_move(css(".easel"), place.x + 2.0, place.y, finger: finger)
      }

      if is_interrupted {
        tab.cancel_touch()
      } else {
        for finger in 1..=fingers { tab.finger_up(finger: finger) }
      }

      if fingers == 1 and not is_interrupted {
        expect black_sheep(tab) == [3]
        tab.click("Undo")
      }

      expect text_of(tab, ".votes b") == "0 | 135" and tab.is_enabled("Redo")
    }
  }
}
