import test_tabs { css }
import ../page_driving { open_page, open_settled, use }
import ../page_reading { black_sheep, caption, drawn_pens, drawn_rails, text_of }
import ../rules/sample { Sample }

with test_tabs

fn pile(seats: Int) -> Text { ".pile:nth-child({seats + 1})" }

test "each pile has a bale for each sampled plan with that result" {
  set_time_limit(120s)
  tab = open_page()
  use(tab, "Keep compact")

  black = black_sheep(tab)
  var sample = Sample(9), sizes = List.filled(10, 0)
  while not sample.is_full() { _ = sample.grow() }
  for plan in sample.plans {
    votes = List.filled_by(9, district => black.count(sheep => plan.homes[sheep] == district))
    sizes[votes.count(count => count >= 8)] += 1
  }

  expect List.filled_by(10, seats => Int(tab.count(css("{pile(seats)} .bale")))) == sizes
  expect tab.texts(css(".pile:enabled .size"))
    == sizes.filter(size => size > 0).map(size => "{size}")

  wins = drawn_pens(tab).count(pen => pen.is_black_win)
  expect text_of(tab, ".pile[aria-current] b") == "{wins}"
  expect text_of(tab, ".place")
    == "Black gets {wins} seats in {sizes[wins]} of these 200 plans, "
      + "fewer in {sizes[..wins].sum()} and more in {sizes[wins + 1..].sum()}."
}

test "each click on a pile puts up another of its plans, which isn't called the best" {
  set_time_limit(120s)
  tab = open_settled()
  var fences = Set<Text>()
  for _ in 0..2 {
    use(tab, css(pile(4)))
    fences.add(drawn_rails(tab))
    expect drawn_pens(tab).count(pen => pen.is_black_win) == 4
    expect caption(tab).ends_with("from the heap, drawn without looking at any votes.")
  }

  expect fences.size == 2 and tab.count(css(".goal[aria-pressed=true]")) == 0
}

test "a pile goes round its plans, and then starts again" {
  set_time_limit(120s)
  tab = open_settled()
  for number in [26, 107, 26] {
    use(tab, css(pile(6)))
    expect caption(tab).starts_with("Plan {number} from the heap")
    expect text_of(tab, ".members b") == "6 | 3"
  }
}

test "the heap is counted again as soon as the flock changes" {
  set_time_limit(120s)
  tab = open_settled()
  tab.click("All white")
  expect tab.count(css("{pile(0)} .bale")) == 200 and tab.is_disabled("4 black seats: 0 plans")
  expect text_of(tab, ".place")
    == "Black gets 0 seats in 200 of these 200 plans, fewer in none and more in none."
}

test "Hold fences is off for a plan from the heap, and pressing it does nothing" {
  set_time_limit(120s)
  tab = open_settled()
  tab.click(css(pile(4)))
  before = caption(tab)
  expect tab.is_disabled("Hold fences")
  tab.press_in("Hold fences", "enter")
  expect caption(tab) == before
}

test "fences that lie beyond the whole heap get a plainer sentence" {
  set_time_limit(120s)
  tab = open_settled()
  expect text_of(tab, ".place") == "These fences give black more seats than any of these 200 plans."
  tab.click("Favor white")
  expect text_of(tab, ".place")
    == "These fences give black fewer seats than any of these 200 plans."
  tab.click(css(pile(6)))
  expect text_of(tab, ".place")
    == "Black gets 6 seats in 2 of these 200 plans, fewer in 198 and more in none."
}
