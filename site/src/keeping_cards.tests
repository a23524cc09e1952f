// A card keeps its plan through painting, the slider and a reload, until another does better.
import test_tabs { BrowserTab, css, wait }
import ./page_driving { open_page, open_settled, settle, slide_to, use }
import ./page_reading { attribute_of, card_figure, drawn_rails, text_of }
import ./rules/goal { Goal }

with test_tabs

test "the cards are no worse after a sheep is painted at another number of districts" {
  set_time_limit(240s)
  tab = open_settled()
  expect card_figure(tab, :compact) == 89 and card_figure(tab, :close_races) == 8
  expect card_figure(tab, :favor_black) == 7

  slide_to(tab, 8)
  tab.press_in(css(".easel"), "space")
  settle()
  slide_to(tab, 9)
  expect text_of(tab, ".votes b") == "61 | 74"
  expect card_figure(tab, :compact) <= 89 and card_figure(tab, :close_races) >= 8
  expect card_figure(tab, :favor_black) >= 7
}

// The top half of the pasture is black, so that plans with as many rails elect different councils.
fn halves_address(districts: Int) -> Text {
  "/?districts={districts}&flock={"b".repeat(68)}{"w".repeat(67)}"
}

// The fences that are sketched on each goal's card.
fn sketches(tab: BrowserTab) -> List<Text> {
  List.filled_by(4, card => attribute_of(tab, ".goal:nth-child({card + 1}) .outline", "d"))
}

fn expect_compact_to_elect_one_black(tab: BrowserTab) {
  expect card_figure(tab, :compact) == 36 and tab.count(css(".goal:nth-child(3) i.black")) == 1
}

test "painting leaves a card its plan when another is only as good, so it comes back marked" {
  set_time_limit(240s)
  tab = open_settled(halves_address(3))
  expect_compact_to_elect_one_black(tab)
  use(tab, "Keep compact")
  (rails, sketch) = (drawn_rails(tab), sketches(tab)[2])
  for control in ["Favor black", "Hold fences"] { tab.click(control) }
  tab.press_in(css(".easel"), "space")
  expect text_of(tab, ".votes b") == "67 | 68" and sketches(tab)[2] == sketch
  tab.click("Previous fences")
  expect text_of(tab, ".choice[aria-pressed=true] strong") == "Keep compact"

  // On these votes the search goes on to find less fence, and only that takes the card.
  always(() => sketches(tab)[2] == sketch or card_figure(tab, :compact) < 36, () => settle())
  expect drawn_rails(tab) == rails and text_of(tab, ".members b") == "1 | 2"
  expect card_figure(tab, :compact) == 35
}

test "a reload leaves a card its plan when the standing fences are only as good" {
  set_time_limit(120s)
  tab = open_settled(halves_address(3))
  before = sketches(tab)
  tab.reload()
  expect sketches(tab) == before
  expect_compact_to_elect_one_black(tab)
}

test "a reload leaves every card its plan, whichever goal is picked and however far the search is" {
  set_time_limit(480s)
  tab = open_page(halves_address(each(3, 9)))
  for goal in ["Favor white", "Keep compact", "Close races", "Favor black"] {
    tab.click(goal)
    for pause in [300ms, 2s, 8s] {
      wait(pause)
      before = sketches(tab)
      tab.reload()
      expect sketches(tab) == before
    }
  }
}

test "a card's plan in the address stays its own when another's is mangled, or the tab has others" {
  set_time_limit(120s)
  tab = open_settled(halves_address(3))
  (link, compact) = (tab.address(), sketches(tab)[2])
  tab.press_in(css(".easel"), "space")
  settle()
  expect sketches(tab)[2] != compact
  tab.visit(link.replace("found=", "found=" + each("", "Z")))
  expect sketches(tab)[2] == compact
}

test "a reload makes no card worse, and nor does a second in the middle of the search" {
  set_time_limit(240s)
  tab = open_settled("/?districts=11&goal=favor_white")
  before = Goal.all.map(goal => card_figure(tab, goal))
  for _ in 0..each(1, 2) { tab.reload() }
  settle()
  for goal in Goal.all {
    (had, has) = (before[Int(goal)], card_figure(tab, goal))
    expect if goal == :compact { has <= had } else { has >= had }
  }
}
