import test_tabs { BrowserTab, css }
import ./page_driving { first_pile, open_page, settle }
import ./page_reading { attribute_of, black_sheep }
import ./wording

with test_tabs

// Every control for the fences, and the passing of time.
type Fencing =
  | pick(Goal)
  | search_longer
  | hold
  | divide(DistrictCount)
  | pull_from_heap
  | pause
  | draw
  | pick_own
  | flip_back

fn perform(tab: BrowserTab, step: Fencing) {
  match step {
    :pick(goal) => tab.click(wording.goal_title(goal))
    :search_longer => tab.click("Search longer")
    :hold => tab.click("Hold fences")
    :divide(count) => tab.type("Districts", "{count}")
    :pull_from_heap => tab.click(first_pile(tab))
    :pause => settle()
    :draw => {
      for control in ["Draw fences", "Clear", "Undo", "Redo", "Undo", "Put up fences"] {
        tab.click(control)
      }
    }
    :pick_own => tab.click("Your plan")
    :flip_back => tab.click("Previous fences")
  }
}

// Leaves a step to undo and a step to redo, so that a stray use of either would show.
fn expect_votes_to_survive(steps: [Fencing]) {
  tab = open_page()
  opening = black_sheep(tab)
  tab.click("Two sides")
  painted = black_sheep(tab)
  tab.click("All white")
  tab.click("Undo")
  for step in steps {
    perform(tab, step)
    expect black_sheep(tab) == painted
  }

  tab.click("Undo")
  expect black_sheep(tab) == opening and tab.is_disabled("Undo")
  tab.click("Redo")
  expect black_sheep(tab) == painted
  tab.press("ctrl+shift+z")
  expect black_sheep(tab) == [] and tab.is_disabled("Redo")
}

test "no control for the fences changes a vote, or what Undo and Redo bring back" {
  set_time_limit(240s)
  expect_votes_to_survive([
    :pause, :search_longer, :pick(:compact), :pause, :pick(:favor_white), :hold, :pull_from_heap,
    :divide(4), :pause,
  ])
}

test "nor does one that's used in the middle of a search" {
  set_time_limit(120s)
  expect_votes_to_survive([:pick(:close_races), :hold, :pull_from_heap, :flip_back, :divide(11)])
}

test "nor does drawing fences, or going back to them" {
  set_time_limit(120s)
  expect_votes_to_survive([:draw, :pick(:compact), :divide(4), :draw, :divide(9), :pick_own])
}

test "Your plan's fences survive every way of painting, and every control for other fences" {
  set_time_limit(240s)
  tab = open_page()
  perform(tab, :draw)
  sketch = attribute_of(tab, ".own .outline", "d")
  for control in ["Scattered", "All white", "Undo", "Redo", "Swap colors"] { tab.click(control) }
  tab.press_in(css(".easel"), "space")
  steps: List<Fencing> = [
    :pick(:compact), :pause, :search_longer, :hold, :pull_from_heap, :flip_back, :divide(4), :draw,
    :divide(9),
  ]
  for step in steps { perform(tab, step) }
  expect attribute_of(tab, ".own .outline", "d") == sketch
}

test "going back to earlier fences doesn't bring back the votes that they had" {
  set_time_limit(240s)
  tab = open_page()
  round: List<Fencing> = [
    :divide(4), :divide(9), :pick(:compact), :pause, :search_longer, :hold, :pull_from_heap,
  ]
  for pattern in ["Two sides", "One huddle"] {
    tab.click(pattern)
    painted = black_sheep(tab)
    for step in round {
      perform(tab, step)
      expect black_sheep(tab) == painted
    }
  }
}
