import test_tabs { css, wait }
import ../page_driving { open_settled, settle, use }
import ../page_reading { attribute_of, drawn_rails }

with test_tabs

test "the posts walk to a new plan, and then its rails go up" {
  set_time_limit(120s)
  tab = open_settled()
  tab.click("Keep compact")
  wait(300ms)
  expect tab.count(css(".walker")) > 20 and tab.count(css(".built")) == 0
  expect tab.is_visible("The fences are on the move…")
  earlier = attribute_of(tab, ".post + .walker", "transform")
  wait(300ms)
  expect attribute_of(tab, ".post + .walker", "transform") != earlier
  settle()
  expect tab.count(css(".walker")) == 0 and tab.count(css(".built")) == 1

  tab.click("Keep compact")
  expect tab.count(css(".built")) == 1
}

// Each rail in the pasture is a move and a line, so it begins with an "M".
fn rails_in(path: Str) -> Set<Text> { Set.of(path.split('M').list().map(rail => "{rail}")) }

test "no rail of an earlier plan is left standing inside a district" {
  set_time_limit(120s)
  tab = open_settled()
  use(tab, "Keep compact")
  expect tab.count(css(".pasture .rails")) == 3
  expect attribute_of(tab, ".layer > .rails:nth-child(1) .lower", "d")
    == fence.rails_path(fence.outer_rails)
  kept = attribute_of(tab, ".layer > .rails:nth-child(2) .lower", "d")
  expect rails_in(kept + drawn_rails(tab)) == rails_in(drawn_rails(tab))
}

test "a change of mind in the middle of a walk brings the first fences back" {
  set_time_limit(120s)
  tab = open_settled()
  first = drawn_rails(tab)
  tab.click("Favor white")
  wait(500ms)
  use(tab, "Favor black")
  expect drawn_rails(tab) == first
}

test "someone who asks for less motion gets the new fences at once" {
  set_time_limit(120s)
  tab = open_settled()
  first = drawn_rails(tab)
  tab.set_reduced_motion(true)
  tab.click("Keep compact")
  expect tab.count(css(".walker")) == 0 and drawn_rails(tab) != first
}
