import test_tabs { BrowserTab, css, open_tab }
import ../page_driving {
  click_on, open_page, open_settled, pile_for, settle, sheep_in, slide_to, use,
}
import ../page_reading {
  attribute_of, black_sheep, caption, drawn_pens, drawn_rails, numbers_in, text_of,
}

with test_tabs

test "each goal moves the fences and no vote, and seats the council that the picture elects" {
  set_time_limit(480s)
  tab = open_settled()
  ballots = black_sheep(tab)
  var fences = Set<Text>()
  for goal in Goal.all {
    use(tab, wording.goal_title(goal))
    fences.add(drawn_rails(tab))
    expect black_sheep(tab) == ballots
    expect text_of(tab, ".votes b") == "60 | 75"

    pens = drawn_pens(tab)
    wins = pens.count(pen => pen.is_black_win)
    expect pens.map(pen => pen.members.size) == List.filled(9, 15)
    expect text_of(tab, ".members b") == "{wins} | {9 - wins}"
    expect tab.count(css(".councilor.black")) == wins and tab.count(css(".councilor")) == 9
    expect tab.count(css(".goal[aria-pressed=true] .seats .black")) == wins
    for i, pen in pens {
      grass =
        ".pasture .grass.{if pen.is_black_win { "black" } else { "white" }}:nth-child({i + 1})"
      expect attribute_of(tab, grass, "d") == geometry.patches_path(pen.members)
      sketched = grass.replace(".pasture", ".goal[aria-pressed=true]")
      expect attribute_of(tab, sketched, "d") == geometry.patches_path(pen.members)

      sign = numbers_in(attribute_of(tab, ".signs > :nth-child({i + 1})", "transform"))
      expect pen.members.map(geometry.center).has(geometry.Point { x: sign[0], y: sign[1] })
    }
  }

  expect fences.size == 4
}

test "each card's figure is true of the fences that it puts up" {
  set_time_limit(120s)
  tab = open_settled()
  expect text_of(tab, "#found-favor_black b")
    == "{drawn_pens(tab).count(pen => pen.black > 7)} black seats"

  use(tab, "Favor white")
  expect text_of(tab, "#found-favor_white b")
    == "{drawn_pens(tab).count(pen => pen.white > 7)} white seats"

  use(tab, "Keep compact")
  expect text_of(tab, "#found-compact b") == "{numbers_in(drawn_rails(tab)).size / 4} fence rails"

  use(tab, "Close races")
  expect text_of(tab, "#found-close_races b")
    == "{drawn_pens(tab).count(pen => pen.black is 7 | 8)} close races"
}

// A card's words, its sketched fences, and its black and white seats.
fn read_card(tab: BrowserTab, goal: Goal) -> (Text, Text, Int, Int) {
  card = ".goal:nth-child({Int(goal) + 1})"
  (black, white) = (tab.count(css("{card} i.black")), tab.count(css("{card} i.white")))
  (text_of(tab, card), attribute_of(tab, "{card} .outline", "d"), black, white)
}

test "a card shows its own fences and council before it's picked" {
  set_time_limit(240s)
  tab = open_settled()
  for goal in reverse Goal.all {
    promised = read_card(tab, goal)
    use(tab, wording.goal_title(goal))
    expect read_card(tab, goal) == promised

    (_, outline, black, white) = promised
    expect outline == fence.rails_path(fence.outer_rails) + drawn_rails(tab)
    expect black == drawn_pens(tab).count(pen => pen.is_black_win) and white == 9 - black
  }
}

fn tries(tab: BrowserTab) -> F64 { numbers_in(caption(tab).replace(",", ""))[0] }

test "a plan is called the best found only once the search is over" {
  set_time_limit(120s)
  tab = open_tab("/")
  tab.click("Keep compact")
  expect caption(tab) == "Searching for a plan for using the least fence…"
  settle()
  (first, first_tries) = (caption(tab), tries(tab))
  expect first.starts_with("The best plan found for using the least fence, in ")
  expect first.ends_with(" tries. A better one may exist.")

  tab.click("Search longer")
  expect caption(tab).starts_with("Searching") and tab.is_disabled("Search longer")
  settle()
  expect tries(tab) > first_tries
}

// The count of tries seeds each search, so judging one plan more or fewer changes what's found.
test "the tries add up for each flock and number of districts, whatever came between" {
  set_time_limit(240s)
  tab = open_settled()
  expect tries(tab) == 8_407.0
  slide_to(tab, 8)
  expect text_of(tab, ".members b") == "6 | 2" and tries(tab) == 8_989.0
  slide_to(tab, 9)
  expect text_of(tab, ".members b") == "7 | 2" and tries(tab) == 16_807.0
  click_on(tab, sheep_in(1, 1))
  settle()
  expect tries(tab) == 8_658.0
  use(tab, "Undo")
  expect tries(tab) == 25_540.0
}

const boasts = [
  "best", "better", "optim", "possible", "perfect", "ideal", "unbeat", "maxim", "minim", "fairest",
]

const cards: List<Text> = [
  "Favor black Best found: black seats",
  "Favor white Best found: white seats",
  "Keep compact Best found: fence rails",
  "Close races Best found: close races",
]

// These lines, with their numbers left out, are all on the page, and nothing else on it ranks a
// plan.
fn expect_only_boasts(tab: BrowserTab, lines: [Text]) {
  var page = text_of(tab, "body").words().list().filter(word => not word[0].is_digit()).join(" ")
  for line in lines {
    expect page.contains(line)
    page = page.replace(line, "")
  }

  expect boasts.filter(boast => page.lower_ascii().contains(boast)) == []
}

test "nothing on the page calls a plan more than the best found for its goal" {
  set_time_limit(240s)
  tab = open_page()
  tab.click(css(".returns summary"))
  expect_only_boasts(tab, cards)
  settle()
  for (goal, purpose) in [
    ("Favor black", "electing black sheep"),
    ("Favor white", "electing white sheep"),
    ("Keep compact", "using the least fence"),
    ("Close races", "races within two votes"),
  ] {
    tab.click(goal)
    expect_only_boasts(
      tab,
      cards + ["The best plan found for {purpose}, in tries. A better one may exist."],
    )
  }

  for control in ["Hold fences", pile_for(4), "Draw fences", "Put up fences"] {
    tab.click(control)
    expect_only_boasts(tab, cards)
  }
}
