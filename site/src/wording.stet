// The sentences that the page makes from its results.
import ./rules/draft { Draft }
import ./rules/election { Election }
import ./rules/field { flock_size }
import ./rules/flock { Color, Flock }
import ./rules/goal { Goal, Outcome }
import ./rules/haystack { Haystack }
import ./rules/lesson { Lesson }
import ./rules/plan { DistrictCount, letter }

pub table goal_title(goal: Goal) -> Str {
  :favor_black => "Favor black"
  :favor_white => "Favor white"
  :compact     => "Keep compact"
  :close_races => "Close races"
}

table purpose(goal: Goal) -> Str {
  :favor_black => "electing black sheep"
  :favor_white => "electing white sheep"
  :compact     => "using the least fence"
  :close_races => "races within two votes"
}

// The search proves nothing about plans that it didn't try, so none is ever called the best.
pub fn plan_caption(lesson: Lesson) -> Text {
  if lesson.is_showing_own() {
    own = Outcome(lesson.flock(), lesson.plan())
    return "Your own plan, with {achievement(:compact, own)} and {achievement(:close_races, own)}."
  }

  match lesson.reason() {
    :best_found(goal) => best_found_caption(goal, lesson.leaders.plans_tried)
    :awaiting(goal) | :defending(goal) => "Searching for a plan for {purpose(goal)}…"
    :sampled(position) => "Plan {position + 1} from the heap, drawn without looking at any votes."
    :held => "These fences stay put while you paint. Pick a goal to move them."
  }
}

fn best_found_caption(goal: Goal, tries: Int) -> Text {
  "The best plan found for {purpose(goal)}, in {tries.with_commas()} tries. A better one may exist."
}

// No caption takes more lines than the tallest of these.
pub const longest_captions = Goal.all.map(goal => best_found_caption(goal, 8_888_888))

pub fn draft_caption(draft: Draft) -> Text {
  match draft.first_problem() else return "Ready to put up." {
    :unplaced(sheep) => "{sheep.with_noun("sheep has", "sheep have")} no district."
    :wrong_size(district, size) =>
      "{letter(district)} has {size} sheep, and needs {allowed_sizes(draft.district_count)}."
    :in_pieces(district, pieces) => "{letter(district)} is in {pieces} pieces."
  }
}

pub fn achievement(goal: Goal, outcome: Outcome) -> Text {
  match goal {
    :favor_black => outcome.election.seats(:black).with_noun("black seat", "black seats")
    :favor_white => outcome.election.seats(:white).with_noun("white seat", "white seats")
    :compact => "{outcome.rails} fence rails"
    :close_races => outcome.election.close_races().with_noun("close race", "close races")
  }
}

pub fn district_sizes(count: DistrictCount) -> Text {
  "{count} districts of {allowed_sizes(count)}"
}

fn allowed_sizes(count: DistrictCount) -> Text {
  smallest = flock_size / count
  if flock_size % count == 0 { "{smallest}" } else { "{smallest} or {smallest + 1}" }
}

// The flock has an odd number of sheep, so one color always has more votes.
pub fn verdict(flock: Flock, election: Election) -> Text {
  majority: Color = if flock.votes(:black) > flock.votes(:white) { :black } else { :white }
  minority = majority.other()
  if election.seats(minority) > election.seats(majority) {
    "{minority.title} loses the vote, and wins the council."
  } else if election.seats(minority) == election.seats(majority) {
    "{majority.title} wins the vote, but the council is split."
  } else if election.seats(minority) == 0 {
    "{majority.title} wins the vote, and every seat."
  } else {
    "{majority.title} wins the vote, and the council."
  }
}

pub table ties_note(ties: Int) -> Text {
  0    => ""
  1    => "1 seat was a tie, settled by the bell."
  else => "{ties} seats were ties, settled by the bell."
}

pub fn place_in_heap(haystack: Haystack, black_seats: Int) -> Text {
  whole_heap = "any of these {haystack.size()} plans"
  if haystack.with_fewer(black_seats) == haystack.size() {
    return "These fences give black more seats than {whole_heap}."
  }

  if haystack.with_more(black_seats) == haystack.size() {
    return "These fences give black fewer seats than {whole_heap}."
  }

  same = how_many(haystack.piles[black_seats].size)
  fewer = how_many(haystack.with_fewer(black_seats))
  more = how_many(haystack.with_more(black_seats))
  "Black gets {black_seats.with_noun("seat", "seats")} in {same} of these {haystack.size()} plans, "
    + "fewer in {fewer} and more in {more}."
}

fn how_many(count: Int) -> Text {
  if count == 0 { "none" } else { "{count}" }
}
