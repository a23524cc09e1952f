import ../drawing/fence
import ./field
import ./fixtures { bands, black_where, tidy_letters }
import ./goal { Outcome }
import ./patterns { Pattern }
import ./redraw

fn started() -> Lesson { Lesson(Pattern.two_huddles.flock(1), 5, :favor_black) }

fn finish(edit lesson: Lesson) {
  while lesson.is_searching() { lesson.work() }
}

test "the fences wait for the search, and then follow the last goal that was chosen" {
  var lesson = started()
  lesson.work()
  lesson.follow(:favor_white)
  expect lesson.reason() == :awaiting(:favor_white) and lesson.plan() == started().plan()

  finish(edit lesson)
  expect lesson.reason() == :best_found(:favor_white) and lesson.election().seats(:white) == 5
}

test "a plan stops being the best found when a vote changes, but not before" {
  var lesson = started()
  finish(edit lesson)
  lesson.repaint(copy lesson.flock())
  lesson.divide_into(5)
  expect lesson.reason() == :best_found(:favor_black)

  lesson.repaint(lesson.flock().swapped())
  expect lesson.reason() == :awaiting(:favor_black)
}

test "held fences stay up through a new flock and its search" {
  var lesson = started()
  lesson.hold()
  lesson.repaint(Pattern.scattered.flock(1))
  finish(edit lesson)
  expect lesson.reason() == :held and lesson.plan() == started().plan()
}

test "a longer search never does worse" {
  var lesson = started()
  finish(edit lesson)
  before = copy lesson.leaders
  lesson.search_longer()
  finish(edit lesson)
  expect lesson.leaders.plans_tried > before.plans_tried
  expect Goal.all.all(goal => not goal.prefers(before.best(goal), lesson.leaders.best(goal)))
}

test "a change of districts in the middle of a search leaves no plan of the old size" {
  var lesson = started()
  lesson.work()
  lesson.divide_into(7)
  expect lesson.district_count() == 7
  finish(edit lesson)
  expect Goal.all.all(goal => lesson.leaders.best(goal).plan.district_count == 7)
}

test "a sampled plan stays up when the search ends, until the districts change" {
  var lesson = started()
  lesson.work()
  lesson.show_sampled(3)
  finish(edit lesson)
  expect lesson.reason() == :sampled(3) and lesson.plan() == lesson.sample.plans[3]

  lesson.divide_into(4)
  expect lesson.reason() == :sampled(0) and lesson.district_count() == 4
}

test "the tries are counted afresh for a new flock or number of districts" {
  var lesson = started()
  finish(edit lesson)

  // The standing plan, the four old leaders and the heap are judged again.
  lesson.repaint(lesson.flock().swapped())
  expect lesson.leaders.plans_tried == 1 + 4 + 200
  lesson.divide_into(6)
  expect lesson.leaders.plans_tried == 1
}

test "the best found is still there when a flock is washed white and brought back" {
  set_time_limit(120s)
  flock = Pattern.one_huddle.flock(11)
  var lesson = Lesson(flock, 9, :favor_black)
  finish(edit lesson)
  expect lesson.election().seats(:black) == 7

  lesson.repaint(Flock(_ => :white))
  finish(edit lesson)
  lesson.repaint(flock)
  finish(edit lesson)
  expect lesson.reason() == :best_found(:favor_black)
  expect lesson.election().seats(:black) == 7
}

// With so few flocks and numbers of districts, a session often comes back to one.
type FewDistricts = Int where 3 <= it <= 4

type Move =
  | work
  | paint(Pattern)
  | divide(FewDistricts)
  | pick(Goal)
  | hold
  | pull
  | draw
  | draw_rival(Goal)
  | pick_own
  | flip

type Moves = List<Move> where it.size <= 12

// A plan's mirror image has as many rails, so the two often draw for a card.
fn mirrored(plan: Plan) -> Plan {
  homes = field.all_sheep.map(sheep => {
    row = field.all_sheep.filter(other => field.row_of(other) == field.row_of(sheep))
    plan.homes[row[0] + row[row.size - 1] - sheep]
  })

  Plan.checked(plan.district_count, homes) else panic("a plan's mirror image isn't a plan")
}

fn make(edit lesson: Lesson, move: Move) {
  match move {
    :work => lesson.work()
    :paint(pattern) => lesson.repaint(pattern.flock(1))
    :divide(count) => lesson.divide_into(count)
    :pick(goal) => lesson.follow(goal)
    :hold => lesson.hold()
    :pull => lesson.show_sampled(lesson.sample.plans.size - 1)
    :draw => _ = lesson.put_up(Draft(redraw.furrows(lesson.district_count())))
    :draw_rival(goal) => _ = lesson.put_up(Draft(mirrored(lesson.leaders.best(goal).plan)))
    :pick_own => lesson.show_own()
    :flip => lesson.show_previous()
  }
}

test "no card is ever worse than one that was shown for the same ballots and districts" (
  moves: Moves,
) {
  set_time_limit(240s)
  var lesson = Lesson(Pattern.two_huddles.flock(1), 3, :favor_black)
  var shown = List<(Flock, Outcome)>()
  way_back: List<Move> = [:paint(:two_huddles), :divide(3)]
  for move in moves + way_back {
    for goal in Goal.all { shown.push((lesson.flock(), lesson.leaders.best(goal))) }
    make(edit lesson, move)
    for (flock, earlier) in shown {
      if flock == lesson.flock() and earlier.plan.district_count == lesson.district_count() {
        expect Goal.all.filter(goal => goal.prefers(earlier, lesson.leaders.best(goal))) == []
      }
    }
  }
}

test "a card keeps the plan that it last had at this number, until one does better on today's votes" (
  moves: Moves,
) {
  set_time_limit(240s)
  var lesson = Lesson(Pattern.two_huddles.flock(1), 3, :favor_black)
  var last_seen = Map<DistrictCount, Leaders>()
  tour: List<Move> = [
    :work, :draw_rival(:compact), :paint(:two_sides), :divide(4), :work, :draw_rival(:compact),
    :paint(:scattered), :divide(3), :divide(4),
  ]
  for move in moves + tour {
    last_seen[lesson.district_count()] = lesson.leaders
    make(edit lesson, move)
    earlier = last_seen.get(lesson.district_count()) else continue
    for goal in Goal.all {
      (had, has) = (Outcome(lesson.flock(), earlier.best(goal).plan), lesson.leaders.best(goal))
      expect has == had or goal.prefers(has, had)
    }
  }
}

test "with no goal, each number of districts has the fences that were last seen there" (
  moves: Moves,
) {
  set_time_limit(240s)
  var lesson = Lesson.reopened(Pattern.two_huddles.flock(1), bands(3), none)
  var last_seen = Map<DistrictCount, Plan>()
  tour: List<Move> = [:hold, :divide(3), :divide(4), :divide(3)]
  for move in moves + tour {
    last_seen[lesson.district_count()] = lesson.plan()
    make(edit lesson, move)
    if move is :divide(count) and lesson.goal() is none {
      expect lesson.plan().letters() == (last_seen.get(count) else Sample(count).plans[0]).letters()
    }
  }
}

fn drafted(count: DistrictCount, letters: Str) -> Draft {
  Draft.from_letters(count, letters) else panic("these letters aren't a draft")
}

test "a draft with a problem isn't put up, and a good one takes any card that it beats" {
  var lesson = Lesson(Pattern.two_huddles.flock(1), 9, :compact)
  expect not lesson.put_up(drafted(9, "B" + tidy_letters[1..]))
  expect lesson.own_plan() is none and lesson.goal() == :compact
  expect lesson.leaders.best(:compact).rails > 86

  expect lesson.put_up(drafted(9, tidy_letters))
  expect lesson.plan().letters() == tidy_letters and lesson.is_showing_own()
  expect lesson.leaders.best(:compact).plan == lesson.plan()
}

test "the class's plan is judged on votes that were painted while other fences stood" {
  var lesson = Lesson(black_where(_ => false), 5, none)
  expect lesson.put_up(Draft(bands(5)))
  while not lesson.sample.is_full() { lesson.work() }
  lesson.show_sampled(0)
  lesson.follow(:compact)

  // Black has the barest of majorities in every band.
  is_away = each(false, true)
  if is_away { lesson.divide_into(4) }
  lesson.repaint(black_where(sheep => sheep % 27 < 14))
  if is_away { lesson.divide_into(5) }
  expect lesson.own_plan() == bands(5)
  expect lesson.leaders.best(:favor_black).election.seats(:black) == 5
}

test "the class's fences are on show whenever they stand with no goal, under any letters" {
  var lesson = Lesson(Pattern.two_huddles.flock(1), 3, none)
  sampled = lesson.plan().letters()
  relettered = sampled.replace("A", "x").replace("C", "A").replace("x", "C")
  expect not lesson.is_showing_own() and lesson.put_up(drafted(3, relettered))
  lesson.follow(:compact)
  expect lesson.plan().letters() == relettered and not lesson.is_showing_own()
  lesson.hold()
  expect lesson.is_showing_own()
  lesson.work()
  lesson.show_sampled(1)
  expect not lesson.is_showing_own()
  lesson.show_sampled(0)
  expect lesson.plan().letters() == sampled and lesson.is_showing_own()
  lesson.show_own()
  expect lesson.plan().letters() == relettered
}

test "the previous fences are the last other rails that were seen since the districts changed" (
  moves: Moves,
) {
  set_time_limit(240s)
  var lesson = Lesson(Pattern.two_huddles.flock(1), 3, :favor_black)
  var seen: List<Plan> = [copy lesson.plan()]
  for move in moves + [:draw, :work, :pull, :flip] {
    if move is :divide(count) and count != lesson.district_count() { seen.clear() }
    make(edit lesson, move)
    seen.push(lesson.plan())

    earlier = seen.last_where(plan => fence.rails(plan) != fence.rails(lesson.plan()))
    expect lesson.has_previous() == (earlier is not none)
    var flipped = copy lesson
    flipped.show_previous()
    expect flipped.plan().letters() == (earlier else lesson.plan()).letters()
    flipped.show_previous()
    expect flipped.plan().letters() == lesson.plan().letters()
  }
}

test "fences that were waiting for a search come back as what they were before it" {
  set_time_limit(120s)
  var lesson = started()
  finish(edit lesson)
  lesson.show_previous()
  expect lesson.reason() == :sampled(0) and lesson.plan() == started().plan()

  was = each(Reason.sampled(7), :held, :best_found(:favor_white))
  lesson.show_sampled(7)
  if was != :sampled(7) { lesson.follow(:favor_white) }
  if was == :held { lesson.hold() }
  plan = copy lesson.plan()
  lesson.search_longer()
  lesson.follow(:favor_black)
  lesson.show_sampled(9)
  lesson.show_previous()
  expect lesson.plan() == plan
  expect lesson.reason() == if was is :best_found(goal) { :defending(goal) } else { was }
}

test "the fences that a link or the slider opens on come back as what they were" {
  set_time_limit(120s)
  var lesson = Lesson.reopened(black_where(sheep => sheep % 27 < 14), bands(5), :favor_black)
  lesson.show_sampled(0)
  lesson.show_previous()
  expect lesson.plan() == bands(5) and lesson.goal() == :favor_black

  lesson.divide_into(4)
  finish(edit lesson)
  lesson.show_previous()
  expect lesson.plan() == Sample(4).plans[0] and lesson.reason() == :sampled(0)
}

test "a goal's plan comes back as held while other votes give its card to another" {
  var lesson = started()
  finish(edit lesson)
  (flock, plan) = (copy lesson.flock(), copy lesson.plan())
  lesson.show_sampled(0)
  lesson.repaint(flock.swapped())
  is_undone = each(false, true)
  if is_undone { lesson.repaint(flock) }
  lesson.show_previous()
  expect lesson.plan() == plan
  expect lesson.reason() == if is_undone { :defending(:favor_black) } else { :held }
}

test "a goal's plan that comes back during a search stays, and keeps its goal unless it's beaten" {
  set_time_limit(120s)
  (goal, is_beaten) = each((Goal.compact, false), (Goal.favor_black, true))
  var lesson = Lesson(Pattern.two_huddles.flock(11), 9, goal)
  finish(edit lesson)
  plan = copy lesson.plan()
  lesson.show_sampled(3)
  lesson.search_longer()
  lesson.show_previous()
  expect lesson.goal() == goal
  finish(edit lesson)
  expect lesson.plan() == plan and (lesson.leaders.best(goal).plan != plan) == is_beaten
  expect lesson.reason() == if is_beaten { :held } else { :best_found(goal) }
  lesson.show_previous()
  expect lesson.reason() == :sampled(3)
}

test "the previous fences are judged on votes that were painted while they were down" {
  var lesson = Lesson.reopened(black_where(_ => false), bands(5), none)
  while not lesson.sample.is_full() { lesson.work() }
  lesson.show_sampled(0)

  // Black has the barest of majorities in every band.
  lesson.repaint(black_where(sheep => sheep % 27 < 14))
  expect lesson.leaders.best(:favor_black).election.seats(:black) == 5
}
