// What the lesson's claims come to for a class. These are only proved, and nothing here runs.
part of lesson

// Wherever the class has been and whatever it has painted, it can't come back to a card that says
// less than its old plan would.
pub proof fn coming_back_costs_no_card(start: Lesson, away: Lesson, back: Lesson, goal: Goal) {
  require back.district_count() == start.district_count()
  require away.cards_at(start.district_count()) == start.leaders and back.cards_keep_or_beat(away)

  spec had = start.leaders.best(goal).plan
  spec has = back.leaders.best(goal).plan
  spec before = Election(back.flock(), had)
  spec after = Election(back.flock(), has)
  claim match goal {
    :favor_black => after.seats(:black) >= before.seats(:black)
    :favor_white => after.seats(:white) >= before.seats(:white)
    :compact => has == had or has.rail_count() < had.rail_count()
    :close_races => after.close_races() >= before.close_races()
  }
}

// What "best found" promises, without using the goals' own ranking. The plans that the class can
// put up all have the same number of districts, and none does better at what a card says.
pub proof fn no_plan_on_show_beats_a_card(lesson: Lesson, rival: Plan) {
  require rival == lesson.plan()
    or lesson.own_plan() == rival
    or (lesson.standing.previous is some(previous) and previous.plan == rival)
    or lesson.sample.plans.has(rival)
    or any goal: Goal { rival == lesson.leaders.best(goal).plan }

  spec leaders = lesson.leaders
  spec election = Election(lesson.flock(), rival)
  claim rival.district_count == lesson.district_count()
  claim election.seats(:black) <= leaders.best(:favor_black).election.seats(:black)
  claim election.seats(:white) <= leaders.best(:favor_white).election.seats(:white)
  claim election.close_races() <= leaders.best(:close_races).election.close_races()
  claim rival.rail_count() >= leaders.best(:compact).rails
}

spec fn Lesson.after_press(self) -> Lesson {
  var lesson = self
  lesson.show_previous()
  lesson
}

// Flipping never loses a plan. No search can move the fences in between, since they await none.
pub proof fn two_presses_flip_back(start: Lesson) {
  require start.has_previous()

  spec once = start.after_press()
  spec twice = once.after_press()
  claim not once.plan().has_same_fences(start.plan()) and once.reason() is not :awaiting(_)
  claim twice.plan() == start.plan() and twice.after_press().plan() == once.plan()
  claim twice.flock() == start.flock() and twice.own_plan() == start.own_plan()
}
