// What the class has in front of it: a flock, the fences that stand, and the search for others.
import ./draft { Draft }
import ./election { Election }
import ./flock { Flock }
import ./goal { Goal }
import ./leaders { Leaders }
import ./plan { DistrictCount, Plan }
import ./sample { Sample }
import ./search { Search }
import ./shelf { Shelf }
import ./standing { Fences, Reason, Standing }

// The search runs in slices that are short enough to fit between two frames.
const steps_per_slice = 60
const samples_per_slice = 5

pub type Lesson {
  pub readonly leaders: Leaders,
  pub readonly sample: Sample,
  standing: Standing,
  search: Search?,
  shelf: Shelf,
  left_standing: Map<DistrictCount, Plan> = Map(),
  own_plans: Map<DistrictCount, Plan> = Map(),
}
  // Plans are only ever compared with others that have the same number of districts.
  claim @standing.fences.plan.district_count == @leaders.district_count()
  claim @sample.district_count() == @leaders.district_count()
  claim if @search is some(running) { running.is_for(@leaders.district_count()) }
  claim every count, plan in @left_standing { plan.district_count == count }
  claim every count, plan in @own_plans { plan.district_count == count }
  // Fences are called the best found only while they lead for that goal, on today's flock.
  claim if @standing.reason(@search is not none) is :best_found(goal) {
    @standing.fences.plan == @leaders.best(goal).plan and @search is none
  }
  claim if @standing.reason(@search is not none) is :awaiting(_) | :defending(_) {
    @search is not none
  }
  claim @search is not none or @sample.is_full()
  // Nobody can pull a plan from the heap that beats the best found.
  claim every plan in @sample.plans { @leaders.are_unbeaten_by(plan) }
  // Nor do the standing fences beat it, even if they were held while the flock changed.
  claim @leaders.are_unbeaten_by(@standing.fences.plan)
  // Nor does the class's own plan, whether or not it's standing.
  claim if @own_plans.get(@leaders.district_count()) is some(own) { @leaders.are_unbeaten_by(own) }
  // Nor do the previous fences.
  claim if @standing.previous is some(previous) { @leaders.are_unbeaten_by(previous.plan) }
  // A plan's number in the heap stays true while it waits for a search, and after it comes down.
  claim is_numbered_truly(@standing.fences, @sample)
  claim if @standing.previous is some(previous) { is_numbered_truly(previous, @sample) }
  // Only painting changes a vote, and only a draft changes the class's own plans.
  claim every pub method except [repaint] { @flock() == old @flock() }
  claim every pub method except [put_up, keep_as_own] { @own_plans == old @own_plans }
  // Nothing makes a card worse, or changes the fences at another number of districts.
  claim every pub method { @cards_keep_or_beat(old self) }
  claim every pub method { @cards_score_as_well_as(old self) }
  claim every pub method { @keeps_other_fences(old self) }
  // The two that are left out say for themselves what becomes of the previous fences.
  claim every pub method except [divide_into, put_up] { @standing.keeps_track(old @standing) }

spec fn is_numbered_truly(fences: Fences, sample: Sample) -> Bool {
  if fences.origin is :sampled(position) { sample.plans.get(position) == fences.plan }
}

spec fn Lesson.leaders_for(self, flock: Flock, district_count: DistrictCount) -> Leaders? {
  if flock == @leaders.flock and district_count == @district_count() { return @leaders }
  @shelf.find(flock, district_count)
}

// The cards that were last shown at this number of districts, or none if it hasn't been shown.
spec fn Lesson.cards_at(self, district_count: DistrictCount) -> Leaders? {
  if district_count == @district_count() { return @leaders }
  @shelf.latest(district_count)
}

// The fences that last stood at this number of districts, or none if it hasn't been shown.
spec fn Lesson.fences_at(self, district_count: DistrictCount) -> Plan? {
  if district_count == @district_count() { return @plan() }
  @left_standing.get(district_count)
}

// For every flock and number of districts that the class has seen, on show or on the shelf, the
// cards are no worse than they were there.
spec fn Lesson.cards_score_as_well_as(self, before: Lesson) -> Bool {
  every flock: Flock {
    every count: DistrictCount {
      if before.leaders_for(flock, count) is some(earlier) {
        @leaders_for(flock, count) is some(later) and later.score_as_well_as(earlier)
      }
    }
  }
}

// A card on show has the plan that it last had at this number of districts, unless another does
// better on today's votes. The cards at other numbers wait as they were left.
spec fn Lesson.cards_keep_or_beat(self, before: Lesson) -> Bool {
  (if before.cards_at(@district_count()) is some(earlier) { @leaders.keep_or_beat_all(earlier) })
    and every count: DistrictCount {
      count == @district_count() or @cards_at(count) == before.cards_at(count)
    }
}

// Fences only ever change at the number of districts that's on show.
spec fn Lesson.keeps_other_fences(self, before: Lesson) -> Bool {
  every count: DistrictCount {
    count == @district_count() or @fences_at(count) == before.fences_at(count)
  }
}

spec fn Lesson.keeps_other_own_plans(self, before: Lesson) -> Bool {
  every count: DistrictCount {
    count == @district_count() or @own_plans.get(count) == before.own_plans.get(count)
  }
}

// A sampled plan stands until the search has found one for the goal.
pub fn Lesson.new(flock: Flock, district_count: DistrictCount, goal: Goal?) -> Lesson {
  claim result.flock() == flock
  claim result.district_count() == district_count and result.goal() == goal
  claim result.left_standing.is_empty() and result.own_plans.is_empty()
  claim not result.has_previous()

  sample = Sample(district_count)
  leaders = Leaders(flock, sample.plans[0])
  standing = Standing(sample.plans[0], :sampled(0), goal)
  Lesson { search: Search(leaders), leaders, sample, standing, shelf: Shelf() }
}

// Opens on `plan`, which is held if there's no goal. The search goes on from the plans that the
// cards had. Any spare plans belong to no card, and have to beat one to take it.
pub fn Lesson.reopened(
  flock: Flock,
  plan: Plan,
  goal: Goal?,
  cards: Map<Goal, Plan> = Map(),
  spares: [Plan] = [],
) -> Lesson {
  require every _, had in cards { had.district_count == plan.district_count }
  require every spare in spares { spare.district_count == plan.district_count }
  claim result.flock() == flock and result.plan() == plan and result.goal() == goal
  claim every card, had in cards {
    result.leaders.are_unbeaten_by(had) and result.leaders.keep_or_beat(card, had)
  }

  claim every spare in spares { result.leaders.are_unbeaten_by(spare) }
  claim result.left_standing.is_empty() and result.own_plans.is_empty()
  claim not result.has_previous()

  sample = Sample(plan.district_count)
  var leaders = Leaders(flock, plan)
  leaders.consider(sample.plans[0])
  leaders.reinstate_all(cards)
  leaders.consider_all(spares)
  standing = Standing(plan, if goal is some(wanted) { :leader(wanted) } else { :held }, goal)
  Lesson { search: Search(leaders), leaders, sample, standing, shelf: Shelf() }
}

pub fn Lesson.flock(self) -> read Flock { @leaders.flock }
pub fn Lesson.plan(self) -> read Plan { @standing.fences.plan }
pub fn Lesson.district_count(self) -> DistrictCount { @plan().district_count }
pub fn Lesson.reason(self) -> Reason { @standing.reason(@is_searching()) }
pub fn Lesson.election(self) -> Election { Election(@flock(), @plan()) }
pub fn Lesson.is_searching(self) -> Bool { @search is not none }
pub fn Lesson.progress(self) -> F64 { @search?.progress() else 1.0 }

// The goal that's picked, if any.
pub fn Lesson.goal(self) -> Goal? { @standing.goal() }

pub fn Lesson.has_previous(self) -> Bool { @standing.previous is not none }

// Does nothing if there are no previous fences.
pub fn Lesson.show_previous(edit self) {
  claim @leaders == old @leaders
  claim @reason() is not :awaiting(_) or not old @has_previous()
  claim match old @standing.previous {
    some(previous) => @plan() == previous.plan and match previous.origin {
      :leader(goal) => if @plan() == @leaders.best(goal).plan {
        @goal() == goal
      } else {
        @reason() == :held
      }
      :sampled(position) => @reason() == :sampled(position)
      :held => @reason() == :held
    }
    none => identical(self, old self)
  }

  previous = copy @standing.previous else return
  @standing.stand(previous.plan, previous.origin_now(@leaders))
}

// Moves the fences to this goal's leader, or has them move when the search is over.
pub fn Lesson.follow(edit self, goal: Goal) {
  claim @leaders == old @leaders
  claim @goal() == goal
  claim if old @is_searching() {
    @reason() == :awaiting(goal) and @plan() == old @plan()
  } else {
    @reason() == :best_found(goal) and @plan() == @leaders.best(goal).plan
  }

  if @is_searching() {
    @standing.await_search(goal)
  } else {
    @standing.stand(@leaders.best(goal).plan, :leader(goal))
  }
}

// Leaves the fences where they are, whatever is painted or found.
pub fn Lesson.hold(edit self) {
  claim @leaders == old @leaders and @plan() == old @plan()
  claim if old @goal() is none { identical(self, old self) } else { @reason() == :held }

  if @goal() is not none { @standing.stand(@plan(), :held) }
}

pub fn Lesson.show_sampled(edit self, position: Int) {
  claim @leaders == old @leaders
  claim @reason() == :sampled(position)

  @standing.stand(@sample.plans[position], :sampled(position))
}

// The last draft that was put up at this number of districts.
pub fn Lesson.own_plan(self) -> read Plan? { @own_plans.get(@district_count()) }

// It doesn't matter how those fences came to stand, or what their districts are called.
pub fn Lesson.is_showing_own(self) -> Bool {
  @goal() is none and @own_plan() is some(own) and own.has_same_fences(@plan())
}

// Does nothing if the class has no plan of its own here.
pub fn Lesson.show_own(edit self) {
  claim @leaders == old @leaders
  claim match @own_plan() {
    some(own) => @plan() == own and @reason() == :held and @is_showing_own()
    none => identical(self, old self)
  }

  if @own_plan() is some(own) { @standing.stand(own, :held) }
}

// Returns false, and does nothing, if the draft breaks a rule for districts.
pub fn Lesson.put_up(edit self, draft: Draft) -> Bool {
  require draft.district_count == @district_count()
  claim result == draft.keeps_the_rules()
  claim @keeps_other_own_plans(old self)
  claim if @plan().has_same_fences(old @plan()) {
    @standing.previous == old @standing.previous
  } else {
    @standing.previous is some(previous) and previous.plan == old @plan()
  }

  claim if result {
    draft.shows(@plan()) and @own_plan() == @plan() and @reason() == :held
  } else {
    identical(self, old self)
  }

  drawn = draft.plan() else return false
  @hold()
  @keep_as_own(drawn)
  @show_own()
  true
}

// The plan may take a goal's card, so this can't be done while fences stand as the best found.
pub fn Lesson.keep_as_own(edit self, plan: Plan) {
  require plan.district_count == @district_count() and @reason() is not :best_found(_)
  claim @plan() == old @plan() and @reason() == old @reason()
  claim @own_plan() == plan and @keeps_other_own_plans(old self)

  @leaders.consider(plan)
  @own_plans[plan.district_count] = plan
}

// The sample, the class's own plan and the old leaders are judged again on the new votes. The
// search goes on from the best of them, and of any that were found for these votes before.
pub fn Lesson.repaint(edit self, flock: Flock) {
  claim @flock() == flock and @plan() == old @plan() and @goal() == old @goal()

  if flock == @flock() { return }
  @shelf.put(@leaders)
  var leaders = @shelf.resume(flock, @plan())
  spec resumed = leaders
  leaders.consider_all(@sample.plans)
  if @own_plan() is some(own) { leaders.consider(own) }

  // The count of tries seeds the search, so fences that take no card are left out of it.
  if @standing.previous is some(previous) and leaders.are_beaten_by(previous.plan) {
    leaders.consider(previous.plan)
  }

  prove leaders.keep_or_beat_all(resumed)
  proof keep_or_beat_twice(@leaders, resumed, leaders)
  prove if @shelf.find(flock, @district_count()) is some(kept) { leaders.score_as_well_as(kept) }

  @leaders = leaders
  @search = Search(@leaders)
  @standing.await_search(@goal())
}

proof fn keep_or_beat_twice(first: Leaders, second: Leaders, third: Leaders) {
  require second.keep_or_beat_all(first)
    and third.keep_or_beat_all(second)
    and third.flock == second.flock
  claim third.keep_or_beat_all(first) and third.score_as_well_as(second)
}

// With no goal to follow, the fences that last stood at this number go back up, as held.
pub fn Lesson.divide_into(edit self, district_count: DistrictCount) {
  claim @district_count() == district_count and @goal() == old @goal()
  claim if district_count == old @district_count() { identical(self, old self) }
  claim if district_count != old @district_count() { not @has_previous() }
  claim if district_count != old @district_count() and old @goal() is none {
    match (old self).fences_at(district_count) {
      some(earlier) => @plan() == earlier and @reason() == :held
      none => @reason() == :sampled(0)
    }
  }

  if district_count == @district_count() { return }
  goal = @goal()
  @shelf.put(@leaders)
  @left_standing[@leaders.district_count()] = @standing.fences.plan
  @sample = Sample(district_count)
  @leaders = @shelf.resume(copy @leaders.flock, @sample.plans[0])
  if goal is none and @left_standing.get(district_count) is some(earlier) {
    // The votes may have changed since they stood, so they're judged again.
    @leaders.consider(earlier)
    @standing = Standing(earlier, :held, none)
  } else {
    @standing = Standing(@sample.plans[0], :sampled(0), goal)
  }

  if @own_plans.get(district_count) is some(own) { @leaders.consider(own) }
  @search = Search(@leaders)
}

pub fn Lesson.search_longer(edit self) {
  claim @leaders == old @leaders and @plan() == old @plan() and @goal() == old @goal()
  claim @is_searching()
  claim if old @is_searching() { identical(self, old self) }

  if @is_searching() { return }
  @search = Search(@leaders)
  @standing.await_search(@goal())
}

// Does the next slice of work, which is to fill the sample and then to search.
pub fn Lesson.work(edit self) {
  claim @district_count() == old @district_count()
  claim if old @reason() is :defending(goal) and not @is_searching() {
    @reason() == if @plan() == @leaders.best(goal).plan { :best_found(goal) } else { :held }
  } else {
    @goal() == old @goal()
  }

  claim if old @reason() is :awaiting(goal) {
    @reason() == if @is_searching() { :awaiting(goal) } else { :best_found(goal) }
  } else {
    @plan() == old @plan()
  }

  if not @sample.is_full() {
    for _ in 0..samples_per_slice {
      invariant @leaders.keep_or_beat_all(old @leaders)

      @sample_one()
    }

    return
  }

  var search = @search.take() else return
  search.advance(edit @leaders, steps_per_slice)
  if search.is_finished() { @standing.end_search(@leaders) } else { @search = search }
}

fn Lesson.sample_one(edit self) {
  claim @leaders.keep_or_beat_all(old @leaders)

  if not @sample.is_full() { @leaders.consider(@sample.grow()) }
}

spec fn Lesson.after_press(self) -> Lesson {
  var lesson = self
  lesson.show_previous()
  lesson
}

// Flipping never loses a plan. No search can move the fences in between, since they await none.
pub proof fn two_presses_flip_back(start: Lesson) {
  require start.has_previous()

  spec once = start.after_press()
  spec twice = once.after_press()
  claim not once.plan().has_same_fences(start.plan()) and once.reason() is not :awaiting(_)
  claim twice.plan() == start.plan() and twice.after_press().plan() == once.plan()
  claim twice.flock() == start.flock() and twice.own_plan() == start.own_plan()
}

// Wherever the class has been and whatever it has painted, it can't come back to a card that says
// less than its old plan would.
pub proof fn coming_back_costs_no_card(start: Lesson, away: Lesson, back: Lesson, goal: Goal) {
  require back.district_count() == start.district_count()
  require away.cards_at(start.district_count()) == start.leaders and back.cards_keep_or_beat(away)

  spec had = start.leaders.best(goal).plan
  spec has = back.leaders.best(goal).plan
  spec before = Election(back.flock(), had)
  spec after = Election(back.flock(), has)
  claim match goal {
    :favor_black => after.seats(:black) >= before.seats(:black)
    :favor_white => after.seats(:white) >= before.seats(:white)
    :compact => has == had or has.rail_count() < had.rail_count()
    :close_races => after.close_races() >= before.close_races()
  }
}

// What "best found" promises, without using the goals' own ranking. The plans that the class can
// put up all have the same number of districts, and none does better at what a card says.
pub proof fn no_plan_on_show_beats_a_card(lesson: Lesson, rival: Plan) {
  require rival == lesson.plan()
    or lesson.own_plan() == rival
    or (lesson.standing.previous is some(previous) and previous.plan == rival)
    or lesson.sample.plans.has(rival)
    or any goal: Goal { rival == lesson.leaders.best(goal).plan }

  spec leaders = lesson.leaders
  spec election = Election(lesson.flock(), rival)
  claim rival.district_count == lesson.district_count()
  claim election.seats(:black) <= leaders.best(:favor_black).election.seats(:black)
  claim election.seats(:white) <= leaders.best(:favor_white).election.seats(:white)
  claim election.close_races() <= leaders.best(:close_races).election.close_races()
  claim rival.rail_count() >= leaders.best(:compact).rails
}
