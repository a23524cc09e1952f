// What the class has in front of it: a flock, the fences that stand, and the search for others.
import ./draft { Draft }
import ./election { Election }
import ./flock { Flock }
import ./goal { Goal, Outcome }
import ./leaders { Leaders }
import ./plan { DistrictCount, Plan }
import ./sample { Sample }
import ./search { Search }
import ./shelf { Shelf }

// The search runs in slices that are short enough to fit between two frames.
const steps_per_slice = 60
const samples_per_slice = 5

// Why the standing fences are there, which is all that the page may say about them. When a search
// ends, it moves fences that are awaiting it. Those that are defending a goal's card were brought
// back during it, and stay even if they're beaten.
pub type Reason =
  | best_found(Goal)
  | awaiting(Goal)
  | defending(Goal)
  | sampled(position: Int)
  | held

fn Reason.goal(self) -> Goal? {
  match self {
    :best_found(goal) | :awaiting(goal) | :defending(goal) => goal
    :sampled(_) | :held => none
  }
}

fn Reason.while_searching(self) -> Reason {
  if @goal() is some(goal) { :awaiting(goal) } else { self }
}

// Fences that have come down, and what they stood as.
type Previous { plan: Plan, origin: Reason }

pub type Lesson {
  pub readonly leaders: Leaders,
  pub readonly plan: Plan,
  pub readonly reason: Reason,
  pub readonly sample: Sample,
  // What the standing fences stood as before they began to wait for a search.
  origin: Reason,
  previous: Previous? = none,
  search: Search?,
  shelf: Shelf,
  left_standing: Map<DistrictCount, Plan> = Map(),
  own_plans: Map<DistrictCount, Plan> = Map(),
}
  // Plans are only ever compared with others that have the same number of districts.
  claim @leaders.district_count() == @plan.district_count
  claim @sample.district_count() == @plan.district_count
  claim if @search is some(running) { running.is_for(@plan.district_count) }
  claim every count, plan in @left_standing { plan.district_count == count }
  claim every count, plan in @own_plans { plan.district_count == count }
  // Fences are called the best found only while they lead for that goal, on today's flock.
  claim if @reason is :best_found(goal) { @plan == @leaders.best(goal).plan and @search is none }
  claim if @reason is :awaiting(_) | :defending(_) { @search is not none }
  claim if @reason is :sampled(position) { @sample.plans.get(position) == @plan }
  claim @search is not none or @sample.is_full()
  // Nobody can pull a plan from the heap that beats the best found.
  claim every plan in @sample.plans { is_no_better(plan, @leaders) }
  // Nor do the standing fences beat it, even if they were held while the flock changed.
  claim is_no_better(@plan, @leaders)
  // Nor does the class's own plan, whether or not it's standing.
  claim if @own_plans.get(@plan.district_count) is some(own) { is_no_better(own, @leaders) }
  // Nor do the previous fences, which are always other rails round as many districts.
  claim if @previous is some(previous) { is_no_better(previous.plan, @leaders) }
  claim if @previous is some(previous) {
    previous.plan.district_count == @plan.district_count
      and not previous.plan.has_same_fences(@plan)
  }
  // A plan's number in the heap stays true while it waits for a search, and after it comes down.
  claim @reason is :awaiting(_) or @origin == @reason
  claim if @origin is :sampled(position) { @sample.plans.get(position) == @plan }
  claim if @previous is some(previous) and previous.origin is :sampled(position) {
    @sample.plans.get(position) == previous.plan
  }

spec fn is_no_better(plan: Plan, leaders: Leaders) -> Bool {
  every goal: Goal {
    not goal.prefers(Outcome(leaders.flock, plan), leaders.best(goal))
  }
}

spec fn Lesson.leaders_for(self, flock: Flock, district_count: DistrictCount) -> Leaders? {
  if flock == @leaders.flock and district_count == @plan.district_count { return @leaders }
  @shelf.find(flock, district_count)
}

// The cards that were last shown at this number of districts, or none if it hasn't been shown.
spec fn Lesson.cards_at(self, district_count: DistrictCount) -> Leaders? {
  if district_count == @plan.district_count { return @leaders }
  @shelf.latest(district_count)
}

// The fences that last stood at this number of districts, or none if it hasn't been shown.
spec fn Lesson.fences_at(self, district_count: DistrictCount) -> Plan? {
  if district_count == @plan.district_count { return @plan }
  @left_standing.get(district_count)
}

spec fn Lesson.remembers(self, before: Lesson) -> Bool {
  @remembers_leaders(before)
    and @keeps_cards(before)
    and @remembers_fences(before)
    and @own_plans == before.own_plans
}

// Whatever had been found, for any flock and number of districts, has been kept or bettered.
spec fn Lesson.remembers_leaders(self, before: Lesson) -> Bool {
  every flock: Flock {
    every count: DistrictCount {
      if before.leaders_for(flock, count) is some(earlier) {
        @leaders_for(flock, count) is some(later) and later.are_no_worse_than(earlier)
      }
    }
  }
}

// A card on show has the plan that it last had at this number of districts, unless another does
// better on today's votes. The cards at other numbers wait as they were left.
spec fn Lesson.keeps_cards(self, before: Lesson) -> Bool {
  (if before.cards_at(@plan.district_count) is some(earlier) { @leaders.carry_on_from(earlier) })
    and every count: DistrictCount {
      count == @plan.district_count or @cards_at(count) == before.cards_at(count)
    }
}

// Fences only ever change at the number of districts that's on show.
spec fn Lesson.remembers_fences(self, before: Lesson) -> Bool {
  every count: DistrictCount {
    count == @plan.district_count or @fences_at(count) == before.fences_at(count)
  }
}

spec fn Lesson.keeps_other_own_plans(self, before: Lesson) -> Bool {
  every count: DistrictCount {
    count == @plan.district_count or @own_plans.get(count) == before.own_plans.get(count)
  }
}

// The previous fences change just when a rail does, and are then the ones that came down.
spec fn Lesson.keeps_track(self, before: Lesson) -> Bool {
  taken_down = Previous { plan: before.plan, origin: before.origin }
  @previous == (if @plan.has_same_fences(before.plan) { before.previous } else { some(taken_down) })
    and if @reason is :awaiting(_) { @origin == before.origin }
}

// A sampled plan stands until the search has found one for the goal.
fn opening_reason(goal: Goal?) -> Reason {
  if goal is some(wanted) { :awaiting(wanted) } else { :sampled(0) }
}

pub fn Lesson.new(flock: Flock, district_count: DistrictCount, goal: Goal?) -> Lesson {
  claim result.flock() == flock
  claim result.plan.district_count == district_count and result.goal() == goal
  claim result.left_standing.is_empty() and result.own_plans.is_empty()
  claim not result.has_previous()

  sample = Sample(district_count)
  plan = copy sample.plans[0]
  leaders = Leaders(flock, plan)
  reason = opening_reason(goal)
  Lesson {
    search: Search(leaders),
    leaders,
    plan,
    sample,
    reason,
    origin: :sampled(0),
    shelf: Shelf(),
  }
}

// Opens on `plan`, which is held if there's no goal. The search goes on from the plans found,
// which are those that the cards had, in the order of the goals.
pub fn Lesson.reopened(flock: Flock, plan: Plan, goal: Goal?, found: [Plan?]) -> Lesson {
  require every entry in found {
    if entry is some(other) { other.district_count == plan.district_count }
  }

  claim result.flock() == flock and result.plan == plan and result.goal() == goal
  claim every entry in found {
    if entry is some(other) { is_no_better(other, result.leaders) }
  }

  claim every card: Goal {
    if Int(card) < found.size and found[Int(card)] is some(had) {
      result.leaders.keep_or_beat(card, had)
    }
  }

  claim result.left_standing.is_empty() and result.own_plans.is_empty()
  claim not result.has_previous()

  sample = Sample(plan.district_count)
  var leaders = Leaders(flock, plan)
  leaders.consider(sample.plans[0])
  for done, entry in found {
    invariant is_no_better(plan, leaders) and is_no_better(sample.plans[0], leaders)
    invariant every earlier in found[..done] {
      if earlier is some(judged) { is_no_better(judged, leaders) }
    }

    invariant every card: Goal {
      if Int(card) < done and found[Int(card)] is some(had) { leaders.keep_or_beat(card, had) }
    }

    other = entry else continue
    if Goal.all.get(done) is some(card) {
      leaders.reinstate(card, other)
    } else {
      leaders.consider(other)
    }
  }

  reason: Reason = if goal is some(wanted) { :awaiting(wanted) } else { :held }
  Lesson { search: Search(leaders), leaders, plan, sample, reason, origin: reason, shelf: Shelf() }
}

pub fn Lesson.flock(self) -> read Flock { @leaders.flock }
pub fn Lesson.election(self) -> Election { Election(@flock(), @plan) }
pub fn Lesson.is_searching(self) -> Bool { @search is not none }
pub fn Lesson.progress(self) -> F64 { @search?.progress() else 1.0 }

// The goal that's picked, if any.
pub fn Lesson.goal(self) -> Goal? { @reason.goal() }

// Puts up a plan. The fences that it takes down become the previous ones, if any rail moves.
fn Lesson.stand(edit self, take plan: Plan, reason: Reason) {
  proved require plan.district_count == @plan.district_count and is_no_better(plan, @leaders)
  proved require match reason {
    :best_found(goal) => plan == @leaders.best(goal).plan and not @is_searching()
    :awaiting(_) | :defending(_) => @is_searching()
    :sampled(position) => @sample.plans.get(position) == plan
    :held => true
  }

  if not plan.has_same_fences(@plan) { @previous = Previous { plan: @plan, origin: @origin } }
  @plan = plan
  @reason = reason
  @origin = reason
}

pub fn Lesson.has_previous(self) -> Bool { @previous is not none }

// Does nothing if there are no previous fences.
pub fn Lesson.show_previous(edit self) {
  claim @flock() == old @flock() and @leaders == old @leaders
  claim @remembers(old self)
  claim @keeps_track(old self)
  claim @reason is not :awaiting(_) or not old @has_previous()
  claim match old @previous {
    some(previous) => @plan == previous.plan and match previous.origin.goal() {
      some(goal) => if @plan == @leaders.best(goal).plan {
        @goal() == goal
      } else {
        @reason == :held
      }
      none => @reason == previous.origin
    }
    none => identical(self, old self)
  }

  Previous { plan, origin } = copy @previous else return
  reason = if origin.goal() is some(goal) { @reason_under(goal, plan) } else { origin }
  @stand(plan, reason)
}

// What a goal's plan stands as when it comes back. It may have lost the goal's card meanwhile.
fn Lesson.reason_under(self, goal: Goal, plan: Plan) -> Reason {
  if plan != @leaders.best(goal).plan { return :held }
  if @is_searching() { :defending(goal) } else { :best_found(goal) }
}

// Moves the fences to this goal's leader, or has them move when the search is over.
pub fn Lesson.follow(edit self, goal: Goal) {
  claim @flock() == old @flock() and @leaders == old @leaders
  claim @goal() == goal
  claim @remembers(old self)
  claim @keeps_track(old self)
  claim if old @is_searching() {
    @reason == :awaiting(goal) and @plan == old @plan
  } else {
    @reason == :best_found(goal) and @plan == @leaders.best(goal).plan
  }

  if @is_searching() {
    @reason = :awaiting(goal)
  } else {
    @stand(@leaders.best(goal).plan, :best_found(goal))
  }
}

// Leaves the fences where they are, whatever is painted or found.
pub fn Lesson.hold(edit self) {
  claim @flock() == old @flock() and @leaders == old @leaders and @plan == old @plan
  claim if old @goal() is none { identical(self, old self) } else { @reason == :held }
  claim @remembers(old self)
  claim @keeps_track(old self)

  if @goal() is not none { @stand(@plan, :held) }
}

pub fn Lesson.show_sampled(edit self, position: Int) {
  claim @flock() == old @flock() and @leaders == old @leaders
  claim @reason == :sampled(position)
  claim @remembers(old self)
  claim @keeps_track(old self)

  @stand(@sample.plans[position], :sampled(position))
}

// The last draft that was put up at this number of districts.
pub fn Lesson.own_plan(self) -> read Plan? { @own_plans.get(@plan.district_count) }

// It doesn't matter how those fences came to stand, or what their districts are called.
pub fn Lesson.is_showing_own(self) -> Bool {
  @goal() is none and @own_plan() is some(own) and own.has_same_fences(@plan)
}

// Does nothing if the class has no plan of its own here.
pub fn Lesson.show_own(edit self) {
  claim @flock() == old @flock() and @leaders == old @leaders
  claim @remembers(old self)
  claim @keeps_track(old self)
  claim match @own_plan() {
    some(own) => @plan == own and @reason == :held and @is_showing_own()
    none => identical(self, old self)
  }

  if @own_plan() is some(own) { @stand(own, :held) }
}

// Returns false, and does nothing, if the draft breaks a rule for districts.
pub fn Lesson.put_up(edit self, draft: Draft) -> Bool {
  require draft.district_count == @plan.district_count
  claim result == draft.keeps_the_rules()
  claim @flock() == old @flock()
  claim @remembers_leaders(old self) and @keeps_cards(old self) and @remembers_fences(old self)
  claim @keeps_other_own_plans(old self)
  claim if @plan.has_same_fences(old @plan) {
    @previous == old @previous
  } else {
    @previous is some(previous) and previous.plan == old @plan
  }

  claim if result {
    draft.shows(@plan) and @own_plan() == @plan and @reason == :held
  } else {
    identical(self, old self)
  }

  drawn = draft.plan() else return false
  @hold()
  @keep_as_own(drawn)
  @show_own()
  true
}

// The plan may take a goal's card, so this can't be done while fences stand as the best found.
pub fn Lesson.keep_as_own(edit self, plan: Plan) {
  require plan.district_count == @plan.district_count and @reason is not :best_found(_)
  claim @flock() == old @flock() and @plan == old @plan and @reason == old @reason
  claim @remembers_leaders(old self) and @keeps_cards(old self) and @remembers_fences(old self)
  claim @own_plan() == plan and @keeps_other_own_plans(old self)
  claim @keeps_track(old self)

  @leaders.consider(plan)
  @own_plans[plan.district_count] = plan
}

// The sample, the class's own plan and the old leaders are judged again on the new votes. The
// search goes on from the best of them, and of any that were found for these votes before.
pub fn Lesson.repaint(edit self, flock: Flock) {
  claim @flock() == flock and @plan == old @plan and @goal() == old @goal()
  claim @remembers(old self)
  claim @keeps_track(old self)

  if flock == @flock() { return }
  @shelf.put(@leaders)
  var leaders = @shelf.resume(flock, @plan)
  spec resumed = leaders
  for done, plan in @sample.plans {
    invariant leaders.carry_on_from(resumed)
    invariant every judged in @sample.plans[..done] { is_no_better(judged, leaders) }

    leaders.consider(plan)
  }

  if @own_plan() is some(own) { leaders.consider(own) }

  // The count of tries seeds the search, so fences that take no card are left out of it.
  if @previous is some(previous) and leaders.are_beaten_by(previous.plan) {
    leaders.consider(previous.plan)
  }

  prove leaders.carry_on_from(resumed)
  proof leaders_carry_on_twice(@leaders, resumed, leaders)
  prove if @shelf.find(flock, @plan.district_count) is some(kept) {
    leaders.are_no_worse_than(kept)
  }

  @leaders = leaders
  @search = Search(@leaders)
  @reason = @reason.while_searching()
}

proof fn leaders_carry_on_twice(first: Leaders, second: Leaders, third: Leaders) {
  require second.carry_on_from(first)
    and third.carry_on_from(second)
    and third.flock == second.flock
  claim third.carry_on_from(first) and third.are_no_worse_than(second)
}

// With no goal to follow, the fences that last stood at this number go back up, as held.
pub fn Lesson.divide_into(edit self, district_count: DistrictCount) {
  claim @flock() == old @flock()
  claim @plan.district_count == district_count and @goal() == old @goal()
  claim if district_count == old @plan.district_count { identical(self, old self) }
  claim @remembers(old self)
  claim if district_count != old @plan.district_count { not @has_previous() }
  claim if district_count != old @plan.district_count and old @goal() is none {
    match (old self).fences_at(district_count) {
      some(earlier) => @plan == earlier and @reason == :held
      none => @reason == :sampled(0)
    }
  }

  if district_count == @plan.district_count { return }
  is_following = @goal() is not none
  @reason = opening_reason(@goal())
  @origin = :sampled(0)
  @previous = none
  @shelf.put(@leaders)
  @left_standing[@plan.district_count] = @plan
  @sample = Sample(district_count)
  @plan = @sample.plans[0]
  @leaders = @shelf.resume(copy @leaders.flock, @plan)
  if not is_following and @left_standing.get(district_count) is some(earlier) {
    // The votes may have changed since they stood, so they're judged again.
    @leaders.consider(earlier)
    @plan = earlier
    @reason = :held
    @origin = :held
  }

  if @own_plans.get(district_count) is some(own) { @leaders.consider(own) }
  @search = Search(@leaders)
}

pub fn Lesson.search_longer(edit self) {
  claim @leaders == old @leaders and @plan == old @plan and @goal() == old @goal()
  claim @is_searching()
  claim if old @is_searching() { identical(self, old self) }
  claim @remembers(old self)
  claim @keeps_track(old self)

  if @is_searching() { return }
  @search = Search(@leaders)
  @reason = @reason.while_searching()
}

// Does the next slice of work, which is to fill the sample and then to search.
pub fn Lesson.work(edit self) {
  claim @flock() == old @flock()
  claim @plan.district_count == old @plan.district_count
  claim if old @reason is :defending(goal) and not @is_searching() {
    @reason == if @plan == @leaders.best(goal).plan { :best_found(goal) } else { :held }
  } else {
    @goal() == old @goal()
  }

  claim if old @reason is :awaiting(goal) {
    @reason == if @is_searching() { :awaiting(goal) } else { :best_found(goal) }
  } else {
    @plan == old @plan
  }

  claim @remembers(old self)
  claim @keeps_track(old self)

  // Searching never makes a leader worse.
  claim every goal: Goal {
    not goal.prefers((old @leaders).best(goal), @leaders.best(goal))
  }

  if not @sample.is_full() {
    for _ in 0..samples_per_slice {
      invariant @leaders.carry_on_from(old @leaders)

      @sample_one()
    }

    return
  }

  var search = @search.take() else return
  search.advance(edit @leaders, steps_per_slice)
  is_over = search.is_finished()
  @search = search
  if not is_over { return }

  // A goal's fences end the search as the best found, unless they're defending and were beaten.
  if @reason is :awaiting(goal) { @stand(@leaders.best(goal).plan, :defending(goal)) }
  @search = none
  if @reason is :defending(goal) {
    @reason = if @plan == @leaders.best(goal).plan { :best_found(goal) } else { :held }
    @origin = @reason
  }
}

fn Lesson.sample_one(edit self) {
  claim @leaders.carry_on_from(old @leaders)

  if not @sample.is_full() { @leaders.consider(@sample.grow()) }
}

spec fn Lesson.after_press(self) -> Lesson {
  var lesson = self
  lesson.show_previous()
  lesson
}

// Flipping never loses a plan. No search can move the fences in between, since they await none.
pub proof fn two_presses_flip_back(start: Lesson) {
  require start.has_previous()

  spec once = start.after_press()
  spec twice = once.after_press()
  claim not once.plan.has_same_fences(start.plan) and once.reason is not :awaiting(_)
  claim twice.plan == start.plan and twice.after_press().plan == once.plan
  claim twice.flock() == start.flock() and twice.own_plan() == start.own_plan()
}

// Wherever the class has been and whatever it has painted, it can't come back to a card that says
// less than its old plan would.
pub proof fn coming_back_costs_no_card(start: Lesson, away: Lesson, back: Lesson, goal: Goal) {
  require back.plan.district_count == start.plan.district_count
  require away.cards_at(start.plan.district_count) == start.leaders and back.keeps_cards(away)

  spec had = start.leaders.best(goal).plan
  spec has = back.leaders.best(goal).plan
  spec before = Election(back.flock(), had)
  spec after = Election(back.flock(), has)
  claim match goal {
    :favor_black => after.seats(:black) >= before.seats(:black)
    :favor_white => after.seats(:white) >= before.seats(:white)
    :compact => has == had or has.rail_count() < had.rail_count()
    :close_races => after.close_races() >= before.close_races()
  }
}

// What "best found" promises, without using the goals' own ranking. The plans that the class can
// put up all have the same number of districts, and none does better at what a card says.
pub proof fn no_plan_on_show_beats_a_card(lesson: Lesson, rival: Plan) {
  require rival == lesson.plan
    or lesson.own_plan() == rival
    or (lesson.previous is some(previous) and previous.plan == rival)
    or lesson.sample.plans.has(rival)
    or any goal: Goal { rival == lesson.leaders.best(goal).plan }

  spec leaders = lesson.leaders
  spec election = Election(lesson.flock(), rival)
  claim rival.district_count == lesson.plan.district_count
  claim election.seats(:black) <= leaders.best(:favor_black).election.seats(:black)
  claim election.seats(:white) <= leaders.best(:favor_white).election.seats(:white)
  claim election.close_races() <= leaders.best(:close_races).election.close_races()
  claim rival.rail_count() >= leaders.best(:compact).rails
}
