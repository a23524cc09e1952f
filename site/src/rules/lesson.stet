// What the class has in front of it: a flock, the fences that stand, and the search for others.
// This file has the lesson and what's always true of it. The ways to change one are in lesson/.
import ./draft { Draft }
import ./election { Election }
import ./flock { Flock }
import ./goal { Goal }
import ./leaders { Leaders }
import ./plan { DistrictCount, Plan }
import ./sample { Sample }
import ./search { Search }
import ./shelf { Shelf }
import ./standing { Fences, Reason, Standing }

part lesson/fence_moves, lesson/own_plans, lesson/moving_on, lesson/searching, lesson/promises

pub type Lesson {
  pub readonly leaders: Leaders,
  pub readonly sample: Sample,
  standing: Standing,
  search: Search?,
  // The cards and the fences that the class has moved on from.
  shelf: Shelf,
  left_standing: Map<DistrictCount, Plan> = Map(),
  // The last draft that was put up at each number of districts.
  own_plans: Map<DistrictCount, Plan> = Map(),
}
  // Plans are only ever compared with others that have the same number of districts.
  claim @standing.fences.plan.district_count == @leaders.district_count()
  claim @sample.district_count() == @leaders.district_count()
  claim if @search is some(running) { running.is_for(@leaders.district_count()) }
  claim every count, plan in @left_standing { plan.district_count == count }
  claim every count, plan in @own_plans { plan.district_count == count }
  // Fences are called the best found only while they lead for that goal, on today's flock.
  claim if @standing.reason(@search is not none) is :best_found(goal) {
    @standing.fences.plan == @leaders.best(goal).plan and @search is none
  }
  claim if @standing.reason(@search is not none) is :awaiting(_) | :defending(_) {
    @search is not none
  }
  claim @search is not none or @sample.is_full()
  // Nobody can pull a plan from the heap that beats the best found.
  claim every plan in @sample.plans { @leaders.are_unbeaten_by(plan) }
  // Nor do the standing fences beat it, even if they were held while the flock changed.
  claim @leaders.are_unbeaten_by(@standing.fences.plan)
  // Nor does the class's own plan, whether or not it's standing.
  claim if @own_plans.get(@leaders.district_count()) is some(own) { @leaders.are_unbeaten_by(own) }
  // Nor do the previous fences.
  claim if @standing.previous is some(previous) { @leaders.are_unbeaten_by(previous.plan) }
  // A plan's number in the heap stays true while it waits for a search, and after it comes down.
  claim is_numbered_truly(@standing.fences, @sample)
  claim if @standing.previous is some(previous) { is_numbered_truly(previous, @sample) }
  // Only painting changes a vote, and only a draft changes the class's own plans.
  claim every pub method except [repaint] { @flock() == old @flock() }
  claim every pub method except [put_up, keep_as_own] { @own_plans == old @own_plans }
  // Nothing makes a card worse, or changes the fences at another number of districts.
  claim every pub method { @cards_keep_or_beat(old self) }
  claim every pub method { @cards_score_as_well_as(old self) }
  claim every pub method { @keeps_other_fences(old self) }
  // The two that are left out say for themselves what becomes of the previous fences.
  claim every pub method except [divide_into, put_up] { @standing.keeps_track(old @standing) }

spec fn is_numbered_truly(fences: Fences, sample: Sample) -> Bool {
  if fences.origin is :sampled(position) { sample.plans.get(position) == fences.plan }
}

spec fn Lesson.leaders_for(self, flock: Flock, district_count: DistrictCount) -> Leaders? {
  if flock == @leaders.flock and district_count == @district_count() { return @leaders }
  @shelf.find(flock, district_count)
}

// For every flock and number of districts that the class has seen, on show or on the shelf, the
// cards are no worse than they were there.
pub spec fn Lesson.cards_score_as_well_as(self, before: Lesson) -> Bool {
  every flock: Flock {
    every count: DistrictCount {
      if before.leaders_for(flock, count) is some(earlier) {
        @leaders_for(flock, count) is some(later) and later.score_as_well_as(earlier)
      }
    }
  }
}

// The cards that were last shown at this number of districts, or none if it hasn't been shown.
spec fn Lesson.cards_at(self, district_count: DistrictCount) -> Leaders? {
  if district_count == @district_count() { return @leaders }
  @shelf.latest(district_count)
}

// A card on show has the plan that it last had at this number of districts, unless another does
// better on today's votes. The cards at other numbers wait as they were left.
pub spec fn Lesson.cards_keep_or_beat(self, before: Lesson) -> Bool {
  (if before.cards_at(@district_count()) is some(earlier) { @leaders.keep_or_beat_all(earlier) })
    and every count: DistrictCount {
      count == @district_count() or @cards_at(count) == before.cards_at(count)
    }
}

// The fences that last stood at this number of districts, or none if it hasn't been shown.
spec fn Lesson.fences_at(self, district_count: DistrictCount) -> Plan? {
  if district_count == @district_count() { return @plan() }
  @left_standing.get(district_count)
}

// Fences only ever change at the number of districts that's on show.
pub spec fn Lesson.keeps_other_fences(self, before: Lesson) -> Bool {
  every count: DistrictCount {
    count == @district_count() or @fences_at(count) == before.fences_at(count)
  }
}

// A sampled plan stands until the search has found one for the goal.
pub fn Lesson.new(flock: Flock, district_count: DistrictCount, goal: Goal?) -> Lesson {
  claim result.flock() == flock
  claim result.district_count() == district_count and result.goal() == goal
  claim result.left_standing.is_empty() and result.own_plans.is_empty()
  claim not result.has_previous()

  sample = Sample(district_count)
  leaders = Leaders(flock, sample.plans[0])
  standing = Standing(sample.plans[0], :sampled(0), goal)
  Lesson { search: Search(leaders), leaders, sample, standing, shelf: Shelf() }
}

// Opens on `plan`, which is held if there's no goal. The search goes on from the plans that the
// cards had. Any spare plans belong to no card, and have to beat one to take it.
pub fn Lesson.reopened(
  flock: Flock,
  plan: Plan,
  goal: Goal?,
  cards: Map<Goal, Plan> = Map(),
  spares: [Plan] = [],
) -> Lesson {
  require every _, had in cards { had.district_count == plan.district_count }
  require every spare in spares { spare.district_count == plan.district_count }
  claim result.flock() == flock and result.plan() == plan and result.goal() == goal
  claim every card, had in cards {
    result.leaders.are_unbeaten_by(had) and result.leaders.keep_or_beat(card, had)
  }

  claim every spare in spares { result.leaders.are_unbeaten_by(spare) }
  claim result.left_standing.is_empty() and result.own_plans.is_empty()
  claim not result.has_previous()

  sample = Sample(plan.district_count)
  var leaders = Leaders(flock, plan)
  leaders.consider(sample.plans[0])
  leaders.reinstate_all(cards)
  leaders.consider_all(spares)
  standing = Standing(plan, if goal is some(wanted) { :leader(wanted) } else { :held }, goal)
  Lesson { search: Search(leaders), leaders, sample, standing, shelf: Shelf() }
}

pub fn Lesson.flock(self) -> read Flock { @leaders.flock }
pub fn Lesson.plan(self) -> read Plan { @standing.fences.plan }
pub fn Lesson.district_count(self) -> DistrictCount { @plan().district_count }
pub fn Lesson.reason(self) -> Reason { @standing.reason(@is_searching()) }
pub fn Lesson.election(self) -> Election { Election(@flock(), @plan()) }

// The goal that's picked, if any.
pub fn Lesson.goal(self) -> Goal? { @reason().goal() }
