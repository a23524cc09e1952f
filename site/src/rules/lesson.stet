// What the class has in front of it: a flock, the fences that stand, and the search for others.
import ./election { Election }
import ./flock { Flock }
import ./goal { Goal }
import ./leaders { Leaders }
import ./plan { DistrictCount, Plan }
import ./redraw
import ./search { Search }

// The search runs in slices that are short enough to fit between two frames.
const steps_per_slice = 50

// Why the standing fences are there, which is all that the page may say about them.
pub type Reason = best_found(Goal) | awaiting(Goal) | held

pub type Lesson {
  pub readonly leaders: Leaders,
  pub readonly plan: Plan,
  pub readonly reason: Reason,
  search: Search?,
}
  // Fences are called the best found only while they lead for that goal, on today's flock.
  claim if @reason is :best_found(goal) { @plan == @leaders.best(goal).plan and @search is none }

pub fn Lesson.new(flock: Flock, district_count: DistrictCount, goal: Goal) -> Lesson {
  claim result.flock() == flock

  plan = redraw.furrows(district_count)
  leaders = Leaders(flock, plan)
  Lesson { search: Search(leaders), leaders, plan, reason: :awaiting(goal) }
}

pub fn Lesson.flock(self) -> read Flock { @leaders.flock }
pub fn Lesson.election(self) -> Election { Election(@flock(), @plan) }
pub fn Lesson.is_searching(self) -> Bool { @search is not none }
pub fn Lesson.progress(self) -> F64 { @search?.progress() else 1.0 }

// The goal that the fences follow, if any.
pub fn Lesson.goal(self) -> Goal? {
  match @reason {
    :best_found(goal) | :awaiting(goal) => goal
    :held => none
  }
}

// Moves the fences to this goal's leader, or has them move when the search is over.
pub fn Lesson.follow(edit self, goal: Goal) {
  claim @flock() == old @flock()

  if @is_searching() {
    @reason = :awaiting(goal)
  } else {
    @plan = @leaders.best(goal).plan
    @reason = :best_found(goal)
  }
}

// Leaves the fences where they are, whatever is painted or found.
pub fn Lesson.hold(edit self) {
  claim @flock() == old @flock() and @plan == old @plan

  @reason = :held
}

// The old leaders are judged again on the new votes, and the search goes on from the best of them.
pub fn Lesson.repaint(edit self, flock: Flock) {
  claim @flock() == flock and @plan == old @plan

  if flock == @flock() { return }
  var leaders = Leaders(flock, @plan)
  for goal in Goal.all { leaders.consider(@leaders.best(goal).plan) }
  @search_from(leaders)
}

pub fn Lesson.divide_into(edit self, district_count: DistrictCount) {
  claim @flock() == old @flock()

  if district_count == @plan.district_count { return }
  plan = redraw.furrows(district_count)
  @search_from(Leaders(@flock(), plan))
  @plan = plan
}

pub fn Lesson.search_longer(edit self) {
  claim @leaders == old @leaders

  if not @is_searching() { @search_from(copy @leaders) }
}

fn Lesson.search_from(edit self, take leaders: Leaders) {
  if @reason is :best_found(goal) { @reason = :awaiting(goal) }
  @search = Search(leaders)
  @leaders = leaders
}

// Does the next slice of the search, if there is one.
pub fn Lesson.work(edit self) {
  claim @flock() == old @flock()
  claim if old @goal() is none { @plan == old @plan }

  var search = @search.take() else return
  search.advance(edit @leaders, steps_per_slice)
  if not search.is_finished() { @search = search } else if @goal() is some(goal) { @follow(goal) }
}
