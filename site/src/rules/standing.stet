// The fences that stand, why they do, and the ones that stood before them.
import ./goal { Goal }
import ./leaders { Leaders }
import ./plan { Plan }

// What fences went up as: the plan on a goal's card, a plan from the heap, or just held.
pub type Origin = leader(Goal) | sampled(position: Int) | held

pub data Fences { plan: Plan, origin: Origin }

// Why the standing fences are there, which is all that the page may say about them. When a search
// ends, it moves fences that are awaiting it. Those that are defending a goal's card were brought
// back during it, and stay even if they're beaten.
pub type Reason =
  | best_found(Goal)
  | awaiting(Goal)
  | defending(Goal)
  | sampled(position: Int)
  | held

pub fn Reason.goal(self) -> Goal? {
  match self {
    :best_found(goal) | :awaiting(goal) | :defending(goal) => goal
    :sampled(_) | :held => none
  }
}

pub type Standing {
  pub readonly fences: Fences,
  // The goal whose plan goes up when the search ends. Meanwhile the fences keep their origin.
  pub readonly awaited: Goal?,
  pub readonly previous: Fences? = none,
}
  // The previous fences are always other rails round as many districts.
  claim if @previous is some(previous) {
    previous.plan.district_count == @fences.plan.district_count
      and not previous.plan.has_same_fences(@fences.plan)
  }

pub fn Standing.new(plan: Plan, origin: Origin, awaited: Goal?) -> Standing {
  Standing { fences: Fences { plan, origin }, awaited }
}

pub fn Standing.reason(self, is_searching: Bool) -> Reason {
  if @awaited is some(goal) { return :awaiting(goal) }
  match @fences.origin {
    :leader(goal) => if is_searching { :defending(goal) } else { :best_found(goal) }
    :sampled(position) => :sampled(position)
    :held => :held
  }
}

// The previous fences change just when a rail does, and are then the ones that came down. Fences
// that wait for a search are still what they were before it.
pub spec fn Standing.keeps_track(self, before: Standing) -> Bool {
  has_moved = not @fences.plan.has_same_fences(before.fences.plan)
  @previous == (if has_moved { some(before.fences) } else { before.previous })
    and if @awaited is not none { @fences.origin == before.fences.origin }
}

// This is the only method that writes the fences, their origin or the previous ones.
pub fn Standing.stand(edit self, take plan: Plan, origin: Origin) {
  proved require plan.district_count == @fences.plan.district_count

  if not plan.has_same_fences(@fences.plan) { @previous = @fences }
  @fences = Fences { plan, origin }
  @awaited = none
}

// With no goal, there's nothing to wait for.
pub fn Standing.await_search(edit self, goal: Goal?) { @awaited = goal }

// A goal's fences end the search as the best found, unless they're defending and were beaten.
pub fn Standing.end_search(edit self, leaders: Leaders) {
  proved require leaders.district_count() == @fences.plan.district_count

  if @awaited is some(goal) {
    @stand(leaders.best(goal).plan, :leader(goal))
  } else {
    @stand(@fences.plan, @fences.origin_now(leaders))
  }
}

// A goal's plan may have lost its card since it went up, and is then just held.
pub fn Fences.origin_now(self, leaders: Leaders) -> Origin {
  if @origin is :leader(goal) and @plan != leaders.best(goal).plan { :held } else { @origin }
}
