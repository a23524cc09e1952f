// The moves that put other fences up, or hold those that stand.
part of lesson

// Moves the fences to this goal's leader, or has them move when the search is over.
pub fn Lesson.follow(edit self, goal: Goal) {
  claim @leaders == old @leaders
  claim @goal() == goal
  claim if old @is_searching() {
    @reason() == :awaiting(goal) and @plan() == old @plan()
  } else {
    @reason() == :best_found(goal) and @plan() == @leaders.best(goal).plan
  }

  if @is_searching() {
    @standing.await_search(goal)
  } else {
    @standing.stand(@leaders.best(goal).plan, :leader(goal))
  }
}

// Leaves the fences where they are, whatever is painted or found.
pub fn Lesson.hold(edit self) {
  claim @leaders == old @leaders and @plan() == old @plan()
  claim if old @goal() is none { identical(self, old self) } else { @reason() == :held }

  if @goal() is not none { @standing.stand(@plan(), :held) }
}

pub fn Lesson.show_sampled(edit self, position: Int) {
  claim @leaders == old @leaders
  claim @reason() == :sampled(position)

  @standing.stand(@sample.plans[position], :sampled(position))
}

pub fn Lesson.has_previous(self) -> Bool { @standing.previous is not none }

// Does nothing if there are no previous fences.
pub fn Lesson.show_previous(edit self) {
  claim @leaders == old @leaders
  claim @reason() is not :awaiting(_) or not old @has_previous()
  claim match old @standing.previous {
    some(previous) => @plan() == previous.plan and match previous.origin {
      :leader(goal) => if @plan() == @leaders.best(goal).plan {
        @goal() == goal
      } else {
        @reason() == :held
      }
      :sampled(position) => @reason() == :sampled(position)
      :held => @reason() == :held
    }
    none => identical(self, old self)
  }

  previous = copy @standing.previous else return
  @standing.stand(previous.plan, previous.origin_now(@leaders))
}
