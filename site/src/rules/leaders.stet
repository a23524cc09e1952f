// The best plan found so far for each goal, on one flock. Every plan is judged for all the goals,
// whichever one it was drawn for.
import ./election { Election }
import ./flock { Flock }
import ./goal { Goal, Outcome }
import ./plan { DistrictCount, Plan }

pub type Leaders {
  pub readonly flock: Flock,
  pub readonly plans_tried: Int,
  outcomes: List<Outcome>,
}
  claim @outcomes.size == Goal.all.size
  claim every outcome in @outcomes {
    outcome.plan.district_count == @outcomes[0].plan.district_count
  }
  // Each leader's results are those of this flock.
  claim every outcome in @outcomes { outcome == Outcome(@flock, outcome.plan) }
  // No leader is beaten at its own goal by another's.
  claim every goal: Goal {
    every other in @outcomes { not goal.prefers(other, @outcomes[Int(goal)]) }
  }

pub fn Leaders.new(flock: Flock, first: Plan) -> Leaders {
  Leaders { flock, plans_tried: 1, outcomes: List.filled(Goal.all.size, Outcome(flock, first)) }
}

pub fn Leaders.best(self, goal: Goal) -> read Outcome {
  claim result.election == Election(@flock, result.plan)
    and result.rails == result.plan.rail_count()

  @outcomes[Int(goal)]
}

// The cards' plans, in the order of the goals.
pub fn Leaders.plans(self) -> List<Plan> { @outcomes.map(outcome => copy outcome.plan) }

pub fn Leaders.district_count(self) -> DistrictCount { @outcomes[0].plan.district_count }

// "A card never gets worse" is three ideas, and each has one name here and in the lesson's claims.

// Unbeaten: this plan would take no card. It's kept apart from `are_beaten_by`, which it checks.
pub spec fn Leaders.are_unbeaten_by(self, plan: Plan) -> Bool {
  every goal: Goal { not goal.prefers(Outcome(@flock, plan), @best(goal)) }
}

// Score as well: no card does worse than it did on the same flock, though its plan may be another.
pub spec fn Leaders.score_as_well_as(self, earlier: Leaders) -> Bool {
  every goal: Goal { not goal.prefers(earlier.best(goal), @best(goal)) }
}

// Keep or beat: this goal's card has that plan, or else one that does better on today's flock.
pub spec fn Leaders.keep_or_beat(self, goal: Goal, plan: Plan) -> Bool {
  @best(goal).plan == plan or goal.prefers(@best(goal), Outcome(@flock, plan))
}

// The earlier leaders may be another flock's. If they aren't, this covers `score_as_well_as`.
pub spec fn Leaders.keep_or_beat_all(self, earlier: Leaders) -> Bool {
  every goal: Goal { @keep_or_beat(goal, earlier.best(goal).plan) }
}

pub fn Leaders.are_beaten_by(self, plan: Plan) -> Bool {
  outcome = Outcome(@flock, plan)
  Goal.all.any(goal => goal.prefers(outcome, @best(goal)))
}

pub fn Leaders.consider(edit self, plan: Plan) -> ignorable Outcome {
  proved require plan.district_count == @district_count()
  claim @district_count() == old @district_count()
  claim @flock == old @flock and result == Outcome(@flock, plan)
  claim @plans_tried == old @plans_tried + 1
  claim every goal: Goal {
    spec before = (old self).best(goal)
    @best(goal) == if goal.prefers(result, before) { result } else { before }
  }

  outcome = Outcome(@flock, plan)
  for goal in Goal.all {
    if goal.prefers(outcome, @outcomes[Int(goal)]) { @outcomes[Int(goal)] = outcome }
  }

  @plans_tried += 1
  outcome
}

pub fn Leaders.consider_all(edit self, plans: [Plan]) {
  proved require every plan in plans { plan.district_count == @district_count() }
  claim @district_count() == old @district_count() and @flock == old @flock
  claim @keep_or_beat_all(old self)
  claim every plan in plans { @are_unbeaten_by(plan) }

  for done, plan in plans {
    invariant @keep_or_beat_all(old self)
    invariant every judged in plans[..done] { @are_unbeaten_by(judged) }

    @consider(plan)
  }
}

// Considers the plan that had this goal's card. It gets the card back unless another does better.
pub fn Leaders.reinstate(edit self, goal: Goal, plan: Plan) {
  proved require plan.district_count == @district_count()
  claim @district_count() == old @district_count() and @flock == old @flock
  claim @are_unbeaten_by(plan) and @keep_or_beat(goal, plan) and @score_as_well_as(old self)
  claim every other: Goal {
    other == goal or @keep_or_beat(other, (old self).best(other).plan)
  }

  outcome = @consider(plan)
  if not goal.prefers(@best(goal), outcome) { @outcomes[Int(goal)] = outcome }
}

// Reinstates the plan that each of these goals' cards had.
pub fn Leaders.reinstate_all(edit self, cards: Map<Goal, Plan>) {
  proved require every _, plan in cards { plan.district_count == @district_count() }
  claim @district_count() == old @district_count() and @flock == old @flock
  claim @score_as_well_as(old self)
  claim every goal, plan in cards { @are_unbeaten_by(plan) and @keep_or_beat(goal, plan) }

  for done, goal in Goal.all {
    invariant every earlier, plan in cards {
      Int(earlier) >= done or (@are_unbeaten_by(plan) and @keep_or_beat(earlier, plan))
    }

    if cards.get(goal) is some(plan) { @reinstate(goal, plan) }
  }
}
