// What someone who draws fences might want, and how plans are ranked for it.
import ./election { Election }
import ./flock { Flock }
import ./plan { Plan }

pub type Goal = favor_black | favor_white | compact | close_races

// A plan, and all that the goals need to know about it.
pub data Outcome { plan: Plan, election: Election, rails: Size }

pub fn Outcome.new(flock: Flock, plan: Plan) -> Outcome {
  Outcome { plan, election: Election(flock, plan), rails: plan.rail_count() }
}

pub fn Goal.score(self, outcome: Outcome) -> Int {
  match self {
    :favor_black => outcome.election.seats(:black)
    :favor_white => outcome.election.seats(:white)
    :compact => -outcome.rails
    :close_races => outcome.election.close_races()
  }
}

// Between plans that score the same, every goal prefers the one with less fence.
pub fn Goal.prefers(self, a: Outcome, b: Outcome) -> Bool {
  claim never panics

  @score(a) > @score(b) or (@score(a) == @score(b) and a.rails < b.rails)
}
