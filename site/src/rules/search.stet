// Looks for good fences by simulated annealing. Each goal has a scout, which moves one fence at a
// time, and grows less willing to go downhill as the round goes on. It can miss the best plan.
import random { Rng }
import ./flock { Color, Flock }
import ./goal { Goal, Outcome }
import ./leaders { Leaders }
import ./plan { Plan }
import ./race { Race }
import ./redraw

pub const steps_per_round = 4800

const first_temperature = 0.04
const last_temperature = 0.003
const share_of_trades = 0.7

// What a rail costs, in seats. It's just enough to keep the fences from wandering for no reason.
const rail_cost = 0.002

pub type Search { scouts: List<Outcome>, steps_taken: Int = 0, rng: Rng }

pub spec fn Search.is_for(self, district_count: Int) -> Bool {
  every scout in @scouts { scout.plan.district_count == district_count }
}

// Begins a round, in which each scout sets out from its goal's leader.
pub fn Search.new(leaders: Leaders) -> Search {
  claim result.is_for(leaders.district_count())

  Search {
    scouts: Goal.all.map(goal => copy leaders.best(goal)),
    rng: random.new(leaders.plans_tried),
  }
}

pub fn Search.is_finished(self) -> Bool { @steps_taken >= steps_per_round }
pub fn Search.progress(self) -> F64 { F64(@steps_taken) / F64(steps_per_round) }

pub fn Search.advance(edit self, edit leaders: Leaders, steps: Int) {
  proved require @is_for(leaders.district_count())
  claim leaders.district_count() == old leaders.district_count()
    and @is_for(leaders.district_count())
  claim leaders.flock == old leaders.flock
  claim leaders.keep_or_beat_all(old leaders)

  for _ in 0..steps { @step(edit leaders) }
}

fn Search.step(edit self, edit leaders: Leaders) {
  proved require @is_for(leaders.district_count())

  // No plan is found and then left out of the running.
  claim after propose returned some(found) { Leaders.consider(plan: found) called }

  temperature = first_temperature * (last_temperature / first_temperature).pow(@progress())
  for goal in Goal.all {
    edit scout = @scouts[Int(goal)]
    plan = propose(scout.plan, edit @rng) else continue
    outcome = leaders.consider(plan)
    gain = promise(goal, outcome) - promise(goal, scout)
    if @rng.chance((gain / temperature).exp()) { scout = outcome }
  }

  @steps_taken += 1
}

fn propose(plan: Plan, edit rng: Rng) -> Plan? {
  if rng.chance(share_of_trades) {
    redraw.trade_sheep(plan, edit rng)
  } else {
    redraw.move_one_fence(plan, edit rng)
  }
}

// A goal's score rises in whole seats, which gives a scout no slope to climb. So this also gives
// credit for the races that are nearly there.
fn promise(goal: Goal, outcome: Outcome) -> F64 {
  (races, rails) = (outcome.election.races, F64(outcome.rails))
  match goal {
    :favor_black => races.sum(race => nearness_to_win(race, :black)) - rail_cost * rails
    :favor_white => races.sum(race => nearness_to_win(race, :white)) - rail_cost * rails
    :compact => -6.0 * rail_cost * rails
    :close_races => races.sum(nearness_to_close) - rail_cost * rails
  }
}

// The curve makes one near miss and one rout worth more than two middling losses.
fn nearness_to_win(race: Race, color: Color) -> F64 {
  share = 2.0 * F64(race.votes(color)) / F64(race.size())
  if race.winner() == color { 1.0 } else { 0.8 * share * share }
}

fn nearness_to_close(race: Race) -> F64 {
  evenness = 1.0 - F64(race.margin()) / F64(race.size())
  if race.is_close() { 1.0 } else { 0.8 * evenness * evenness }
}
