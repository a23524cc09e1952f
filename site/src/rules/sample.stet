// Plans that are drawn with no goal, to compare the others with. Nothing here can see a flock, so
// the same sample serves however the sheep are painted.
import random { Rng }
import ./plan { DistrictCount, Plan }
import ./redraw

pub const sample_size = 200

// How many fences move for each district, to forget the furrows and then between two plans.
const opening_moves = 20
const moves_between = 2

pub type Sample { pub readonly plans: List<Plan>, rng: Rng }
  claim @plans.size >= 1
  claim every plan in @plans { plan.district_count == @plans[0].district_count }

pub fn Sample.new(district_count: DistrictCount) -> Sample {
  claim result.plans.size == 1 and result.district_count() == district_count

  var rng = random.new(district_count)
  first = wander(redraw.furrows(district_count), opening_moves, edit rng)
  Sample { plans: [first], rng }
}

pub fn Sample.district_count(self) -> DistrictCount { @plans[0].district_count }
pub fn Sample.is_full(self) -> Bool { @plans.size >= sample_size }

// Draws one more plan, and returns it.
pub fn Sample.grow(edit self) -> Plan {
  claim @plans == old @plans + [result]

  next = wander(@plans[@plans.size - 1], moves_between, edit @rng)
  @plans.push(next)
  next
}

fn wander(take plan: Plan, moves_per_district: Int, edit rng: Rng) -> Plan {
  claim result.district_count == old plan.district_count

  var moves_left = moves_per_district * plan.district_count
  while moves_left > 0 {
    plan = redraw.move_one_fence(plan, edit rng) else continue
    moves_left -= 1
  }

  plan
}
