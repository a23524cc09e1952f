// The leaders for each flock and number of districts that the class has moved on from. If it comes
// back to one, the best found there is still the best found.
import ./flock { Flock }
import ./goal { Goal }
import ./leaders { Leaders }
import ./plan { DistrictCount, Plan }

pub type Shelf {
  kept: Map<(Flock, DistrictCount), Leaders>,
  last_flocks: Map<DistrictCount, Flock> = Map(),
}
  claim every label, leaders in @kept {
    leaders.flock == label.0 and leaders.district_count() == label.1
  }

pub fn Shelf.new() -> Shelf { Shelf { kept: Map() } }

pub spec fn Shelf.find(self, flock: Flock, district_count: DistrictCount) -> Leaders? {
  @kept.get((flock, district_count))
}

// The leaders that were put away last at this number of districts, whatever their flock was.
pub fn Shelf.latest(self, district_count: DistrictCount) -> read Leaders? {
  @kept.get((copy try @last_flocks.get(district_count), district_count))
}

pub fn Shelf.put(edit self, leaders: Leaders) {
  claim every flock: Flock {
    every count: DistrictCount {
      if flock == leaders.flock and count == leaders.district_count() {
        @find(flock, count) == leaders
      } else {
        @find(flock, count) == (old self).find(flock, count)
      }
    }
  }

  claim every count: DistrictCount {
    if count == leaders.district_count() {
      @latest(count) == leaders
    } else {
      @latest(count) == (old self).latest(count)
    }
  }

  @kept[(copy leaders.flock, leaders.district_count())] = leaders
  @last_flocks[leaders.district_count()] = leaders.flock
}

// The best of this plan, of any that were kept for the same flock and number of districts, and of
// the latest leaders at that number, which win any draw.
pub fn Shelf.resume(self, flock: Flock, plan: Plan) -> Leaders {
  claim result.flock == flock and result.district_count() == plan.district_count
  claim result.are_unbeaten_by(plan)
  claim if @find(flock, plan.district_count) is some(kept) { result.score_as_well_as(kept) }
  claim if @latest(plan.district_count) is some(latest) { result.keep_or_beat_all(latest) }

  var leaders = Leaders(flock, plan)
  if @kept.get((copy flock, plan.district_count)) is some(kept) {
    leaders = kept
    leaders.consider(plan)
  }

  if @latest(plan.district_count) is some(latest) and latest.flock != flock {
    spec resumed = leaders
    for done, goal in Goal.all {
      invariant leaders.score_as_well_as(resumed)
      invariant every other: Goal {
        Int(other) >= done or leaders.keep_or_beat(other, latest.best(other).plan)
      }

      leaders.reinstate(goal, latest.best(goal).plan)
    }
  }

  leaders
}
