// Moving on to other votes or another number of districts, and what's remembered for coming back.
part of lesson

// The sample, the class's own plan and the old leaders are judged again on the new votes. The
// search goes on from the best of them, and of any that were found for these votes before.
pub fn Lesson.repaint(edit self, flock: Flock) {
  claim @flock() == flock and @plan() == old @plan() and @goal() == old @goal()

  if flock == @flock() { return }
  @shelf.put(@leaders)
  var leaders = @shelf.resume(flock, @plan())
  spec resumed = leaders
  leaders.consider_all(@sample.plans)
  if @own_plan() is some(own) { leaders.consider(own) }

  // The count of tries seeds the search, so fences that take no card are left out of it.
  if @standing.previous is some(previous) and leaders.are_beaten_by(previous.plan) {
    leaders.consider(previous.plan)
  }

  proof keep_or_beat_twice(@leaders, resumed, leaders)

  @leaders = leaders
  @search = Search(@leaders)
  @standing.await_search(@goal())
}

proof fn keep_or_beat_twice(first: Leaders, second: Leaders, third: Leaders) {
  require second.keep_or_beat_all(first)
    and third.keep_or_beat_all(second)
    and third.flock == second.flock
  claim third.keep_or_beat_all(first) and third.score_as_well_as(second)
}

// With no goal to follow, the fences that last stood at this number go back up, as held.
pub fn Lesson.divide_into(edit self, district_count: DistrictCount) {
  claim @district_count() == district_count and @goal() == old @goal()
  claim if district_count == old @district_count() { identical(self, old self) }
  claim if district_count != old @district_count() { not @has_previous() }
  claim if district_count != old @district_count() and old @goal() is none {
    match (old self).fences_at(district_count) {
      some(earlier) => @plan() == earlier and @reason() == :held
      none => @reason() == :sampled(0)
    }
  }

  if district_count == @district_count() { return }
  goal = @goal()
  @shelf.put(@leaders)
  @left_standing[@leaders.district_count()] = @standing.fences.plan
  @sample = Sample(district_count)
  @leaders = @shelf.resume(copy @leaders.flock, @sample.plans[0])
  if goal is none and @left_standing.get(district_count) is some(earlier) {
    // The votes may have changed since they stood, so they're judged again.
    @leaders.consider(earlier)
    @standing = Standing(earlier, :held, none)
  } else {
    @standing = Standing(@sample.plans[0], :sampled(0), goal)
  }

  if @own_plans.get(district_count) is some(own) { @leaders.consider(own) }
  @search = Search(@leaders)
}
