// The class's own plans, of which there's one for each number of districts.
part of lesson

// The last draft that was put up at this number of districts.
pub fn Lesson.own_plan(self) -> read Plan? { @own_plans.get(@district_count()) }

// It doesn't matter how those fences came to stand, or what their districts are called.
pub fn Lesson.is_showing_own(self) -> Bool {
  @goal() is none and @own_plan() is some(own) and own.has_same_fences(@plan())
}

// Does nothing if the class has no plan of its own here.
pub fn Lesson.show_own(edit self) {
  claim @leaders == old @leaders
  claim match @own_plan() {
    some(own) => @plan() == own and @reason() == :held and @is_showing_own()
    none => identical(self, old self)
  }

  if @own_plan() is some(own) { @standing.stand(own, :held) }
}

// Returns false, and does nothing, if the draft breaks a rule for districts.
pub fn Lesson.put_up(edit self, draft: Draft) -> Bool {
  require draft.district_count == @district_count()
  claim result == draft.keeps_the_rules()
  claim @keeps_other_own_plans(old self)
  claim if @plan().has_same_fences(old @plan()) {
    @standing.previous == old @standing.previous
  } else {
    @standing.previous is some(previous) and previous.plan == old @plan()
  }

  claim if result {
    draft.shows(@plan()) and @own_plan() == @plan() and @reason() == :held
  } else {
    identical(self, old self)
  }

  drawn = draft.plan() else return false
  @hold()
  @keep_as_own(drawn)
  @show_own()
  true
}

// The plan may take a goal's card, so this can't be done while fences stand as the best found.
pub fn Lesson.keep_as_own(edit self, plan: Plan) {
  require plan.district_count == @district_count() and @reason() is not :best_found(_)
  claim @plan() == old @plan() and @reason() == old @reason()
  claim @own_plan() == plan and @keeps_other_own_plans(old self)

  @leaders.consider(plan)
  @own_plans[plan.district_count] = plan
}

spec fn Lesson.keeps_other_own_plans(self, before: Lesson) -> Bool {
  every count: DistrictCount {
    count == @district_count() or @own_plans.get(count) == before.own_plans.get(count)
  }
}
