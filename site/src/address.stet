// The page's address holds the flock, the fences, the goal and each goal's leader, so that a class
// can reload its work or pass it on. Anything in it that can't be read falls back to the opening
// lesson's.
import router
import ./rules/flock { Flock }
import ./rules/goal { Goal }
import ./rules/lesson { Lesson }
import ./rules/patterns { Pattern }
import ./rules/plan { DistrictCount, Plan }

// This flock opens the lesson because its four goals elect four different councils.
const opening_seed = 11

pub fn read_lesson() -> Lesson {
  flock = Flock.from_letters(parameter("flock")) else Pattern.two_huddles.flock(opening_seed)
  (count, goal) = (district_count() else 9, Goal.from_name(parameter("goal")))
  if Plan.from_letters(count, parameter("fences")) is some(plan) {
    found = parameter("found").split('-').list().filter_map(it => Plan.from_letters(count, it))
    Lesson.reopened(flock, plan, goal, found)
  } else {
    Lesson(flock, count, goal else :favor_black)
  }
}

fn parameter(name: Str) -> Text { router.query(name) else "" }

fn district_count() -> DistrictCount? { DistrictCount.of(try parameter("districts").to_int()) }

pub fn link_to(lesson: Lesson) -> Href {
  (count, goal) = (lesson.plan.district_count, lesson.goal()?.name else "")
  (flock, fences) = (lesson.flock().letters(), lesson.plan.letters())
  found = Goal.all.map(it => lesson.leaders.best(it).plan.letters()).join("-")
  "?districts={count}&goal={goal}&flock={flock}&fences={fences}&found={found}"
}
