// The page's address holds the flock, the fences and the goal, so that a class can reload its
// work or pass it on. Anything in it that can't be read falls back to the opening lesson's.
import router
import ./rules/flock { Flock }
import ./rules/goal { Goal }
import ./rules/lesson { Lesson }
import ./rules/patterns { Pattern }
import ./rules/plan { DistrictCount, Plan }

// This flock opens the lesson because its four goals elect four different councils.
const opening_seed = 11

pub fn read_lesson() -> Lesson {
  flock = Flock.from_letters(parameter("flock")) else Pattern.two_huddles.flock(opening_seed)
  (count, goal) = (district_count() else 9, Goal.from_name(parameter("goal")))
  if Plan.from_letters(count, parameter("fences")) is some(plan) {
    Lesson.with_fences(flock, plan, goal)
  } else {
    Lesson(flock, count, goal else :favor_black)
  }
}

fn parameter(name: Str) -> Text { router.query(name) else "" }

fn district_count() -> DistrictCount? { DistrictCount.of(try parameter("districts").to_int()) }

pub fn link_to(lesson: Lesson) -> Href {
  (count, goal) = (lesson.plan.district_count, lesson.goal()?.name else "")
  "?districts={count}&goal={goal}&flock={lesson.flock().letters()}&fences={lesson.plan.letters()}"
}
