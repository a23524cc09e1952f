// The page's address holds the flock, the fences, the goal, each goal's leader, the class's own
// plan and any open draft, so that a class can reload its work or pass it on. Anything in it that
// can't be read falls back to the opening lesson's.
import router
import ./rules/draft { Draft }
import ./rules/flock { Flock }
import ./rules/goal { Goal }
import ./rules/lesson { Lesson }
import ./rules/patterns { Pattern }
import ./rules/plan { DistrictCount, Plan }

// This flock opens the lesson because its four goals elect four different councils.
const opening_seed = 11
const opening_districts = 9

// `newer_found` takes the place of the address's own `found`, if a search has gone on since.
pub fn read_lesson(newer_found: Text?) -> Lesson {
  flock = Flock.from_letters(parameter("flock")) else Pattern.two_huddles.flock(opening_seed)
  (count, goal) = (district_count(), Goal.from_name(parameter("goal")))
  var lesson = if Plan.from_letters(count, parameter("fences")) is some(plan) {
    found = (newer_found else parameter("found")).split('-').list()
    (cards, spares) = deal_out(found.map(letters => Plan.from_letters(count, letters)))
    Lesson.reopened(flock, plan, goal, cards: cards, spares: spares)
  } else {
    Lesson(flock, count, goal else :favor_black)
  }

  if Plan.from_letters(count, parameter("own")) is some(own) { lesson.keep_as_own(own) }
  if read_draft() is not none { lesson.hold() }
  lesson
}

pub fn read_draft() -> Draft? { Draft.from_letters(district_count(), parameter("draft")) }

fn parameter(name: Str) -> Text { router.query(name) else "" }

fn district_count() -> DistrictCount {
  asked = parameter("districts").to_int() else return opening_districts
  DistrictCount.of(asked) else opening_districts
}

// The plans come in the order of the goals, and one that can't be read still takes its place. An
// address that was edited by hand may have more, which are spares.
fn deal_out(found: [Plan?]) -> (Map<Goal, Plan>, List<Plan>) {
  claim every goal: Goal {
    result.0.get(goal) == if Int(goal) < found.size { found[Int(goal)] } else { none }
  }

  claim every place, entry in found {
    if place >= Goal.all.size and entry is some(plan) { result.1.has(plan) }
  }

  var cards = Map<Goal, Plan>(), spares = List<Plan>()
  for place, entry in found {
    plan = entry else continue
    if Goal.all.get(place) is some(goal) { cards[goal] = plan } else { spares.push(plan) }
  }

  (cards, spares)
}

pub fn found_text(plans: [Plan]) -> Text { plans.map(plan => plan.letters()).join("-") }

pub fn link_to(lesson: Lesson, draft: Draft?) -> Href {
  (count, goal) = (lesson.district_count(), lesson.goal()?.name else "")
  (flock, fences) = (lesson.flock().letters(), lesson.plan().letters())
  found = found_text(lesson.leaders.plans())
  var link: Href = "?districts={count}&goal={goal}&flock={flock}&fences={fences}&found={found}"
  if lesson.own_plan() is some(own) { link = "{link}&own={own.letters()}" }
  if draft is some(open) { link = "{link}&draft={open.letters()}" }
  link
}

pub fn is_at(link: Str) -> Bool { router.url.cut('#').0.ends_with(link) }
