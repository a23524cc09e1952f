// The page's address holds the flock, the fences, the goal, each goal's leader, the class's own
// plan and any open draft, so that a class can reload its work or pass it on. Anything in it that
// can't be read falls back to the opening lesson's.
import router
import ./rules/draft { Draft }
import ./rules/flock { Flock }
import ./rules/goal { Goal }
import ./rules/lesson { Lesson }
import ./rules/patterns { Pattern }
import ./rules/plan { DistrictCount, Plan }

// This flock opens the lesson because its four goals elect four different councils.
const opening_seed = 11
const opening_districts = 9

pub fn read_lesson() -> Lesson {
  flock = Flock.from_letters(parameter("flock")) else Pattern.two_huddles.flock(opening_seed)
  (count, goal) = (district_count() else opening_districts, Goal.from_name(parameter("goal")))
  var lesson = if Plan.from_letters(count, parameter("fences")) is some(plan) {
    (cards, spares) = read_found(count, kept_cards() else parameter("found"))
    Lesson.reopened(flock, plan, goal, cards: cards, spares: spares)
  } else {
    Lesson(flock, count, goal else :favor_black)
  }

  if Plan.from_letters(count, parameter("own")) is some(own) { lesson.keep_as_own(own) }
  if read_draft() is not none { lesson.hold() }
  lesson
}

// The plans come in the order of the goals, and one that can't be read still takes its place. An
// address that was edited by hand may have more, which are spares.
fn read_found(count: DistrictCount, found: Str) -> (Map<Goal, Plan>, List<Plan>) {
  var cards = Map<Goal, Plan>(), spares = List<Plan>()
  for place, letters in found.split('-').list() {
    plan = Plan.from_letters(count, letters) else continue
    if Goal.all.get(place) is some(goal) { cards[goal] = plan } else { spares.push(plan) }
  }

  (cards, spares)
}

// Has this tab remember the plans that the cards have come to since `link` was written. If it
// can't, a reload gets those in the link.
pub fn keep_cards(link: Href, plans: [Plan]) {
  _ = Storage.set(:session, "cards", "{link} {plans.map(plan => plan.letters()).join("-")}")
}

fn kept_cards() -> Text? {
  kept = try Storage.get(:session, "cards")
  (link, found) = kept.cut(' ')
  if is_at(link) { try found } else { none }
}

pub fn is_at(link: Str) -> Bool { router.url.cut('#').0.ends_with(link) }

pub fn read_draft() -> Draft? {
  Draft.from_letters(district_count() else opening_districts, parameter("draft"))
}

fn parameter(name: Str) -> Text { router.query(name) else "" }

fn district_count() -> DistrictCount? { DistrictCount.of(try parameter("districts").to_int()) }

pub fn link_to(lesson: Lesson, draft: Draft?) -> Href {
  (count, goal) = (lesson.district_count(), lesson.goal()?.name else "")
  (flock, fences) = (lesson.flock().letters(), lesson.plan().letters())
  found = Goal.all.map(it => lesson.leaders.best(it).plan.letters()).join("-")
  var link: Href = "?districts={count}&goal={goal}&flock={flock}&fences={fences}&found={found}"
  if lesson.own_plan() is some(own) { link = "{link}&own={own.letters()}" }
  if draft is some(open) { link = "{link}&draft={open.letters()}" }
  link
}
