// A plan shares the sheep out among fenced districts. It knows nothing of how they vote.
import ./field { Sheep, are_neighbors, column_of, flock_size, neighbors, row_of }

pub const min_districts = 3
pub const max_districts = 11

pub type DistrictCount = Int where min_districts <= it <= max_districts
pub type District = Int where 0 <= it < max_districts

const alphabet = "ABCDEFGHIJK"

pub fn letter(district: District) -> Str { alphabet[district..district + 1] }

// Returns none if none of this many districts has that letter.
pub fn district_lettered(byte: u8, district_count: DistrictCount) -> District? {
  try alphabet.bytes[..district_count].find(byte)
}

// `homes` has each sheep's district. A district's bellwether is its first sheep in reading order,
// and `steps` has how far each sheep would walk to reach its own without crossing a fence.
pub type Plan {
  pub readonly district_count: DistrictCount,
  pub readonly homes: List<District>,
  pub readonly bellwethers: List<Sheep>,
  steps: List<Size>,
}
  // Every sheep belongs to exactly one district.
  claim @homes.size == flock_size and every home in @homes { home < @district_count }
  // No district is empty.
  claim @bellwethers.size == @district_count
  claim every district in 0..@district_count { @homes[@bellwethers[district]] == district }
  // No sheep comes before its district's bellwether.
  claim every sheep in 0..flock_size { @bellwethers[@homes[sheep]] <= sheep }
  // Sizes differ by at most one.
  claim every a in 0..@district_count {
    every b in 0..@district_count { headcount(@homes, a) <= headcount(@homes, b) + 1 }
  }
  // Every district is connected, as `districts_are_connected` shows from this.
  claim @steps.size == flock_size
  claim every sheep in 0..flock_size {
    sheep == @bellwethers[@homes[sheep]] or can_step_closer(@homes, @steps, sheep)
  }

spec fn headcount(homes: [District], district: Int) -> Int { homes.count(home => home == district) }

spec fn can_step_closer(homes: [District], steps: [Size], sheep: Sheep) -> Bool {
  any next in 0..flock_size { is_step_closer(homes, steps, sheep, next) }
}

fn is_step_closer(homes: [District], steps: [Size], sheep: Sheep, next: Sheep) -> Bool {
  require homes.size == flock_size and steps.size == flock_size
  claim never panics

  are_neighbors(sheep, next) and homes[next] == homes[sheep] and steps[next] < steps[sheep]
}

// The rules for districts, for any way of sharing out the sheep. A district is in one piece if no
// rumor can spread as far as it will go, and reach only part of it.
pub spec fn keeps_the_rules(district_count: DistrictCount, homes: [District]) -> Bool {
  homes.size == flock_size
    and homes.all(home => home < district_count)
    and are_even(homes, district_count)
    and every has_heard: List<Bool> {
      if has_spread(homes, has_heard) { splits_no_district(homes, has_heard) }
    }
}

spec fn are_even(homes: [District], district_count: DistrictCount) -> Bool {
  every a in 0..district_count {
    every b in 0..district_count { headcount(homes, a) <= headcount(homes, b) + 1 }
  }
}

spec fn splits_no_district(homes: [District], has_heard: [Bool]) -> Bool {
  every a in 0..flock_size {
    every b in 0..flock_size {
      if homes[a] == homes[b] { has_heard[a] == has_heard[b] }
    }
  }
}

// This is the only way to make a plan. It returns none if the districts would break a rule.
pub fn Plan.checked(district_count: DistrictCount, take homes: List<District>) -> Plan? {
  claim if result is some(plan) {
    plan.homes == old homes and plan.district_count == district_count
  }

  claim if keeps_the_rules(district_count, old homes) { result is not none }

  if homes.size != flock_size or homes.any(home => home >= district_count) { return none }
  if not is_balanced(homes, district_count) { return none }

  var bellwethers = List<Sheep>()
  for district in 0..district_count { bellwethers.push(try homes.find(district)) }

  Routes { steps, next } = take find_routes(homes, bellwethers)
  spec has_route: List<Bool> = next.map(it => it is not none)
  prove has_spread(homes, has_route)
  for sheep in 0..flock_size {
    if sheep == bellwethers[homes[sheep]] { continue }
    if not is_step_closer(homes, steps, sheep, try next[sheep]) { return none }
  }

  Plan { district_count, homes, bellwethers, steps }
}

// The letter of each sheep's district.
pub fn Plan.letters(self) -> Text { @homes.map(home => "{letter(home)}").join("") }

pub fn Plan.from_letters(district_count: DistrictCount, letters: Str) -> Plan? {
  var homes = List<District>()
  for byte in letters.bytes { homes.push(try alphabet.bytes.find(byte)) }
  Plan.checked(district_count, homes)
}

// Whether the roll has each of the district's sheep once, and no others.
pub spec fn Plan.is_roll_of(self, district: District, roll: [Sheep]) -> Bool {
  every sheep in 0..flock_size {
    roll.count(it => it == sheep) == if @homes[sheep] == district { 1 } else { 0 }
  }
}

pub fn Plan.members(self, district: District) -> List<Sheep> {
  claim @is_roll_of(district, result)

  // The roll is right for however many of the sheep have been called.
  prove every at, sheep in field.all_sheep { sheep == at }
  prove every called in 0..=flock_size {
    every sheep in 0..flock_size {
      field.all_sheep[..called].filter(it => @homes[it] == district).count(it => it == sheep)
        == if sheep < called and @homes[sheep] == district { 1 } else { 0 }
    }
  }

  field.all_sheep.filter(sheep => @homes[sheep] == district)
}

// There's one rail between each two neighbors that are in different districts.
pub fn Plan.rail_count(self) -> Int { field.borders.count(((a, b)) => @homes[a] != @homes[b]) }

// Whether the two have the same rails, whatever their districts are called.
pub fn Plan.has_same_fences(self, other: Plan) -> Bool {
  field.borders.all(((a, b)) => (@homes[a] == @homes[b]) == (other.homes[a] == other.homes[b]))
}

fn is_balanced(homes: [District], district_count: DistrictCount) -> Bool {
  proved require homes.size == flock_size and homes.all(home => home < district_count)
  claim result == are_even(homes, district_count)
  claim if result {
    every district in 0..district_count { homes.has(district) }
  }

  var sizes = List.filled(district_count, 0)
  for at, home in homes {
    invariant every district, size in sizes { size == headcount(homes[..at], district) }

    sizes[home] += 1
  }

  proof even_sizes_are_near_the_mean(sizes)
  smallest = flock_size / district_count
  sizes.all(size => smallest <= size <= smallest + 1)
}

proof fn even_sizes_are_near_the_mean(sizes: [Int]) {
  require min_districts <= sizes.size <= max_districts and sizes.sum() == flock_size

  spec smallest = flock_size / sizes.size
  spec is_even = every a in sizes {
    every b in sizes { a <= b + 1 }
  }

  claim if is_even {
    every size in sizes { smallest <= size <= smallest + 1 }
  }
}

// For each sheep, the next one on its way to its bellwether, or none if it's cut off.
type Routes { steps: List<Size>, next: List<Sheep?> }

// Every route that has been found starts with a step closer, apart from a bellwether's own.
spec fn leads_home(homes: [District], bellwethers: [Sheep], steps: [Size], next: [Sheep?]) -> Bool {
  bellwethers.all(sheep => next[sheep] is not none) and every sheep in 0..flock_size {
    if next[sheep] is some(closer) and not bellwethers.has(sheep) {
      next[closer] is not none and is_step_closer(homes, steps, sheep, closer)
    }
  }
}

// Whether all the sheep's neighbors in its district have a route.
spec fn has_passed_on(homes: [District], next: [Sheep?], sheep: Sheep) -> Bool {
  every other in 0..flock_size {
    if are_neighbors(sheep, other) and homes[other] == homes[sheep] { next[other] is not none }
  }
}

fn find_routes(homes: [District], bellwethers: [Sheep]) -> Routes {
  proved require homes.size == flock_size
  proved require every district, sheep in bellwethers { homes[sheep] == district }
  claim result.steps.size == flock_size and result.next.size == flock_size
  claim leads_home(homes, bellwethers, result.steps, result.next)
  claim every sheep in 0..flock_size {
    if result.next[sheep] is not none { has_passed_on(homes, result.next, sheep) }
  }

  var steps: List<Size> = List.filled(flock_size, 0)
  var next: List<Sheep?> = List.filled(flock_size, none)
  for at, sheep in bellwethers {
    invariant every other in 0..flock_size {
      (next[other] is not none) == bellwethers[..at].has(other)
    }

    next[sheep] = sheep
  }

  var reached: List<Sheep> = copy bellwethers, done = 0
  while done < reached.size {
    // Each sheep with a route gets a turn, at which it passes one on to all that it can.
    invariant every it in 0..flock_size { (next[it] is not none) == reached.has(it) }
    invariant every it in reached[..done] { has_passed_on(homes, next, it) }

    sheep = reached[done]
    done += 1
    proof field.neighbors_are_listed(sheep)
    for at, other in neighbors[sheep] {
      invariant leads_home(homes, bellwethers, steps, next)
      invariant every it in neighbors[sheep][..at] {
        homes[it] != homes[sheep] or next[it] is not none
      }

      if homes[other] != homes[sheep] or next[other] is not none { continue }
      steps[other] = steps[sheep] + 1
      next[other] = sheep
      reached.push(other)
    }
  }

  Routes { steps, next }
}

// The page calls a bellwether "the first sheep in its top row".
pub proof fn bellwether_leads_its_top_row(plan: Plan, sheep: Sheep) {
  spec bellwether = plan.bellwethers[plan.homes[sheep]]
  claim row_of(bellwether) <= row_of(sheep)
  claim if row_of(bellwether) == row_of(sheep) { column_of(bellwether) <= column_of(sheep) }
}

// A rumor passes between any two neighbors that have no fence between them.
spec fn has_spread(homes: [District], has_heard: [Bool]) -> Bool {
  has_heard.size == flock_size and every a in 0..flock_size {
    every b in 0..flock_size {
      if are_neighbors(a, b) and homes[a] == homes[b] { has_heard[a] == has_heard[b] }
    }
  }
}

// If one sheep has heard such a rumor, then so has its whole district.
pub proof fn districts_are_connected(plan: Plan, has_heard: [Bool], a: Sheep, b: Sheep) {
  require has_spread(plan.homes, has_heard) and plan.homes[a] == plan.homes[b]
  claim has_heard[a] == has_heard[b]

  // Each agrees with the bellwether that they share.
  agrees_with_bellwether(plan, has_heard, a)
  agrees_with_bellwether(plan, has_heard, b)
}

proof fn agrees_with_bellwether(plan: Plan, has_heard: [Bool], sheep: Sheep) {
  require has_spread(plan.homes, has_heard)
  claim has_heard[sheep] == has_heard[plan.bellwethers[plan.homes[sheep]]]
  decreases plan.steps[sheep]

  closer = range_list(0, flock_size)
    .first_where(next => is_step_closer(plan.homes, plan.steps, sheep, next))
  if closer is some(next) { agrees_with_bellwether(plan, has_heard, next) }
}

// So `Plan.checked` lets through nothing that breaks a rule.
pub proof fn every_plan_keeps_the_rules(plan: Plan) {
  claim keeps_the_rules(plan.district_count, plan.homes)

  prove every has_heard: List<Bool> {
    if has_spread(plan.homes, has_heard) { splits_no_district(plan.homes, has_heard) }
  } by {
    if has_spread(plan.homes, has_heard) {
      prove every sheep in 0..flock_size {
        has_heard[sheep] == has_heard[plan.bellwethers[plan.homes[sheep]]]
      } by {
        agrees_with_bellwether(plan, has_heard, sheep)
      }
    }
  }
}
