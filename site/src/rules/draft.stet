// A plan in the making, which may be uneven, in pieces or unfinished. Like a plan, it knows nothing
// of how the sheep vote.
import ./field { Sheep, all_sheep, flock_size, neighbors }
import ./plan { District, DistrictCount, Plan, letter }

pub type Problem =
  | unplaced(sheep: Int)
  | wrong_size(district: District, size: Int)
  | in_pieces(district: District, pieces: Int)

// `homes` has each sheep's district, if it has been given one.
pub type Draft { pub readonly district_count: DistrictCount, pub readonly homes: List<District?> }
  claim @homes.size == flock_size
  claim every home in @homes {
    if home is some(district) { district < @district_count }
  }

// Whether the plan has just these districts, under the same letters.
pub spec fn Draft.shows(self, plan: Plan) -> Bool {
  plan.district_count == @district_count
    and every sheep in 0..flock_size { @homes[sheep] == plan.homes[sheep] }
}

pub spec fn Draft.keeps_the_rules(self) -> Bool {
  not @homes.has(none) and plan.keeps_the_rules(@district_count, @homes.filter_map(home => home))
}

pub fn Draft.new(plan: Plan) -> Draft {
  claim result.shows(plan)

  Draft { district_count: plan.district_count, homes: plan.homes.map(home => some(home)) }
}

pub fn Draft.give(edit self, sheep: Sheep, district: District) {
  require district < @district_count
  claim @district_count == old @district_count and @homes[sheep] == district
  claim every other in 0..flock_size { other == sheep or @homes[other] == old @homes[other] }

  @homes[sheep] = district
}

pub fn Draft.clear(edit self) {
  claim @district_count == old @district_count
  claim every home in @homes { home is none }

  @homes = List.filled(flock_size, none)
}

// Returns none if the draft breaks a rule for districts.
pub fn Draft.plan(self) -> Plan? {
  claim (result is not none) == @keeps_the_rules()
  claim if result is some(plan) { @shows(plan) }

  var homes = List<District>()
  for home in @homes { homes.push(try home) }
  prove homes == @homes.filter_map(home => home)
  checked = Plan.checked(@district_count, homes)
  if checked is some(good) {
    proof plan.every_plan_keeps_the_rules(good)
  }

  checked
}

pub fn Draft.members(self, district: District) -> List<Sheep> {
  all_sheep.filter(sheep => @homes[sheep] == district)
}

// Sheep without a district come first, and then the districts in order.
pub fn Draft.first_problem(self) -> Problem? {
  unplaced = @homes.count(home => home is none)
  if unplaced > 0 { return :unplaced(unplaced) }
  for district in 0..@district_count {
    if @problem_with(district) is some(problem) { return problem }
  }

  none
}

// Returns none if the district is one piece of an allowed size.
pub fn Draft.problem_with(self, district: District) -> Problem? {
  size = @members(district).size
  if size < flock_size / @district_count or size > flock_size.ceil_div(@district_count) {
    return :wrong_size(district, size)
  }

  pieces = @count_pieces(district)
  if pieces > 1 { :in_pieces(district, pieces) } else { none }
}

fn Draft.count_pieces(self, district: District) -> Int {
  var met = Set<Sheep>(), pieces = 0
  for first in @members(district) {
    if met.has(first) { continue }
    pieces += 1
    var waiting: List<Sheep> = [first]
    while waiting.pop() is some(sheep) {
      if met.has(sheep) { continue }
      met.add(sheep)
      waiting.extend(neighbors[sheep].filter(other => @homes[other] == district))
    }
  }

  pieces
}

// The letter of each sheep's district, or "_" if it has none.
pub fn Draft.letters(self) -> Text {
  @homes.map(home => if home is some(district) { "{letter(district)}" } else { "_" }).join("")
}

pub fn Draft.from_letters(district_count: DistrictCount, letters: Str) -> Draft? {
  claim if result is some(draft) { draft.district_count == district_count }

  if letters.size != flock_size { return none }
  var draft = Draft { district_count, homes: List.filled(flock_size, none) }
  for sheep, byte in letters.bytes {
    if byte != '_' {
      draft.give(sheep, try plan.district_lettered(byte, district_count))
    }
  }

  draft
}
