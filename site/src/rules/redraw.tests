import ./plan { max_districts, min_districts }

test "fences keep moving, for every number of districts" {
  var rng = random.new(1), plan = furrows(each(min_districts..=max_districts))
  var seen = Set<List<District>>()
  for _ in 0..300 {
    plan = move_one_fence(plan, edit rng) else continue
    seen.add(plan.homes)
    expect plan.bellwethers == plan.bellwethers.sorted()
  }

  expect seen.size > 50
}

fn districts(plan: Plan) -> List<List<Sheep>> {
  List.filled_by(plan.district_count, district => plan.members(district))
}

test "one move changes two districts at most" (seed: u16, count: DistrictCount) {
  var rng = random.new(seed)
  before = districts(furrows(count))
  moved = move_one_fence(furrows(count), edit rng) else return
  expect districts(moved).count(district => not before.has(district)) <= 2
}

expect in_reading_order([2, 2, 0, 1, 0]) == [0, 0, 1, 2, 1]
