import ./field { all_sheep }
import ./redraw

// Three bands of 45 sheep, from top to bottom.
fn bands() -> List<District> { List.filled_by(flock_size, sheep => sheep / 45) }

test "three equal bands make a plan, and each one's first sheep wears its bell" {
  expect Plan.checked(3, bands())?.bellwethers == [0, 45, 90]
}

test "a fence across the field takes 26 rails, and one more where it steps down a row" {
  expect Plan.checked(3, bands())?.rail_count() == 54
}

test "a sheep that's left out, counted twice or in no real district is refused" {
  expect Plan.checked(3, []) is none
  expect Plan.checked(3, bands()[1..]) is none
  expect Plan.checked(3, bands() + [2]) is none
  expect Plan.checked(3, bands()[..134] + [3]) is none
}

test "an empty district is refused" { expect Plan.checked(4, bands()) is none }

test "sizes may differ by one, but not by two" {
  var homes: List<District> = List.filled_by(flock_size, sheep => sheep / 34)
  expect Plan.checked(4, homes) is not none
  homes[34] = 0
  expect Plan.checked(4, homes) is none
}

test "a district in two pieces is refused" {
  var homes = bands()
  homes.swap(0, 134)
  expect Plan.checked(3, homes) is none
}

// Counts the fenced pieces slowly, by merging the labels of neighbors in one district.
fn count_pieces(homes: [District]) -> Int {
  var labels = copy all_sheep
  for a in all_sheep {
    for b in neighbors[a].filter(other => homes[other] == homes[a]) {
      (kept, merged) = (labels[a], labels[b])
      if kept != merged {
        labels = labels.map(label => if label == merged { kept } else { label })
      }
    }
  }

  Set.of(labels).size
}

// A sheep within a row of the first band's lower fence.
type NearFence = Int where 31 <= it < 59

test "a plan is accepted just when each district is one piece" (
  swaps: List<(NearFence, NearFence)>,
) {
  var homes = bands()
  for (a, b) in swaps { homes.swap(a, b) }
  expect (Plan.checked(3, homes) is not none) == (count_pieces(homes) == 3)
}

test "a plan reads back from its letters" (count: DistrictCount) {
  plan = redraw.furrows(count)
  expect Plan.from_letters(count, plan.letters()) == plan
}

test "letters that aren't a plan with that many districts are refused" {
  (a, b, c) = ("A".repeat(45), "B".repeat(45), "C".repeat(45))
  expect Plan.from_letters(3, a + b + c)?.homes == bands()
  expect Plan.from_letters(4, a + b + c) is none
  for letters in [a + b, a + b + c + "?", a + b + c[2..] + "é", "C" + a + b + c[1..]] {
    expect Plan.from_letters(3, letters) is none
  }
}
