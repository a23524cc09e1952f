import ./field { are_neighbors, borders }
import ./fixtures { bands }
import ./redraw

test "a copy of a plan has no problem, and makes that plan again" (count: DistrictCount) {
  plan = redraw.furrows(count)
  expect Draft(plan).first_problem() is none and Draft(plan).plan() == plan
}

test "a draft's plan keeps its letters, even out of reading order" {
  letters = bands(5).letters().replace("A", "x").replace("E", "A").replace("x", "E")
  expect Draft.from_letters(5, letters)?.plan()?.letters() == letters
}

test "letters of the wrong length, or for no district, aren't a draft" {
  most = "A".repeat(134)
  expect Draft.from_letters(5, most + "E") is not none
  for letters in ["", most, most + "AA", most + "F", most + "a", most + " ", most[1..] + "é"] {
    expect Draft.from_letters(5, letters) is none
  }
}

// Counts a district's pieces slowly, by passing the lowest number along until nothing changes.
fn pieces_by_hand(members: [Sheep]) -> Int {
  var labels = copy members
  loop {
    next = members.map(a => {
      List
          .filled_by(members.size, i => i)
          .filter(i => members[i] == a or are_neighbors(a, members[i]))
          .map(i => labels[i])
          .min()
        else panic("a sheep is missing")
    })

    if next == labels { return Set.of(labels).size }
    labels = next
  }
}

// Every problem, in the caption's order: sheep with no district, and then each district's size or
// else its pieces.
fn problems_by_hand(count: DistrictCount, homes: [District?]) -> List<Problem> {
  var problems = List<Problem>()
  if homes.has(none) { problems.push(:unplaced(homes.count(home => home is none))) }
  for district in 0..count {
    members = all_sheep.filter(sheep => homes[sheep] == district)
    if (members.size * count - flock_size).abs() >= count {
      problems.push(:wrong_size(district, members.size))
    } else if pieces_by_hand(members) != 1 {
      problems.push(:in_pieces(district, pieces_by_hand(members)))
    }
  }

  problems
}

// Swaps keep the sizes, and changes along a fence often keep the districts whole.
type Change = swap(Sheep, Sheep) | swap_at_fence(u8) | cross_fence(u8) | erase(Sheep)
type Changes = List<Change> where it.size <= 4

fn make(edit homes: List<District?>, change: Change) {
  fenced = borders.filter(((a, b)) => homes[a] != homes[b])
  match change {
    :swap(a, b) => homes.swap(a, b)
    :swap_at_fence(at) => homes.swap(fenced[at % fenced.size].0, fenced[at % fenced.size].1)
    :cross_fence(at) => homes[fenced[at % fenced.size].0] = homes[fenced[at % fenced.size].1]
    :erase(sheep) => homes[sheep] = none
  }
}

test "a draft has the problems that a slow count finds, and makes a plan just when it has none" (
  count: DistrictCount,
  changes: Changes,
) {
  set_time_limit(120s)
  var homes = copy Draft(redraw.furrows(count)).homes
  for change in changes {
    make(edit homes, change)
    draft = Draft { district_count: count, homes }
    problems = problems_by_hand(count, homes)
    expect draft.first_problem() == problems.first()
    expect (draft.plan() is not none) == problems.is_empty()
    expect List.filled_by(count, district => draft.problem_with(district)).filter_map(it => it)
      == problems.filter(problem => problem is not :unplaced(_))
    expect Draft.from_letters(count, draft.letters()) == draft
  }
}
