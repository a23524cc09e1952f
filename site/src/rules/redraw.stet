// Makes plans at random, without seeing a single vote. It links a region's sheep into a random tree
// and cuts one branch, which leaves two connected parts. This is the "recombination" step that
// people who study real districts use. It only proposes, and `Plan.checked` decides.
import random { Rng }
import ./field { Sheep, all_sheep, flock_size, neighbors }
import ./plan { District, DistrictCount, Plan }

// A plan to start from, whose districts follow a plow up and down the rows.
pub fn furrows(count: DistrictCount) -> Plan {
  claim result.district_count == count

  plowed = all_sheep.sorted_by(sheep => {
    (row, column) = (field.row_of(sheep), field.column_of(sheep))
    (row, if row % 2 == 0 { column } else { -column })
  })

  var homes: List<District> = List.filled(flock_size, 0)
  for place, sheep in plowed { homes[sheep] = place * count / flock_size }
  Plan.checked(count, homes) else panic("the furrows broke a rule")
}

// Takes down the fence between two districts and builds it somewhere else. Returns none if the tree
// that it drew has no branch that splits them evenly.
pub fn move_one_fence(plan: Plan, edit rng: Rng) -> Plan? {
  claim if result is some(next) { next.district_count == plan.district_count }

  (root, across) = pick_fence(plan, edit rng)
  (kept, other) = (plan.homes[root], plan.homes[across])
  var homes = plan.homes.map(home => if home == other { kept } else { home })

  tree = random_tree(homes, root, edit rng)
  cut = try rng.choice(tree.even_cuts())
  for sheep in tree.members {
    if sheep == cut or homes[tree.parents[sheep]] == other { homes[sheep] = other }
  }

  Plan.checked(plan.district_count, in_reading_order(homes)) else panic("a new fence broke a rule")
}

// Bends a fence in two places, so that the districts on either side trade a sheep. Many trades can
// grow the long arms that a random tree seldom has. Returns none if a district would come apart.
pub fn trade_sheep(plan: Plan, edit rng: Rng) -> Plan? {
  claim if result is some(next) { next.district_count == plan.district_count }

  (given, across) = pick_fence(plan, edit rng)
  (giver, taker) = (plan.homes[given], plan.homes[across])
  along_fence = all_sheep.filter(sheep => {
    plan.homes[sheep] == taker and neighbors[sheep].any(other => plan.homes[other] == giver)
  })

  var homes = copy plan.homes
  homes.swap(given, try rng.choice(along_fence))
  Plan.checked(plan.district_count, in_reading_order(homes))
}

// Returns two neighbors that have a fence between them.
fn pick_fence(plan: Plan, edit rng: Rng) -> (Sheep, Sheep) {
  loop {
    sheep = rng.below(flock_size)
    other = random_neighbor(sheep, edit rng)
    if plan.homes[sheep] != plan.homes[other] { return (sheep, other) }
  }
}

fn random_neighbor(sheep: Sheep, edit rng: Rng) -> Sheep {
  neighbors[sheep][rng.below(neighbors[sheep].size)]
}

// In `members`, each sheep comes after its parent. The first is the root, which is its own parent.
type Tree { members: List<Sheep>, parents: List<Sheep> }

// Spans the root's district by Wilson's algorithm, under which every tree is equally likely. Each
// sheep wanders until it meets the tree, and then its path joins the tree, without any loops.
fn random_tree(homes: [District], root: Sheep, edit rng: Rng) -> Tree {
  var tree = Tree { members: [root], parents: List.filled(flock_size, root) }
  var is_member = List.filled(flock_size, false)
  is_member[root] = true

  for start in 0..flock_size {
    if homes[start] != homes[root] { continue }

    var at = start
    while not is_member[at] {
      next = random_neighbor(at, edit rng)
      if homes[next] != homes[root] { continue }
      tree.parents[at] = next
      at = next
    }

    joined = tree.members.size
    at = start
    while not is_member[at] {
      is_member[at] = true
      tree.members.insert(joined, at)
      at = tree.parents[at]
    }
  }

  tree
}

// The sheep whose branches hold half of the tree, or as near as whole sheep allow.
fn Tree.even_cuts(self) -> List<Sheep> {
  var branch_sizes = List.filled(flock_size, 1)
  for sheep in reverse @members[1..] { branch_sizes[@parents[sheep]] += branch_sizes[sheep] }
  @members.filter(sheep => (branch_sizes[sheep] * 2 - @members.size).abs() <= 1)
}

// Numbers the districts as a reader meets them, so that the same fences always make the same plan.
fn in_reading_order(homes: [District]) -> List<District> {
  var met = List<District>()
  homes.map(home => met.find(home) else {
    met.push(home)
    met.size - 1
  })
}
