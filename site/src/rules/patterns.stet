// Ready-made flocks. They all have the same ballots, and differ only in where those stand.
import random
import ./field { Sheep, all_sheep, column_of, distance_squared }
import ./flock { Flock }

const black_sheep = 60

pub table Pattern | title: Str {
  two_huddles     | "Two huddles"
  one_huddle      | "One huddle"
  two_sides       | "Two sides"
  scattered       | "Scattered"
}

// The seed decides the strays at a pattern's edge.
pub fn Pattern.flock(self, seed: Int) -> Flock {
  var rng = random.new(seed)
  ranks = all_sheep.map(sheep => @remoteness(sheep) + 1.3 * rng.normal())
  by_rank = all_sheep.sorted_by(sheep => ranks[sheep])
  Flock(sheep => if by_rank[..black_sheep].has(sheep) { :black } else { :white })
}

// How far a sheep is from where the black ones gather.
fn Pattern.remoteness(self, sheep: Sheep) -> F64 {
  (north_west, middle, south_east) = (30, 61, 91)
  match self {
    :two_huddles => min(distance(sheep, north_west), distance(sheep, south_east))
    :one_huddle => distance(sheep, middle)
    :two_sides => F64(column_of(sheep))
    :scattered => 0.0
  }
}

fn distance(a: Sheep, b: Sheep) -> F64 { F64(distance_squared(a, b)).sqrt() }

test "every pattern has 60 black sheep" (pattern: Pattern, seed: u16) {
  expect pattern.flock(seed).votes(:black) == 60
}

test "a huddle is black in the middle and white at the corners" {
  colors = Pattern.one_huddle.flock(1).colors
  expect colors[61] == :black and colors[0] == :white and colors[134] == :white
}
