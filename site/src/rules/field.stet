// Where the sheep stand. They fill a honeycomb whose rows hold 14 and 13 by turns, and are numbered
// in reading order. No sheep ever leaves its place.

pub const flock_size = 135
pub const row_count = 10

// A column is half a sheep wide, so a long row takes the even ones and a short row the odd ones.
pub const column_count = 27

pub type Sheep = Int where 0 <= it < flock_size

pub const all_sheep: List<Sheep> = List.filled_by(flock_size, sheep => sheep)

// Each sheep's neighbors, worked out once because the search asks for them constantly.
pub const neighbors: List<List<Sheep>> = all_sheep.map(sheep => find_neighbors(sheep))

// Every pair of neighbors, once. These are the places where a rail can go.
pub const borders: List<(Sheep, Sheep)> =
  all_sheep.flat_map(a => neighbors[a].filter(b => a < b).map(b => (a, b)))

pub fn row_of(sheep: Sheep) -> Int { sheep * 2 / column_count }
pub fn column_of(sheep: Sheep) -> Int { sheep * 2 % column_count }

// Two sheep are neighbors if their patches of grass share a side.
pub fn are_neighbors(a: Sheep, b: Sheep) -> Bool {
  down = (row_of(a) - row_of(b)).abs()
  across = (column_of(a) - column_of(b)).abs()
  (down == 0 and across == 2) or (down == 1 and across == 1)
}

fn find_neighbors(sheep: Sheep) -> List<Sheep> {
  all_sheep.filter(other => are_neighbors(sheep, other))
}

pub proof fn neighbors_are_listed(sheep: Sheep) {
  claim every other in 0..flock_size { neighbors[sheep].has(other) == are_neighbors(sheep, other) }
}

// The square of the distance between two sheep, in columns. It's 4 for neighbors.
pub fn distance_squared(a: Sheep, b: Sheep) -> Int {
  (column_of(a) - column_of(b)).pow(2) + 3 * (row_of(a) - row_of(b)).pow(2)
}

// The sheep that's this many places along and rows down, stopping at the field's edge.
pub fn step_from(sheep: Sheep, along: Int, down: Int) -> Sheep {
  row = (row_of(sheep) + down).clamp(0, row_count - 1)
  in_row = all_sheep.filter(other => row_of(other) == row)
  in_row[(column_of(sheep) / 2 + along).clamp(0, in_row.size - 1)]
}
