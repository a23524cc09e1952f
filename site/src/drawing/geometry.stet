// Where things are in the picture of the pasture.
import ../rules/field { Sheep, all_sheep, column_count, column_of, row_count, row_of }

// The middles and corners of the patches all lie on a grid with these steps. Both are exact in
// binary, so two patches agree exactly on a corner that they share.
const step_across = 30.0
const step_down = 17.5
const patch_radius = 2.0 * step_down
const margin = 24.0

pub const width = F64(column_count + 1) * step_across + 2.0 * margin
pub const height = F64(row_count * 3 + 1) * step_down + 2.0 * margin

pub data Point { x: F64 = 0.0, y: F64 = 0.0 }
pub Point is vector

pub fn Point.distance_to(self, other: Point) -> F64 { (@x - other.x).hypot(@y - other.y) }

fn on_grid(across: Int, down: Int) -> Point {
  Point { x: margin + F64(across) * step_across, y: margin + F64(down) * step_down }
}

pub fn center(sheep: Sheep) -> Point { on_grid(column_of(sheep) + 1, row_of(sheep) * 3 + 2) }

// The corners of a sheep's patch of grass, clockwise from the top.
pub fn corners(sheep: Sheep) -> List<Point> {
  [(1, 0), (2, 1), (2, 3), (1, 4), (0, 3), (0, 1)].map(
    ((across, down)) => on_grid(column_of(sheep) + across, row_of(sheep) * 3 + down)
  )
}

// An SVG path that covers these sheep's patches.
pub fn patches_path(group: [Sheep]) -> Text {
  group.map(sheep => "M{corners(sheep).map(corner => "{corner.x} {corner.y}").join("L")}Z").join("")
}

// The sheep whose patch this point is on, or none if it's outside the pasture.
pub fn sheep_at(point: Point) -> Sheep? {
  nearest = try all_sheep.min_by(sheep => center(sheep).distance_to(point))
  if center(nearest).distance_to(point) <= patch_radius { nearest } else { none }
}

// The sheep that a brush passes over. A quick hand can cross several between two events.
pub fn sheep_along(from: Point, to: Point) -> List<Sheep> {
  dabs = (4.0 * from.distance_to(to) / patch_radius).to_int_clamped(1, 500)
  List.filled_by(dabs, i => from + (to - from) * (F64(i + 1) / F64(dabs))).filter_map(sheep_at)
}

expect all_sheep.all(sheep => sheep_at(center(sheep) + Point { x: 25.0, y: 15.0 }) == sheep)
expect sheep_at(Point {}) is none
expect Set.of(sheep_along(center(0), center(3))) == Set.of(all_sheep[..4])

// The proof that districts are connected takes `are_neighbors` on trust, so this tries every pair.
test "two sheep are neighbors just when their drawn patches share a side" {
  for a in all_sheep {
    for b in all_sheep {
      share_a_side = corners(a).count(corner => corners(b).has(corner)) == 2
      expect field.are_neighbors(a, b) == share_a_side
      expect field.neighbors[a].has(b) == share_a_side
      expect field.borders.count(border => border == (a, b) or border == (b, a))
        == Int(share_a_side)
    }
  }
}
