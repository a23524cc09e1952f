// Where things are in the picture of the pasture.
import ../rules/field { Sheep, column_count, column_of, row_count, row_of }

// The middles and corners of the patches all lie on a grid with these steps. Both are exact in
// binary, so two patches agree exactly on a corner that they share.
const step_across = 30.0
const step_down = 17.5
const margin = 24.0

pub const width = F64(column_count + 1) * step_across + 2.0 * margin
pub const height = F64(row_count * 3 + 1) * step_down + 2.0 * margin

pub data Point { x: F64 = 0.0, y: F64 = 0.0 }
pub Point is vector

pub fn Point.distance_to(self, other: Point) -> F64 { (@x - other.x).hypot(@y - other.y) }

fn on_grid(across: Int, down: Int) -> Point {
  Point { x: margin + F64(across) * step_across, y: margin + F64(down) * step_down }
}

pub fn center(sheep: Sheep) -> Point { on_grid(column_of(sheep) + 1, row_of(sheep) * 3 + 2) }

// The corners of a sheep's patch of grass, clockwise from the top.
pub fn corners(sheep: Sheep) -> List<Point> {
  [(1, 0), (2, 1), (2, 3), (1, 4), (0, 3), (0, 1)].map(
    ((across, down)) => on_grid(column_of(sheep) + across, row_of(sheep) * 3 + down)
  )
}

// An SVG path that covers these sheep's patches.
pub fn patches_path(group: [Sheep]) -> Text {
  group.map(sheep => "M{corners(sheep).map(corner => "{corner.x} {corner.y}").join("L")}Z").join("")
}
