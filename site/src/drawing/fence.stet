// Turns a plan into rails, posts and signs.
import ../rules/draft { Draft }
import ../rules/field { Sheep, all_sheep, borders, distance_squared, neighbors }
import ../rules/plan { District, Plan }
import ./geometry { Point, corners }

pub data Rail { from: Point, to: Point }

// The rail that would stand on each of the field's borders.
const border_rails: List<Rail> = borders.map(((a, b)) => rail_between(a, b))

// The fence round the whole pasture, which never moves.
pub const outer_rails: List<Rail> = all_sheep.flat_map(sheep => open_sides(sheep))
pub const outer_posts: List<Point> = posts(outer_rails)

fn sides(sheep: Sheep) -> List<Rail> {
  around = corners(sheep)
  List.filled_by(around.size, i => Rail { from: around[i], to: around[(i + 1) % around.size] })
}

fn Rail.runs_beside(self, sheep: Sheep) -> Bool {
  corners(sheep).has(@from) and corners(sheep).has(@to)
}

fn rail_between(a: Sheep, b: Sheep) -> Rail {
  sides(a).first_where(side => side.runs_beside(b)) else panic("these sheep aren't neighbors")
}

fn open_sides(sheep: Sheep) -> List<Rail> {
  sides(sheep).filter(side => not neighbors[sheep].any(other => side.runs_beside(other)))
}

pub fn rails(plan: Plan) -> List<Rail> { rails_dividing(plan.homes) }
pub fn chalk_lines(draft: Draft) -> List<Rail> { rails_dividing(draft.homes) }

fn rails_dividing<T: Equal>(homes: [T]) -> List<Rail> {
  var standing = List<Rail>()
  for i, (a, b) in borders {
    if homes[a] != homes[b] { standing.push(border_rails[i]) }
  }

  standing
}

// Rails that meet share a post.
pub fn posts(standing: [Rail]) -> List<Point> {
  var places = List<Point>()
  for end in standing.flat_map(rail => [rail.from, rail.to]) {
    if not places.has(end) { places.push(end) }
  }

  places
}

pub fn rails_path(standing: [Rail]) -> Text {
  standing.map(rail => "M{rail.from.x} {rail.from.y}L{rail.to.x} {rail.to.y}").join("")
}

// A district's sign stands by its most central sheep, so it's inside even a crooked district.
pub fn sign_place(plan: Plan, district: District) -> Point {
  members = plan.members(district)
  central = members.min_by(sheep => members.sum(other => distance_squared(sheep, other)))
  geometry.center(central else panic("a district is empty"))
}
