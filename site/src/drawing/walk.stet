// How the posts get from one plan's fences to the next.
import ./fence { Rail }
import ./geometry { Point }

const walk_seconds = 1.4

pub data Trip { from: Point, to: Point }

// The rails and posts that both plans have stay up throughout. Progress runs from 0 to 1.
pub type Walk {
  pub readonly old_rails: List<Rail>,
  pub readonly kept_rails: List<Rail>,
  pub readonly new_rails: List<Rail>,
  pub readonly staying: List<Point>,
  pub readonly trips: List<Trip>,
  pub readonly progress: F64,
}

pub fn Walk.standing(rails: List<Rail>) -> Walk {
  Walk {
    old_rails: rails,
    kept_rails: rails,
    new_rails: rails,
    staying: fence.posts(rails),
    trips: [],
    progress: 1.0,
  }
}

pub fn Walk.is_over(self) -> Bool { @progress >= 1.0 }

pub fn Walk.advance(edit self, seconds: F64) {
  @progress = min(@progress + seconds / walk_seconds, 1.0)
}

pub fn Walk.place_on(self, trip: Trip) -> Point {
  eased = @progress * @progress * (3.0 - 2.0 * @progress)
  trip.from + (trip.to - trip.from) * eased
}

// The posts set out from wherever they are now, even if that's partway through this walk.
pub fn Walk.toward(self, new_rails: List<Rail>) -> Walk {
  old_rails = if @is_over() { @new_rails } else { @kept_rails }
  places = if @is_over() {
    fence.posts(@new_rails)
  } else {
    @staying + @trips.map(trip => @place_on(trip))
  }

  holes = fence.posts(new_rails)
  Walk {
    kept_rails: old_rails.filter(rail => new_rails.has(rail)),
    staying: holes.filter(hole => places.has(hole)),
    trips: assign(places, holes),
    old_rails,
    new_rails,
    progress: 0.0,
  }
}

// Plans differ in how many posts they need. An extra one steps out from behind the nearest post,
// and a spare one goes to stand behind another.
fn assign(places: [Point], holes: [Point]) -> List<Trip> {
  free = places.filter(place => not holes.has(place))
  empty = holes.filter(hole => not places.has(hole))
  var trips = pair_nearest(free, empty)
  for to in empty {
    if not trips.any(trip => trip.to == to) { trips.push(Trip { from: nearest(places, to), to }) }
  }

  for from in free {
    if not trips.any(trip => trip.from == from) {
      trips.push(Trip { from, to: nearest(holes, from) })
    }
  }

  trips
}

// Matches posts with holes, the shortest trips first, until either runs out.
fn pair_nearest(posts: [Point], holes: [Point]) -> List<Trip> {
  var choices = List<(F64, Int, Int)>()
  for post, from in posts {
    for hole, to in holes { choices.push((from.distance_to(to), post, hole)) }
  }

  choices.sort_with((a, b) => a.0 < b.0)
  var trips = List<Trip>(), sent = Set<Int>(), filled = Set<Int>()
  for (_, post, hole) in choices {
    if sent.has(post) or filled.has(hole) { continue }
    sent.add(post)
    filled.add(hole)
    trips.push(Trip { from: posts[post], to: holes[hole] })
  }

  trips
}

fn nearest(points: [Point], target: Point) -> Point {
  points.min_by(point => point.distance_to(target)) else panic("a plan has no posts")
}
