import ../rules/plan { DistrictCount }
import ../rules/redraw

fn furrows(count: DistrictCount) -> List<Rail> { fence.rails(redraw.furrows(count)) }

fn places(walk: Walk) -> List<Point> { walk.staying + walk.trips.map(trip => walk.place_on(trip)) }

fn are_same(a: [Point], b: [Point]) -> Bool {
  a.all(point => b.has(point)) and b.all(point => a.has(point))
}

test "the posts start on the old fences and end on the new, whichever has more" {
  (before, after) = (furrows(each(3, 4, 11)), furrows(each(3, 4, 11)))
  var walk = Walk.standing(before).toward(after)
  expect are_same(places(walk), fence.posts(before))
  expect fence.posts(walk.kept_rails).all(post => walk.staying.has(post))
  walk.advance(walk_seconds)
  expect walk.is_over() and are_same(places(walk), fence.posts(after))
}

test "posts that are sent elsewhere partway turn round without a jump" {
  var first = Walk.standing(furrows(3)).toward(furrows(5))
  first.advance(0.5)
  var second = first.toward(furrows(4))
  expect are_same(places(second), places(first))
  second.advance(walk_seconds)
  expect are_same(places(second), fence.posts(furrows(4)))
}

test "a post takes the nearer hole" {
  trips = pair_nearest([Point { x: 0.0 }, Point { x: 10.0 }], [Point { x: 12.0 }, Point { x: 1.0 }])
  expect trips.map(trip => (trip.from.x, trip.to.x)) == [(0.0, 1.0), (10.0, 12.0)]
}
