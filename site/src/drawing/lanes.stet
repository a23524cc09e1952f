// Where a line's stretches lie along its lane, and where its sheep stand on them.
import ../rules/lining_up { Line, Stretch }
import ./geometry { Point }

pub const lane_width = 416.0

// How much of a lane's width a sheep takes, at the size that it has in a crowded lineup.
const sheep_width = 24.0

pub data Ground { stretch: Stretch, left: F64, width: F64 }

// A long line stands in several ranks, so that its sheep needn't shrink.
table ranks(line_size: Int) -> Int {
  0..=17  => 1
  18..=27 => 2
  else    => 3
}

fn columns(line: Line, stretch: Stretch) -> Int { stretch.count.ceil_div(ranks(line.members.size)) }

// The needed stretch is to scale, so that it reaches past the middle. The other two share what's
// left, and one that's too narrow for its sheep borrows from the other.
pub fn grounds(line: Line) -> List<Ground> {
  (stretches, slot) = (line.stretches(), lane_width / F64(line.members.size))
  var edges = stretches.map(stretch => slot * F64(stretch.start)) + [lane_width]
  for i in 1..stretches.size {
    (before, after) = (stretches[i - 1], stretches[i])
    if before.fate == :needed or after.fate == :needed { continue }
    edges[i] = max(edges[i], edges[i - 1] + sheep_width * F64(columns(line, before)))
    edges[i] = min(edges[i], edges[i + 1] - sheep_width * F64(columns(line, after)))
  }

  List.filled_by(stretches.size, i => {
    Ground { stretch: stretches[i], left: edges[i], width: edges[i + 1] - edges[i] }
  })
}

// A place for each of the line's members in turn, measured from the lane's top left corner.
pub fn places(line: Line, lane_height: F64) -> List<Point> {
  per_column = ranks(line.members.size)
  grounds(line).flat_map(ground => {
    List.filled_by(ground.stretch.count, i => {
      (column, rank) = (i / per_column, i % per_column)
      in_column = min(per_column, ground.stretch.count - column * per_column)
      Point {
        x: ground.left + ground.width * (F64(column) + 0.5) / F64(columns(line, ground.stretch)),
        y: lane_height * F64(rank + 1) / F64(in_column + 1),
      }
    })
  })
}
