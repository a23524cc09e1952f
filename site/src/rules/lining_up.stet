// The sheep line up by district, black from the left and white from the right. The winner's line
// reaches past the middle, and each sheep stands on a stretch that shows what its vote did.
import ./election { Election }
import ./field { Sheep }
import ./flock { Color, Flock }
import ./plan { District, Plan }
import ./race { Fate, Race }

const left_to_right: List<(Color, Fate)> = [
  (:black, :needed), (:black, :surplus), (:black, :losing),
  (:white, :losing), (:white, :surplus), (:white, :needed),
]

pub data Line { key district: District, race: Race, members: List<Sheep> }
pub data Stretch { key start: Int, count: Int, fate: Fate }

// Black's strongest district comes first, and white's last.
pub fn line_up(flock: Flock, plan: Plan) -> List<Line> {
  var lines = List<Line>()
  for district, race in Election(flock, plan).races {
    members = plan.members(district).sorted_by(sheep => Int(flock.colors[sheep]))
    lines.push(Line { district, race, members })
  }

  lines.sorted_by(line => (Int(line.race.winner()), line.race.lead(:white)))
}

pub fn Line.stretches(self) -> List<Stretch> {
  var stretches = List<Stretch>(), start = 0
  for (color, fate) in left_to_right {
    count = @race.count(color, fate)
    if count > 0 { stretches.push(Stretch { start, count, fate }) }
    start += count
  }

  stretches
}
