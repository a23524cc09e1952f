// The sheep line up by district, black from the left and white from the right. The winner's line
// reaches past the middle, and each sheep stands on a stretch that shows what its vote did.
import ./election { Election }
import ./field { Sheep }
import ./flock { Color, Flock }
import ./plan { District, Plan }
import ./race { Fate, Race }

const left_to_right: List<(Color, Fate)> = [
  (:black, :needed), (:black, :surplus), (:black, :losing),
  (:white, :losing), (:white, :surplus), (:white, :needed),
]

pub data Line { key district: District, race: Race, members: List<Sheep> }
pub data Stretch { key start: Int, count: Int, fate: Fate }

// Black's strongest district comes first, and white's last.
pub fn line_up(flock: Flock, plan: Plan) -> List<Line> {
  // Each district has one line, which shows its race.
  claim result.size == plan.district_count
  claim every district in 0..plan.district_count {
    result.count(line => line.district == district) == 1
  }

  claim every line in result { Election(flock, plan).races.get(line.district) == line.race }

  // Each sheep stands in its district's line, once, and in no other.
  claim every line in result { plan.is_roll_of(line.district, line.members) }

  // No white sheep stands to the left of a black one.
  claim every line in result {
    every slot in 1..line.members.size {
      flock.colors[line.members[slot - 1]] == :black or flock.colors[line.members[slot]] == :white
    }
  }

  var lines = List<Line>()
  for district, race in Election(flock, plan).races {
    members = plan.members(district).sorted_by(sheep => Int(flock.colors[sheep]))
    lines.push(Line { district, race, members })
  }

  lines.sorted_by(line => (Int(line.race.winner()), line.race.lead(:white)))
}

pub fn Line.stretches(self) -> List<Stretch> {
  var stretches = List<Stretch>(), start = 0
  for (color, fate) in left_to_right {
    count = @race.count(color, fate)
    if count > 0 { stretches.push(Stretch { start, count, fate }) }
    start += count
  }

  stretches
}
