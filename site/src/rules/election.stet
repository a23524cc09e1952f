// Counts a flock's votes inside a plan's fences.
import ./field { Sheep, flock_size }
import ./flock { Color, Flock }
import ./plan { Plan }
import ./race { Fate, Race }

// There's a race for each district, in order.
pub data Election { races: List<Race> }

// How many of the first `counted` sheep are of this color and in this district.
spec fn ballots(flock: Flock, plan: Plan, district: Int, color: Color, counted: Int) -> Int {
  range_list(0, counted)
    .count(sheep => plan.homes[sheep] == district and flock.colors[sheep] == color)
}

pub fn Election.new(flock: Flock, plan: Plan) -> Election {
  claim result.races.size == plan.district_count
  claim every district, race in result.races {
    race.black == ballots(flock, plan, district, :black, flock_size)
      and race.white == ballots(flock, plan, district, :white, flock_size)
      and race.bell == flock.colors[plan.bellwethers[district]]
  }

  // Wherever the fences are, each side's votes come to the same total.
  claim result.races.sum(race => race.black) == flock.votes(:black)
  claim result.races.sum(race => race.white) == flock.votes(:white)

  var races = plan.bellwethers.map(sheep => Race { black: 0, white: 0, bell: flock.colors[sheep] })
  for sheep, color in flock.colors {
    invariant every district, race in races {
      race.black == ballots(flock, plan, district, :black, sheep)
        and race.white == ballots(flock, plan, district, :white, sheep)
    }

    match color {
      :black => races[plan.homes[sheep]].black += 1
      :white => races[plan.homes[sheep]].white += 1
    }
  }

  Election { races }
}

pub fn Election.seats(self, color: Color) -> Int { @races.count(race => race.winner() == color) }
pub fn Election.ties(self) -> Int { @races.count(race => race.is_tie()) }
pub fn Election.close_races(self) -> Int { @races.count(race => race.is_close()) }

pub fn Election.count(self, color: Color, fate: Fate) -> Int {
  @races.sum(race => race.count(color, fate))
}

pub fn Election.wasted(self, color: Color) -> Int {
  @count(color, :surplus) + @count(color, :losing)
}

// The sheep that settled a tie, and so wear a bell.
pub fn tiebreakers(flock: Flock, plan: Plan) -> List<Sheep> {
  // They're the bellwethers of the districts with as many black votes as white, and no others.
  claim every sheep in 0..flock_size {
    spec home = plan.homes[sheep]
    spec black = ballots(flock, plan, home, :black, flock_size)
    spec white = ballots(flock, plan, home, :white, flock_size)
    result.has(sheep) == (sheep == plan.bellwethers[home] and black == white)
  }

  // There's a bell for each tie, and none is worn by a sheep whose side lost.
  claim result.size == Election(flock, plan).ties()
  claim every sheep in result {
    Election(flock, plan).races[plan.homes[sheep]].winner() == flock.colors[sheep]
  }

  races = Election(flock, plan).races
  var wearers = List<Sheep>()
  for district, race in races {
    invariant every sheep in 0..flock_size {
      spec home = plan.homes[sheep]
      wearers.has(sheep)
        == (home < district and sheep == plan.bellwethers[home] and races[home].is_tie())
    }

    if race.is_tie() { wearers.push(plan.bellwethers[district]) }
  }

  wearers
}

pub proof fn every_district_elects_one(flock: Flock, plan: Plan) {
  spec election = Election(flock, plan)
  claim election.seats(:black) + election.seats(:white) == plan.district_count
}
