// The contest in one district, and what becomes of each vote in it.
import ./flock { Color }

pub const close_margin = 2

// A vote is needed for a win, or is piled on top of one, or goes to the loser.
pub table Fate | title: Str {
  needed       | "Needed"
  surplus      | "Surplus"
  losing       | "Losing"
}

// `bell` is the color of the district's bellwether, who settles a tie.
pub data Race { black: Size, white: Size, bell: Color }

pub fn Race.size(self) -> Int { @black + @white }

pub fn Race.votes(self, color: Color) -> Int {
  if color == :black { @black } else { @white }
}

pub fn Race.lead(self, color: Color) -> Int { @votes(color) - @votes(color.other()) }
pub fn Race.margin(self) -> Int { @lead(:black).abs() }
pub fn Race.is_tie(self) -> Bool { @black == @white }
pub fn Race.is_close(self) -> Bool { @margin() <= close_margin }

pub fn Race.winner(self) -> Color {
  claim @votes(result) >= @votes(result.other())
  claim if @black != @white { (result == :black) == (@black > @white) }
  claim if @black == @white { result == @bell }

  if @black > @white { :black } else if @white > @black { :white } else { @bell }
}

// How many of a color's votes met this fate. A winner needs just over half of the district.
pub fn Race.count(self, color: Color, fate: Fate) -> Int {
  votes = @votes(color)
  needed = min(votes, @size() / 2 + 1)
  has_won = @winner() == color
  match fate {
    :needed => if has_won { needed } else { 0 }
    :surplus => if has_won { votes - needed } else { 0 }
    :losing => if has_won { 0 } else { votes }
  }
}

pub proof fn every_vote_has_one_fate(race: Race, color: Color) {
  claim every fate: Fate { race.count(color, fate) >= 0 }
  claim race.count(color, :needed) + race.count(color, :surplus) + race.count(color, :losing)
    == if color == :black { race.black } else { race.white }
}

// The losing votes are all of the loser's, and none of the winner's.
pub proof fn only_the_loser_has_losing_votes(race: Race) {
  claim race.count(:black, :losing) == if race.winner() == :black { 0 } else { race.black }
  claim race.count(:white, :losing) == if race.winner() == :white { 0 } else { race.white }
}

// The winner would still be ahead if all its surplus changed sides, but not if one more vote did.
pub proof fn surplus_could_be_spared(race: Race) {
  spec surplus = race.count(race.winner(), :surplus)
  claim surplus == 0 or race.margin() - 2 * surplus > 0
  claim race.margin() - 2 * (surplus + 1) <= 0
}
