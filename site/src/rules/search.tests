import ./fixtures { black_where }
import ./patterns { Pattern }
import ./plan { DistrictCount }

fn after_a_round(flock: Flock, count: DistrictCount) -> Leaders {
  var leaders = Leaders(flock, redraw.furrows(count))
  var search = Search(leaders)
  while not search.is_finished() { search.step(edit leaders) }
  leaders
}

test "a round finds as many seats as the votes allow" {
  // A district of 27 takes 14 votes, so 60 black sheep can win four, and 75 white ones all five.
  leaders = after_a_round(Pattern.two_huddles.flock(1), 5)
  expect leaders.best(:favor_black).election.seats(:black) == 4
  expect leaders.best(:favor_white).election.seats(:white) == 5

  // White's lead of 15 has to go somewhere, so one race can't be close.
  expect leaders.best(:close_races).election.close_races() == 4
  expect leaders.best(:compact).rails <= 57
}

test "no fences win a seat for a color that has too few sheep" {
  leaders = after_a_round(black_where(sheep => sheep < 7), 9)
  expect leaders.best(:favor_black).election.seats(:black) == 0
  expect leaders.best(:favor_black) == leaders.best(:compact)
}
