import ./fixtures { bands, black_where }

test "a minority that's well placed takes the council" {
  // The bands have 24, 23 and 3 black sheep out of 45.
  flock = black_where(sheep => sheep < 24 or 45 <= sheep < 68 or sheep >= 132)
  election = Election(flock, bands(3))
  expect election.races.map(race => (race.black, race.white)) == [(24, 21), (23, 22), (3, 42)]
  expect election.seats(:black) == 2 and election.seats(:white) == 1
  expect Fate.all.map(fate => election.count(:black, fate)) == [46, 1, 3]
  expect Fate.all.map(fate => election.count(:white, fate)) == [23, 19, 43]
  expect election.wasted(:black) == 4 and election.wasted(:white) == 62
  expect election.close_races() == 1
}

test "the bellwether settles a tie, for either color" {
  flock = black_where(sheep => sheep < 17)
  expect Election(flock, bands(4)).races[0] == Race { black: 17, white: 17, bell: :black }
  expect Election(flock, bands(4)).seats(:black) == 1
  expect Election(flock.swapped(), bands(4)).seats(:white) == 1
}

test "only a tied district's bellwether is a tiebreaker" {
  // The bands have 34, 34, 34 and 33 sheep.
  expect tiebreakers(black_where(sheep => sheep < 17 or 51 <= sheep < 68), bands(4)) == [0, 34]
  expect tiebreakers(black_where(sheep => sheep < 18 or sheep >= 119), bands(4)) == []
}

test "a tie has no surplus" {
  race = Race { black: 10, white: 10, bell: :white }
  expect Fate.all.map(fate => race.count(:white, fate)) == [10, 0, 0]
  expect Fate.all.map(fate => race.count(:black, fate)) == [0, 0, 10]
}

test "a 7 to 5 win needs all seven votes, whichever side has the bellwether" (bell: Color) {
  expect Fate.all.map(fate => Race { black: 7, white: 5, bell }.count(:black, fate)) == [7, 0, 0]
  expect Fate.all.map(fate => Race { black: 4, white: 8, bell }.count(:white, fate)) == [7, 1, 0]
}

test "a race is close if it's decided by two votes or fewer" {
  expect Race { black: 9, white: 11, bell: :black }.is_close()
  expect not Race { black: 9, white: 6, bell: :black }.is_close()
}
