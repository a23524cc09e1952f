// A sample's plans, piled up by how many seats black would win under them.
import ./election { Election }
import ./flock { Flock }
import ./sample { Sample }

// There's a pile for each number of black seats from 0 up, which holds positions in the sample.
pub data Haystack { piles: List<List<Int>> }

pub fn Haystack.new(flock: Flock, sample: Sample) -> Haystack {
  claim result.piles.size == sample.district_count() + 1
  claim result.piles.sum(pile => pile.size) == sample.plans.size

  // Each plan is in the pile for its result, once, and in no other.
  claim every position, plan in sample.plans {
    every seats, pile in result.piles {
      pile.count(it => it == position) == Int(Election(flock, plan).seats(:black) == seats)
    }
  }

  claim every pile in result.piles {
    every position in pile { 0 <= position < sample.plans.size }
  }

  var piles = List.filled(sample.district_count() + 1, List<Int>())
  for position, plan in sample.plans {
    // Each earlier plan is in its pile, and no later one is anywhere yet.
    invariant every other, other_plan in sample.plans {
      every seats, pile in piles {
        pile.count(it => it == other)
          == Int(other < position and Election(flock, other_plan).seats(:black) == seats)
      }
    }

    piles[Election(flock, plan).seats(:black)].push(position)
  }

  Haystack { piles }
}

pub fn Haystack.size(self) -> Int { @piles.sum(pile => pile.size) }
pub fn Haystack.with_fewer(self, seats: Int) -> Int { @piles[..seats].sum(pile => pile.size) }
pub fn Haystack.with_more(self, seats: Int) -> Int { @piles[seats + 1..].sum(pile => pile.size) }

// Goes round a pile's plans in turn. Returns none if it's empty.
pub fn Haystack.next_in_pile(self, seats: Int, after: Int) -> Int? {
  claim if result is some(position) {
    @piles[seats].has(position)
  } else {
    @piles[seats].is_empty()
  }

  @piles[seats].first_where(position => position > after) else try @piles[seats].first()
}
