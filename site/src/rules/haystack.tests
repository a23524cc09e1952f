import ./fixtures { black_where }
import ./patterns { Pattern }
import ./plan { DistrictCount }

fn full_sample(count: DistrictCount) -> Sample {
  var sample = Sample(count)
  while not sample.is_full() { _ = sample.grow() }
  sample
}

test "a sample has 200 different plans, for every number of districts" {
  expect Set.of(full_sample(each(3..=11)).plans.map(plan => plan.homes)).size == 200
}

test "a white flock makes one pile" {
  expect Haystack(black_where(_ => false), full_sample(3)).piles.map(pile => pile.size)
    == [200, 0, 0, 0]
}

test "swapping the colors mirrors the heap, even where there are ties" {
  (flock, sample) = (Pattern.two_huddles.flock(1), full_sample(11))
  expect Haystack(flock.swapped(), sample).piles == Haystack(flock, sample).piles.reversed()
}

test "the piles are counted on each side of a result, and gone round in turn" {
  haystack = Haystack { piles: [[2], [0, 3], [], [1, 4, 5]] }
  expect haystack.size() == 6 and haystack.with_fewer(1) == 1 and haystack.with_more(1) == 3
  expect haystack.next_in_pile(1, 0) == 3 and haystack.next_in_pile(1, 3) == 0
  expect haystack.next_in_pile(2, 0) is none
}
