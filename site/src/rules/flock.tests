import ./fixtures { black_where }

test "a flock reads back from its letters" (black: List<Sheep>) {
  flock = black_where(sheep => black.has(sheep))
  expect Flock.from_letters(flock.letters()) == flock
}

test "letters that aren't a whole flock are refused" {
  expect Flock.from_letters(each("", "b".repeat(134), "w".repeat(136), "b".repeat(133) + "é"))
    is none
}
