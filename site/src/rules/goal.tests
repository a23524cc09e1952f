import ./fixtures { bands }
import ./race { Race }

fn outcome(black_votes: [Size], rails: Int) -> Outcome {
  races = black_votes.map(black => Race { black, white: 45 - black, bell: :white })
  Outcome { plan: bands(3), election: Election { races }, rails }
}

test "each goal prefers its own kind of plan" {
  // These are in the order of the goals.
  favorites = [
    outcome([30, 30, 0], 60),
    outcome([20, 20, 20], 60),
    outcome([45, 15, 0], 40),
    outcome([23, 22, 15], 70),
  ]
  (goal, other) = (Goal.all[each(0..4)], each(0..4))
  expect goal.prefers(favorites[Int(goal)], favorites[other]) == (Int(goal) != other)
}

test "less fence settles a draw between plans" (goal: Goal) {
  expect goal.prefers(outcome([30, 30, 0], 59), outcome([30, 30, 0], 60))
  expect not goal.prefers(outcome([30, 30, 0], 60), outcome([30, 30, 0], 59))
}
