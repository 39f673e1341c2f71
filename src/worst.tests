import random

fn worst_of(outcomes: [Outcome]) -> List<Outcome> {
  var worst = Worst.new()
  for outcome in outcomes { worst.add(outcome) }
  worst.listed
}

fn outcomes_of(errors: [Picoseconds]) -> List<Outcome> {
  List.filled_by(errors.size, index => Outcome { index, seed: u64(index), error: errors[index] })
}

test "the worst trial is first, and a tie goes to the earlier one" {
  expect worst_of(outcomes_of([5, 9, 5, 7]).reversed()).map(each => each.index) == [1, 3, 0, 2]
}

test "a tie for tenth place goes to the earlier trial, whether it arrives first or last" {
  outcomes = outcomes_of([5, 9, 9, 9, 9, 9, 9, 9, 9, 9, 5])
  arrivals = if each(false, true) { outcomes.reversed() } else { outcomes }
  expect worst_of(arrivals).map(outcome => outcome.index) == [1, 2, 3, 4, 5, 6, 7, 8, 9, 0]
}

test "the list is the ten worst, in whatever order they arrive" (count: u8, seed: u64) {
  var rng = random.new(seed)
  var outcomes = outcomes_of(List.filled_by(count, _ => rng.below(20)))
  expected = outcomes.sorted_by(outcome => (-outcome.error, outcome.index))
  rng.shuffle(edit outcomes)
  expect worst_of(outcomes) == expected.first_items(10)
}
