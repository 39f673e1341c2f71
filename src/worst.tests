import random

fn worst_of(outcomes: [Outcome]) -> List<Outcome> {
  var worst = Worst.new()
  for outcome in outcomes { worst.add(outcome) }
  worst.listed
}

fn outcomes_of(errors: [Picoseconds]) -> List<Outcome> {
  List.filled_by(errors.size, index => Outcome { index, seed: u64(index), error: errors[index] })
}

test "the worst trial is first, and a tie goes to the earlier one" {
  expect worst_of(outcomes_of([5, 9, 5, 7]).reversed()).map(each => each.index) == [1, 3, 0, 2]
}

test "the list is the ten worst, in whatever order they arrive" (count: u8, seed: u64) {
  var rng = random.new(seed)
  var outcomes = outcomes_of(List.filled_by(count, _ => rng.below(20)))
  expected = outcomes.sorted_by(outcome => (-outcome.error, outcome.index))
  rng.shuffle(edit outcomes)
  expect worst_of(outcomes) == expected.first_items(10)
}
