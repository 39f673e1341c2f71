fn part_with(results: [(Verdict, Int?)]) -> Qualification {
  rows = results.map(((verdict, holds_for)) => {
    Row { odds: Odds { trials: 0, overruns: 0 }, holds_for, verdict, worst_seed: none }
  })

  Qualification { target: Target { share: 1000 }, rows }
}

test "one profile that fails fails the part, wherever it is" {
  other: Verdict = each(:pass, :undecided, :fail)
  expect part_with([(:fail, 5), (other, 5)]).verdict() == :fail
  expect part_with([(other, 5), (:fail, 5)]).verdict() == :fail
}

test "a part only passes if every profile does" {
  expect part_with([(:pass, 5), (:pass, 5)]).verdict() == :pass
  expect part_with([(:pass, 5), (:undecided, 4), (:pass, 5)]).verdict() == :undecided
}

test "a part holds for the least of its profiles' times, if they're all known" {
  expect part_with([(:pass, 9), (:fail, 3), (:fail, 5)]).holds_for() == 3
  expect part_with([(:fail, 0), (:undecided, none)]).holds_for() is none
}
