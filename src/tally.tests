import random

const holdover = 60
const half = Target { share: 500_000 }

// A trial that holds for less than the holdover is over the budget, and any other is exactly on it.
fn tally_of(times: [Int]) -> Tally {
  var tally = Tally.new(1000)
  for index, time in times {
    tally.add(Outcome { index, seed: u64(index), error: 1000 + holdover - time }, time)
  }

  tally
}

test "only a trial that's over the budget is an overrun" {
  expect tally_of([holdover, 59, 0]).odds == Odds { trials: 3, overruns: 2 }
}

test "a tie for the worst trial goes to the lower index, whichever arrives first" {
  var tally = Tally.new(1000)
  expect tally.worst is none
  for (index, error) in each([(0, 5), (1, 9), (2, 9)], [(2, 9), (1, 9), (0, 5)]) {
    tally.add(Outcome { index, seed: 7, error }, holdover)
  }

  expect tally.worst == Outcome { index: 1, seed: 7, error: 9 }
}

// It takes nine trials to pass 50% with no overruns, and 13 to pass with one.
test "trials that are too few to pass have no time, even if they all overran at once" {
  expect tally_of(List.filled(each(0, 8), each(0, holdover))).holds_for(half, holdover) is none
  expect tally_of(List.filled(9, holdover)).holds_for(half, holdover) == holdover
  expect tally_of(List.filled(9, 0)).holds_for(half, holdover) == 0
}

test "they hold until one overrun too many, though several come in the same second" {
  held = List.filled(11, holdover)
  expect tally_of(held + [holdover, 0]).holds_for(half, holdover) == holdover
  expect tally_of(held + [59, 0]).holds_for(half, holdover) == 59
  expect tally_of(held + [20, 20]).holds_for(half, holdover) == 20
}

test "more overruns in the same seconds take no more room" {
  expect tally_of(List.filled_by(10_000, n => n % 61)).overruns_by_time.size == holdover
}

// The plain model: tries every holdover, from the longest down.
test "the time is the longest holdover that passes" (trials: u8, target: Target, seed: u64) {
  var rng = random.new(seed)
  times = List.filled_by(trials, _ => min(rng.below(80), holdover))
  var longest: Int? = none
  for seconds in reverse 0..=holdover {
    if Odds { trials, overruns: times.count(time => time < seconds) }.verdict(target) == :pass {
      longest = seconds
      break
    }
  }

  expect tally_of(times).holds_for(target, holdover) == longest
}
