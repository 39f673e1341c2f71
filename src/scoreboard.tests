import random
import ./batch { try_batch }
import ./profile { Profile }
import ./samples { profile_with_steps, two_profiles }
import ./sweep_model { expect_profiles_of, trials_to_limit }

// Returns a new scoreboard whose batches have just this many trials.
pub fn board_with_batches_of(
  batch_size: Positive,
  study: Study,
  plan: Plan,
  lead: Positive = max_lead,
) -> Scoreboard {
  Scoreboard { ..Scoreboard.new(study, plan), batch_size, max_lead: lead }
}

test "readings after the holdover don't shrink a batch" {
  year = List.filled_by(8761, hour => (hour * 3600, F64(20 + hour % 5)))
  plan = Plan { seed: 7, trials: 500_000, workers: 4 }
  logged = Study { ..two_profiles(), profiles: [Profile { name: "log", readings: year }] }
  trimmed = Study { ..two_profiles(), profiles: [Profile { name: "log", readings: year[..25] }] }
  expect Scoreboard.new(logged, plan).batch_size == Scoreboard.new(trimmed, plan).batch_size
}

type Readings = Int where 1 <= it <= 1000

// How many readings a profile has during the holdover, each of which is a step, and after it.
data Shape { steps: Readings, later: Readings }

// Too little work in a batch leaves the workers waiting for the lock, and too much delays a stop.
test "whatever the profiles are, a batch takes some thousands of steps" (
  shapes: [Shape; 3],
  short_profiles: u8,
) {
  all_shapes = shapes[..] + List.filled(short_profiles % 16, Shape { steps: 1, later: 1 })
  profiles = all_shapes.map(shape => profile_with_steps(shape.steps, shape.later))
  study = Study { ..two_profiles(), profiles }
  var board = Scoreboard.new(study, Plan { seed: 7, trials: Int.max_value(), workers: 1 })
  var steps = 0
  for _ in 0..10 {
    batch = board.next_batch() else panic("the sweep is endless")
    for index in batch.start..batch.end {
      steps += all_shapes[trial.run(study, trial.seed_of(7, index)).profile_index].steps
    }
  }

  expect 1000 <= steps / 10 <= 10_000
}

type Limit = Int where 1 <= it <= 12

test "in whatever order batches are handed in, the results are those of the first trials" (
  seed: u64,
  limit: Limit,
) {
  plan = Plan { seed, trials: 41, workers: 1, by_profile: true, max_overruns: limit }
  var board = board_with_batches_of(3, two_profiles(), plan)
  var batches = List<Batch>(), rng = random.new(seed)
  while board.next_batch() is some(batch) { batches.push(batch) }
  rng.shuffle(edit batches)

  last = trials_to_limit(two_profiles(), plan)
  for at, batch in batches {
    board.hand_in(batch.start, try_batch(two_profiles(), plan, batch))
    first_missing = batches[at + 1..].map(later => later.start).min() else plan.trials
    expect_profiles_of(board.results(), two_profiles(), seed, min(first_missing, last))
  }
}
