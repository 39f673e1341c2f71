import sim
import ./samples { profile_with_steps, two_profiles }
import ./scoreboard { board_with_batches_of }
import ./study { Spread }
import ./sweep_model {
  expect_profiles_of, expect_results_of, expect_snapshot_of, outcomes_of, trials_to_limit,
}
import ./trial

fn run_unwatched(study: Study, plan: Plan) -> Snapshot {
  run(study, plan, forever, _ => {}).overall
}

fn totals_agree() -> Bool {
  Snapshot { histogram, worst } = Board.snapshot()
  var above_budget = 0
  for bucket, edge in histogram.edges {
    if edge > histogram.budget { above_budget += histogram.counts[bucket] }
  }

  histogram.counts.sum() == histogram.trials
    and above_budget == histogram.overruns
    and worst.size == min(histogram.trials, 10)
    and worst.count(outcome => outcome.error > histogram.budget) == min(histogram.overruns, 10)
}

fn rows_add_up() -> Bool {
  Results { overall, tallies } = Board.results()
  tallies.sum(tally => tally.odds.trials) == overall.histogram.trials
    and tallies.sum(tally => tally.odds.overruns) == overall.histogram.overruns
}

// Tiny batches give the workers many chances to overtake each other, and to wait.
fn contended_board(plan: Plan) -> Scoreboard {
  board_with_batches_of(2, two_profiles(), plan, lead: 8)
}

test "the results are those of running the trials in order, for any number of workers" {
  // A batch of this study is 2,731 trials.
  plan = Plan { seed: 7, trials: each(1, 2731, 2732, 9000), workers: each(1, 3, 256) }
  expect_results_of(run_unwatched(two_profiles(), plan), two_profiles(), plan.seed, plan.trials)
}

test "however the workers interleave, the totals agree at every step and the results are the same" {
  plan = Plan { seed: 7, trials: 25, workers: 3 }
  with Board = contended_board(plan) {
    always(totals_agree, () => simulate(only: [], () => run_workers(two_profiles(), plan)))
    expect_results_of(Board.snapshot(), two_profiles(), plan.seed, plan.trials)
  }
}

test "no snapshot has only a part of a batch" {
  plan = Plan { seed: 7, trials: 12, workers: 3 }
  with Board = contended_board(plan) {
    always(
      () => Board.snapshot().histogram.trials % 2 == 0,
      () => simulate(only: [], () => run_workers(two_profiles(), plan)),
    )

    expect Board.snapshot().histogram.trials == 12
  }
}

// Stops the workers once they've recorded at least this many trials.
fn run_until(stop_after: Int, study: Study, plan: Plan) {
  tasks.cancel_when(
    () => run_workers(study, plan),
    () => {
      while Board.snapshot().histogram.trials < stop_after { _ = tasks.sleep(0s) }
    },
  )
}

test "a sweep that's stopped has the results of a shorter one" {
  plan = Plan {
    seed: 7,
    trials: Int.max_value(),
    workers: 3,
    by_profile: each(false, true),
    max_overruns: each(none, Int.max_value()),
  }

  stop_after = each(0, 1, 15)

  // The sweep is endless, so a simulation would take a very late stop for a hang.
  sim.set_max_delay(100us)
  with Board = contended_board(plan) {
    always(
      () => totals_agree() and (not plan.by_profile or rows_add_up()),
      () => simulate(only: [], () => run_until(stop_after, two_profiles(), plan)),
    )

    stopped = Board.results()
    completed = stopped.overall.histogram.trials
    expect completed >= stop_after
    expect_results_of(stopped.overall, two_profiles(), plan.seed, completed)
    if plan.by_profile {
      expect_profiles_of(stopped, two_profiles(), plan.seed, completed)
    }

    // Every trial that was handed out has been recorded, even one that finished before its turn.
    expect Board.next_batch()?.start == completed
  }
}

test "a sweep by profile has the same trials, each in its own profile's tally" {
  plan = Plan { seed: 7, trials: each(1, 6000), workers: each(1, 3), by_profile: true }
  results = run(two_profiles(), plan, forever, _ => {})
  expect_profiles_of(results, two_profiles(), plan.seed, plan.trials)
}

test "however the workers interleave, the profiles add up at every step" {
  plan = Plan { seed: 7, trials: 25, workers: 3, by_profile: true }
  with Board = contended_board(plan) {
    always(rows_add_up, () => simulate(only: [], () => run_workers(two_profiles(), plan)))
    expect_profiles_of(Board.results(), two_profiles(), plan.seed, plan.trials)
  }
}

shared port Watcher = Sightings { add, all }

type Sightings { snapshots: List<Snapshot> = [] }

fn Sightings.add(edit self, snapshot: Snapshot) { @snapshots.push(snapshot) }
fn Sightings.all(self) -> List<Snapshot> { @snapshots }

test "a watcher sees results that grow, and changes nothing" with Watcher = Sightings {} {
  plan = Plan { seed: 7, trials: 10_000, workers: 2 }
  results = run(two_profiles(), plan, 0s, each => Watcher.add(each))
  expect_results_of(results.overall, two_profiles(), plan.seed, plan.trials)

  seen = Watcher.all().map(snapshot => snapshot.histogram.trials)
  expect seen.is_sorted() and seen.any(trials => 0 < trials < plan.trials)
}

test "with one worker, each snapshot has the results of a shorter sweep"
    with Watcher = Sightings {} {
  study = study_with_tiny_batches()
  _ = run(study, Plan { seed: 7, trials: 40, workers: 1 }, 0s, each => Watcher.add(each))

  expect Watcher.all().any(snapshot => 10 < snapshot.histogram.trials < 40)
  for snapshot in Watcher.all() {
    expect_results_of(snapshot, study, 7, snapshot.histogram.trials)
  }
}

// Its batches have two trials, since its three profiles take 2,048 steps on average.
fn study_with_tiny_batches() -> Study {
  Study { ..two_profiles(), profiles: two_profiles().profiles + [profile_with_steps(6141, 1)] }
}

test "each snapshot that a watcher sees has the results of the trials in it" {
  plan = Plan { seed: 7, trials: 24, workers: 3 }
  outcomes = outcomes_of(study_with_tiny_batches(), plan.seed, plan.trials)

  // Each trial gets a bucket of its own, so a snapshot's counts show which trials are in it.
  errors = outcomes.map(outcome => outcome.error)
  expect Set.of(errors).size == plan.trials
  study = Study { ..study_with_tiny_batches(), bucket_edges_ps: errors }

  // A watcher that never rests sees the most. But it would look thousands of times while a worker
  // is resumed late, which a simulation takes for a hang, so it only gets short delays.
  interval = each(0s, 1ms)
  if interval == 0s { sim.set_max_delay(50us) }

  with Watcher = Sightings {} {
    last = simulate(only: [], () => run(study, plan, interval, each => Watcher.add(each)))
    expect_snapshot_of(last.overall, study, outcomes)

    var earlier = Set<Int>()
    for snapshot in Watcher.all() {
      counted = outcomes.filter(outcome => {
        bucket = snapshot.histogram.edges.find(outcome.error) else panic("an edge is missing")
        snapshot.histogram.counts[bucket] > 0
      })

      expect_snapshot_of(snapshot, study, counted)
      indexes = Set.of(counted.map(outcome => outcome.index))
      expect indexes.has_all(earlier)

      // The only gaps are the batches that the other two workers still have.
      expect (indexes.keys().max() else 0) + 1 - indexes.size <= 4
      earlier = indexes
    }
  }
}

test "a sweep with a limit ends with the trial that reaches it, for any number of workers" {
  // The last limit is more than the trials can reach.
  plan = Plan { seed: 7, trials: 9000, workers: each(1, 3, 256), max_overruns: each(1, 900, 9000) }
  last = trials_to_limit(two_profiles(), plan)
  expect_results_of(run_unwatched(two_profiles(), plan), two_profiles(), plan.seed, last)
}

fn is_within_limit(plan: Plan) -> Bool {
  histogram = Board.snapshot().histogram
  totals_agree() and rows_add_up() and histogram.trials <= trials_to_limit(two_profiles(), plan)
}

test "however the workers interleave, no step passes the limit and the results are the same" {
  plan = Plan { seed: 7, trials: 60, workers: 3, by_profile: true, max_overruns: each(1, 2, 3, 4) }
  with Board = contended_board(plan) {
    always(
      () => is_within_limit(plan),
      () => simulate(only: [], () => run_workers(two_profiles(), plan)),
    )
    expect Board.snapshot().histogram.overruns == plan.max_overruns
    last = trials_to_limit(two_profiles(), plan)
    expect_profiles_of(Board.results(), two_profiles(), plan.seed, last)
  }
}

// Holds on to the first batch until the other workers can't go on, and then calls `resume` with it.
fn run_with_straggler(plan: Plan, resume: concurrent fn(Batch)) {
  first = Board.next_batch() else panic("there's always a trial")
  tasks.cancel_when(
    () => run_workers(two_profiles(), plan),
    () => {
      _ = tasks.sleep(1h)
      expect not Board.has_room() and Board.snapshot().histogram.trials == 0
      resume(first)
    },
  )
}

test "workers wait for one that falls behind, and go on when it catches up" {
  // This seed's first trial overruns, so a limit of 1 is reached while the others are waiting.
  plan = Plan { seed: 6, trials: Int.max_value(), workers: 3, max_overruns: each(1, 10) }
  expect trials_to_limit(two_profiles(), Plan { ..plan, max_overruns: 1 }) == 1
  with Board = contended_board(plan) {
    simulate(only: [], () => run_with_straggler(plan, first => {
      record_in_order(first.start, try_batch(two_profiles(), plan, first))
      _ = tasks.sleep(forever)
    }))

    last = trials_to_limit(two_profiles(), plan)
    expect_results_of(Board.snapshot(), two_profiles(), plan.seed, last)
  }
}

test "workers that are waiting can be stopped, and have only run a little way ahead" {
  plan = Plan { seed: 7, trials: Int.max_value(), workers: 3, max_overruns: 1000 }
  with Board = contended_board(plan) {
    simulate(only: [], () => run_with_straggler(plan, _ => {}))
    next = Board.next_batch() else panic("the sweep is endless")

    // Each of the other two may have taken a batch just as the room ran out.
    expect 8 <= next.start <= 8 + 2 * 2
  }
}

// Every trial overruns, and a few have errors that are too large to record.
fn absurd_study() -> Study {
  Study { ..two_profiles(), frequency_error_ppb: Spread { sigma: 5e10 } }
}

// Returns the index of the first of those.
fn first_failing(seed: u64) -> Int {
  List.filled_by(200, index => trial.seed_of(seed, index)).find_where(its_seed => {
    _ = trial.run(absurd_study(), its_seed) catch _ { return true }
    false
  }) else panic("no trial fails")
}

test "a trial that can't be recorded fails the sweep" {
  plan = Plan { seed: 7, trials: 5000, workers: 3 }
  expect run_unwatched(absurd_study(), plan) fails trial.ErrorTooLarge {}
}

test "a trial that can't be recorded only fails a sweep that gets as far as it" {
  // Every trial overruns, so the limit is a number of trials.
  absurd = absurd_study()
  seed: u64 = each(7, 8, 9)
  failing = first_failing(seed)
  plan = Plan { seed, trials: 200, workers: 3, max_overruns: failing }
  with Board = board_with_batches_of(each(2, 3, 200), absurd, plan) {
    simulate(only: [], () => run_workers(absurd, plan))
    expect_results_of(Board.snapshot(), absurd, seed, failing)
  }

  further = Plan { ..plan, max_overruns: failing + 1 }
  with Board = board_with_batches_of(2, absurd, further) {
    expect simulate(only: [], () => run_workers(absurd, further)) fails trial.ErrorTooLarge {}
  }
}

test "a sweep that's stopped still fails if it has begun a trial that can't be recorded" {
  plan = Plan { seed: 7, trials: 200, workers: 3, max_overruns: each(none, 200) }
  failing = first_failing(plan.seed)

  // The stop comes just before that trial is handed out, or while a worker has it.
  stop_after = failing - each(0, 2, 6)
  sim.set_max_delay(100us)
  with Board = board_with_batches_of(2, absurd_study(), plan) {
    var has_failed = false
    simulate(only: [], () => run_until(stop_after, absurd_study(), plan)) catch _ {
      has_failed = true
    }

    handed_out = Board.next_batch()?.start else plan.trials
    expect has_failed == (handed_out > failing)
  }
}
