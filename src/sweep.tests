import ./samples { ocxo }
import ./study { Spread }

// The plain model: runs the trials one after another, and counts and sorts them afterward.
fn expect_results_of(snapshot: Snapshot, study: Study, sweep_seed: u64, trials: Size) {
  outcomes = List.filled_by(trials, index => {
    seed = trial.seed_of(sweep_seed, index)
    Outcome { index, seed, error: trial.run(study, seed).error }
  })

  expect snapshot.worst == outcomes.sorted_by(outcome => -outcome.error).first_items(10)
  expect snapshot.histogram.trials == trials
  expect snapshot.histogram.overruns == outcomes.count(outcome => outcome.error > study.budget_ps)
  for bucket, low in snapshot.histogram.edges {
    high = snapshot.histogram.edges.get(bucket + 1) else Int.max_value()
    expect snapshot.histogram.counts[bucket] == outcomes.count(each => low <= each.error < high)
  }
}

fn run_unwatched(study: Study, plan: Plan) -> Snapshot {
  run(study, plan, forever, _ => {})
}

fn totals_agree() -> Bool {
  Snapshot { histogram, worst } = Board.snapshot()
  var above_budget = 0
  for bucket, edge in histogram.edges {
    if edge > histogram.budget { above_budget += histogram.counts[bucket] }
  }

  histogram.counts.sum() == histogram.trials
    and above_budget == histogram.overruns
    and worst.size == min(histogram.trials, 10)
    and worst.count(outcome => outcome.error > histogram.budget) == min(histogram.overruns, 10)
}

// Tiny batches give the workers many chances to overtake each other.
fn contended_board(plan: Plan) -> Scoreboard {
  Scoreboard { ..Scoreboard.new(ocxo(), plan), batch_size: 2 }
}

test "the results are those of running the trials in order, for any number of workers" {
  // A batch of the sample is 1,366 trials.
  plan = Plan { seed: 7, trials: each(1, 1366, 1367, 5000), workers: each(1, 3, 256) }
  expect_results_of(run_unwatched(ocxo(), plan), ocxo(), plan.seed, plan.trials)
}

test "however the workers interleave, the totals agree at every step and the results are the same" {
  plan = Plan { seed: 7, trials: 25, workers: 3 }
  with Board = contended_board(plan) {
    always(totals_agree, () => simulate(only: [], () => run_workers(ocxo(), plan)))
    expect_results_of(Board.snapshot(), ocxo(), plan.seed, plan.trials)
  }
}

test "no snapshot has only a part of a batch" {
  plan = Plan { seed: 7, trials: 12, workers: 3 }
  with Board = contended_board(plan) {
    always(
      () => Board.snapshot().histogram.trials % 2 == 0,
      () => simulate(only: [], () => run_workers(ocxo(), plan)),
    )

    expect Board.snapshot().histogram.trials == 12
  }
}

test "a sweep that's stopped has the results of a shorter one" {
  plan = Plan { seed: 7, trials: Int.max_value(), workers: 3 }
  stop_after = each(0, 1, 15)
  with Board = contended_board(plan) {
    always(totals_agree, () => simulate(only: [], () => {
      tasks.cancel_when(
        () => run_workers(ocxo(), plan),
        () => {
          while Board.snapshot().histogram.trials < stop_after { _ = tasks.sleep(0s) }
        },
      )
    }))

    stopped = Board.snapshot()
    expect stopped.histogram.trials >= stop_after
    expect_results_of(stopped, ocxo(), plan.seed, stopped.histogram.trials)
  }
}

shared port Watcher = Sightings { add, all }

type Sightings { snapshots: List<Snapshot> = [] }

fn Sightings.add(edit self, snapshot: Snapshot) { @snapshots.push(snapshot) }
fn Sightings.all(self) -> List<Snapshot> { @snapshots }

test "a watcher sees results that grow, and changes nothing" with Watcher = Sightings {} {
  plan = Plan { seed: 7, trials: 10_000, workers: 2 }
  expect_results_of(run(ocxo(), plan, 0s, each => Watcher.add(each)), ocxo(), 7, plan.trials)

  seen = Watcher.all().map(snapshot => snapshot.histogram.trials)
  expect seen.is_sorted() and seen.any(trials => 0 < trials < plan.trials)
}

test "a trial that can't be recorded fails the sweep" {
  absurd = Study { ..ocxo(), frequency_error_ppb: Spread { sigma: 5e10 } }
  expect run_unwatched(absurd, Plan {
    seed: 7,
    trials: 5000,
    workers: 3,
  }) fails trial.ErrorTooLarge {}
}
