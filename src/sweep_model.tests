// The plain model of a sweep, which runs its trials one after another.
import ./odds { Odds, Target }
import ./plan { Plan }
import ./scoreboard { Results, Snapshot }
import ./study { Study }
import ./tally { Tally }
import ./trial
import ./worst { Outcome }

pub fn outcomes_of(study: Study, sweep_seed: u64, trials: Size) -> List<Outcome> {
  List.filled_by(trials, index => {
    seed = trial.seed_of(sweep_seed, index)
    Outcome { index, seed, error: trial.run(study, seed).error }
  })
}

// Runs the trials, and counts and sorts them afterward.
pub fn expect_results_of(snapshot: Snapshot, study: Study, sweep_seed: u64, trials: Size) {
  expect_snapshot_of(snapshot, study, outcomes_of(study, sweep_seed, trials))
}

// The snapshot is of just these trials, which are in the order of their indexes.
pub fn expect_snapshot_of(snapshot: Snapshot, study: Study, outcomes: [Outcome]) {
  expect snapshot.worst == outcomes.sorted_by(outcome => -outcome.error).first_items(10)
  expect snapshot.histogram.budget == study.budget_ps
  expect snapshot.histogram.edges == study.empty_histogram().edges
  expect snapshot.histogram.trials == outcomes.size
  expect snapshot.histogram.overruns == outcomes.count(outcome => outcome.error > study.budget_ps)
  for bucket, low in snapshot.histogram.edges {
    high = snapshot.histogram.edges.get(bucket + 1) else Int.max_value()
    expect snapshot.histogram.counts[bucket] == outcomes.count(each => low <= each.error < high)
  }
}

// Picks each profile's trials out of those of a sweep that's run in order.
pub fn expect_profiles_of(results: Results, study: Study, sweep_seed: u64, trials: Size) {
  expect_results_of(results.overall, study, sweep_seed, trials)
  expect results.tallies.size == study.profiles.size
  outcomes = outcomes_of(study, sweep_seed, trials)
  for profile_index, tally in results.tallies {
    own = outcomes.filter(outcome => trial.run(study, outcome.seed).profile_index == profile_index)
    overruns = own.count(outcome => outcome.error > study.budget_ps)
    expect tally.odds == Odds { trials: own.size, overruns }
    expect tally.worst == own.min_by(outcome => (-outcome.error, outcome.index))

    var in_order = Tally.new(study.budget_ps)
    for outcome in own {
      in_order.add(outcome, trial.run(study, outcome.seed).holds_for(study))
    }

    for share in [20_000, 100_000, 600_000] {
      expect tally.holds_for(Target { share }, study.holdover_seconds)
        == in_order.holds_for(Target { share }, study.holdover_seconds)
    }
  }
}

// Returns how many trials it takes to reach the limit.
pub fn trials_to_limit(study: Study, plan: Plan) -> Size {
  var trials = 0, overruns = 0
  while trials < plan.trials and overruns != plan.max_overruns {
    if trial.run(study, trial.seed_of(plan.seed, trials)).error > study.budget_ps { overruns += 1 }
    trials += 1
  }

  trials
}
