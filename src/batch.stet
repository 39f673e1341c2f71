// Runs a batch of trials, and gives what's to be recorded of each. It shares nothing with any other
// batch, so it needs no lock.
import ./plan { Plan }
import ./study { Study }
import ./trial
import ./worst { Outcome }

// The trials whose indexes are in `start..end`.
pub data Batch { start: Int, end: Int } where 0 <= start < end

// A trial's profile, and how long it held for.
pub data Holding { profile_index: Size, seconds: Int }

// What's recorded of a trial. It only has a holding if the plan is by profile.
pub data Entry { outcome: Outcome, holding: Holding? }

// What's known of a trial that hasn't been recorded yet.
pub type Pending = running | ran(Entry) | failed

// True if the outcome has the seed of its index, and the error that a rerun of that seed gives.
pub spec fn is_genuine(outcome: Outcome, study: Study, sweep_seed: u64) -> Bool {
  outcome.seed == trial.seed_of(sweep_seed, outcome.index)
    and trial.run(study, outcome.seed) returns rerun
    and outcome.error == rerun.error
}

// True if the entry has the profile and the time that a rerun of its seed gives, where it needs
// them.
pub spec fn has_own_holding(entry: Entry, study: Study, plan: Plan) -> Bool {
  holding = entry.holding else return not plan.by_profile
  plan.by_profile
    and trial.run(study, entry.outcome.seed) returns rerun
    and holding.profile_index == rerun.profile_index
    and holding.seconds == rerun.holds_for(study)
}

fn run_one(study: Study, plan: Plan, index: Int) -> Entry uses nothing {
  seed = trial.seed_of(plan.seed, index)
  ran = trial.run(study, seed)
  Entry {
    outcome: Outcome { index, seed, error: ran.error },
    holding: if plan.by_profile {
      Holding { profile_index: ran.profile_index, seconds: ran.holds_for(study) }
    } else {
      none
    },
  }
}

// It fails as a whole if any trial's error is too large.
pub fn run_batch(study: Study, plan: Plan, batch: Batch) -> List<Entry> uses nothing {
  claim if succeeds {
    result.map(entry => entry.outcome.index) == range_list(batch.start, batch.end)
      and every entry in result {
        is_genuine(entry.outcome, study, plan.seed) and has_own_holding(entry, study, plan)
      }
  }

  List.filled_by(batch.end - batch.start, offset => run_one(study, plan, batch.start + offset))
}

// True if these are what the trials from `start` on come to when they're rerun.
pub spec fn are_genuine(start: Int, ended: [Pending], study: Study, plan: Plan) -> Bool {
  every offset, each in ended {
    match each {
      :ran(entry) => entry.outcome.index == start + offset
        and is_genuine(entry.outcome, study, plan.seed)
        and has_own_holding(entry, study, plan)
      :failed =>
        trial.run(study, trial.seed_of(plan.seed, start + offset)) fails trial.ErrorTooLarge
      :running => false
    }
  }
}

// A trial whose error is too large is only marked as failed, since an overrun limit may end the
// sweep before it.
pub fn try_batch(study: Study, plan: Plan, batch: Batch) -> List<Pending> uses nothing {
  claim result.size == batch.end - batch.start and are_genuine(batch.start, result, study, plan)

  List.filled_by(batch.end - batch.start, offset => {
    :ran(run_one(study, plan, batch.start + offset) catch trial.ErrorTooLarge(_) { return :failed })
  })
}
