// Runs a study's trials on several workers, which share one scoreboard.
import cores
import tasks
import ./batch { Batch, are_genuine, has_own_holding, is_genuine, run_batch, try_batch }
import ./plan { Plan }
import ./scoreboard { Board, Results, Scoreboard, Snapshot, record_at_once, record_in_order }
import ./study { Study }

spec fn indexes_in(handed: Batch?) -> [Int] {
  if handed is some(batch) { range_list(batch.start, batch.end) } else { [] }
}

// True if the trials that have been recorded are those that have been handed out, each once.
spec fn has_recorded_its_batches() -> Bool {
  Board.record.calls.map(call => call.args.entry.outcome.index)
    == Board.next_batch.calls.flat_map(call => indexes_in(call.result else none))
}

// The same, of the trials that have been handed in.
spec fn has_handed_in_its_batches() -> Bool {
  Board.hand_in.calls.flat_map(
    call => range_list(call.args.start, call.args.start + call.args.ended.size)
  ) == Board.next_batch.calls.flat_map(call => indexes_in(call.result else none))
}

// This also gives the watcher its turn.
fn is_stopped() -> Bool { not tasks.yield_now() }

// A worker that's canceled finishes the batch that it has, so the completed trials are always the
// first ones, with no gaps.
fn work(study: Study, plan: Plan) {
  claim if succeeds and plan.max_overruns is none { has_recorded_its_batches() }
  claim if succeeds and plan.max_overruns is not none { has_handed_in_its_batches() }
  claim if plan.max_overruns is none {
    Board.hand_in never called
  } else {
    Board.record never called
  }

  // It only gives up if it's stopped, or if no trials are left before the end or the limit.
  claim if succeeds { is_stopped returned true or Board.next_batch returned none }

  while not is_stopped() and Board.next_batch() is some(batch) {
    // The top of scoreboard.stet says why there are two ways to record.
    if plan.max_overruns is none {
      record_at_once(run_batch(study, plan, batch))
    } else {
      record_in_order(batch.start, try_batch(study, plan, batch))
    }
  }
}

fn run_workers(study: Study, plan: Plan) { cores.each(plan.workers, _ => work(study, plan)) }

// Calls `watch` with the results so far after each `interval`. If the sweep is canceled, it returns
// the results of the trials that completed.
pub fn run(
  study: Study,
  plan: Plan,
  interval: Duration,
  watch: concurrent fn(Snapshot),
) -> Results {
  claim before Scoreboard.new(its_study, its_plan) {
    identical(its_study, study) and its_plan == plan
  }

  claim before Board.record(entry) {
    is_genuine(entry.outcome, study, plan.seed) and has_own_holding(entry, study, plan)
  }

  claim before Board.hand_in(start, ended) { are_genuine(start, ended, study, plan) }

  claim if succeeds and result.tallies.size > 0 {
    result.tallies.sum(tally => tally.odds.trials) == result.overall.histogram.trials
      and result.tallies.sum(tally => tally.odds.overruns) == result.overall.histogram.overruns
  }

  claim if succeeds { work.calls.size == plan.workers }

  with Board = Scoreboard.new(study, plan) {
    tasks.cancel_when(
      () => run_workers(study, plan),
      () => {
        while tasks.sleep(interval) is :woke { watch(Board.snapshot()) }
      },
    )

    Board.results()
  }
}
