// The results that a sweep's workers share. It hands out their batches, and records their trials.
//
// There are two ways to record, and a sweep only uses one of them:
// - With no overrun limit, every trial counts and their order doesn't matter. So a batch is
//   recorded as soon as it has run (recording/at_once.stet).
// - With a limit, whether a trial counts depends on all the earlier ones. So a batch is kept in a
//   backlog until its turn (recording/in_order.stet).
//
// The second way would give the same reports without a limit too. But it makes workers wait for one
// that falls behind, which is several times slower when there are far more of them than cores.
part recording/at_once, recording/in_order, proofs/scoreboard

import tasks
import ./batch { Batch, Entry, Pending, is_genuine }
import ./histogram { Histogram }
import ./plan { Plan, Positive }
import ./study { Study }
import ./tally { Tally, Timed }
import ./trial
import ./worst { Outcome, Worst }

// This is enough work to make locking rare, and little enough to share evenly and stop promptly.
const steps_per_batch = 4096

// The results at one instant.
pub data Snapshot { histogram: Histogram, worst: List<Outcome> }

// The results at the end. If the plan is by profile, there's a tally for each of the study's.
pub data Results { overall: Snapshot, tallies: List<Tally> }

pub type Scoreboard {
  histogram: Histogram,
  worst: Worst = Worst.new(),
  tallies: List<Tally>,
  planned: Positive,
  batch_size: Positive,
  handed_out: Int = 0,
  max_overruns: Positive?,

  // With a limit, the trials that come after those recorded, up to the last that was handed in.
  backlog: Deque<Pending> = Deque(),
  max_lead: Positive = max_lead,
}
  claim 0 <= @handed_out <= @planned

  // The histogram and the worst list are always of the same trials.
  claim @histogram.errors == @worst.seen.map(outcome => outcome.error)

  // Any tallies share out those trials, and their overruns.
  claim every tally in @tallies { tally.budget == @histogram.budget }
  claim @tallies.size == 0
    or (@tallies.sum(tally => tally.odds.trials) == @histogram.trials
      and @tallies.sum(tally => tally.odds.overruns) == @histogram.overruns)

  // With a limit, it has the first trials in order, and none after the one that reached the limit.
  claim if @max_overruns is some(limit) {
    @histogram.overruns <= limit
      and (@histogram.overruns < limit
        or @worst.seen[@worst.seen.size - 1].error > @histogram.budget)
      and every at, outcome in @worst.seen { outcome.index == at }
  }
  claim every at in 0..@backlog.size {
    if @backlog[at] is :ran(entry) { entry.outcome.index == @histogram.trials + at }
  }
  claim @max_overruns is not none or @backlog.size == 0
  claim every method {
    @planned == old @planned
      and @max_overruns == old @max_overruns
      and @tallies.size == old @tallies.size
      and @histogram.budget == old @histogram.budget
      and @histogram.edges == old @histogram.edges
  }

pub locked port Board = Scoreboard { next_batch, record, hand_in, has_room, snapshot, results }

pub fn Scoreboard.new(study: Study, plan: Plan) -> Scoreboard {
  claim study.fits(result.histogram) and result.worst.seen == []
  claim result.planned == plan.trials and result.handed_out == 0
  claim result.max_overruns == plan.max_overruns and result.backlog.size == 0
  claim result.tallies.size == if plan.by_profile { study.profiles.size } else { 0 }

  // The profiles are equally likely, so a trial takes the mean of their steps.
  all_steps = study.profiles.sum(profile => profile.steps_in(study.holdover_seconds))

  // Finding how long a trial holds for may take its steps again. Smaller batches also leave room
  // for the tallies in 100 MB, even with 256 workers that each hold one.
  passes = if plan.by_profile { 2 } else { 1 }
  Scoreboard {
    histogram: study.empty_histogram(),
    tallies: if plan.by_profile { study.profiles.map(_ => Tally.new(study.budget_ps)) } else { [] },
    planned: plan.trials,
    batch_size: (steps_per_batch * study.profiles.size).ceil_div(all_steps * passes),
    max_overruns: plan.max_overruns,
  }
}

fn Scoreboard.is_at_limit(self) -> Bool {
  claim result == (@max_overruns is some(limit) and @histogram.overruns >= limit)

  @histogram.overruns == @max_overruns
}

fn Scoreboard.next_batch(edit self) -> Batch? {
  // Each batch starts where the last one ended, so no trial is skipped or handed out twice.
  claim if result is some(batch) {
    batch.start == old @handed_out and batch.start < batch.end and batch.end == @handed_out
  } else {
    @handed_out == old @handed_out
  }

  claim (result is none) == (old @handed_out == @planned or @is_at_limit())
  claim @worst.seen == old @worst.seen and @backlog == old @backlog

  if @handed_out == @planned or @is_at_limit() { return none }
  start = @handed_out
  @handed_out += min(@batch_size, @planned - start)
  Batch { start, end: @handed_out }
}

// True if the entry has gone in its own profile's tally, and in no other.
spec fn is_tallied(entry: Entry, earlier: [Tally], later: [Tally]) -> Bool {
  later.size == earlier.size and every at, tally in later {
    if entry.holding is some(holding) and holding.profile_index == at {
      tally.seen
        == earlier[at].seen + [Timed { outcome: entry.outcome, holds_for: holding.seconds }]
    } else {
      tally.seen == earlier[at].seen
    }
  }
}

// Both ways of recording count a trial by this. It takes the scoreboard's fields, since
// `record_due` calls it while the type's claims don't hold.
fn count(entry: Entry, edit histogram: Histogram, edit worst: Worst, edit tallies: List<Tally>) {
  require (entry.holding is none) == tallies.is_empty()
  claim histogram.trials == old histogram.trials + 1
  claim if tallies.size > 0 {
    tallies.sum(tally => tally.odds.trials) == (old tallies).sum(tally => tally.odds.trials) + 1
  }

  claim if tallies.size > 0 and every tally in old tallies { tally.budget == histogram.budget } {
    tallies.sum(tally => tally.odds.overruns) - (old tallies).sum(tally => tally.odds.overruns)
      == histogram.overruns - old histogram.overruns
  }

  histogram.add(entry.outcome.error)
  worst.add(entry.outcome)
  if entry.holding is some(holding) {
    tallies[holding.profile_index].add(entry.outcome, holding.seconds)
  }
}

fn Scoreboard.snapshot(self) -> Snapshot {
  claim identical(result.histogram, @histogram) and result.worst == @worst.listed

  Snapshot { histogram: @histogram, worst: @worst.listed }
}

// The tallies can be large, so a snapshot for a watcher leaves them out.
fn Scoreboard.results(self) -> Results {
  claim identical(result.overall, @snapshot()) and identical(result.tallies, @tallies)

  Results { overall: @snapshot(), tallies: @tallies }
}
