// Runs a study's trials on several cores, and tallies them on one shared scoreboard.
import cores
import tasks
import ./batch {
  Batch, Entry, Pending, are_genuine, has_own_holding, is_genuine, run_batch, try_batch,
}
import ./histogram { Histogram }
import ./plan { Plan, Positive }
import ./study { Study }
import ./tally { Tally, Timed }
import ./trial
import ./worst { Outcome, Worst }

// This is enough work to make locking rare, and little enough to share evenly and stop promptly.
const steps_per_batch = 4096

// Once the workers are this many trials ahead of the one that's due, they wait, to save memory.
const max_lead = 100_000
const backlog_has_room = tasks.Notify.new()

// The results at one instant.
pub data Snapshot { histogram: Histogram, worst: List<Outcome> }

// The results at the end. If the plan is by profile, there's a tally for each of the study's.
pub data Results { overall: Snapshot, tallies: List<Tally> }

type Scoreboard {
  histogram: Histogram,
  worst: Worst = Worst.new(),
  tallies: List<Tally>,
  planned: Positive,
  batch_size: Positive,
  handed_out: Int = 0,
  max_overruns: Positive?,

  // With a limit, the trials that come after those recorded, up to the last that was handed in.
  backlog: Deque<Pending> = Deque(),
  max_lead: Positive = max_lead,
}
  claim 0 <= @handed_out <= @planned

  // The histogram and the worst list are always of the same trials.
  claim @histogram.errors == @worst.seen.map(outcome => outcome.error)

  // Any tallies share out those trials, and their overruns.
  claim every tally in @tallies { tally.budget == @histogram.budget }
  claim @tallies.size == 0
    or (@tallies.sum(tally => tally.odds.trials) == @histogram.trials
      and @tallies.sum(tally => tally.odds.overruns) == @histogram.overruns)

  // With a limit, it has the first trials in order, and none after the one that reached the limit.
  claim if @max_overruns is some(limit) {
    @histogram.overruns <= limit
      and (@histogram.overruns < limit
        or @worst.seen[@worst.seen.size - 1].error > @histogram.budget)
      and every at, outcome in @worst.seen { outcome.index == at }
  }
  claim every at in 0..@backlog.size {
    if @backlog[at] is :ran(entry) { entry.outcome.index == @histogram.trials + at }
  }
  claim @max_overruns is not none or @backlog.size == 0
  claim every method {
    @planned == old @planned
      and @max_overruns == old @max_overruns
      and @tallies.size == old @tallies.size
      and @histogram.budget == old @histogram.budget
      and @histogram.edges == old @histogram.edges
  }

locked port Board = Scoreboard { next_batch, add, hand_in, has_room, snapshot, results }

fn Scoreboard.new(study: Study, plan: Plan) -> Scoreboard {
  claim study.fits(result.histogram) and result.worst.seen == []
  claim result.planned == plan.trials and result.handed_out == 0
  claim result.max_overruns == plan.max_overruns and result.backlog.size == 0
  claim result.tallies.size == if plan.by_profile { study.profiles.size } else { 0 }

  // The profiles are equally likely, so a trial takes the mean of their steps.
  all_steps = study.profiles.sum(profile => profile.steps_in(study.holdover_seconds))

  // Finding how long a trial holds for may take its steps again. Smaller batches also leave room
  // for the tallies in 100 MB, even with 256 workers that each hold one.
  passes = if plan.by_profile { 2 } else { 1 }
  Scoreboard {
    histogram: study.empty_histogram(),
    tallies: if plan.by_profile { study.profiles.map(_ => Tally.new(study.budget_ps)) } else { [] },
    planned: plan.trials,
    batch_size: (steps_per_batch * study.profiles.size).ceil_div(all_steps * passes),
    max_overruns: plan.max_overruns,
  }
}

fn Scoreboard.is_at_limit(self) -> Bool {
  claim result == (@max_overruns is some(limit) and @histogram.overruns >= limit)

  @histogram.overruns == @max_overruns
}

fn Scoreboard.next_batch(edit self) -> Batch? {
  // Each batch starts where the last one ended, so no trial is skipped or handed out twice.
  claim if result is some(batch) {
    batch.start == old @handed_out and batch.start < batch.end and batch.end == @handed_out
  } else {
    @handed_out == old @handed_out
  }

  claim (result is none) == (old @handed_out == @planned or @is_at_limit())
  claim @worst.seen == old @worst.seen and @backlog == old @backlog

  if @handed_out == @planned or @is_at_limit() { return none }
  start = @handed_out
  @handed_out += min(@batch_size, @planned - start)
  Batch { start, end: @handed_out }
}

// True if the entry has gone in its own profile's tally, and in no other.
spec fn is_tallied(entry: Entry, earlier: [Tally], later: [Tally]) -> Bool {
  later.size == earlier.size and every at, tally in later {
    if entry.holding is some(holding) and holding.profile_index == at {
      tally.seen
        == earlier[at].seen + [Timed { outcome: entry.outcome, holds_for: holding.seconds }]
    } else {
      tally.seen == earlier[at].seen
    }
  }
}

// It takes the scoreboard's fields, since `add_due` calls it while the type's claims don't hold.
fn count(entry: Entry, edit histogram: Histogram, edit worst: Worst, edit tallies: List<Tally>) {
  require (entry.holding is none) == tallies.is_empty()
  claim histogram.trials == old histogram.trials + 1
  claim if tallies.size > 0 {
    tallies.sum(tally => tally.odds.trials) == (old tallies).sum(tally => tally.odds.trials) + 1
  }

  claim if tallies.size > 0 and every tally in old tallies { tally.budget == histogram.budget } {
    tallies.sum(tally => tally.odds.overruns) - (old tallies).sum(tally => tally.odds.overruns)
      == histogram.overruns - old histogram.overruns
  }

  histogram.add(entry.outcome.error)
  worst.add(entry.outcome)
  if entry.holding is some(holding) {
    tallies[holding.profile_index].add(entry.outcome, holding.seconds)
  }
}

// With no limit, trials can be recorded in any order.
fn Scoreboard.add(edit self, entry: Entry) {
  require @max_overruns is none
  claim @worst.seen == old @worst.seen + [entry.outcome] and @handed_out == old @handed_out
  claim is_tallied(entry, old @tallies, @tallies)

  count(entry, edit @histogram, edit @worst, edit @tallies)
}

// What the backlog has for a trial that hasn't been recorded.
spec fn Scoreboard.pending(self, index: Int) -> Pending {
  at = index - @histogram.trials
  if 0 <= at < @backlog.size { @backlog[at] } else { :running }
}

// The same, once these trials have been handed in.
spec fn Scoreboard.pending_with(self, start: Int, ended: [Pending], index: Int) -> Pending {
  if start <= index < start + ended.size { ended[index - start] } else { @pending(index) }
}

fn is_numbered_from(start: Int, ended: [Pending]) -> Bool {
  every offset, each in ended {
    if each is :ran(entry) { entry.outcome.index == start + offset } else { true }
  }
}

// Puts the trials in their places in the backlog.
fn Scoreboard.hold(edit self, start: Int, ended: [Pending]) {
  require @max_overruns is not none and start >= @histogram.trials
  require is_numbered_from(start, ended)
  claim every index: Int {
    @pending(index) == (old self).pending_with(start, ended, index)
  }

  first = start - @histogram.trials
  while @backlog.size < first + ended.size { @backlog.push_back(:running) }
  for offset, each in ended { @backlog[first + offset] = each }
}

// Moves the entry from the front of the backlog to the tallies.
fn Scoreboard.add_due(edit self, entry: Entry) {
  proved require not @is_at_limit() and @pending(@histogram.trials) == :ran(entry)
  claim @worst.seen == old @worst.seen + [entry.outcome] and @handed_out == old @handed_out
  claim is_tallied(entry, old @tallies, @tallies)
  claim every index: Int {
    index < @histogram.trials or @pending(index) == (old self).pending(index)
  }

  @backlog.pop_front()
  prove every at in 0..@backlog.size { @backlog[at] == (old @backlog)[at + 1] }
  count(entry, edit @histogram, edit @worst, edit @tallies)
}

// Whether a trial comes before the limit depends on all the earlier ones. So this records trials in
// the order of their indexes, whichever finishes first, and leaves out those after the limit.
fn Scoreboard.hand_in(edit self, start: Int, ended: [Pending]) fails trial.ErrorTooLarge {
  claim @handed_out == old @handed_out

  // It only records what was handed in, and keeps all the rest.
  claim before Scoreboard.add_due(_, entry) {
    (old self).pending_with(start, ended, entry.outcome.index) == :ran(entry)
  }

  claim @histogram.trials >= old @histogram.trials
  claim every index: Int {
    index < @histogram.trials or @pending(index) == (old self).pending_with(start, ended, index)
  }

  // Short of the limit, it only stops at a trial that's still running, or fails at one that failed.
  claim if succeeds { @is_at_limit() or @pending(@histogram.trials) is :running }
  claim if fails {
    not @is_at_limit() and @pending(@histogram.trials) is :failed
  }

  @hold(start, ended)
  while not @is_at_limit() and @backlog.first() is some(:ran(entry)) { @add_due(entry) }
  if not @is_at_limit() and @backlog.first() is some(:failed) { fail trial.ErrorTooLarge {} }
}

// At the limit, the backlog will never be recorded, so there's nothing to wait for.
fn Scoreboard.has_room(self) -> Bool {
  @handed_out - @histogram.trials < @max_lead or @is_at_limit()
}

fn Scoreboard.snapshot(self) -> Snapshot {
  claim identical(result.histogram, @histogram) and result.worst == @worst.listed

  Snapshot { histogram: @histogram, worst: @worst.listed }
}

// The tallies can be large, so a snapshot for a watcher leaves them out.
fn Scoreboard.results(self) -> Results {
  claim identical(result.overall, @snapshot()) and identical(result.tallies, @tallies)

  Results { overall: @snapshot(), tallies: @tallies }
}

// The block takes the lock once for the whole batch, so no snapshot finds a part of one.
fn record(entries: [Entry]) {
  claim Board.add.calls.map(call => call.args.entry) == entries

  atomic Board {
    for entry in entries { Board.add(entry) }
  }
}

// A worker only waits with nothing in hand, so the batch that's due is always being run.
fn record_in_order(start: Int, ended: [Pending]) {
  Board.hand_in(start, ended)
  if Board.has_room() {
    backlog_has_room.wake_all()
  } else {
    _ = backlog_has_room.wait_until(() => Board.has_room())
  }
}

spec fn indexes_in(handed: Batch?) -> [Int] {
  if handed is some(batch) { range_list(batch.start, batch.end) } else { [] }
}

// True if the trials that have been recorded are those that have been handed out, each once.
spec fn has_recorded_its_batches() -> Bool {
  Board.add.calls.map(call => call.args.entry.outcome.index)
    == Board.next_batch.calls.flat_map(call => indexes_in(call.result else none))
}

// The same, of the trials that have been handed in.
spec fn has_handed_in_its_batches() -> Bool {
  Board.hand_in.calls.flat_map(
    call => range_list(call.args.start, call.args.start + call.args.ended.size)
  ) == Board.next_batch.calls.flat_map(call => indexes_in(call.result else none))
}

// This also gives the watcher its turn.
fn is_stopped() -> Bool { not tasks.yield_now() }

// A worker that's canceled finishes the batch that it has, so the completed trials are always the
// first ones, with no gaps.
fn work(study: Study, plan: Plan) {
  claim if succeeds and plan.max_overruns is none { has_recorded_its_batches() }
  claim if succeeds and plan.max_overruns is not none { has_handed_in_its_batches() }
  claim if plan.max_overruns is none { Board.hand_in never called } else { Board.add never called }

  // It only gives up if it's stopped, or if no trials are left before the end or the limit.
  claim if succeeds { is_stopped returned true or Board.next_batch returned none }

  while not is_stopped() and Board.next_batch() is some(batch) {
    if plan.max_overruns is none {
      record(run_batch(study, plan, batch))
    } else {
      record_in_order(batch.start, try_batch(study, plan, batch))
    }
  }
}

fn run_workers(study: Study, plan: Plan) { cores.each(plan.workers, _ => work(study, plan)) }

// Calls `watch` with the results so far after each `interval`. If the sweep is canceled, it returns
// the results of the trials that completed.
pub fn run(
  study: Study,
  plan: Plan,
  interval: Duration,
  watch: concurrent fn(Snapshot),
) -> Results {
  claim before Scoreboard.new(its_study, its_plan) {
    identical(its_study, study) and its_plan == plan
  }

  claim before Board.add(entry) {
    is_genuine(entry.outcome, study, plan.seed) and has_own_holding(entry, study, plan)
  }

  claim before Board.hand_in(start, ended) { are_genuine(start, ended, study, plan) }

  claim if succeeds and result.tallies.size > 0 {
    result.tallies.sum(tally => tally.odds.trials) == result.overall.histogram.trials
      and result.tallies.sum(tally => tally.odds.overruns) == result.overall.histogram.overruns
  }

  claim if succeeds { work.calls.size == plan.workers }

  with Board = Scoreboard.new(study, plan) {
    tasks.cancel_when(
      () => run_workers(study, plan),
      () => {
        while tasks.sleep(interval) is :woke { watch(Board.snapshot()) }
      },
    )

    Board.results()
  }
}

// `Scoreboard.new` and `run` claim this of the scoreboard that a sweep makes, and of what's added.
spec fn Scoreboard.is_of(self, study: Study, sweep_seed: u64) -> Bool {
  study.fits(@histogram) and every outcome in @worst.seen { is_genuine(outcome, study, sweep_seed) }
}

spec fn Scoreboard.indexes(self) -> [Int] { @worst.seen.map(outcome => outcome.index) }

// Whoever ran the trials, and in whatever order, the same indexes give the same results.
pub proof fn results_depend_only_on_indexes(
  a: Scoreboard,
  b: Scoreboard,
  study: Study,
  sweep_seed: u64,
) {
  require a.is_of(study, sweep_seed) and b.is_of(study, sweep_seed)
  require is_permutation(a.indexes(), b.indexes())
  claim a.histogram.edges == b.histogram.edges and a.histogram.counts == b.histogram.counts
  claim a.histogram.overruns == b.histogram.overruns and a.worst.listed == b.worst.listed

  same_members_sorted(a.histogram.edges, b.histogram.edges, (x, y) => x < y)

  // An index decides its outcome, so both boards have the same outcomes.
  prove worst.has_one_per_index(a.worst.seen + b.worst.seen)
  prove every x in a.worst.seen + b.worst.seen {
    a.worst.seen.count_of(x) == b.worst.seen.count_of(x)
  } by {
    permutation_count_of(a.indexes(), b.indexes(), x.index)
    counts_by_index(a.worst.seen, x)
    counts_by_index(b.worst.seen, x)
  }

  permutation_map(a.worst.seen, b.worst.seen, outcome => outcome.error)
  histogram.order_is_ignored(a.histogram, b.histogram)
  worst.order_is_ignored(a.worst, b.worst)
}

proof fn counts_by_index(outcomes: [Outcome], wanted: Outcome) {
  require every outcome in outcomes {
    if outcome.index == wanted.index { outcome == wanted }
  }

  claim outcomes.count_of(wanted) == outcomes.map(outcome => outcome.index).count_of(wanted.index)
}
