// Tallies the trials that drew one profile, and finds how long they'd meet a target.
import ./histogram { Budget }
import ./odds { Odds, Target }
import ./worst { Outcome }

// A trial, and how long it held for.
pub data Timed { outcome: Outcome, holds_for: Int }

pub type Tally {
  pub readonly budget: Budget,
  pub readonly odds: Odds = Odds { trials: 0, overruns: 0 },
  pub readonly worst: Outcome? = none,

  // How many of the overruns held for each number of seconds. There's at most an entry for each
  // second of the holdover, however many trials there are.
  overruns_by_time: Map<Int, Int> = Map(),
  pub readonly seen: ProofOnly<List<Timed>> = proof_only([]),  // Every trial that was added.
}
  claim @odds.trials == @seen.size
  claim @odds.overruns == @seen.count(each => each.outcome.error > @budget)
  claim every seconds: Int {
    total_before(@overruns_by_time.entry_list(), seconds)
      == overruns_before(@seen, @budget, seconds)
  }
  claim every _, count in @overruns_by_time { count >= 0 }
  claim if @worst is some(found) {
    @seen.any(each => each.outcome == found)
      and every each in @seen { not worst.outranks(each.outcome, found) }
  } else {
    @seen.size == 0
  }

spec fn total_before(counts: [MapEntry<Int, Int>], seconds: Int) -> Int {
  counts.sum(entry => if entry.key < seconds { entry.value } else { 0 })
}

spec fn overruns_before(trials: [Timed], budget: Int, seconds: Int) -> Int {
  trials.count(each => each.outcome.error > budget and each.holds_for < seconds)
}

// True if the trials pass when the only overruns are those that held for less than `seconds`.
pub spec fn Tally.passes_in(self, seconds: Int, target: Target) -> Bool {
  odds.is_above_range(@seen.size, overruns_before(@seen, @budget, seconds), target.share)
}

pub fn Tally.new(budget: Budget) -> Tally {
  claim result.budget == budget and result.seen == []

  Tally { budget }
}

pub fn Tally.add(edit self, outcome: Outcome, holds_for: Int) {
  claim @budget == old @budget and @seen == old @seen + [Timed { outcome, holds_for }]

  @seen = proof_only(@seen + [Timed { outcome, holds_for }])
  is_overrun = outcome.error > @budget
  @odds = Odds {
    trials: @odds.trials + 1,
    overruns: @odds.overruns + if is_overrun { 1 } else { 0 },
  }

  if is_overrun { @overruns_by_time.get_or_insert(holds_for, 0) += 1 }
  if @worst is some(other) and not outcome.is_worse_than(other) { return }
  @worst = outcome
}

// True if the same trials would have passed in a holdover of this length.
fn Tally.would_pass_in(self, seconds: Int, target: Target) -> Bool {
  claim result == @passes_in(seconds, target)
  claim never panics
  claim terminates

  spec entries = @overruns_by_time.entry_list()
  var overruns = 0
  for at in 0..@overruns_by_time.size {
    invariant overruns == total_before(entries[..at], seconds)

    if @overruns_by_time.key_at(at) < seconds { overruns += @overruns_by_time.value_at(at) }
  }

  Odds { trials: @odds.trials, overruns }.verdict(target) == :pass
}

// Returns the longest holdover, up to the one that they ran for, in which these trials would pass.
// It's none if they're too few to pass even with no overruns.
pub fn Tally.holds_for(self, target: Target, holdover_seconds: Int) -> Int? {
  require holdover_seconds >= 0
  claim (result is not none) == odds.is_above_range(@seen.size, 0, target.share)
  claim if result is some(held) {
    0 <= held <= holdover_seconds
      and every seconds in 1..=holdover_seconds { @passes_in(seconds, target) == (seconds <= held) }
  }

  if Odds { trials: @odds.trials, overruns: 0 }.verdict(target) != :pass { return none }
  longest = holdover_seconds.partition_point(held => @would_pass_in(held + 1, target))
  prove every seconds in 1..=holdover_seconds {
    @passes_in(seconds, target) == (seconds <= longest)
  } by {
    if seconds <= longest {
      prove @passes_in(longest, target)
      shorter_passes(self, target, longest, seconds)
    } else {
      prove not @passes_in(longest + 1, target)
      shorter_passes(self, target, seconds, longest + 1)
    }
  }

  longest
}

proof fn shorter_passes(tally: Tally, target: Target, seconds: Int, shorter: Int) {
  claim if shorter <= seconds and tally.passes_in(seconds, target) {
    tally.passes_in(shorter, target)
  }
}
