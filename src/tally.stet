// Tallies the trials that drew one profile, and finds how long they'd meet a target.
import ./histogram { Budget }
import ./odds { Odds, Target }
import ./worst { Outcome }

pub type Tally {
  pub readonly budget: Budget,
  pub readonly odds: Odds = Odds { trials: 0, overruns: 0 },
  pub readonly worst: Outcome? = none,

  // How many of the overruns held for each number of seconds. There's at most an entry for each
  // second of the holdover, however many trials there are.
  overruns_by_time: Map<Int, Int> = Map(),
}

pub fn Tally.new(budget: Budget) -> Tally { Tally { budget } }

pub fn Tally.add(edit self, outcome: Outcome, holds_for: Int) {
  is_overrun = outcome.error > @budget
  @odds = Odds {
    trials: @odds.trials + 1,
    overruns: @odds.overruns + if is_overrun { 1 } else { 0 },
  }

  if is_overrun { @overruns_by_time.get_or_insert(holds_for, 0) += 1 }
  if @worst is some(worst) and not outcome.is_worse_than(worst) { return }
  @worst = outcome
}

// Returns the odds that the same trials would have had in a holdover of this length.
fn Tally.odds_in(self, seconds: Int) -> Odds {
  var overruns = 0
  for held, count in @overruns_by_time {
    if held < seconds { overruns += count }
  }

  Odds { trials: @odds.trials, overruns }
}

// Returns the longest holdover, up to the one that they ran for, in which these trials would pass.
// It's none if they're too few to pass even with no overruns.
pub fn Tally.holds_for(self, target: Target, holdover_seconds: Int) -> Int? {
  require holdover_seconds >= 0

  if Odds { trials: @odds.trials, overruns: 0 }.verdict(target) != :pass { return none }
  holdover_seconds.partition_point(held => @odds_in(held + 1).verdict(target) == :pass)
}
