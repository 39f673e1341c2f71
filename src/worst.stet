// Keeps the few worst trials of a sweep.
import ./histogram { Picoseconds }

const max_listed = 10

pub data Outcome { index: Int, seed: u64, error: Picoseconds }

// A tie goes to the earlier trial, so that the list doesn't depend on which finished first.
pub fn Outcome.is_worse_than(self, other: Outcome) -> Bool {
  @error > other.error or (@error == other.error and @index < other.index)
}

// The claims have their own statement of the order, and of the list's length.
pub spec fn outranks(a: Outcome, b: Outcome) -> Bool {
  if a.error == b.error { a.index < b.index } else { a.error > b.error }
}

pub type Worst {
  pub readonly listed: List<Outcome> = [],
  pub readonly seen: ProofOnly<List<Outcome>> = proof_only([]),  // Every outcome that was added.
}
  claim @listed.size == min(@seen.size, 10)
  claim every later in 0..@listed.size {
    every earlier in 0..later { not outranks(@listed[later], @listed[earlier]) }
  }

  // A trial that was added once is listed at most once.
  claim every outcome: Outcome { @listed.count_of(outcome) <= @seen.count_of(outcome) }

  // A trial is only left out of a full list, and it outranks none that's listed, even in a tie.
  claim every outcome: Outcome {
    @listed.count_of(outcome) == @seen.count_of(outcome)
      or (@listed.size == 10 and every other in @listed { not outranks(outcome, other) })
  }

pub fn Worst.new() -> Worst {
  claim result.seen == []

  Worst {}
}

pub fn Worst.add(edit self, outcome: Outcome) {
  claim @seen == old @seen + [outcome]

  @seen = proof_only(@seen + [outcome])
  if @listed.size == max_listed and not outcome.is_worse_than(@listed[max_listed - 1]) { return }
  @listed.insert(@listed.partition_point(other => not outcome.is_worse_than(other)), outcome)
  @listed.truncate(max_listed)
}

pub spec fn has_one_per_index(outcomes: [Outcome]) -> Bool {
  every x in outcomes {
    every y in outcomes {
      if x.index == y.index { x == y }
    }
  }
}

// The order of arrival can't change the list, as long as an index names just one outcome.
pub proof fn order_is_ignored(a: Worst, b: Worst) {
  require is_permutation(a.seen, b.seen)
  require has_one_per_index(a.seen)
  claim a.listed == b.listed

  agree_up_to(a, b, a.listed.size)
}

proof fn agree_up_to(a: Worst, b: Worst, size: Int) {
  require every x: Outcome { a.seen.count_of(x) == b.seen.count_of(x) }
  require has_one_per_index(a.seen)
  require 0 <= size <= a.listed.size == b.listed.size
  claim a.listed[..size] == b.listed[..size]

  if size > 0 {
    agree_up_to(a, b, size - 1)
    next_is_worst(a, size - 1, b.listed[size - 1])
    next_is_worst(b, size - 1, a.listed[size - 1])
  }
}

// Each place has the worst outcome that the places above it haven't used up.
proof fn next_is_worst(worst: Worst, place: Int, outcome: Outcome) {
  require 0 <= place < worst.listed.size
  claim worst.listed[..place].count_of(worst.listed[place])
    < worst.seen.count_of(worst.listed[place])
  claim if worst.listed[..place].count_of(outcome) < worst.seen.count_of(outcome) {
    not outranks(outcome, worst.listed[place])
  }
}
