// Keeps the few worst trials of a sweep.
import ./histogram { Picoseconds }

const max_listed = 10

pub data Outcome { index: Int, seed: u64, error: Picoseconds }

// A tie goes to the earlier trial, so that the list doesn't depend on which finished first.
fn Outcome.is_worse_than(self, other: Outcome) -> Bool {
  @error > other.error or (@error == other.error and @index < other.index)
}

pub type Worst {
  pub readonly listed: List<Outcome> = [],
  seen: ProofOnly<List<Outcome>> = proof_only([]),  // Every outcome that has been added.
}
  claim @listed.size == min(@seen.size, max_listed)
  claim every outcome in @listed { @seen.has(outcome) }
  claim every i in 1..@listed.size { not @listed[i].is_worse_than(@listed[i - 1]) }

  // A trial is only left out of a full list, and it's no worse than any that's listed.
  claim every outcome in @seen {
    @listed.has(outcome)
      or (@listed.size == max_listed and every other in @listed { outcome.error <= other.error })
  }

pub fn Worst.new() -> Worst { Worst {} }

pub fn Worst.add(edit self, outcome: Outcome) {
  claim @seen == old @seen + [outcome]

  @seen = proof_only(@seen + [outcome])
  place = @listed.partition_point(other => not outcome.is_worse_than(other))
  if place < max_listed {
    @listed.insert(place, outcome)
    @listed.truncate(max_listed)
  }
}
