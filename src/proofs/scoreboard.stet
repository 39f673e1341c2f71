// Lemmas that a sweep's results depend on which trials were recorded, and not on their order.
part of scoreboard

// `Scoreboard.new` and `sweep.run` claim this of a sweep's scoreboard, and of what it records.
spec fn Scoreboard.is_of(self, study: Study, sweep_seed: u64) -> Bool {
  study.fits(@histogram) and every outcome in @worst.seen { is_genuine(outcome, study, sweep_seed) }
}

spec fn Scoreboard.indexes(self) -> [Int] { @worst.seen.map(outcome => outcome.index) }

// Whoever ran the trials, and in whatever order, the same indexes give the same results.
pub proof fn results_depend_only_on_indexes(
  a: Scoreboard,
  b: Scoreboard,
  study: Study,
  sweep_seed: u64,
) {
  require a.is_of(study, sweep_seed) and b.is_of(study, sweep_seed)
  require is_permutation(a.indexes(), b.indexes())
  claim a.histogram.edges == b.histogram.edges and a.histogram.counts == b.histogram.counts
  claim a.histogram.overruns == b.histogram.overruns and a.worst.listed == b.worst.listed

  same_members_sorted(a.histogram.edges, b.histogram.edges, (x, y) => x < y)

  // An index decides its outcome, so both boards have the same outcomes.
  prove worst.has_one_per_index(a.worst.seen + b.worst.seen)
  prove every x in a.worst.seen + b.worst.seen {
    a.worst.seen.count_of(x) == b.worst.seen.count_of(x)
  } by {
    permutation_count_of(a.indexes(), b.indexes(), x.index)
    counts_by_index(a.worst.seen, x)
    counts_by_index(b.worst.seen, x)
  }

  permutation_map(a.worst.seen, b.worst.seen, outcome => outcome.error)
  histogram.order_is_ignored(a.histogram, b.histogram)
  worst.order_is_ignored(a.worst, b.worst)
}

proof fn counts_by_index(outcomes: [Outcome], wanted: Outcome) {
  require every outcome in outcomes {
    if outcome.index == wanted.index { outcome == wanted }
  }

  claim outcomes.count_of(wanted) == outcomes.map(outcome => outcome.index).count_of(wanted.index)
}
