// Counts trials by their worst time error, and how many of them overran the budget.

pub type Picoseconds = Int where it >= 0

// The picosecond above a budget is a bucket's edge, so it has to be an Int too.
pub type Budget = Int where 1 <= it < Int.max_value(), "must be from 1 to 2^63 - 2"

type Count = Int where it >= 0

// Bucket i begins at edges[i] and ends just below the next edge. The top bucket has no end.
pub type Histogram {
  pub readonly budget: Budget,
  pub readonly edges: List<Picoseconds>,
  pub readonly counts: List<Count>,
  pub readonly trials: Count = 0,
  pub readonly overruns: Count = 0,
  pub readonly first_overrun_bucket: Size,
  pub readonly errors: ProofOnly<List<Picoseconds>> = proof_only([]),  // Every one that was added.
}
  claim @counts.size == @edges.size and @first_overrun_bucket < @edges.size
  claim @edges[0] == 0 and @edges.is_sorted()
  claim every i in 1..@edges.size { @edges[i - 1] != @edges[i] }

  // No bucket has errors on both sides of the budget.
  claim @edges[@first_overrun_bucket] == @budget + 1
  claim every edge in @edges[..@first_overrun_bucket] { edge <= @budget }

  claim @counts.sum() == @trials
  claim @counts[@first_overrun_bucket..].sum() == @overruns

  // The counts describe the errors that were added.
  claim @errors.size == @trials
  claim @errors.count(error => error > @budget) == @overruns
  claim every i in 0..@edges.size { @counts[..i].sum() == @covered_by(@edges[i]) }

// An edge covers the trials whose errors are below it.
spec fn Histogram.covered_by(self, edge: Int) -> Int { @errors.count(error => error < edge) }

// Returns an empty histogram with these edges, which may be in any order. It also has an edge at 0,
// and one just above the budget.
pub fn Histogram.new(budget: Budget, wanted_edges: [Picoseconds]) -> Histogram {
  claim result.budget == budget and result.trials == 0
  claim every edge: Picoseconds {
    result.edges.has(edge) == (edge == 0 or edge == budget + 1 or wanted_edges.has(edge))
  }

  var edges: List<Picoseconds> = [0, budget + 1]
  edges.extend(wanted_edges)
  edges.sort()
  edges.dedup()
  Histogram {
    budget,
    counts: List.filled(edges.size, 0),
    first_overrun_bucket: edges.partition_point(edge => edge <= budget),
    edges,
  }
}

spec fn Histogram.falls_in(self, error: Int, bucket: Int) -> Bool {
  0 <= bucket < @edges.size
    and @edges[bucket] <= error
    and (bucket == @edges.size - 1 or error < @edges[bucket + 1])
}

fn Histogram.bucket_of(self, error: Picoseconds) -> Int {
  claim @falls_in(error, result)
  claim every bucket in 0..@edges.size {
    if @falls_in(error, bucket) { bucket == result }
  }

  @edges.partition_point(edge => edge <= error) - 1
}

pub fn Histogram.add(edit self, error: Picoseconds) {
  claim @budget == old @budget and @edges == old @edges
  claim @trials == old @trials + 1 and @errors == old @errors + [error]
  claim every bucket in 0..@edges.size {
    @counts[bucket] == (old @counts)[bucket] + if @falls_in(error, bucket) { 1 } else { 0 }
  }

  // Whatever the edges are, no overrun is missed and none is invented.
  claim @overruns == old @overruns + if error > @budget { 1 } else { 0 }

  bucket = @bucket_of(error)
  @trials += 1
  @counts[bucket] += 1
  if bucket >= @first_overrun_bucket { @overruns += 1 }
  @errors = proof_only(@errors + [error])
}

// The order of arrival can't change a histogram's counts.
pub proof fn order_is_ignored(a: Histogram, b: Histogram) {
  require a.budget == b.budget and a.edges == b.edges and is_permutation(a.errors, b.errors)
  claim a.trials == b.trials and a.overruns == b.overruns and a.counts == b.counts

  prove every edge in a.edges { a.covered_by(edge) == b.covered_by(edge) }
  prove every i in 0..=a.edges.size { a.counts[..i].sum() == b.counts[..i].sum() }
  prove every i in 0..a.edges.size { a.counts[i] == b.counts[i] } by {
    prove a.counts[..i + 1].sum() == b.counts[..i + 1].sum()
  }
}

// A fraction in thousandths, so that the 99.9th percentile is exact.
pub type Permille = Int where 1 <= it <= 1000

pub type Percentile =
  | below(Picoseconds)     // the lowest edge that covers the fraction
  | at_least(Picoseconds)  // the last edge, if even that doesn't cover it

spec fn Histogram.covers(self, edge: Int, fraction: Int) -> Bool {
  @covered_by(edge) * 1000 >= @trials * fraction
}

// Returns none if there are no trials.
pub fn Histogram.percentile(self, fraction: Permille) -> Percentile? {
  claim (result is none) == (@trials == 0)
  claim if result is some(:below(found)) {
    @edges.has(found) and @covers(found, fraction) and every edge in @edges {
      if edge < found { not @covers(edge, fraction) }
    }
  }

  claim if result is some(:at_least(last)) {
    last == @edges[@edges.size - 1] and every edge in @edges { not @covers(edge, fraction) }
  }

  if @trials == 0 { return none }
  var covered = 0
  for bucket, edge in @edges {
    invariant covered == @counts[..bucket].sum()
    invariant every lower in @edges[..bucket] { not @covers(lower, fraction) }

    if i128(covered) * 1000 >= i128(@trials) * fraction { return :below(edge) }
    covered += @counts[bucket]
  }

  :at_least(@edges[@edges.size - 1])
}
