fn histogram_of(budget: Budget, edges: [Picoseconds], errors: [Picoseconds]) -> Histogram {
  var histogram = Histogram.new(budget, edges)
  for error in errors { histogram.add(error) }
  histogram
}

test "edges are sorted, and include zero and the picosecond above the budget" {
  expect Histogram.new(15, []).edges == [0, 16]
  expect Histogram.new(15, [30, 10, 0, 16, 10]).edges == [0, 10, 16, 30]
}

test "an error on an edge falls in the bucket that begins there" {
  expect histogram_of(15, [10, 30], [0, 9, 10, 29, 30]).counts == [2, 1, 1, 1]
}

test "an error above every edge falls in the top bucket" {
  expect histogram_of(15, [10, 30], [31, Int.max_value()]).counts == [0, 0, 0, 2]
}

test "an error of exactly the budget isn't an overrun, even if the budget is an edge" {
  edge = each(10, 15)
  expect histogram_of(15, [edge], [14, 15]).overruns == 0
  expect histogram_of(15, [edge], [16]).overruns == 1
}

test "the counts match the errors" (budget: u8, edges: List<u8>, errors: List<u8>) {
  histogram = histogram_of(Int(budget) + 1, edges.map(edge => Int(edge)), errors.map(e => Int(e)))
  expect histogram.trials == errors.size
  expect histogram.overruns == errors.count(error => error > histogram.budget)
  for bucket, low in histogram.edges {
    high = histogram.edges.get(bucket + 1) else Int.max_value()
    expect histogram.counts[bucket] == errors.count(error => low <= error < high)
  }
}
