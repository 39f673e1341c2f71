fn histogram_of(budget: Budget, edges: [Picoseconds], errors: [Picoseconds]) -> Histogram {
  var histogram = Histogram.new(budget, edges)
  for error in errors { histogram.add(error) }
  histogram
}

test "edges are sorted, and include zero and the picosecond above the budget" {
  expect Histogram.new(15, []).edges == [0, 16]
  expect Histogram.new(15, [30, 10, 0, 16, 10]).edges == [0, 10, 16, 30]
}

test "an error on an edge falls in the bucket that begins there" {
  expect histogram_of(15, [10, 30], [0, 9, 10, 29, 30]).counts == [2, 1, 1, 1]
}

test "an error above every edge falls in the top bucket" {
  expect histogram_of(15, [10, 30], [31, Int.max_value()]).counts == [0, 0, 0, 2]
}

test "an error of exactly the budget isn't an overrun, even if the budget is an edge" {
  edge = each(10, 15)
  expect histogram_of(15, [edge], [14, 15]).overruns == 0
  expect histogram_of(15, [edge], [16]).overruns == 1
}

test "the counts match the errors" (budget: u8, edges: List<u8>, errors: List<u8>) {
  histogram = histogram_of(Int(budget) + 1, edges.map(edge => Int(edge)), errors.map(e => Int(e)))
  expect histogram.trials == errors.size
  expect histogram.overruns == errors.count(error => error > histogram.budget)
  for bucket, low in histogram.edges {
    high = histogram.edges.get(bucket + 1) else Int.max_value()
    expect histogram.counts[bucket] == errors.count(error => low <= error < high)
  }
}

test "an edge that covers exactly the fraction is the percentile" {
  expect histogram_of(99, [10, 20], [9, 10]).percentile(500) == :below(10)
  expect histogram_of(99, [10, 20], [9, 10, 10]).percentile(500) == :below(20)
}

test "one bad trial moves the 99.9th percentile of 999 trials, but not of 1,000" {
  expect histogram_of(99, [10], List.filled(998, 5) + [50]).percentile(999) == :below(100)
  expect histogram_of(99, [10], List.filled(999, 5) + [50]).percentile(999) == :below(10)
}

test "no edge covers the top bucket" {
  expect histogram_of(99, [200], [5, 200]).percentile(990) == :at_least(200)
}

test "there's no percentile of no trials" { expect Histogram.new(99, []).percentile(500) is none }

test "a percentile is the first edge above the error of that rank" (
  edges: List<u8>,
  first: u8,
  rest: List<u8>,
  fraction: Permille,
) {
  errors: List<Picoseconds> = (rest + [first]).map(error => Int(error))
  histogram = histogram_of(99, edges.map(edge => Int(edge)), errors)
  exact = errors.sorted()[(errors.size * fraction).ceil_div(1000) - 1]
  expected: Percentile = if histogram.edges.first_where(edge => edge > exact) is some(edge) {
    :below(edge)
  } else {
    :at_least(histogram.edges[histogram.edges.size - 1])
  }

  expect histogram.percentile(fraction) == expected
}
