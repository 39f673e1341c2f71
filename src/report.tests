fn histogram_of(errors: [Int]) -> Histogram {
  var histogram = Histogram.new(1500, [1000, 2000, 3000])
  for error in errors { histogram.add(error) }
  histogram
}

const plan = Plan { seed: 9, trials: 1000, workers: 1 }

test "a sweep's report has the odds, the percentiles, the buckets and the worst trials" {
  errors = List.filled(600, 999) + List.filled(389, 1500) + List.filled(9, 1501) + [3000, 4000]
  worst = [Outcome { index: 999, seed: 12_345, error: 4000 }]
  expect of_sweep(plan, Snapshot { histogram: histogram_of(errors), worst }) == """
    sweep seed  9
    trials      1,000
    budget      1,500 ps
    overruns    11 (1.10%)
    p50         below 1,000 ps
    p99         below 2,000 ps
    p99.9       at least 3,000 ps

    from (ps)  below (ps)  trials  cumulative  # held, ! overrun
            0       1,000     600      60.00%  ########################################
        1,000       1,501     389      98.90%  ##########################
        1,501       2,000       9      99.80%  !
        2,000       3,000       0      99.80%
        3,000           -       2     100.00%  !

    worst error (ps)  trial index  trial seed
               4,000          999       12345

    """
}

// With one trial in each bucket, a percentile that's off by a single trial names another edge.
test "each percentile is the one that its label names" {
  var histogram = Histogram.new(5000, List.filled_by(10_001, edge => edge))
  for error in 0..10_000 { histogram.add(error) }
  whole = Plan { ..plan, trials: 10_000 }
  expect of_sweep(whole, Snapshot { histogram, worst: [] }).lines()[4..8] == [
    "p50         below 5,000 ps",
    "p99         below 9,900 ps",
    "p99.9       below 9,990 ps",
    "",
  ]
  expect of_progress(whole, histogram)
    .ends_with("; p50 below 5,000 ps; p99 below 9,900 ps; p99.9 below 9,990 ps")
}

test "a sweep that's stopped before its first trial gives no odds" {
  expect of_sweep(plan, Snapshot { histogram: histogram_of([]), worst: [] }) == """
    sweep seed  9
    trials      0 of 1,000, stopped early
    budget      1,500 ps
    overruns    0
    p50         unknown
    p99         unknown
    p99.9       unknown

    """
}

test "progress fits on one line" {
  expect of_progress(plan, histogram_of([5, 5, 5, 1600]))
    == "4 of 1,000 trials; overruns 1 (25%); p50 below 1,000 ps; p99 below 2,000 ps; p99.9 below 2,000 ps"
}

test "one trial is never rounded away" {
  expect percent(1, 3) == "33%"
  expect percent(1, 999) == "0.1%"
  expect percent(1, 500_000) == "0.0002%"
  expect percent(999_999_998, 999_999_999) == "99.9999999%"
}
