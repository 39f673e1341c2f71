import ./odds { Target }
import ./oscillator { Oscillator }
import ./samples { two_profiles }
import ./tally { Tally }

fn histogram_of(errors: [Int]) -> Histogram {
  var histogram = Histogram.new(1500, [1000, 2000, 3000])
  for error in errors { histogram.add(error) }
  histogram
}

const thousand_trials = Plan { seed: 9, trials: 1000, workers: 1 }

test "a trial's report names its own profile, and the time of its peak" {
  oscillator = Oscillator {
    frequency_error_ppb: 0.001,
    aging_ppb_per_day: -0.002,
    temperature_ppb_per_c: 0.003,
  }

  trial = Trial { seed: 5, oscillator, profile_index: 1, error: 1_500_001, at_seconds: 1234.4 }
  expect of_trial(two_profiles(), trial) == """
    seed                     5
    profile                  warm day
    frequency error          0.001000000 ppb
    aging                    -0.002000000 ppb/day
    temperature coefficient  0.003000000 ppb/C
    worst error              1,500,001 ps at 1234 s
    budget                   1,500,000 ps, overrun
    holds for                56,567 s

    """
}

test "a sweep's report has the odds, the percentiles, the buckets and the worst trials" {
  errors = List.filled(600, 999) + List.filled(389, 1500) + List.filled(9, 1501) + [3000, 4000]
  worst = [Outcome { index: 999, seed: 12_345, error: 4000 }]
  expect of_sweep(thousand_trials, Snapshot { histogram: histogram_of(errors), worst }) == """
    sweep seed  9
    trials      1,000
    budget      1,500 ps
    overruns    11 (1.10%)
    p50         below 1,000 ps
    p99         below 2,000 ps
    p99.9       at least 3,000 ps

    from (ps)  below (ps)  trials  cumulative  # held, ! overrun
            0       1,000     600      60.00%  ########################################
        1,000       1,501     389      98.90%  ##########################
        1,501       2,000       9      99.80%  !
        2,000       3,000       0      99.80%
        3,000           -       2     100.00%  !

    worst error (ps)  trial index  trial seed
               4,000          999       12345

    """
}

// With one trial in each bucket, a percentile that's off by a single trial names another edge.
test "each percentile is the one that its label names" {
  var histogram = Histogram.new(5000, List.filled_by(10_001, edge => edge))
  for error in 0..10_000 { histogram.add(error) }
  whole = Plan { ..thousand_trials, trials: 10_000 }
  expect of_sweep(whole, Snapshot { histogram, worst: [] }).lines()[4..8] == [
    "p50         below 5,000 ps",
    "p99         below 9,900 ps",
    "p99.9       below 9,990 ps",
    "",
  ]
  expect of_progress(whole, histogram)
    .ends_with("; p50 below 5,000 ps; p99 below 9,900 ps; p99.9 below 9,990 ps")
}

test "a sweep that's stopped before its first trial gives no odds" {
  expect of_sweep(thousand_trials, Snapshot { histogram: histogram_of([]), worst: [] }) == """
    sweep seed  9
    trials      0 of 1,000, stopped early
    budget      1,500 ps
    overruns    0
    p50         unknown
    p99         unknown
    p99.9       unknown

    """
}

test "a qualification that's stopped before its first trial still has every row" {
  part = Qualification(List.filled(2, Tally.new(1500)), Target { share: 1000 }, 86_400)
  expect of_qualification(two_profiles(), thousand_trials, histogram_of([]), part) == """
    sweep seed  9
    trials      0 of 1,000, stopped early
    budget      1,500 ps
    overruns    0
    target      0.1000%
    holds for   unknown
    verdict     undecided

    profile   trials  overruns      low       high  holds for  verdict    worst trial seed
    steady         0         0  0.0000%  100.0000%    unknown  undecided                 -
    warm day       0         0  0.0000%  100.0000%    unknown  undecided                 -

    """
}

test "a sweep that's a single trial short says that it was stopped" {
  report =
    of_sweep(thousand_trials, Snapshot { histogram: histogram_of(List.filled(999, 5)), worst: [] })
  expect report.lines()[1] == "trials      999 of 1,000, stopped early"
}

test "a sweep is only said to have stopped at its limit if it reached it with trials left" {
  snapshot = Snapshot { histogram: histogram_of([5, 1600, 1600]), worst: [] }
  (trials, max_overruns, expected) = each(
    (4, 2, "trials      3 of 4, stopped at the overrun limit"),
    (4, 3, "trials      3 of 4, stopped early"),
    (3, 2, "trials      3"),
    (3, 3, "trials      3"),
  )
  expect of_sweep(Plan { ..thousand_trials, trials, max_overruns }, snapshot).lines()[1] == expected
}

test "a listed trial's error, index and seed are printed in full" (outcome: Outcome) {
  expect worst_trials([outcome]).replace(",", "").lines()[1].words().list()
    == ["{outcome.error}", "{outcome.index}", "{outcome.seed}"]
}

test "progress fits on one line" {
  expect of_progress(thousand_trials, histogram_of([5, 5, 5, 1600]))
    == "4 of 1,000 trials; overruns 1 (25%); p50 below 1,000 ps; p99 below 2,000 ps; p99.9 below 2,000 ps"
}

test "one trial is never rounded away" {
  expect percent(1, 3, :down) == "33%" and percent(1, 3, :up) == "34%"
  expect percent(1, 999, :down) == "0.1%" and percent(1, 999, :up) == "0.2%"
  expect percent(1, 500_000, each(:down, :up)) == "0.0002%"
  expect percent(999_999_998, 999_999_999, :down) == "99.9999998%"
  expect percent(999_999_998, 999_999_999, :up) == "99.9999999%"
}

test "a single trial shows, however long the sweep is" {
  trials = each(List.filled_by(18, n => 10.pow(n + 1)) + [Int.max_value()]) - each(0, 1)
  rounding: Round = each(:down, :up)
  expect percent(1, trials, rounding) != percent(0, trials, rounding)
  expect percent(trials - 1, trials, rounding) != percent(trials, trials, rounding)
}

test "98 trials of 99 aren't shown as the 99% that p99 needs" {
  histogram = histogram_of(List.filled(98, 5) + [1600])
  lines =
    of_sweep(Plan { ..thousand_trials, trials: 99 }, Snapshot { histogram, worst: [] }).lines()
  expect lines[5] == "p99         below 2,000 ps"
  expect lines[9].words().first_where(word => word.ends_with("%")) == "98%"
}

// Reads a percentage of up to four places, such as "(99.9%)", as parts per million.
fn printed_share(word: Str) -> Int {
  (whole, fraction) = word.trim_prefix("(").cut('%').0.cut('.')
  (whole + (fraction else "").pad_end(4, '0')).to_int() else panic("not a percentage: {word}")
}

type Trials = Int where 1 <= it <= 1200

// Each trial has a bucket of its own, so the table has every count from 1 to all of them.
test "the printed shares agree with the percentiles, and never flatter the part" (
  trials: Trials,
  budget: Trials,
) {
  var histogram = Histogram.new(budget, List.filled_by(trials + 1, edge => edge))
  for error in 0..trials { histogram.add(error) }
  report =
    of_sweep(Plan { ..thousand_trials, trials }, Snapshot { histogram, worst: [] }).replace(",", "")
  rows = report.lines().map(line => line.words().list())
  shares = rows[9..9 + trials].map(row => printed_share(row[3]))

  for (line, level) in [(4, 500_000), (5, 990_000), (6, 999_000)] {
    first_to_cover = shares.find_where(share => share >= level) else panic("no row has 100%")
    expect rows[line][1..] == ["below", rows[9 + first_to_cover][1], "ps"]
  }

  // No share is more than the truth, or as little as that of a trial fewer.
  for error, share in shares {
    expect error * 1_000_000 < share * trials <= (error + 1) * 1_000_000
  }

  expect printed_share(rows[3][2]) + shares[min(budget, trials - 1)] == 1_000_000
}
