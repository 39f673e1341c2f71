fn range_of(overruns: Int, trials: Int) -> Text {
  odds = Odds { trials, overruns }
  "{as_percent(odds.low())} to {as_percent(odds.high())}"
}

test "a target is digits with at most four decimal places, and a percent sign" {
  expect Target.read("0.1%") == Target { share: 1000 }
  expect Target.read(each("2%", "2.00%", "2.0000%", "00000000000000000000002%"))
    == Target { share: 20_000 }
  expect Target.read("0.0001%") == Target { share: 1 }
  expect Target.read("99.9999%") == Target { share: 999_999 }
}

test "any other target is refused" {
  out_of_range: List<Str> = ["0%", "0.0000%", "100%", "100.0001%", "-1%", "99999999999999999999%"]
  misspelled: List<Str> = [
    "", "%", "1", "0.001", "1%%", "1 %", " 1%", "+1%", "1e1%", "1,5%", "1_0%", "1.-5%", "1.2.3%",
    ".5%", "5.%", "0.00015%", "1.00000%", "1.é%", "１%",
  ]
  expect Target.read(each(out_of_range + misspelled)) is none
}

test "a target reads back as it's printed" (target: Target) {
  expect Target.read("{target}") == target
}

test "the range is rounded outward" {
  expect range_of(1, 1043) == "0.0087% to 1.0369%"
  expect range_of(101, 975) == "7.7847% to 13.6584%"
  expect range_of(1, Int.max_value()) == "0.0000% to 0.0001%"
  expect range_of(Int.max_value(), Int.max_value()) == "99.9999% to 100.0000%"
}

test "an end that has just four places isn't rounded" {
  expect range_of(0, 891) == "0.0000% to 1.0000%"
  expect range_of(91, 91) == "91.0000% to 100.0000%"
  expect range_of(0, 0) == "0.0000% to 100.0000%"
}

test "an end that's exactly on the target decides the verdict" {
  expect Odds { trials: 891, overruns: 0 }.verdict(Target { share: 10_000 }) == :pass
  expect Odds { trials: 890, overruns: 0 }.verdict(Target { share: 10_000 }) == :undecided
  expect Odds { trials: 91, overruns: 91 }.verdict(Target { share: 910_000 }) == :fail
  expect Odds { trials: 90, overruns: 90 }.verdict(Target { share: 910_000 }) == :undecided
}

test "no trials decide nothing" (target: Target) {
  expect Odds { trials: 0, overruns: 0 }.verdict(target) == :undecided
}

// The plain model: Wilson's formula, in floats.
test "the ends are the roots of the quadratic" (held: u32, overruns: u32, scale: u32) {
  odds = Odds {
    trials: (Int(held) + overruns + 1) * (scale / 8 + 1),
    overruns: Int(overruns) * (scale / 8 + 1),
  }

  (n, k) = (F64(odds.trials), F64(odds.overruns))
  reach = 3 * (k * F64(odds.trials - odds.overruns) / n + 2.25).sqrt()
  (low, high) = (1e6 * (k + 4.5 - reach) / (n + 9), 1e6 * (k + 4.5 + reach) / (n + 9))
  expect -1e-6 < low - F64(odds.low()) < 1 + 1e-6
  expect -1e-6 < F64(odds.high()) - high < 1 + 1e-6
}
