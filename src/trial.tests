import ./histogram { Budget }
import ./profile { Profile, Reading }
import ./samples { two_profiles }
import ./study { Spread }

// The only error is a starting frequency error, so the time error is 86,400,000 ps for each ppb.
fn frequency_study(take spread: Spread) -> Study {
  Study {
    ..two_profiles(),
    frequency_error_ppb: spread,
    aging_ppb_per_day: Spread {},
    temperature_ppb_per_c: Spread {},
  }
}

fn trials_of(study: Study, count: Size) -> List<Trial> {
  List.filled_by(count, index => run(study, seed_of(1, index)))
}

fn fraction_where(trials: [Trial], holds: fn(Trial) -> Bool) -> F64 {
  F64(trials.count(holds)) / F64(trials.size)
}

test "the error is rounded to the nearest picosecond" {
  expect run(frequency_study(Spread { mean: 1e-7 }), 7).error == 9   // 8.64
  expect run(frequency_study(Spread { mean: -5e-8 }), 7).error == 4  // 4.32
}

test "a trial ends with the holdover, though its profile goes on" (seed: u64) {
  trial = run(Study { ..frequency_study(Spread { mean: 1 }), holdover_seconds: 100 }, seed)
  expect trial.error == 100_000 and trial.at_seconds == 100
}

test "a trial keeps an error that peaks partway, though it's gone by the end" (seed: u64) {
  study = Study { ..frequency_study(Spread { mean: 1 }), aging_ppb_per_day: Spread { mean: -2 } }
  trial = run(study, seed)
  expect trial.error == 21_600_000 and trial.at_seconds.is_near(43_200, 0.001)
}

fn holds_for(study: Study, seed: u64 = 7) -> Int { run(study, seed).holds_for(study) }

test "a trial holds until the last second whose error rounds to the budget or less" {
  fast = frequency_study(Spread { mean: each(1, -1) })
  expect holds_for(Study { ..fast, budget_ps: 999 }) == 0
  expect holds_for(Study { ..fast, budget_ps: 1000 }) == 1
  expect holds_for(Study { ..fast, budget_ps: 86_399_999 }) == 86_399
  expect holds_for(Study { ..fast, budget_ps: 86_400_000 }) == 86_400

  // It's 1.4 ps out after 14 s, and 1.5 ps after 15 s.
  expect holds_for(Study { ..frequency_study(Spread { mean: 1e-4 }), budget_ps: 1 }) == 14
}

test "an error that breaks the budget and comes back has still broken it" {
  // It's 5,238 ps out after 10 s and after 11 s, and 5,250 ps between them.
  study = Study {
    ..frequency_study(Spread { mean: 1 }),
    budget_ps: 5245,
    holdover_seconds: 21,
    temperature_ppb_per_c: Spread { mean: -0.1 },
    profiles: [Profile { name: "warming", readings: [(0, 20), (21, 40)] }],
  }

  expect holds_for(study) == 10
}

// The true peak is 42.5 ps at 5 s. Rounding makes that 43 ps in a holdover of 5 s, and 42 ps in a
// longer one.
test "a trial keeps the budget for its time and not a second more, even if rounding decides it" {
  study = Study {
    ..frequency_study(Spread { mean: 0.017 }),
    budget_ps: 42,
    holdover_seconds: each(1..=20),
    temperature_ppb_per_c: Spread { mean: -0.068 },
    profiles: [Profile { name: "warming", readings: [(0, 20), (20, 21)] }],
  }

  held = holds_for(study)
  expect run(Study { ..study, holdover_seconds: held }, 7).error <= 42
  expect held == study.holdover_seconds
    or run(Study { ..study, holdover_seconds: held + 1 }, 7).error > 42
}

test "the longest holdover that a study can have is searched promptly" {
  study = Study {
    ..frequency_study(Spread { mean: 1e-9 }),
    budget_ps: 1,
    holdover_seconds: Int.max_value(),
    profiles: [Profile { name: "endless", readings: [(0, 20), (Int.max_value(), 20)] }],
  }

  expect holds_for(study) == 1_499_999
}

type Gap = Int where 1 <= it <= 8

// The plain model: reruns the trial with every holdover.
test "a trial keeps the budget in every holdover up to its time, and in no longer one" (
  changes: [(Gap, i8); 4],
  cut_short_by: Gap,
  share_of_error: u8,
  seed: u64,
) {
  var readings: List<Reading> = [(0, 25)], time = 0
  for (gap, celsius) in changes {
    time += gap
    readings.push((time, F64(celsius)))
  }

  drawn = Study {
    ..frequency_study(Spread { sigma: 1 }),
    holdover_seconds: max(time + 1 - cut_short_by, 1),
    aging_ppb_per_day: Spread { sigma: 10_000 },
    temperature_ppb_per_c: Spread { sigma: 0.05 },
    profiles: [Profile { name: "drawn", readings }],
  }

  study = Study { ..drawn, budget_ps: 1 + run(drawn, seed).error * share_of_error / 250 }
  held = holds_for(study, seed)
  expect 0 <= held <= study.holdover_seconds
  for seconds in 1..=study.holdover_seconds {
    error = run(Study { ..study, holdover_seconds: seconds }, seed).error
    expect (error <= study.budget_ps) == (seconds <= held)
  }
}

test "a trial runs in the profile that it names, and any profile may be drawn" {
  // Profile n warms by n degrees in a second, which gains 500 ps for each degree.
  study = Study {
    ..frequency_study(Spread {}),
    holdover_seconds: 1,
    temperature_ppb_per_c: Spread { mean: 1 },
    profiles: List.filled_by(20, n => Profile { name: "{n}", readings: [(0, 0), (1, F64(n))] }),
  }

  trials = trials_of(study, 400)
  expect trials.all(trial => trial.error == 500 * trial.profile_index)
  expect Set.of(trials.map(trial => trial.profile_index)).size == 20
}

test "an error is recorded up to 2^63 ps" {
  // 2^63 ps in a day is 1.06752e11 ppb.
  expect run(frequency_study(Spread { mean: 1.0675e11 }), 7).error / 1_000_000 == 9_223_200_000_000
  expect run(frequency_study(Spread { mean: 1.0676e11 }), 7) fails ErrorTooLarge {}
}

test "an error that doesn't fit in an Int fails the trial" {
  expect run(frequency_study(Spread { mean: each(1e12, 1e308) }), 7) fails ErrorTooLarge {}
}

test "a seed reruns its trial with another budget and other edges" (
  seed: u64,
  budget_ps: Budget,
  bucket_edges_ps: List<Picoseconds>?,
) {
  expect run(Study { ..two_profiles(), budget_ps, bucket_edges_ps }, seed)
    == run(two_profiles(), seed)
}

test "sweeps with neighboring seeds share no trials" {
  seeds = List.filled_by(2000, n => seed_of(u64(n / 1000), n % 1000))
  expect Set.of(seeds).size == 2000
}

// The two sets may overlap, since all sweeps draw from one cycle of seeds. For example, trial 2^60
// of sweep 0 is trial 0 of sweep 2^62.
test "every bit of the sweep's seed and of the index changes a trial's seed" {
  expect Set.of(List.filled_by(64, bit => seed_of(u64(1) << bit, 0)) + [seed_of(0, 0)]).size == 65
  expect Set.of(List.filled_by(62, bit => seed_of(0, 1 << bit)) + [seed_of(0, 0)]).size == 63
}

// The tolerances here are about four standard errors of 20,000 trials.
test "errors follow the normal distribution" {
  trials = trials_of(frequency_study(Spread { sigma: 0.01 }), 20_000)
  expect fraction_where(trials, trial => trial.error > 864_000).is_near(0.3173, 0.013)
  expect fraction_where(trials, trial => trial.error > 2 * 864_000).is_near(0.0455, 0.006)
}

test "each term comes from its own spread, independently of the others and of the profile" {
  trials = trials_of(two_profiles(), 20_000)
  all_one_sigma_high = fraction_where(trials, trial => {
    trial.oscillator.frequency_error_ppb > 0.005
      and trial.oscillator.aging_ppb_per_day > 0.02
      and trial.oscillator.temperature_ppb_per_c > 0.002
  })

  expect all_one_sigma_high.is_near(0.1587.powi(3), 0.0018)

  profile_index = each(0, 1)
  fast_in_profile = fraction_where(
    trials,
    trial => trial.profile_index == profile_index and trial.oscillator.frequency_error_ppb > 0,
  )
  expect fast_in_profile.is_near(0.25, 0.012)
}
