import ./samples { ocxo }
import ./study { Spread }

// The only error is a starting frequency error, so the time error is 86,400,000 ps for each ppb.
fn frequency_study(take spread: Spread) -> Study {
  Study {
    ..ocxo(),
    frequency_error_ppb: spread,
    aging_ppb_per_day: Spread {},
    temperature_ppb_per_c: Spread {},
  }
}

fn trials_of(study: Study, count: Size) -> List<Trial> {
  List.filled_by(count, index => run(study, seed_of(1, index)))
}

fn fraction_where(trials: [Trial], holds: fn(Trial) -> Bool) -> F64 {
  F64(trials.count(holds)) / F64(trials.size)
}

test "the error is rounded to the nearest picosecond" {
  expect run(frequency_study(Spread { mean: 1e-7 }), 7).error == 9   // 8.64
  expect run(frequency_study(Spread { mean: -5e-8 }), 7).error == 4  // 4.32
}

test "an error that doesn't fit in an Int fails the trial" {
  expect run(frequency_study(Spread { mean: each(1e12, 1e308) }), 7) fails ErrorTooLarge {}
}

test "sweeps with neighboring seeds share no trials" {
  seeds = List.filled_by(2000, n => seed_of(u64(n / 1000), n % 1000))
  expect Set.of(seeds).size == 2000
}

// The tolerances here are about four standard errors of 20,000 trials.
test "errors follow the normal distribution" {
  trials = trials_of(frequency_study(Spread { sigma: 0.01 }), 20_000)
  expect fraction_where(trials, trial => trial.error > 864_000).is_near(0.3173, 0.013)
  expect fraction_where(trials, trial => trial.error > 2 * 864_000).is_near(0.0455, 0.006)
}

test "each term comes from its own spread, independently of the others and of the profile" {
  trials = trials_of(ocxo(), 20_000)
  all_one_sigma_high = fraction_where(trials, trial => {
    trial.oscillator.frequency_error_ppb > 0.005
      and trial.oscillator.aging_ppb_per_day > 0.02
      and trial.oscillator.temperature_ppb_per_c > 0.002
  })

  expect all_one_sigma_high.is_near(0.1587.powi(3), 0.0018)

  profile_index = each(0, 1)
  fast_in_profile = fraction_where(
    trials,
    trial => trial.profile_index == profile_index and trial.oscillator.frequency_error_ppb > 0,
  )
  expect fast_in_profile.is_near(0.25, 0.012)
}
