// One trial: an oscillator and a profile that are drawn from a study, and how well it held time.
import random
import ./histogram { Picoseconds }
import ./oscillator { Oscillator }
import ./study { Study }

pub data Trial {
  seed: u64,
  oscillator: Oscillator,
  profile_index: Size,
  error: Picoseconds,
  at_seconds: F64,
}

// The time error is over 106 days, so the study most likely has a number in the wrong unit.
pub data ErrorTooLarge {}

// Each index has a stream of its own, so no trial depends on those that ran before it.
pub fn seed_of(sweep_seed: u64, index: Int) -> u64 uses nothing {
  var rng = random.stream(sweep_seed, index)
  rng.next()
}

// Engineers keep seeds to rerun, so changing the order of these draws changes their results.
pub fn run(study: Study, seed: u64) -> Trial uses nothing {
  var rng = random.new(seed)
  profile_index = rng.below(study.profiles.size)
  oscillator = Oscillator {
    frequency_error_ppb: study.frequency_error_ppb.draw(edit rng),
    aging_ppb_per_day: study.aging_ppb_per_day.draw(edit rng),
    temperature_ppb_per_c: study.temperature_ppb_per_c.draw(edit rng),
  }

  peak = oscillator.hold_over(study.profiles[profile_index], study.holdover_seconds)
  error = peak.error() else fail ErrorTooLarge {}
  Trial { seed, oscillator, profile_index, error, at_seconds: peak.at_seconds }
}

// Returns the longest holdover, up to the study's own, that this trial of it wouldn't overrun.
pub fn Trial.holds_for(self, study: Study) -> Int uses nothing {
  if @error <= study.budget_ps { return study.holdover_seconds }
  @oscillator.holds_for(study.profiles[@profile_index], study.holdover_seconds, study.budget_ps)
}

// Rerun with just the holdover changed, a trial keeps the budget for its time, and breaks it in a
// second more.
pub proof fn rerun_agrees(study: Study, shorter: Study, seed: u64) {
  require identical(
    Study { ..shorter, holdover_seconds: 1 },
    Study { ..study, holdover_seconds: 1 },
  )
  require shorter.holdover_seconds <= study.holdover_seconds
  claim if run(study, seed) returns first and run(shorter, seed) returns second {
    if shorter.holdover_seconds == first.holds_for(study) { second.error <= study.budget_ps }
  }

  claim if run(study, seed) returns first and run(shorter, seed) returns second {
    if shorter.holdover_seconds == first.holds_for(study) + 1 { second.error > study.budget_ps }
  }
}
