// Which trials a sweep runs, and on how many workers.

pub type Positive = Int where it >= 1
pub type Workers = Int where 1 <= it <= 256  // The runtime can't start more.

pub data Plan {
  seed: u64,
  trials: Positive,
  workers: Workers,
  by_profile: Bool = false,        // Also tally each profile by itself, which takes longer.
  max_overruns: Positive? = none,  // End with the trial that brings the overruns to this many.
}
