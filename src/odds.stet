// What some trials say about the true overrun fraction, and whether that meets a target.
part proofs/odds

const whole = 1_000_000

// A fraction in millionths, which is a percentage with four places.
pub type Share = Int where 0 <= it <= whole

pub fn as_percent(share: Share) -> Text { "{share / 10_000}.{(share % 10_000).zero_pad(4)}%" }

// The overrun fraction that's allowed.
pub data Target { share: Share } where 0 < share < whole

pub Target is Shown {
  fn text(self) -> Text { as_percent(@share) }
}

pub Target is FromText {
  misfit = "must be above 0% and below 100%, with at most four decimal places, as in 0.1%"

  fn read(text: Str) -> Target? {
    (units, fraction) = (try text.strip_suffix("%")).cut('.')
    places = fraction else "0"
    if units.is_empty() or not (1 <= places.size <= 4) { return none }
    share = try (units + places.pad_end(4, '0')).parse_digits(10)
    if 0 < share < whole { Target { share } } else { none }
  }
}

pub data Odds { trials: Int, overruns: Int } where 0 <= overruns <= trials

pub type Verdict = pass | fail | undecided

// The range is every fraction p with (k − np)² ≤ 9np(1 − p). It always has k/n in it. This is the
// left side less the right, for a p of that many millionths.
spec fn excess(n: Int, k: Int, p: Int) -> Int {
  (k * 1_000_000 - n * p) * (k * 1_000_000 - n * p) - 9 * n * p * (1_000_000 - p)
}

// True if p is at the range's high end or above it, for k overruns in n trials.
pub spec fn is_above_range(n: Int, k: Int, p: Int) -> Bool {
  n * p > k * 1_000_000 and excess(n, k, p) >= 0
}

// True if p is at the range's low end or below it.
pub spec fn is_below_range(n: Int, k: Int, p: Int) -> Bool {
  n * p < k * 1_000_000 and excess(n, k, p) >= 0
}

// Taking overruns away never loses a pass.
pub proof fn fewer_overruns_pass(n: Int, k: Int, fewer: Int, p: Int) {
  require 0 <= fewer <= k
  claim if is_above_range(n, k, p) { is_above_range(n, fewer, p) }
}

// Returns n × (p − k/n) in millionths, for k overruns in n trials and the fraction p.
fn Odds.gap_to(self, share: Share) -> i128 { i128(@trials) * share - i128(@overruns) * whole }

// True if (k − np)² ≥ 9np(1 − p), so the fraction is at an end of the range or beyond it.
fn Odds.is_three_sigmas_from(self, share: Share) -> Bool {
  claim result == (excess(@trials, @overruns, share) >= 0)

  gap = @gap_to(share)

  // The right side is under 2^105, so a square that's too large for an i128 is more than it.
  square = gap.checked_mul(gap) else return true
  square >= 9 * i128(@trials) * share * (whole - share)
}

// The low end of the three-sigma Wilson range, rounded down.
pub fn Odds.low(self) -> Share {
  claim every p in 1..=1_000_000 { (p <= result) == is_below_range(@trials, @overruns, p) }

  low = whole.partition_point(below => @gap_to(below + 1) < 0 and @is_three_sigmas_from(below + 1))
  prove every p in 1..=whole { (p <= low) == is_below_range(@trials, @overruns, p) } by {
    if p <= low { lower_is_below(@trials, @overruns, low, p) }
  }

  low
}

// The high end of that range, rounded up.
pub fn Odds.high(self) -> Share {
  claim every p in 0..1_000_000 { (p >= result) == is_above_range(@trials, @overruns, p) }

  high = whole.partition_point(share => not (@gap_to(share) > 0 and @is_three_sigmas_from(share)))
  prove every p in 0..whole { (p >= high) == is_above_range(@trials, @overruns, p) } by {
    if p >= high {
      higher_is_above(@trials, @overruns, high, p)
    } else {
      higher_is_above(@trials, @overruns, p, high - 1)
    }
  }

  high
}

pub fn Odds.verdict(self, target: Target) -> Verdict {
  claim never panics
  claim terminates
  claim (result == :pass) == is_above_range(@trials, @overruns, target.share)
  claim (result == :fail) == is_below_range(@trials, @overruns, target.share)

  // Nothing passes without trials, or if the fraction of them that overran reaches the target.
  claim if result == :pass {
    @trials > 0 and @overruns * 1_000_000 < @trials * target.share
  }

  if @high() <= target.share { return :pass }
  if @low() >= target.share { :fail } else { :undecided }
}
