// What some trials say about the true overrun fraction, and whether that meets a target.

const whole = 1_000_000

// A fraction in millionths, which is a percentage with four places.
pub type Share = Int where 0 <= it <= whole

pub fn as_percent(share: Share) -> Text { "{share / 10_000}.{(share % 10_000).zero_pad(4)}%" }

// The overrun fraction that's allowed.
pub data Target { share: Share } where 0 < share < whole

pub Target is Shown {
  fn text(self) -> Text { as_percent(@share) }
}

pub Target is FromText {
  misfit = "must be above 0% and below 100%, with at most four decimal places, as in 0.1%"

  fn read(text: Str) -> Target? {
    (units, fraction) = (try text.strip_suffix("%")).cut('.')
    places = fraction else "0"
    if units.is_empty() or not (1 <= places.size <= 4) { return none }
    share = try (units + places.pad_end(4, '0')).parse_digits(10)
    if 0 < share < whole { Target { share } } else { none }
  }
}

pub data Odds { trials: Int, overruns: Int } where 0 <= overruns <= trials

pub type Verdict = pass | fail | undecided

// Returns n × (p − k/n) in millionths, for k overruns in n trials and the fraction p.
fn Odds.gap_to(self, share: Share) -> i128 { i128(@trials) * share - i128(@overruns) * whole }

// True if (k − np)² ≥ 9np(1 − p), so the fraction is at an end of the range or beyond it.
fn Odds.is_three_sigmas_from(self, share: Share) -> Bool {
  gap = @gap_to(share)

  // The right side is under 2^105, so a square that's too large for an i128 is more than it.
  square = gap.checked_mul(gap) else return true
  square >= 9 * i128(@trials) * share * (whole - share)
}

// The low end of the three-sigma Wilson range, rounded down.
pub fn Odds.low(self) -> Share {
  whole.partition_point(below => @gap_to(below + 1) < 0 and @is_three_sigmas_from(below + 1))
}

// The high end of that range, rounded up.
pub fn Odds.high(self) -> Share {
  whole.partition_point(share => not (@gap_to(share) > 0 and @is_three_sigmas_from(share)))
}

pub fn Odds.verdict(self, target: Target) -> Verdict {
  if @high() <= target.share { return :pass }
  if @low() >= target.share { :fail } else { :undecided }
}
