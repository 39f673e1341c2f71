// Steps one oscillator through a holdover, and finds its worst time error.
part proofs/oscillator

import ./histogram { Budget, Picoseconds }
import ./profile { Profile, Reading }

const seconds_per_day = 86_400.0

// A clock that's fast by one part per billion gains this many picoseconds a second.
const picoseconds_per_ppb = 1000.0

pub data Oscillator { frequency_error_ppb: F64, aging_ppb_per_day: F64, temperature_ppb_per_c: F64 }

// The largest time error, early or late, and when it was first reached.
pub data Peak { picoseconds: F64, at_seconds: F64 }

data State {
  phase: F64 = 0,      // picoseconds ahead of the reference
  frequency: F64 = 0,  // picoseconds gained each second
  aging: F64 = 0,      // the frequency that age adds each second
}

State is vector

// Returns the state after `seconds` in which the temperature adds `thermal_drift` to the frequency
// each second. The phase is then a parabola, so the step is exact however long it is.
fn State.after(self, seconds: F64, thermal_drift: F64) -> State {
  drift = @aging + thermal_drift
  rate = State { phase: @frequency, frequency: drift }
  acceleration = State { phase: drift }
  self + (rate + acceleration * (seconds / 2)) * seconds
}

// A phase that has overflowed to NaN counts as infinite, or no comparison would notice it.
fn Peak.include(edit self, state: State, at_seconds: F64) {
  picoseconds = if state.phase.is_nan() { F64.infinity() } else { state.phase.abs() }
  if picoseconds > @picoseconds { self = Peak { picoseconds, at_seconds } }
}

// Returns the error to the nearest picosecond, or none if that's too large for an Int.
pub inline fn Peak.error(self) -> Picoseconds? { @picoseconds.round().to_int(low: 0) }

pub fn Peak.is_within(self, budget: Budget) -> Bool { @error() is some(error) and error <= budget }

// A clock partway through a holdover, with its worst error so far.
data Run { state: State, peak: Peak }

// The clock starts on time.
fn Oscillator.start(self) -> Run {
  state = State {
    frequency: @frequency_error_ppb * picoseconds_per_ppb,
    aging: @aging_ppb_per_day * picoseconds_per_ppb / seconds_per_day,
  }

  Run { state, peak: Peak { picoseconds: 0, at_seconds: 0 } }
}

// Takes a run from one reading to the next, or to the end of the holdover if that's sooner. The
// temperature only matters by how far it has moved from the first reading.
inline fn Oscillator.step(
  self,
  run: Run,
  from: Reading,
  to: Reading,
  holdover_seconds: Int,
) -> Run {
  (start, start_celsius) = from
  (end, end_celsius) = to
  celsius_per_second = (end_celsius - start_celsius) / F64(end - start)
  thermal_drift = @temperature_ppb_per_c * picoseconds_per_ppb * celsius_per_second
  seconds = F64(min(end, holdover_seconds) - start)
  next = run.state.after(seconds, thermal_drift)
  var peak = run.peak

  // Where the frequency passes through zero the phase turns back, so it may peak inside a step.
  if (run.state.frequency < 0) != (next.frequency < 0) {
    turn = -run.state.frequency / (run.state.aging + thermal_drift)
    peak.include(run.state.after(turn, thermal_drift), F64(start) + turn)
  }

  peak.include(next, F64(start) + seconds)
  Run { state: next, peak }
}

// The run when it has reached this reading, or the end of the holdover if that's sooner.
spec fn Oscillator.run_to(self, profile: Profile, reading: Int, holdover_seconds: Int) -> Run {
  if not (0 < reading < profile.readings.size) { return @start() }
  before = @run_to(profile, reading - 1, holdover_seconds)
  (from, to) = (profile.readings[reading - 1], profile.readings[reading])
  if 0 <= from.0 < to.0 and from.0 < holdover_seconds <= Int.max_value() {
    @step(before, from, to, holdover_seconds)
  } else {
    before
  }
}

pub spec fn Oscillator.peak_in(self, profile: Profile, holdover_seconds: Int) -> Peak {
  @run_to(profile, profile.readings.size - 1, holdover_seconds).peak
}

// Takes one step from each of the profile's readings to the next.
pub fn Oscillator.hold_over(self, profile: Profile, holdover_seconds: Int) -> Peak {
  require profile.lasts_for(holdover_seconds)
  claim identical(result, @peak_in(profile, holdover_seconds))

  var run = @start()
  for i in 1..profile.readings.size {
    invariant identical(run, @run_to(profile, i - 1, holdover_seconds))

    (from, to) = (profile.readings[i - 1], profile.readings[i])
    proof is_in_order(profile, 0, i - 1)
    if from.0 >= holdover_seconds {
      proof stays_put(self, profile, i - 1, profile.readings.size - 1, holdover_seconds)
      break
    }

    run = @step(run, from, to, holdover_seconds)
  }

  run.peak
}

// Returns the longest holdover, up to `holdover_seconds`, whose peak is within the budget. It tries
// shorter ones by the very steps that `hold_over` would take, since solving for the crossing would
// round differently, and could be a second out.
pub fn Oscillator.holds_for(self, profile: Profile, holdover_seconds: Int, budget: Budget) -> Int {
  require holdover_seconds >= 0 and profile.lasts_for(holdover_seconds)
  claim 0 <= result <= holdover_seconds
  claim result == 0 or @peak_in(profile, result).is_within(budget)
  claim result == holdover_seconds or not @peak_in(profile, result + 1).is_within(budget)

  spec last = profile.readings.size - 1
  var run = @start()
  for i in 1..profile.readings.size {
    invariant identical(run, @run_to(profile, i - 1, holdover_seconds))
    invariant i == 1 or run.peak.is_within(budget)

    (from, to) = (profile.readings[i - 1], profile.readings[i])
    proof is_in_order(profile, 0, i - 1)
    if from.0 >= holdover_seconds {
      proof stays_put(self, profile, i - 1, last, holdover_seconds)
      break
    }

    next = @step(run, from, to, holdover_seconds)
    if not next.peak.is_within(budget) {
      seconds = min(to.0, holdover_seconds) - from.0
      longest = from.0 + (seconds - 1).partition_point(held => {
        @step(run, from, to, from.0 + held + 1).peak.is_within(budget)
      })

      proof starts_alike(self, profile, i - 1, longest, holdover_seconds)
      proof starts_alike(self, profile, i - 1, longest + 1, holdover_seconds)
      proof stays_put(self, profile, i, last, longest)
      proof stays_put(self, profile, i, last, longest + 1)
      return longest
    }

    run = next
  }

  holdover_seconds
}
