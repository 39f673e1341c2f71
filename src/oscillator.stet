// Steps one oscillator through a holdover, and finds its worst time error.
import ./profile { Profile }

const seconds_per_day = 86_400.0

// A clock that's fast by one part per billion gains this many picoseconds a second.
const picoseconds_per_ppb = 1000.0

pub data Oscillator { frequency_error_ppb: F64, aging_ppb_per_day: F64, temperature_ppb_per_c: F64 }

// The largest time error, early or late, and when it was first reached.
pub data Peak { picoseconds: F64, at_seconds: F64 }

data State {
  phase: F64 = 0,      // picoseconds ahead of the reference
  frequency: F64 = 0,  // picoseconds gained each second
  aging: F64 = 0,      // the frequency that age adds each second
}

State is vector

// Returns the state after `seconds` in which the temperature adds `thermal_drift` to the frequency
// each second. The phase is then a parabola, so the step is exact however long it is.
fn State.after(self, seconds: F64, thermal_drift: F64) -> State {
  drift = @aging + thermal_drift
  rate = State { phase: @frequency, frequency: drift }
  acceleration = State { phase: drift }
  self + (rate + acceleration * (seconds / 2)) * seconds
}

// A phase that has overflowed to NaN counts as infinite, or no comparison would notice it.
fn Peak.include(edit self, state: State, at_seconds: F64) {
  picoseconds = if state.phase.is_nan() { F64.infinity() } else { state.phase.abs() }
  if picoseconds > @picoseconds { self = Peak { picoseconds, at_seconds } }
}

// Takes one step from each of the profile's readings to the next. The clock starts on time, and
// the temperature only matters by how far it has moved from the first reading.
pub fn Oscillator.hold_over(self, profile: Profile, holdover_seconds: Int) -> Peak {
  require profile.lasts_for(holdover_seconds)

  var state = State {
    frequency: @frequency_error_ppb * picoseconds_per_ppb,
    aging: @aging_ppb_per_day * picoseconds_per_ppb / seconds_per_day,
  }

  var peak = Peak { picoseconds: 0, at_seconds: 0 }
  for i in 1..profile.readings.size {
    (start, start_celsius) = profile.readings[i - 1]
    (end, end_celsius) = profile.readings[i]
    if start >= holdover_seconds { break }
    celsius_per_second = (end_celsius - start_celsius) / F64(end - start)
    thermal_drift = @temperature_ppb_per_c * picoseconds_per_ppb * celsius_per_second
    seconds = F64(min(end, holdover_seconds) - start)
    next = state.after(seconds, thermal_drift)

    // Where the frequency passes through zero the phase turns back, so it may peak inside a step.
    if (state.frequency < 0) != (next.frequency < 0) {
      turn = -state.frequency / (state.aging + thermal_drift)
      peak.include(state.after(turn, thermal_drift), F64(start) + turn)
    }

    peak.include(next, F64(start) + seconds)
    state = next
  }

  peak
}
