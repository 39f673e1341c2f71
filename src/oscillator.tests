const day = 86_400
const steady: List<Reading> = [(0, 25), (day, 25)]

fn peak_of(
  readings: [Reading],
  seconds: Int,
  frequency: F64 = 0,
  aging: F64 = 0,
  temperature: F64 = 0,
) -> Peak {
  oscillator = Oscillator {
    frequency_error_ppb: frequency,
    aging_ppb_per_day: aging,
    temperature_ppb_per_c: temperature,
  }

  oscillator.hold_over(Profile { name: "test", readings }, seconds)
}

fn Peak.is_about(self, picoseconds: F64, at_seconds: F64) -> Bool {
  @picoseconds.is_near(picoseconds, 0.001) and @at_seconds.is_near(at_seconds, 0.001)
}

test "a frequency error builds up evenly, whether the clock is fast or slow" {
  expect peak_of(steady, day, frequency: each(0.01, -0.01)).is_about(864_000, 86_400)
}

test "aging builds up with the square of the time" {
  expect peak_of(steady, day, aging: 1).is_about(43_200_000, 86_400)
  expect peak_of(steady, day / 2, aging: 1).is_about(10_800_000, 43_200)
}

test "only a change of temperature matters" {
  expect peak_of(steady, day, temperature: 1).is_about(0, 0)

  // It's 5 degrees warmer on average for 100 seconds, and then 10 degrees warmer for 100 more.
  expect peak_of([(0, 20), (100, 30), (200, 30)], 200, temperature: 1).is_about(1_500_000, 200)
}

test "an error that peaks between two readings is found, though it's gone by the end" {
  expect peak_of(steady, day, frequency: 1, aging: -2).is_about(21_600_000, 43_200)
}

test "a peak between two later readings is timed from the start of the holdover" {
  readings: List<Reading> = [(0, 25), (1000, 25), (day, 25)]
  expect peak_of(readings, day, frequency: -1, aging: 2).is_about(21_600_000, 43_200)
}

test "what a profile says about the time after the holdover is ignored" {
  expect peak_of([(0, 20), (100, 30), (200, 90)], 50, temperature: 1).is_about(125_000, 50)
}

test "an error that overflows is infinite, and not small" {
  huge = F64.max_value()
  expect peak_of(steady, day, frequency: huge, aging: -huge).picoseconds == F64.infinity()
}

// The plain model: adds up the frequency error in the middle of each hundredth of a second.
fn slow_peak(
  readings: [Reading],
  seconds: Int,
  frequency: F64,
  aging: F64,
  per_degree: F64,
) -> F64 {
  var nanoseconds = 0.0, worst = 0.0
  for tick in 0..seconds * 100 {
    time = (F64(tick) + 0.5) / 100
    next = readings.find_where(reading => F64(reading.0) > time) else panic("too few readings")
    (start, from) = readings[next - 1]
    (end, to) = readings[next]
    celsius = from + (to - from) * (time - F64(start)) / F64(end - start)
    ppb = frequency + aging * time / 86_400 + per_degree * (celsius - readings[0].1)
    nanoseconds += ppb / 100
    worst = max(worst, nanoseconds.abs())
  }

  worst * 1000
}

type Gap = Int where 1 <= it <= 8

test "the peak matches that of many tiny steps" (
  changes: [(Gap, i8); 4],
  cut_short_by: Gap,
  terms: (i8, i8, i8),
) {
  var readings: List<Reading> = [(0, 25)], time = 0
  for (gap, celsius) in changes {
    time += gap
    readings.push((time, F64(celsius)))
  }

  seconds = max(time + 1 - cut_short_by, 1)
  (frequency, aging, temperature) = (F64(terms.0), F64(terms.1) * 10_000, F64(terms.2) / 100)

  // The model looks within 5 ms of any peak, and the phase curves by under 400,000 ps/s², so it
  // can miss by 5 ps at most.
  expected = slow_peak(readings, seconds, frequency, aging, temperature)
  expect peak_of(readings, seconds, frequency, aging, temperature).picoseconds.is_near(expected, 5)
}
