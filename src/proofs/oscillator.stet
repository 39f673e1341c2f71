// Lemmas that relate the runs of different holdovers.
part of oscillator

proof fn is_in_order(profile: Profile, earlier: Int, later: Int) {
  require 0 <= earlier <= later < profile.readings.size
  claim profile.readings[earlier].0 <= profile.readings[later].0
}

// Holdovers that both reach a reading are the same up to it.
proof fn starts_alike(oscillator: Oscillator, profile: Profile, reading: Int, a: Int, b: Int) {
  require 0 <= reading < profile.readings.size
    and profile.readings[reading].0 <= a <= b <= Int.max_value()
  claim identical(oscillator.run_to(profile, reading, a), oscillator.run_to(profile, reading, b))

  if reading > 0 { starts_alike(oscillator, profile, reading - 1, a, b) }
}

// Nothing happens after the first reading that's at the end of the holdover or beyond it.
proof fn stays_put(
  oscillator: Oscillator,
  profile: Profile,
  reading: Int,
  later: Int,
  seconds: Int,
) {
  require 0 <= reading <= later < profile.readings.size and seconds <= profile.readings[reading].0
  claim identical(
    oscillator.run_to(profile, later, seconds),
    oscillator.run_to(profile, reading, seconds),
  )
  decreases later

  if later > reading { stays_put(oscillator, profile, reading, later - 1, seconds) }
}
