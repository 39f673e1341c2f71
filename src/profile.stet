// How the temperature changes during a holdover.
import json { Json }

// Seconds since the reference was lost, and the temperature then in degrees Celsius.
pub type Reading = (Int, F64)

const absolute_zero = -273.15

// The temperature moves in a straight line from each reading to the next.
pub data Profile { name: Text, readings: List<Reading> }
  where readings.size > 0 and readings[0].0 == 0, "the first reading has to be at 0 seconds",
    every i in 1..readings.size { readings[i - 1].0 < readings[i].0 },
    "each reading has to be later than the one before",
    every reading in readings { reading.1 >= absolute_zero }, "a temperature is below absolute zero"

pub Profile is Json

pub fn Profile.lasts_for(self, seconds: Int) -> Bool { @readings[@readings.size - 1].0 >= seconds }

// A trial takes one step from each reading that's before the end of its holdover.
pub fn Profile.steps_in(self, seconds: Int) -> Int {
  @readings.count(reading => reading.0 < seconds)
}
