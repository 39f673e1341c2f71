// The studies and profiles that the tests share. Those named `_json` are the text of a file.
import ./profile { Profile }
import ./study { Study }

// A steady day and a warm one, with few edges. About one trial in six overruns.
pub const two_profiles_json = """
  \{
    "budget_ps": 1500000,
    "holdover_seconds": 86400,
    "frequency_error_ppb": \{ "sigma": 0.005 },
    "aging_ppb_per_day": \{ "mean": 0.01, "sigma": 0.01 },
    "temperature_ppb_per_c": \{ "sigma": 0.002 },
    "profiles": [
      \{ "name": "steady", "readings": [[0, 25], [86400, 25]] },
      \{ "name": "warm day", "readings": [[0, 20], [43200, 35], [86400, 20]] }
    ],
    "bucket_edges_ps": [500000, 1000000, 3000000]
  }
  """

pub fn two_profiles() -> Study {
  study.parse(two_profiles_json) catch e { panic("the sample is invalid: {e}") }
}

const ocxo_example_file: Str = embed "../examples/ocxo.json"

// The example in README.md, with any holdover up to its own.
pub fn ocxo_example_json(seconds: Int = 86_400) -> Text {
  ocxo_example_file.replace(`"holdover_seconds": 86400`, "\"holdover_seconds\": {seconds}")
}

// One of its profiles has a reading for every second.
pub fn logged_json() -> Text {
  readings = List.filled_by(901, second => "[{second}, {20 + second / 15 % 30}]")
  """
    \{
      "budget_ps": 12000,
      "holdover_seconds": 900,
      "frequency_error_ppb": \{ "mean": 0, "sigma": 0.005 },
      "aging_ppb_per_day": \{ "mean": 0.008, "sigma": 0.006 },
      "temperature_ppb_per_c": \{ "mean": 0.0002, "sigma": 0.0005 },
      "profiles": [
        \{ "name": "logged", "readings": [{readings.join(", ")}] },
        \{ "name": "steady", "readings": [[0, 20], [900, 20]] }
      ],
      "bucket_edges_ps": [2000, 4000, 8000, 16000, 24000]
    }
    """
}

// Its true odds of an overrun are 0.097%, which just meets a target of 0.1%.
pub const good_part_json = """
  \{
    "budget_ps": 3300000,
    "holdover_seconds": 1000,
    "frequency_error_ppb": \{ "sigma": 1 },
    "aging_ppb_per_day": \{},
    "temperature_ppb_per_c": \{},
    "profiles": [\{ "name": "flat", "readings": [[0, 20], [1000, 20]] }]
  }
  """

// Its terms have no spread, so a trial's error can be worked out by hand. At the default frequency
// error, a clock gains 1,000 ps a second.
pub fn exact_json(
  budget: Int,
  seconds: Int,
  profiles: [Text],
  frequency: F64 = 1,
  aging: F64 = 0,
  per_c: F64 = 0,
  edges: List<Int>? = none,
) -> Text {
  edges_field = if edges is some(own) { ", \"bucket_edges_ps\": {own}" } else { "" }
  """
    \{
      "budget_ps": {budget},
      "holdover_seconds": {seconds},
      "frequency_error_ppb": \{ "mean": {frequency} },
      "aging_ppb_per_day": \{ "mean": {aging} },
      "temperature_ppb_per_c": \{ "mean": {per_c} },
      "profiles": [{profiles.join(", ")}]{edges_field}
    }
    """
}

// Every part gains exactly 1,000 ps a second, since its temperature never moves.
pub fn gaining_json(budget: Int, seconds: Int) -> Text {
  exact_json(budget, seconds, [flat_json("steady", seconds)], per_c: 0.5, edges: [1000, 2000])
}

// Every trial overruns, and one that draws the second profile has an error too large to record.
pub fn wrong_unit_json() -> Text {
  wrong_unit = `{ "name": "wrong unit", "readings": [[0, 25], [100, 1000000000000000]] }`
  exact_json(50_000, 100, [flat_json("bench", 100), wrong_unit], per_c: 1, edges: [])
}

// A profile for `exact_json` that stays at one temperature.
pub fn flat_json(name: Str, seconds: Int, celsius: Int = 25) -> Text {
  "\{ \"name\": \"{name}\", \"readings\": [[0, {celsius}], [{seconds}, {celsius}]] }"
}

// It takes this many steps in a day, and has `later` readings from then on.
pub fn profile_with_steps(steps: Size, later: Size) -> Profile {
  times = List.filled_by(steps, n => n) + List.filled_by(later, n => 86_400 + n)
  Profile { name: "wavering", readings: times.map(time => (time, F64(20 + time % 2))) }
}
