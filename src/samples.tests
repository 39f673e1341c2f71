// Studies that the tests share.
import ./profile { Profile }
import ./study { Study }

// About one trial in six overruns.
pub const ocxo_json = """
  \{
    "budget_ps": 1500000,
    "holdover_seconds": 86400,
    "frequency_error_ppb": \{ "sigma": 0.005 },
    "aging_ppb_per_day": \{ "mean": 0.01, "sigma": 0.01 },
    "temperature_ppb_per_c": \{ "sigma": 0.002 },
    "profiles": [
      \{ "name": "steady", "readings": [[0, 25], [86400, 25]] },
      \{ "name": "warm day", "readings": [[0, 20], [43200, 35], [86400, 20]] }
    ],
    "bucket_edges_ps": [500000, 1000000, 3000000]
  }
  """

pub fn ocxo() -> Study {
  study.parse(ocxo_json) catch e { panic("the sample is invalid: {e}") }
}

// It takes this many steps in a day, and has `later` readings from then on.
pub fn profile_with_steps(steps: Size, later: Size) -> Profile {
  times = List.filled_by(steps, n => n) + List.filled_by(later, n => 86_400 + n)
  Profile { name: "wavering", readings: times.map(time => (time, F64(20 + time % 2))) }
}
