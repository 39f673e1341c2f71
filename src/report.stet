// Words the results for the engineer.
import unicode
import ./study { Study }
import ./trial { Trial }

fn picoseconds(time: Int) -> Text { "{time.with_commas()} ps" }

pub fn of_trial(study: Study, trial: Trial) -> Text {
  verdict = if trial.error > study.budget_ps { "overrun" } else { "held" }
  unicode.format_table(
    [
      ["seed", "{trial.seed}"],
      ["profile", study.profiles[trial.profile_index].name],
      ["frequency error", "{trial.oscillator.frequency_error_ppb.to_fixed(9)} ppb"],
      ["aging", "{trial.oscillator.aging_ppb_per_day.to_fixed(9)} ppb/day"],
      ["temperature coefficient", "{trial.oscillator.temperature_ppb_per_c.to_fixed(9)} ppb/C"],
      ["worst error", "{picoseconds(trial.error)} at {trial.at_seconds.to_fixed(0)} s"],
      ["budget", "{picoseconds(study.budget_ps)}, {verdict}"],
    ],
    [],
  )
}
