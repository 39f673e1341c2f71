// Words the results for the engineer.
import unicode
import ./histogram { Histogram, Permille }
import ./odds
import ./plan { Plan }
import ./qualification { Qualification }
import ./scoreboard { Snapshot }
import ./study { Study }
import ./trial { Trial }
import ./worst { Outcome }

const bar_width = 40

table Level | label: Str | fraction: Permille {
  median    | "p50"      | 500
  high      | "p99"      | 990
  extreme   | "p99.9"    | 999
}

fn picoseconds(time: Int) -> Text { "{time.with_commas()} ps" }
fn seconds(time: Int) -> Text { "{time.with_commas()} s" }

pub fn of_trial(study: Study, trial: Trial) -> Text {
  verdict = if trial.error > study.budget_ps { "overrun" } else { "held" }
  unicode.format_table(
    [
      ["seed", "{trial.seed}"],
      ["profile", study.profiles[trial.profile_index].name],
      ["frequency error", "{trial.oscillator.frequency_error_ppb.to_fixed(9)} ppb"],
      ["aging", "{trial.oscillator.aging_ppb_per_day.to_fixed(9)} ppb/day"],
      ["temperature coefficient", "{trial.oscillator.temperature_ppb_per_c.to_fixed(9)} ppb/C"],
      ["worst error", "{picoseconds(trial.error)} at {trial.at_seconds.to_fixed(0)} s"],
      ["budget", "{picoseconds(study.budget_ps)}, {verdict}"],
      ["holds for", seconds(trial.holds_for(study))],
    ],
    [],
  )
}

// It has enough places to show a single trial. Round it against the part, or a share that just
// misses a percentile's level would seem to reach it.
fn percent(count: Int, trials: Int, rounding: Round) -> Text {
  require trials > 0 and 0 <= count <= trials

  places = max("{trials}".size - 2, 0)
  scale = i128(10.pow(places))
  scaled = (100 * scale).mul_div(count, trials, rounding) else never
  if places == 0 { "{scaled}%" } else { "{scaled / scale}.{Int(scaled % scale).zero_pad(places)}%" }
}

fn overruns(histogram: Histogram) -> Text {
  if histogram.trials == 0 { return "0" }
  "{histogram.overruns.with_commas()} ({percent(histogram.overruns, histogram.trials, :up)})"
}

fn percentile(histogram: Histogram, level: Level) -> Text {
  match histogram.percentile(level.fraction) {
    some(:below(edge)) => "below {picoseconds(edge)}"
    some(:at_least(edge)) => "at least {picoseconds(edge)}"
    none => "unknown"
  }
}

// These lines begin the report of a sweep, and that of a qualification.
fn totals(plan: Plan, histogram: Histogram) -> List<List<Text>> {
  var trials = histogram.trials.with_commas()
  if histogram.trials < plan.trials {
    when = if histogram.overruns == plan.max_overruns { "at the overrun limit" } else { "early" }
    trials += " of {plan.trials.with_commas()}, stopped {when}"
  }

  [
    ["sweep seed", "{plan.seed}"],
    ["trials", trials],
    ["budget", picoseconds(histogram.budget)],
    ["overruns", overruns(histogram)],
  ]
}

fn summary(plan: Plan, histogram: Histogram) -> Text {
  var rows = totals(plan, histogram)
  for level in Level.all { rows.push([level.label, percentile(histogram, level)]) }
  unicode.format_table(rows, [])
}

// Any bucket that has a trial gets a mark, since the thin tail is what matters.
fn bar(count: Int, tallest: Int, mark: Str) -> Text {
  mark.repeat(count.mul_div(bar_width, tallest, :up) else panic("no bucket has a trial"))
}

fn buckets(histogram: Histogram) -> Text {
  require histogram.trials > 0

  tallest = histogram.counts.max() else panic("a histogram always has buckets")
  var rows: List<List<Text>> = [
    ["from (ps)", "below (ps)", "trials", "cumulative", "# held, ! overrun"],
  ]
  var covered = 0
  for bucket, count in histogram.counts {
    covered += count
    rows.push([
      histogram.edges[bucket].with_commas(),
      histogram.edges.get(bucket + 1).map(edge => edge.with_commas()) else "-",
      count.with_commas(),
      percent(covered, histogram.trials, :down),
      bar(count, tallest, if bucket < histogram.first_overrun_bucket { "#" } else { "!" }),
    ])
  }

  unicode.format_table(rows, [:right, :right, :right, :right])
}

fn worst_trials(outcomes: [Outcome]) -> Text {
  var rows: List<List<Text>> = [["worst error (ps)", "trial index", "trial seed"]]
  for outcome in outcomes {
    rows.push([outcome.error.with_commas(), outcome.index.with_commas(), "{outcome.seed}"])
  }

  unicode.format_table(rows, [:right, :right, :right])
}

pub fn of_sweep(plan: Plan, snapshot: Snapshot) -> Text {
  heading = summary(plan, snapshot.histogram)
  if snapshot.histogram.trials == 0 { return heading }
  "{heading}\n{buckets(snapshot.histogram)}\n{worst_trials(snapshot.worst)}"
}

fn time_held(time: Int?) -> Text { time.map(known => seconds(known)) else "unknown" }

fn profiles(study: Study, part: Qualification) -> Text {
  var rows: List<List<Text>> = [
    ["profile", "trials", "overruns", "low", "high", "holds for", "verdict", "worst trial seed"],
  ]
  for profile_index, row in part.rows {
    rows.push([
      study.profiles[profile_index].name,
      row.odds.trials.with_commas(),
      row.odds.overruns.with_commas(),
      odds.as_percent(row.odds.low()),
      odds.as_percent(row.odds.high()),
      time_held(row.holds_for),
      row.verdict.name,
      row.worst_seed.map(seed => "{seed}") else "-",
    ])
  }

  unicode.format_table(rows, [:left, :right, :right, :right, :right, :right, :left, :right])
}

pub fn of_qualification(
  study: Study,
  plan: Plan,
  histogram: Histogram,
  part: Qualification,
) -> Text {
  var heading = totals(plan, histogram)
  heading.push(["target", "{part.target}"])
  heading.push(["holds for", time_held(part.holds_for())])
  heading.push(["verdict", part.verdict().name])
  "{unicode.format_table(heading, [])}\n{profiles(study, part)}"
}

pub fn of_progress(plan: Plan, histogram: Histogram) -> Text {
  done = "{histogram.trials.with_commas()} of {plan.trials.with_commas()} trials"
  levels = Level.all.map(level => "{level.label} {percentile(histogram, level)}")
  "{done}; overruns {overruns(histogram)}; {levels.join("; ")}"
}
