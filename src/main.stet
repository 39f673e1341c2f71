// The command line: reads a study, runs its trials and prints the report.
import cli
import cores
import io
import json
import ./odds { Target, Verdict }
import ./output
import ./plan { Plan, Positive, Workers }
import ./qualification { Qualification }
import ./report
import ./scoreboard { Results }
import ./stopping
import ./study { Study }
import ./sweep
import ./trial

// Finds the odds that an oscillator overruns its time budget during holdover.
type Command =
  | sweep(study: cli.File, SweepOptions)                    // run many trials, and report the odds
  | qualify(study: cli.File, QualifyOptions, SweepOptions)  // judge each profile against a target
  | trial(study: cli.File, seed: u64)                       // rerun one trial alone, by its seed

data SweepOptions {
  trials: Positive = 500_000,  // how many trials to run
  max_overruns: Positive?,     // end with the trial that brings the overruns to this many
  seed: u64 = 1,               // the same seed gives the same results
  workers: Workers?,           // how many threads to use, if not one for each core
  progress: Interval?,         // print the results so far to standard error this often, as in 5s
}

data QualifyOptions {
  target: Target,  // the overrun fraction that's allowed in each profile, as in 0.1%
}

type Interval = Duration where it > 0s, "has to be more than 0s"

Command is cli.Cli
SweepOptions is cli.Cli
QualifyOptions is cli.Cli

// True if the plan does what the options ask.
spec fn follows(plan: Plan, options: SweepOptions) -> Bool {
  plan.seed == options.seed
    and plan.trials == options.trials
    and plan.max_overruns == options.max_overruns
    and if options.workers is some(workers) { plan.workers == workers }
}

fn SweepOptions.to_plan(self, by_profile: Bool) -> Plan {
  Plan {
    seed: @seed,
    trials: @trials,
    workers: @workers else cores.count(),
    by_profile,
    max_overruns: @max_overruns,
  }
}

fn sweep_with_progress(described: Study, plan: Plan, interval: Interval?) -> Results {
  sweep.run(described, plan, interval else forever, snapshot => {
    output.print_progress(report.of_progress(plan, snapshot.histogram))
  })
}

fn run_sweep(described: Study, options: SweepOptions) -> u8 {
  claim before sweep.run(_, its_plan) { follows(its_plan, options) and not its_plan.by_profile }

  plan = options.to_plan(by_profile: false)
  stopping.run_until_signal(() => {
    results = sweep_with_progress(described, plan, options.progress)
    stopping.print_despite_stop(report.of_sweep(plan, results.overall))
  })
}

fn run_qualify(described: Study, options: SweepOptions, target: Target) -> u8 {
  claim before sweep.run(_, its_plan) { follows(its_plan, options) and its_plan.by_profile }

  plan = options.to_plan(by_profile: true)
  stopping.run_until_signal(() => {
    results = sweep_with_progress(described, plan, options.progress)
    print_qualification(described, plan, results, target)
  })
}

table exit_code_of(verdict: Verdict) -> u8 {
  :pass      => 0
  :fail      => 4
  :undecided => 5
}

fn print_qualification(described: Study, plan: Plan, results: Results, target: Target) -> u8 {
  // It only exits with 0 if every profile's whole range is at or below the target.
  claim if result == 0 {
    every tally in results.tallies {
      odds.is_above_range(tally.odds.trials, tally.odds.overruns, target.share)
    }
  }

  part = Qualification(results.tallies, target, described.holdover_seconds)
  text = report.of_qualification(described, plan, results.overall.histogram, part)
  exit_code = stopping.print_despite_stop(text)
  if exit_code != 0 { exit_code } else { exit_code_of(part.verdict()) }
}

fn run_trial(described: Study, seed: u64) -> u8 {
  output.print_report(report.of_trial(described, trial.run(described, seed)))
}

fn read_study(file: cli.File) -> Study { study.parse(io.read(file.path())) }

fn run(command: Command) -> u8 {
  match command {
    :sweep(file, options) => run_sweep(read_study(file), options)
    :qualify(file, wanted, options) => run_qualify(read_study(file), options, wanted.target)
    :trial(file, seed) => run_trial(read_study(file), seed)
  }
}

fn main() -> u8 {
  command = cli.read<Command>("holdover") catch e { return cli.report(e) }
  run(command) catch failure {
    match failure {
      io.Error(e) => io.report(2, "holdover: {e}")
      json.Error(e) => io.report(2, "holdover: invalid study: {e}")
      trial.ErrorTooLarge(_) =>
        io.report(1, "holdover: a time error is too large to record, so check the study's units")
    }
  }
}
