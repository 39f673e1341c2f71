// The command line: reads a study, runs its trials and prints the report.
import cli
import cores
import io
import json
import sockets
import system
import tasks
import ./odds { Target, Verdict }
import ./plan { Plan, Positive, Workers }
import ./qualification { Qualification }
import ./report
import ./scoreboard { Results }
import ./study { Study }
import ./sweep
import ./trial

// How long a stopped run's report may wait for its reader.
const time_to_read = 1m

// Finds the odds that an oscillator overruns its time budget during holdover.
type Command =
  | sweep(study: cli.File, SweepOptions)                    // run many trials, and report the odds
  | qualify(study: cli.File, QualifyOptions, SweepOptions)  // judge each profile against a target
  | trial(study: cli.File, seed: u64)                       // rerun one trial alone, by its seed

data SweepOptions {
  trials: Positive = 500_000,  // how many trials to run
  max_overruns: Positive?,     // end with the trial that brings the overruns to this many
  seed: u64 = 1,               // the same seed gives the same results
  workers: Workers?,           // how many threads to use, if not one for each core
  progress: Interval?,         // print the results so far to standard error this often, as in 5s
}

data QualifyOptions {
  target: Target,  // the overrun fraction that's allowed in each profile, as in 0.1%
}

type Interval = Duration where it > 0s, "has to be more than 0s"

Command is cli.Cli
SweepOptions is cli.Cli
QualifyOptions is cli.Cli

fn print(text: Str) -> u8 {
  io.write_stdout(text) catch e {
    return io.report(3, "holdover: the report is incomplete: {e}")
  }

  0
}

// It waits for its reader until `stop` is woken, and then for `time_to_read` more.
fn print_unless_unread(text: Str, stop: tasks.Watch) -> u8 {
  tasks.cancel_when(
    () => print(text),
    () => {
      if stop.wait() is :woke { _ = tasks.sleep(time_to_read) }
    },
  )
}

// Prints a run's report, even if the run is stopped before this or during it.
fn print_despite_stop(text: Str) -> u8 {
  stopped = tasks.Notify.new()
  stopped.watch(stop => {
    tasks.cancel_when(
      () => tasks.uncanceled(forever, () => print_unless_unread(text, stop)),
      () => {
        // A stop can't reach into `uncanceled`. It ends this sleep, and is passed on.
        _ = tasks.sleep(forever)
        stopped.wake_all()
      },
    )
  })
}

table exit_code_of(verdict: Verdict) -> u8 {
  :pass      => 0
  :fail      => 4
  :undecided => 5
}

fn print_qualification(described: Study, plan: Plan, results: Results, target: Target) -> u8 {
  // It only exits with 0 if every profile's whole range is at or below the target.
  claim if result == 0 {
    every tally in results.tallies {
      odds.is_above_range(tally.odds.trials, tally.odds.overruns, target.share)
    }
  }

  part = Qualification(results.tallies, target, described.holdover_seconds)
  text = report.of_qualification(described, plan, results.overall.histogram, part)
  exit_code = print_despite_stop(text)
  if exit_code != 0 { exit_code } else { exit_code_of(part.verdict()) }
}

// With a target, it runs the same trials and qualifies the part by them.
fn run_sweep(path: Path, options: SweepOptions, target: Target?) -> u8 {
  claim before sweep.run(_, its_plan) {
    its_plan.seed == options.seed
      and its_plan.trials == options.trials
      and its_plan.max_overruns == options.max_overruns
      and its_plan.by_profile == (target is not none)
      and if options.workers is some(workers) { its_plan.workers == workers }
  }

  described = study.parse(io.read(path))
  plan = Plan {
    seed: options.seed,
    trials: options.trials,
    workers: options.workers else cores.count(),
    by_profile: target is not none,
    max_overruns: options.max_overruns,
  }

  // The trials in hand may take any time to finish, and there's no report until they have.
  (exit_code, received) = sockets.until_signal([:int, :term, :hup], forever, () => {
    results = sweep.run(described, plan, options.progress else forever, snapshot => {
      // Unlike a print, this gives up soon after a signal if nobody is reading, so the report isn't
      // lost behind it.
      Log.line(system.unquoted_line(report.of_progress(plan, snapshot.histogram)))
    })

    match target {
      some(allowed) => print_qualification(described, plan, results, allowed)
      none => print_despite_stop(report.of_sweep(plan, results.overall))
    }
  })

  // Ending by the signal tells a shell or a script that the sweep was cut short.
  if received is some(signal) { Signals.exit_with_signal(signal) }
  exit_code
}

fn run_trial(path: Path, seed: u64) -> u8 {
  described = study.parse(io.read(path))
  print(report.of_trial(described, trial.run(described, seed)))
}

fn run(command: Command) -> u8 {
  match command {
    :sweep(file, options) => run_sweep(file.path(), options, none)
    :qualify(file, wanted, options) => run_sweep(file.path(), options, wanted.target)
    :trial(file, seed) => run_trial(file.path(), seed)
  }
}

fn main() -> u8 {
  command = cli.read<Command>("holdover") catch e { return cli.report(e) }
  run(command) catch failure {
    match failure {
      io.Error(e) => io.report(2, "holdover: {e}")
      json.Error(e) => io.report(2, "holdover: invalid study: {e}")
      trial.ErrorTooLarge(_) =>
        io.report(1, "holdover: a time error is too large to record, so check the study's units")
    }
  }
}
