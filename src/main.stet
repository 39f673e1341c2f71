// The command line: reads a study, runs its trials and prints the report.
import cli
import io
import json
import system
import ./report
import ./study
import ./trial

// Finds the odds that an oscillator overruns its time budget during holdover.
type Command =
  | trial(study: cli.File, seed: u64)  // rerun one trial alone, by its seed

Command is cli.Cli

fn print(text: Str) -> u8 {
  io.write_stdout(text) catch e {
    return io.report(3, "holdover: the report is incomplete: {e}")
  }

  0
}

fn run_trial(path: Path, seed: u64) -> u8 {
  described = study.parse(io.read(path))
  print(report.of_trial(described, trial.run(described, seed)))
}

fn run(command: Command) -> u8 {
  match command {
    :trial(file, seed) => run_trial(file.path(), seed)
  }
}

fn main() -> u8 {
  command = cli.read<Command>("holdover") catch e { return cli.report(e) }
  run(command) catch failure {
    match failure {
      io.Error(e) => io.report(2, "holdover: {e}")
      json.Error(e) => io.report(2, "holdover: invalid study: {e}")
      trial.ErrorTooLarge(_) =>
        io.report(1, "holdover: a time error is too large to record, so check the study's units")
    }
  }
}
