// The tests here, in commands/ and in stopping.tests run the real main on a simulated machine.
// This file has the helpers that they share, and the errors that the commands have in common.
import server/scenarios { CommandResult, run_command, start_command }
import ./samples {
  exact_json, flat_json, gaining_json, ocxo_example_json, two_profiles_json, wrong_unit_json,
}

// Runs `scene` on a machine where the study is in study.json.
pub fn with_study(study: Str, scene: fn()) {
  scenarios.run(main, autostart: false, files: [("study.json", study.bytes)], scene)
}

pub fn expect_on_any_workers(study: Str, command: Str, expected: CommandResult) {
  with_study(study, () => {
    for workers in ["", " --workers 1", " --workers 5"] {
      expect run_command("{command}{workers}") == expected
    }
  })
}

test "an option that's out of range is refused" with scenarios {
  option = each("--trials 0", "--workers 0", "--workers 257", "--seed -1", "--progress 0s")
  command = each("sweep", "qualify --target 1%")
  with_study(two_profiles_json, () => {
    expect run_command("{command} study.json {option}").exit_code == 2
  })
}

test "a limit that isn't a whole number of at least 1 is refused" with scenarios {
  limit = each("0", "-1", "1.5", "1e3", "1,000", "ten", "9223372036854775808", "")
  command = each("sweep", "qualify --target 1%")
  with_study(ocxo_example_json(), () => {
    refused = run_command("{command} study.json --max-overruns {limit}")
    expect refused.exit_code == 2 and refused.stdout == ""
    expect refused.stderr.contains("--max-overruns")
  })
}

test "a study that can't be used is reported" with scenarios {
  (command, rest) = each(("trial", "1"), ("sweep", "--trials 5"), ("qualify", "--target 1%"))
  with_study(gaining_json(5000, 0), () => {
    expect run_command("{command} x {rest}")
      == CommandResult { exit_code: 2, stderr: "holdover: \"x\": no such file or folder\n" }
    expect run_command("{command} study.json {rest}") == CommandResult {
      exit_code: 2,
      stderr: "holdover: invalid study: \"holdover_seconds\": must be at least 1\n",
    }
  })

  with_study(gaining_json(5000, Int.max_value()), () => {
    expect run_command("{command} study.json {rest}") == CommandResult {
      exit_code: 1,
      stderr: "holdover: a time error is too large to record, so check the study's units\n",
    }
  })
}

test "a misspelled field, or a profile that ends too soon, is refused by name" with scenarios {
  misspelled = exact_json(5000, 5, [flat_json("bench", 5)]).replace(`"mean": 1`, `"sigam": 1`)
  too_short = exact_json(5000, 60, [flat_json("bench", 60), flat_json("short", 59)])
  (study, command, field) = each(
    (misspelled, "sweep study.json", "sigam"),
    (too_short, "qualify study.json --target 1%", "holdover_seconds"),
  )
  with_study(study, () => {
    refused = run_command(command)
    expect refused.exit_code == 2 and refused.stdout == "" and refused.stderr.contains(field)
  })
}

test "an error that's too large fails a run, even in its last trial" with scenarios {
  // With this seed, the fourth trial is the first to draw the wrong unit.
  command = each(
    "sweep study.json --seed 8 --max-overruns 4 --workers 4",
    "qualify study.json --target 1% --seed 8 --trials 4",
  )
  with_study(wrong_unit_json(), () => {
    failed = run_command(command)
    expect failed.exit_code == 1 and failed.stdout == "" and failed.stderr.contains("large")
  })
}

test "a report that nobody reads is an error" with scenarios {
  command = each(
    "trial study.json 1",
    "sweep study.json --trials 5",
    "qualify study.json --trials 5 --target 1%",
  )
  with_study(two_profiles_json, () => {
    process = start_command(command)
    process.close_output()
    expect process.wait_for_exit(1m) == 3
  })
}
