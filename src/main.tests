// These tests run the real main on a simulated machine.
import server/scenarios { CommandResult, run_command, start_command }
import ./samples { ocxo_json }

// Every part gains exactly 1,000 ps a second.
fn exact_json(budget: Int, seconds: Int) -> Text {
  """
    \{
      "budget_ps": {budget},
      "holdover_seconds": {seconds},
      "frequency_error_ppb": \{ "mean": 1 },
      "aging_ppb_per_day": \{},
      "temperature_ppb_per_c": \{ "mean": 0.5 },
      "profiles": [\{ "name": "steady", "readings": [[0, 25], [{seconds}, 25]] }],
      "bucket_edges_ps": [1000, 2000]
    }
    """
}

fn with_tool(scene: fn()) {
  files: List<(Str, [u8])> = [
    ("ocxo.json", ocxo_json.bytes),
    ("on-budget.json", exact_json(5000, 5).bytes),
    ("over-budget.json", exact_json(4999, 5).bytes),
    ("endless.json", exact_json(5000, Int.max_value()).bytes),
    ("invalid.json", exact_json(5000, 0).bytes),
  ]

  scenarios.run(main, autostart: false, files: files, scene)
}

test "a trial prints what it drew and how it ended" with scenarios {
  expected = """
    seed                     18446744073709551615
    profile                  steady
    frequency error          1.000000000 ppb
    aging                    0.000000000 ppb/day
    temperature coefficient  0.500000000 ppb/C
    worst error              5,000 ps at 5 s
    budget                   5,000 ps, held
    holds for                5 s

    """
  with_tool(() => {
    expect run_command("trial on-budget.json 18446744073709551615")
      == CommandResult { stdout: expected }
    expect run_command("trial over-budget.json 1").stdout
      .ends_with("4,999 ps, overrun\nholds for                4 s\n")
  })
}

// The study's terms have no spread, and all but the frequency error may be left at 0.
fn exact_study(budget: Int, seconds: Int, frequency: F64, profiles: Str, per_c: F64 = 0) -> Text {
  """
    \{
      "budget_ps": {budget},
      "holdover_seconds": {seconds},
      "frequency_error_ppb": \{ "mean": {frequency} },
      "aging_ppb_per_day": \{},
      "temperature_ppb_per_c": \{ "mean": {per_c} },
      "profiles": [{profiles}]
    }
    """
}

const bench = `{ "name": "bench", "readings": [[0, 25], [100, 25]] }`

fn with_study(study: Str, scene: fn()) {
  scenarios.run(main, autostart: false, files: [("study.json", study.bytes)], scene)
}

test "a slow clock holds until it's late by the whole budget" with scenarios {
  expected = """
    seed                     5
    profile                  bench
    frequency error          -1.000000000 ppb
    aging                    0.000000000 ppb/day
    temperature coefficient  0.000000000 ppb/C
    worst error              100,000 ps at 100 s
    budget                   60,000 ps, overrun
    holds for                60 s

    """
  with_study(exact_study(60_000, 100, -1, bench), () => {
    expect run_command("trial study.json 5") == CommandResult { stdout: expected }
  })
}

test "a sweep prints the same report on any number of workers" with scenarios {
  with_tool(() => {
    alone = run_command("sweep ocxo.json --trials 4000 --workers 1")
    expect alone.exit_code == 0 and alone.stdout.contains("trials      4,000\n")
    expect run_command("sweep ocxo.json --trials 4000 --workers 5") == alone
    expect run_command("sweep ocxo.json --trials 4000") == alone
    expect run_command("sweep ocxo.json --trials 4000 --seed 2").stdout.lines().last()
      != alone.stdout.lines().last()
  })
}

test "each of the worst trials has the same error when it's rerun alone" with scenarios {
  with_tool(() => {
    swept = run_command("sweep ocxo.json --trials 300 --seed 42")
    for line in swept.stdout.lines().last_items(10) {
      [error, _index, seed] = line.words().list() else panic("not a row of the table: {line}")
      expect run_command("trial ocxo.json {seed}").stdout.contains("  {error} ps at ")
    }
  })
}

test "a sweep passes trials that are exactly on the budget, and no others" with scenarios {
  with_tool(() => {
    expect run_command("sweep on-budget.json --trials 3").stdout.contains("overruns    0 (0%)")
    expect run_command("sweep over-budget.json --trials 3").stdout.contains("overruns    3 (100%)")
  })
}

test "an option that's out of range is refused" with scenarios {
  option = each("--trials 0", "--workers 0", "--workers 257", "--seed -1", "--progress 0s")
  with_tool(() => {
    expect run_command("sweep ocxo.json {option}").exit_code == 2
  })
}

test "a study that can't be used is reported" with scenarios {
  (command, rest) = each(("trial", "1"), ("sweep", "--trials 5"))
  with_tool(() => {
    expect run_command("{command} x {rest}")
      == CommandResult { exit_code: 2, stderr: "holdover: \"x\": no such file or folder\n" }
    expect run_command("{command} invalid.json {rest}") == CommandResult {
      exit_code: 2,
      stderr: "holdover: invalid study: \"holdover_seconds\": must be at least 1\n",
    }

    expect run_command("{command} endless.json {rest}") == CommandResult {
      exit_code: 1,
      stderr: "holdover: a time error is too large to record, so check the study's units\n",
    }
  })
}

test "a report that nobody reads is an error" with scenarios {
  command = each("trial ocxo.json 1", "sweep ocxo.json --trials 5")
  with_tool(() => {
    process = start_command(command)
    process.close_output()
    expect process.wait_for_exit(1m) == 3
  })
}
