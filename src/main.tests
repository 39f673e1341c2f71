// These tests run the real main on a simulated machine.
import server/scenarios { CommandResult, run_command, start_command }
import ./samples { ocxo_json }

// Every part gains exactly 1,000 ps a second.
fn exact_json(budget: Int, seconds: Int) -> Text {
  """
    \{
      "budget_ps": {budget},
      "holdover_seconds": {seconds},
      "frequency_error_ppb": \{ "mean": 1 },
      "aging_ppb_per_day": \{},
      "temperature_ppb_per_c": \{ "mean": 0.5 },
      "profiles": [\{ "name": "steady", "readings": [[0, 25], [{seconds}, 25]] }],
      "bucket_edges_ps": [1000, 2000]
    }
    """
}

fn with_tool(scene: fn()) {
  files: List<(Str, [u8])> = [
    ("ocxo.json", ocxo_json.bytes),
    ("on-budget.json", exact_json(5000, 5).bytes),
    ("over-budget.json", exact_json(4999, 5).bytes),
    ("endless.json", exact_json(5000, Int.max_value()).bytes),
    ("invalid.json", exact_json(5000, 0).bytes),
  ]

  scenarios.run(main, autostart: false, files: files, scene)
}

test "a trial prints what it drew and how it ended" with scenarios {
  expected = """
    seed                     18446744073709551615
    profile                  steady
    frequency error          1.000000000 ppb
    aging                    0.000000000 ppb/day
    temperature coefficient  0.500000000 ppb/C
    worst error              5,000 ps at 5 s
    budget                   5,000 ps, held
    holds for                5 s

    """
  with_tool(() => {
    expect run_command("trial on-budget.json 18446744073709551615")
      == CommandResult { stdout: expected }
    expect run_command("trial over-budget.json 1").stdout
      .ends_with("4,999 ps, overrun\nholds for                4 s\n")
  })
}

// The study's terms have no spread, and all but the frequency error may be left at 0.
fn exact_study(budget: Int, seconds: Int, frequency: F64, profiles: Str, per_c: F64 = 0) -> Text {
  """
    \{
      "budget_ps": {budget},
      "holdover_seconds": {seconds},
      "frequency_error_ppb": \{ "mean": {frequency} },
      "aging_ppb_per_day": \{},
      "temperature_ppb_per_c": \{ "mean": {per_c} },
      "profiles": [{profiles}]
    }
    """
}

const bench = `{ "name": "bench", "readings": [[0, 25], [100, 25]] }`

fn with_study(study: Str, scene: fn()) {
  scenarios.run(main, autostart: false, files: [("study.json", study.bytes)], scene)
}

test "a slow clock holds until it's late by the whole budget" with scenarios {
  expected = """
    seed                     5
    profile                  bench
    frequency error          -1.000000000 ppb
    aging                    0.000000000 ppb/day
    temperature coefficient  0.000000000 ppb/C
    worst error              100,000 ps at 100 s
    budget                   60,000 ps, overrun
    holds for                60 s

    """
  with_study(exact_study(60_000, 100, -1, bench), () => {
    expect run_command("trial study.json 5") == CommandResult { stdout: expected }
  })
}

test "a sweep prints the same report on any number of workers" with scenarios {
  with_tool(() => {
    alone = run_command("sweep ocxo.json --trials 4000 --workers 1")
    expect alone.exit_code == 0 and alone.stdout.contains("trials      4,000\n")
    expect run_command("sweep ocxo.json --trials 4000 --workers 5") == alone
    expect run_command("sweep ocxo.json --trials 4000") == alone
    expect run_command("sweep ocxo.json --trials 4000 --seed 2").stdout.lines().last()
      != alone.stdout.lines().last()
  })
}

test "each of the worst trials has the same error when it's rerun alone" with scenarios {
  with_tool(() => {
    swept = run_command("sweep ocxo.json --trials 300 --seed 42")
    for line in swept.stdout.lines().last_items(10) {
      [error, _index, seed] = line.words().list() else panic("not a row of the table: {line}")
      expect run_command("trial ocxo.json {seed}").stdout.contains("  {error} ps at ")
    }
  })
}

test "a sweep passes trials that are exactly on the budget, and no others" with scenarios {
  with_tool(() => {
    expect run_command("sweep on-budget.json --trials 3").stdout.contains("overruns    0 (0%)")
    expect run_command("sweep over-budget.json --trials 3").stdout.contains("overruns    3 (100%)")
  })
}

test "an option that's out of range is refused" with scenarios {
  option = each("--trials 0", "--workers 0", "--workers 257", "--seed -1", "--progress 0s")
  command = each("sweep", "qualify --target 1%")
  with_tool(() => {
    expect run_command("{command} ocxo.json {option}").exit_code == 2
  })
}

test "a study that can't be used is reported" with scenarios {
  (command, rest) = each(("trial", "1"), ("sweep", "--trials 5"), ("qualify", "--target 1%"))
  with_tool(() => {
    expect run_command("{command} x {rest}")
      == CommandResult { exit_code: 2, stderr: "holdover: \"x\": no such file or folder\n" }
    expect run_command("{command} invalid.json {rest}") == CommandResult {
      exit_code: 2,
      stderr: "holdover: invalid study: \"holdover_seconds\": must be at least 1\n",
    }

    expect run_command("{command} endless.json {rest}") == CommandResult {
      exit_code: 1,
      stderr: "holdover: a time error is too large to record, so check the study's units\n",
    }
  })
}

test "a report that nobody reads is an error" with scenarios {
  command = each(
    "trial ocxo.json 1",
    "sweep ocxo.json --trials 5",
    "qualify ocxo.json --trials 5 --target 1%",
  )
  with_tool(() => {
    process = start_command(command)
    process.close_output()
    expect process.wait_for_exit(1m) == 3
  })
}

// This is examples/ocxo.json, with any holdover.
fn example(seconds: Int) -> Text {
  """
    \{
      "budget_ps": 1500000,
      "holdover_seconds": {seconds},
      "frequency_error_ppb": \{ "mean": 0, "sigma": 0.003 },
      "aging_ppb_per_day": \{ "mean": 0.008, "sigma": 0.006 },
      "temperature_ppb_per_c": \{ "mean": 0.0002, "sigma": 0.0005 },
      "profiles": [
        \{ "name": "equipment room", "readings": [[0, 22], [43200, 24], [86400, 22]] },
        \{ "name": "street cabinet", "readings": [[0, 15], [28800, 40], [50400, 35], [86400, 15]] },
        \{ "name": "cooling fails", "readings": [[0, 22], [21600, 22], [28800, 45], [86400, 45]] }
      ]
    }
    """
}

test "a part fails if any of its profiles does" with scenarios {
  expected = """
    sweep seed  7
    trials      3,000
    budget      1,500,000 ps
    overruns    232 (7.74%)
    target      2.0000%
    holds for   50,309 s
    verdict     fail

    profile         trials  overruns       low      high  holds for  verdict      worst trial seed
    equipment room   1,043         1   0.0087%   1.0369%   86,400 s  pass      6121584367476659817
    street cabinet     975       101   7.7847%  13.6584%   50,309 s  fail     12568029269728760300
    cooling fails      982       130  10.3252%  16.8191%   63,509 s  fail      3387337865057435118

    """
  with_study(example(86_400), () => {
    expect run_command("qualify study.json --target 2% --trials 3000 --seed 7 --workers 3")
      == CommandResult { exit_code: 4, stdout: expected }
  })
}

test "the part passes in the holdover that it's said to hold for" with scenarios {
  expected = """
    sweep seed  7
    trials      3,000
    budget      1,500,000 ps
    overruns    6 (0.20%)
    target      2.0000%
    holds for   50,309 s
    verdict     pass

    profile         trials  overruns      low     high  holds for  verdict     worst trial seed
    equipment room   1,043         0  0.0000%  0.8556%   50,309 s  pass     6121584367476659817
    street cabinet     975         6  0.1933%  1.9409%   50,309 s  pass     8083077276412221494
    cooling fails      982         0  0.0000%  0.9082%   50,309 s  pass     3387337865057435118

    """
  with_study(example(50_309), () => {
    expect run_command("qualify study.json --target 2% --trials 3000 --seed 7 --workers 1")
      == CommandResult { stdout: expected }
  })
}

test "it's undecided in a holdover that's a second longer" with scenarios {
  expected = """
    sweep seed  7
    trials      3,000
    budget      1,500,000 ps
    overruns    7 (0.24%)
    target      2.0000%
    holds for   50,309 s
    verdict     undecided

    profile         trials  overruns      low     high  holds for  verdict       worst trial seed
    equipment room   1,043         0  0.0000%  0.8556%   50,310 s  pass       6121584367476659817
    street cabinet     975         7  0.2439%  2.0935%   50,309 s  undecided  8083077276412221494
    cooling fails      982         0  0.0000%  0.9082%   50,310 s  pass       3387337865057435118

    """
  with_study(example(50_310), () => {
    expect run_command("qualify study.json --target 2.00% --trials 3000 --seed 7")
      == CommandResult { exit_code: 5, stdout: expected }
  })
}

test "a range that ends on the target passes" with scenarios {
  expected = """
    sweep seed  1
    trials      891
    budget      60,000 ps
    overruns    0 (0.0%)
    target      1.0000%
    holds for   60 s
    verdict     pass

    profile  trials  overruns      low     high  holds for  verdict      worst trial seed
    bench       891         0  0.0000%  1.0000%       60 s  pass     12966619160104079557

    """
  with_study(exact_study(60_000, 60, 1, bench), () => {
    expect run_command("qualify study.json --target 1% --trials 891")
      == CommandResult { stdout: expected }
  })
}

test "a range that begins on the target fails" with scenarios {
  warming = `{ "name": "warming", "readings": [[0, 20], [21, 40]] }`
  expected = """
    sweep seed  1
    trials      91
    budget      5,245 ps
    overruns    91 (100%)
    target      91.0000%
    holds for   10 s
    verdict     fail

    profile  trials  overruns       low       high  holds for  verdict      worst trial seed
    warming      91        91  91.0000%  100.0000%       10 s  fail     12966619160104079557

    """
  with_study(exact_study(5245, 21, 1, warming, per_c: -0.1), () => {
    expect run_command("qualify study.json --target 91% --trials 91")
      == CommandResult { exit_code: 4, stdout: expected }
  })
}

test "each profile has a row, even if its name repeats or no trial drew it" with scenarios {
  profiles = [
    `{ "name": "rack", "readings": [[0, 25], [60, 25]] }`,
    `{ "name": "rack", "readings": [[0, 35], [60, 35]] }`,
    `{ "name": "roof", "readings": [[0, -10], [60, -10]] }`,
  ]
  expected = """
    sweep seed  34
    trials      4
    budget      999 ps
    overruns    4 (100%)
    target      80.0000%
    holds for   unknown
    verdict     undecided

    profile  trials  overruns       low       high  holds for  verdict        worst trial seed
    rack          3         3  25.0000%  100.0000%        0 s  undecided  13345245509964945051
    rack          0         0   0.0000%  100.0000%    unknown  undecided                     -
    roof          1         1  10.0000%  100.0000%    unknown  undecided  14392263831438590464

    """
  with_study(exact_study(999, 60, 1, profiles.join(", ")), () => {
    expect run_command("qualify study.json --target 80% --trials 4 --seed 34")
      == CommandResult { exit_code: 5, stdout: expected }
  })
}

test "a target that's missing or invalid is refused" with scenarios {
  option = each("", "--target 0.001", "--target 0%", "--target 100%", "--target -1%")
  with_study(exact_study(60_000, 60, 1, bench), () => {
    refused = run_command("qualify study.json {option}")
    expect refused.exit_code == 2 and refused.stdout == "" and refused.stderr.contains("--target")
  })
}
