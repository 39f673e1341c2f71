// The trial command, which reruns one trial alone.
import server/scenarios { CommandResult, run_command }
import ../main { with_study }
import ../samples { exact_json, flat_json, gaining_json, two_profiles_json }

test "a trial prints what it drew and how it ended" with scenarios {
  expected = """
    seed                     18446744073709551615
    profile                  steady
    frequency error          1.000000000 ppb
    aging                    0.000000000 ppb/day
    temperature coefficient  0.500000000 ppb/C
    worst error              5,000 ps at 5 s
    budget                   5,000 ps, held
    holds for                5 s

    """
  with_study(gaining_json(5000, 5), () => {
    expect run_command("trial study.json 18446744073709551615")
      == CommandResult { stdout: expected }
  })

  with_study(gaining_json(4999, 5), () => {
    expect run_command("trial study.json 1").stdout
      .ends_with("4,999 ps, overrun\nholds for                4 s\n")
  })
}

test "a slow clock holds until it's late by the whole budget" with scenarios {
  expected = """
    seed                     5
    profile                  bench
    frequency error          -1.000000000 ppb
    aging                    0.000000000 ppb/day
    temperature coefficient  0.000000000 ppb/C
    worst error              100,000 ps at 100 s
    budget                   60,000 ps, overrun
    holds for                60 s

    """
  with_study(exact_json(60_000, 100, [flat_json("bench", 100)], frequency: -1), () => {
    expect run_command("trial study.json 5") == CommandResult { stdout: expected }
  })
}

test "a clock whose error turns back only holds until it first breaks the budget" with scenarios {
  expected = """
    seed                     0
    profile                  bench
    frequency error          1.000000000 ppb
    aging                    -2.000000000 ppb/day
    temperature coefficient  0.000000000 ppb/C
    worst error              21,600,000 ps at 43200 s
    budget                   16,200,000 ps, overrun
    holds for                21,600 s

    """
  with_study(exact_json(16_200_000, 86_400, [flat_json("bench", 86_400)], aging: -2), () => {
    expect run_command("trial study.json 0") == CommandResult { stdout: expected }
  })
}

test "each of the worst trials has the same error when it's rerun alone" with scenarios {
  with_study(two_profiles_json, () => {
    swept = run_command("sweep study.json --trials 300 --seed 42")
    for line in swept.stdout.lines().last_items(10) {
      [error, _index, seed] = line.words().list() else panic("not a row of the table: {line}")
      expect run_command("trial study.json {seed}").stdout.contains("  {error} ps at ")
    }
  })
}
