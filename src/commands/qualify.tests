// The qualify command, run to its last trial.
import server/scenarios { CommandResult, run_command }
import ../main { with_study }
import ../samples { exact_json, flat_json, logged_json, ocxo_example_json }

test "a part fails if any of its profiles does" with scenarios {
  expected = """
    sweep seed  7
    trials      3,000
    budget      1,500,000 ps
    overruns    232 (7.74%)
    target      2.0000%
    holds for   50,309 s
    verdict     fail

    profile         trials  overruns       low      high  holds for  verdict      worst trial seed
    equipment room   1,043         1   0.0087%   1.0369%   86,400 s  pass      6121584367476659817
    street cabinet     975       101   7.7847%  13.6584%   50,309 s  fail     12568029269728760300
    cooling fails      982       130  10.3252%  16.8191%   63,509 s  fail      3387337865057435118

    """
  with_study(ocxo_example_json(), () => {
    expect run_command("qualify study.json --target 2% --trials 3000 --seed 7 --workers 3")
      == CommandResult { exit_code: 4, stdout: expected }
  })
}

test "the part passes in the holdover that it's said to hold for" with scenarios {
  expected = """
    sweep seed  7
    trials      3,000
    budget      1,500,000 ps
    overruns    6 (0.20%)
    target      2.0000%
    holds for   50,309 s
    verdict     pass

    profile         trials  overruns      low     high  holds for  verdict     worst trial seed
    equipment room   1,043         0  0.0000%  0.8556%   50,309 s  pass     6121584367476659817
    street cabinet     975         6  0.1933%  1.9409%   50,309 s  pass     8083077276412221494
    cooling fails      982         0  0.0000%  0.9082%   50,309 s  pass     3387337865057435118

    """
  with_study(ocxo_example_json(50_309), () => {
    expect run_command("qualify study.json --target 2% --trials 3000 --seed 7 --workers 1")
      == CommandResult { stdout: expected }
  })
}

test "it's undecided in a holdover that's a second longer" with scenarios {
  expected = """
    sweep seed  7
    trials      3,000
    budget      1,500,000 ps
    overruns    7 (0.24%)
    target      2.0000%
    holds for   50,309 s
    verdict     undecided

    profile         trials  overruns      low     high  holds for  verdict       worst trial seed
    equipment room   1,043         0  0.0000%  0.8556%   50,310 s  pass       6121584367476659817
    street cabinet     975         7  0.2439%  2.0935%   50,309 s  undecided  8083077276412221494
    cooling fails      982         0  0.0000%  0.9082%   50,310 s  pass       3387337865057435118

    """
  with_study(ocxo_example_json(50_310), () => {
    expect run_command("qualify study.json --target 2.00% --trials 3000 --seed 7")
      == CommandResult { exit_code: 5, stdout: expected }
  })
}

test "a range that ends on the target passes" with scenarios {
  expected = """
    sweep seed  1
    trials      891
    budget      60,000 ps
    overruns    0 (0.0%)
    target      1.0000%
    holds for   60 s
    verdict     pass

    profile  trials  overruns      low     high  holds for  verdict      worst trial seed
    bench       891         0  0.0000%  1.0000%       60 s  pass     12966619160104079557

    """
  with_study(exact_json(60_000, 60, [flat_json("bench", 100)]), () => {
    expect run_command("qualify study.json --target 1% --trials 891")
      == CommandResult { stdout: expected }
  })
}

test "a range that begins on the target fails" with scenarios {
  warming = `{ "name": "warming", "readings": [[0, 20], [21, 40]] }`
  expected = """
    sweep seed  1
    trials      91
    budget      5,245 ps
    overruns    91 (100%)
    target      91.0000%
    holds for   10 s
    verdict     fail

    profile  trials  overruns       low       high  holds for  verdict      worst trial seed
    warming      91        91  91.0000%  100.0000%       10 s  fail     12966619160104079557

    """
  with_study(exact_json(5245, 21, [warming], per_c: -0.1), () => {
    expect run_command("qualify study.json --target 91% --trials 91")
      == CommandResult { exit_code: 4, stdout: expected }
  })
}

test "each profile has a row, even if its name repeats or no trial drew it" with scenarios {
  profiles = [flat_json("rack", 60, 25), flat_json("rack", 60, 35), flat_json("roof", 60, -10)]
  expected = """
    sweep seed  34
    trials      4
    budget      999 ps
    overruns    4 (100%)
    target      80.0000%
    holds for   unknown
    verdict     undecided

    profile  trials  overruns       low       high  holds for  verdict        worst trial seed
    rack          3         3  25.0000%  100.0000%        0 s  undecided  13345245509964945051
    rack          0         0   0.0000%  100.0000%    unknown  undecided                     -
    roof          1         1  10.0000%  100.0000%    unknown  undecided  14392263831438590464

    """
  with_study(exact_json(999, 60, profiles), () => {
    expect run_command("qualify study.json --target 80% --trials 4 --seed 34")
      == CommandResult { exit_code: 5, stdout: expected }
  })
}

test "256 workers qualify a study with a reading for every second" with scenarios {
  expected = """
    sweep seed  3
    trials      3,000
    budget      12,000 ps
    overruns    220 (7.34%)
    target      5.0000%
    holds for   707 s
    verdict     fail

    profile  trials  overruns       low      high  holds for  verdict     worst trial seed
    logged    1,469       208  11.6482%  17.1068%      707 s  fail     1999570415282166448
    steady    1,531        12   0.3384%   1.8044%      900 s  pass     3728050394650548917

    """
  with_study(logged_json(), () => {
    expect run_command("qualify study.json --target 5% --trials 3000 --seed 3 --workers 256")
      == CommandResult { exit_code: 4, stdout: expected }
  })
}

test "a target that's missing or invalid is refused" with scenarios {
  option = each("", "--target 0.001", "--target 0%", "--target 100%", "--target -1%")
  with_study(exact_json(60_000, 60, [flat_json("bench", 100)]), () => {
    refused = run_command("qualify study.json {option}")
    expect refused.exit_code == 2 and refused.stdout == "" and refused.stderr.contains("--target")
  })
}
