// The qualify command with --max-overruns.
import server/scenarios { CommandResult, run_command }
import ../main { expect_on_any_workers, with_study }
import ../samples { good_part_json, ocxo_example_json }

test "the limit counts the overruns of all profiles together" with scenarios {
  expected = """
    sweep seed  7
    trials      550 of 500,000, stopped at the overrun limit
    budget      1,500,000 ps
    overruns    50 (9.1%)
    target      2.0000%
    holds for   unknown
    verdict     fail

    profile         trials  overruns      low      high  holds for  verdict        worst trial seed
    equipment room     201         0  0.0000%   4.2858%    unknown  undecided   9419237838865383591
    street cabinet     172        22  6.9670%  22.3148%    unknown  fail       11272026761796415290
    cooling fails      177        28  9.2773%  25.6690%    unknown  fail        3387337865057435118

    """
  expect_on_any_workers(
    ocxo_example_json(),
    "qualify study.json --max-overruns 50 --target 2% --seed 7",
    CommandResult { stdout: expected, exit_code: 4 },
  )
}

test "a part can pass when it's stopped at the limit" with scenarios {
  expected = """
    sweep seed  1
    trials      1,303 of 1,000,000,000, stopped at the overrun limit
    budget      1,500,000 ps
    overruns    100 (7.68%)
    target      25.0000%
    holds for   86,400 s
    verdict     pass

    profile         trials  overruns      low      high  holds for  verdict      worst trial seed
    equipment room     429         0  0.0000%   2.0548%   86,400 s  pass      8380304491071115670
    street cabinet     447        39  5.4920%  13.5869%   86,400 s  pass      3257358895996013133
    cooling fails      427        61  9.9416%  20.1043%   86,400 s  pass     16559147847673396497

    """
  expect_on_any_workers(
    ocxo_example_json(),
    "qualify study.json --max-overruns 100 --target 25% --trials 1000000000",
    CommandResult { stdout: expected },
  )
}

test "a good part can fail on a single overrun" with scenarios {
  expected = """
    sweep seed  4
    trials      45 of 500,000, stopped at the overrun limit
    budget      3,300,000 ps
    overruns    1 (3%)
    target      0.1000%
    holds for   unknown
    verdict     fail

    profile  trials  overruns      low      high  holds for  verdict      worst trial seed
    flat         45         1  0.2040%  20.1664%    unknown  fail     13652284114088553891

    """
  with_study(good_part_json, () => {
    expect run_command("qualify study.json --target 0.1% --seed 4 --max-overruns 1")
      == CommandResult { exit_code: 4, stdout: expected }
  })
}

test "that part is undecided at ten overruns" with scenarios {
  expected = """
    sweep seed  4
    trials      9,880 of 500,000, stopped at the overrun limit
    budget      3,300,000 ps
    overruns    10 (0.11%)
    target      0.1000%
    holds for   854 s
    verdict     undecided

    profile  trials  overruns      low     high  holds for  verdict        worst trial seed
    flat      9,880        10  0.0404%  0.2528%      854 s  undecided  13652284114088553891

    """
  with_study(good_part_json, () => {
    expect run_command("qualify study.json --target 0.1% --seed 4 --max-overruns 10")
      == CommandResult { exit_code: 5, stdout: expected }
  })
}
