// These tests run the real main on a simulated machine.
import unix
import server/scenarios { CommandResult, HostProcess, run_command, start_command }
import ./samples {
  exact_json, flat_json, gaining_json, good_part_json, logged_json, ocxo_example_json,
  two_profiles_json,
}

// Runs `scene` on a machine where the study is in study.json.
fn with_study(study: Str, scene: fn()) {
  scenarios.run(main, autostart: false, files: [("study.json", study.bytes)], scene)
}

test "a trial prints what it drew and how it ended" with scenarios {
  expected = """
    seed                     18446744073709551615
    profile                  steady
    frequency error          1.000000000 ppb
    aging                    0.000000000 ppb/day
    temperature coefficient  0.500000000 ppb/C
    worst error              5,000 ps at 5 s
    budget                   5,000 ps, held
    holds for                5 s

    """
  with_study(gaining_json(5000, 5), () => {
    expect run_command("trial study.json 18446744073709551615")
      == CommandResult { stdout: expected }
  })

  with_study(gaining_json(4999, 5), () => {
    expect run_command("trial study.json 1").stdout
      .ends_with("4,999 ps, overrun\nholds for                4 s\n")
  })
}

test "a slow clock holds until it's late by the whole budget" with scenarios {
  expected = """
    seed                     5
    profile                  bench
    frequency error          -1.000000000 ppb
    aging                    0.000000000 ppb/day
    temperature coefficient  0.000000000 ppb/C
    worst error              100,000 ps at 100 s
    budget                   60,000 ps, overrun
    holds for                60 s

    """
  with_study(exact_json(60_000, 100, [flat_json("bench", 100)], frequency: -1), () => {
    expect run_command("trial study.json 5") == CommandResult { stdout: expected }
  })
}

test "a sweep prints the same report on any number of workers" with scenarios {
  with_study(two_profiles_json, () => {
    alone = run_command("sweep study.json --trials 4000 --workers 1")
    expect alone.exit_code == 0 and alone.stdout.contains("trials      4,000\n")
    expect run_command("sweep study.json --trials 4000 --workers 5") == alone
    expect run_command("sweep study.json --trials 4000") == alone
    expect run_command("sweep study.json --trials 4000 --seed 2").stdout.lines().last()
      != alone.stdout.lines().last()
  })
}

test "each of the worst trials has the same error when it's rerun alone" with scenarios {
  with_study(two_profiles_json, () => {
    swept = run_command("sweep study.json --trials 300 --seed 42")
    for line in swept.stdout.lines().last_items(10) {
      [error, _index, seed] = line.words().list() else panic("not a row of the table: {line}")
      expect run_command("trial study.json {seed}").stdout.contains("  {error} ps at ")
    }
  })
}

test "a sweep passes trials that are exactly on the budget, and no others" with scenarios {
  (budget, overruns) = each((5000, "0 (0%)"), (4999, "3 (100%)"))
  with_study(gaining_json(budget, 5), () => {
    expect run_command("sweep study.json --trials 3").stdout.contains("overruns    {overruns}")
  })
}

test "an option that's out of range is refused" with scenarios {
  option = each("--trials 0", "--workers 0", "--workers 257", "--seed -1", "--progress 0s")
  command = each("sweep", "qualify --target 1%")
  with_study(two_profiles_json, () => {
    expect run_command("{command} study.json {option}").exit_code == 2
  })
}

test "a study that can't be used is reported" with scenarios {
  (command, rest) = each(("trial", "1"), ("sweep", "--trials 5"), ("qualify", "--target 1%"))
  with_study(gaining_json(5000, 0), () => {
    expect run_command("{command} x {rest}")
      == CommandResult { exit_code: 2, stderr: "holdover: \"x\": no such file or folder\n" }
    expect run_command("{command} study.json {rest}") == CommandResult {
      exit_code: 2,
      stderr: "holdover: invalid study: \"holdover_seconds\": must be at least 1\n",
    }
  })

  with_study(gaining_json(5000, Int.max_value()), () => {
    expect run_command("{command} study.json {rest}") == CommandResult {
      exit_code: 1,
      stderr: "holdover: a time error is too large to record, so check the study's units\n",
    }
  })
}

test "a report that nobody reads is an error" with scenarios {
  command = each(
    "trial study.json 1",
    "sweep study.json --trials 5",
    "qualify study.json --trials 5 --target 1%",
  )
  with_study(two_profiles_json, () => {
    process = start_command(command)
    process.close_output()
    expect process.wait_for_exit(1m) == 3
  })
}

test "a part fails if any of its profiles does" with scenarios {
  expected = """
    sweep seed  7
    trials      3,000
    budget      1,500,000 ps
    overruns    232 (7.74%)
    target      2.0000%
    holds for   50,309 s
    verdict     fail

    profile         trials  overruns       low      high  holds for  verdict      worst trial seed
    equipment room   1,043         1   0.0087%   1.0369%   86,400 s  pass      6121584367476659817
    street cabinet     975       101   7.7847%  13.6584%   50,309 s  fail     12568029269728760300
    cooling fails      982       130  10.3252%  16.8191%   63,509 s  fail      3387337865057435118

    """
  with_study(ocxo_example_json(), () => {
    expect run_command("qualify study.json --target 2% --trials 3000 --seed 7 --workers 3")
      == CommandResult { exit_code: 4, stdout: expected }
  })
}

test "the part passes in the holdover that it's said to hold for" with scenarios {
  expected = """
    sweep seed  7
    trials      3,000
    budget      1,500,000 ps
    overruns    6 (0.20%)
    target      2.0000%
    holds for   50,309 s
    verdict     pass

    profile         trials  overruns      low     high  holds for  verdict     worst trial seed
    equipment room   1,043         0  0.0000%  0.8556%   50,309 s  pass     6121584367476659817
    street cabinet     975         6  0.1933%  1.9409%   50,309 s  pass     8083077276412221494
    cooling fails      982         0  0.0000%  0.9082%   50,309 s  pass     3387337865057435118

    """
  with_study(ocxo_example_json(50_309), () => {
    expect run_command("qualify study.json --target 2% --trials 3000 --seed 7 --workers 1")
      == CommandResult { stdout: expected }
  })
}

test "it's undecided in a holdover that's a second longer" with scenarios {
  expected = """
    sweep seed  7
    trials      3,000
    budget      1,500,000 ps
    overruns    7 (0.24%)
    target      2.0000%
    holds for   50,309 s
    verdict     undecided

    profile         trials  overruns      low     high  holds for  verdict       worst trial seed
    equipment room   1,043         0  0.0000%  0.8556%   50,310 s  pass       6121584367476659817
    street cabinet     975         7  0.2439%  2.0935%   50,309 s  undecided  8083077276412221494
    cooling fails      982         0  0.0000%  0.9082%   50,310 s  pass       3387337865057435118

    """
  with_study(ocxo_example_json(50_310), () => {
    expect run_command("qualify study.json --target 2.00% --trials 3000 --seed 7")
      == CommandResult { exit_code: 5, stdout: expected }
  })
}

test "a range that ends on the target passes" with scenarios {
  expected = """
    sweep seed  1
    trials      891
    budget      60,000 ps
    overruns    0 (0.0%)
    target      1.0000%
    holds for   60 s
    verdict     pass

    profile  trials  overruns      low     high  holds for  verdict      worst trial seed
    bench       891         0  0.0000%  1.0000%       60 s  pass     12966619160104079557

    """
  with_study(exact_json(60_000, 60, [flat_json("bench", 100)]), () => {
    expect run_command("qualify study.json --target 1% --trials 891")
      == CommandResult { stdout: expected }
  })
}

test "a range that begins on the target fails" with scenarios {
  warming = `{ "name": "warming", "readings": [[0, 20], [21, 40]] }`
  expected = """
    sweep seed  1
    trials      91
    budget      5,245 ps
    overruns    91 (100%)
    target      91.0000%
    holds for   10 s
    verdict     fail

    profile  trials  overruns       low       high  holds for  verdict      worst trial seed
    warming      91        91  91.0000%  100.0000%       10 s  fail     12966619160104079557

    """
  with_study(exact_json(5245, 21, [warming], per_c: -0.1), () => {
    expect run_command("qualify study.json --target 91% --trials 91")
      == CommandResult { exit_code: 4, stdout: expected }
  })
}

test "each profile has a row, even if its name repeats or no trial drew it" with scenarios {
  profiles = [flat_json("rack", 60, 25), flat_json("rack", 60, 35), flat_json("roof", 60, -10)]
  expected = """
    sweep seed  34
    trials      4
    budget      999 ps
    overruns    4 (100%)
    target      80.0000%
    holds for   unknown
    verdict     undecided

    profile  trials  overruns       low       high  holds for  verdict        worst trial seed
    rack          3         3  25.0000%  100.0000%        0 s  undecided  13345245509964945051
    rack          0         0   0.0000%  100.0000%    unknown  undecided                     -
    roof          1         1  10.0000%  100.0000%    unknown  undecided  14392263831438590464

    """
  with_study(exact_json(999, 60, profiles), () => {
    expect run_command("qualify study.json --target 80% --trials 4 --seed 34")
      == CommandResult { exit_code: 5, stdout: expected }
  })
}

test "a target that's missing or invalid is refused" with scenarios {
  option = each("", "--target 0.001", "--target 0%", "--target 100%", "--target -1%")
  with_study(exact_json(60_000, 60, [flat_json("bench", 100)]), () => {
    refused = run_command("qualify study.json {option}")
    expect refused.exit_code == 2 and refused.stdout == "" and refused.stderr.contains("--target")
  })
}

fn expect_on_any_workers(study: Str, command: Str, expected: CommandResult) {
  with_study(study, () => {
    for workers in ["", " --workers 1", " --workers 5"] {
      expect run_command("{command}{workers}") == expected
    }
  })
}

test "a sweep ends with the trial that brings its overruns to the limit" with scenarios {
  expected = """
    sweep seed  1
    trials      3,964 of 500,000, stopped at the overrun limit
    budget      1,500,000 ps
    overruns    300 (7.57%)
    p50         below 600,000 ps
    p99         below 2,250,000 ps
    p99.9       below 3,750,000 ps

     from (ps)  below (ps)  trials  cumulative  # held, ! overrun
             0     150,000     475      11.98%  ###############################
       150,000     300,000     626      27.77%  ########################################
       300,000     450,000     543      41.47%  ###################################
       450,000     600,000     489      53.80%  ################################
       600,000     750,000     375      63.26%  ########################
       750,000     900,000     353      72.17%  #######################
       900,000   1,050,000     297      79.66%  ###################
     1,050,000   1,200,000     202      84.76%  #############
     1,200,000   1,350,000     172      89.10%  ###########
     1,350,000   1,500,001     132      92.43%  #########
     1,500,001   1,650,000      76      94.34%  !!!!!
     1,650,000   1,800,000      86      96.51%  !!!!!!
     1,800,000   1,950,000      40      97.52%  !!!
     1,950,000   2,100,000      30      98.28%  !!
     2,100,000   2,250,000      31      99.06%  !!
     2,250,000   2,400,000      14      99.41%  !
     2,400,000   2,550,000      10      99.67%  !
     2,550,000   2,700,000       5      99.79%  !
     2,700,000   2,850,000       1      99.82%  !
     2,850,000   3,000,000       3      99.89%  !
     3,000,000   3,750,000       4     100.00%  !
     3,750,000   4,500,000       0     100.00%
     4,500,000   6,000,000       0     100.00%
     6,000,000   7,500,000       0     100.00%
     7,500,000  15,000,000       0     100.00%
    15,000,000           -       0     100.00%

    worst error (ps)  trial index            trial seed
           3,374,102          992  16559147847673396497
           3,289,987          905   3257358895996013133
           3,099,823        3,687  13236225673632788419
           3,076,749        1,036  15538733707027960418
           2,907,353        1,585   8989123949481571144
           2,861,583        1,242   7970108158875008269
           2,850,438        2,043  17733631733197604747
           2,818,121        2,190   8253357573402427188
           2,674,462           30  10446462571608245793
           2,627,300        3,783  12906349435385703315

    """
  expect_on_any_workers(ocxo_example_json(), "sweep study.json --max-overruns 300", CommandResult {
    stdout: expected,
  })
}

test "a limit of one ends a huge sweep at its first overrun" with scenarios {
  expected = """
    sweep seed  7
    trials      10 of 1,000,000,000,000, stopped at the overrun limit
    budget      1,500,000 ps
    overruns    1 (10%)
    p50         below 300,000 ps
    p99         below 2,400,000 ps
    p99.9       below 2,400,000 ps

     from (ps)  below (ps)  trials  cumulative  # held, ! overrun
             0     150,000       1         10%  ########
       150,000     300,000       5         60%  ########################################
       300,000     450,000       1         70%  ########
       450,000     600,000       1         80%  ########
       600,000     750,000       1         90%  ########
       750,000     900,000       0         90%
       900,000   1,050,000       0         90%
     1,050,000   1,200,000       0         90%
     1,200,000   1,350,000       0         90%
     1,350,000   1,500,001       0         90%
     1,500,001   1,650,000       0         90%
     1,650,000   1,800,000       0         90%
     1,800,000   1,950,000       0         90%
     1,950,000   2,100,000       0         90%
     2,100,000   2,250,000       0         90%
     2,250,000   2,400,000       1        100%  !!!!!!!!
     2,400,000   2,550,000       0        100%
     2,550,000   2,700,000       0        100%
     2,700,000   2,850,000       0        100%
     2,850,000   3,000,000       0        100%
     3,000,000   3,750,000       0        100%
     3,750,000   4,500,000       0        100%
     4,500,000   6,000,000       0        100%
     6,000,000   7,500,000       0        100%
     7,500,000  15,000,000       0        100%
    15,000,000           -       0        100%

    worst error (ps)  trial index            trial seed
           2,354,162            9  12230742538403138438
             609,443            7  10716835075861548241
             503,731            0  12923355070828475994
             428,235            8  13174318549515400916
             227,583            5  10317723608376870628
             219,938            6   9132737763460185622
             219,775            4  15515500169690382416
             187,180            1  13384373634642116503
             174,798            2  12810325307082193608
             138,590            3  16065949915008612757

    """
  expect_on_any_workers(
    ocxo_example_json(),
    "sweep study.json --max-overruns 1 --trials 1000000000000 --seed 7",
    CommandResult { stdout: expected },
  )
}

test "a sweep whose last trial reaches the limit has the usual report" with scenarios {
  expected = """
    sweep seed  7
    trials      49
    budget      1,500,000 ps
    overruns    5 (11%)
    p50         below 600,000 ps
    p99         below 2,400,000 ps
    p99.9       below 2,400,000 ps

     from (ps)  below (ps)  trials  cumulative  # held, ! overrun
             0     150,000       5         10%  #######################
       150,000     300,000       9         28%  ########################################
       300,000     450,000       4         36%  ##################
       450,000     600,000       8         53%  ####################################
       600,000     750,000       6         65%  ###########################
       750,000     900,000       3         71%  ##############
       900,000   1,050,000       1         73%  #####
     1,050,000   1,200,000       1         75%  #####
     1,200,000   1,350,000       5         85%  #######################
     1,350,000   1,500,001       2         89%  #########
     1,500,001   1,650,000       2         93%  !!!!!!!!!
     1,650,000   1,800,000       1         95%  !!!!!
     1,800,000   1,950,000       1         97%  !!!!!
     1,950,000   2,100,000       0         97%
     2,100,000   2,250,000       0         97%
     2,250,000   2,400,000       1        100%  !!!!!
     2,400,000   2,550,000       0        100%
     2,550,000   2,700,000       0        100%
     2,700,000   2,850,000       0        100%
     2,850,000   3,000,000       0        100%
     3,000,000   3,750,000       0        100%
     3,750,000   4,500,000       0        100%
     4,500,000   6,000,000       0        100%
     6,000,000   7,500,000       0        100%
     7,500,000  15,000,000       0        100%
    15,000,000           -       0        100%

    worst error (ps)  trial index            trial seed
           2,354,162            9  12230742538403138438
           1,802,161           46  16690173588461832562
           1,679,006           10   4155840643734383916
           1,604,651           47  15996186629891389305
           1,564,549           48   7769181773011036385
           1,471,550           15  10751784054972099797
           1,370,727           26   1488822436820412022
           1,333,125           42   4257795069649443753
           1,289,132           20   3003916342620907921
           1,278,086           37  12602984319189090619

    """
  expect_on_any_workers(
    ocxo_example_json(),
    "sweep study.json --max-overruns 5 --trials 49 --seed 7",
    CommandResult { stdout: expected },
  )
}

test "a sweep that runs out of trials first has the usual report" with scenarios {
  expected = """
    sweep seed  7
    trials      200
    budget      1,500,000 ps
    overruns    21 (10.5%)
    p50         below 600,000 ps
    p99         below 2,400,000 ps
    p99.9       below 3,000,000 ps

     from (ps)  below (ps)  trials  cumulative  # held, ! overrun
             0     150,000      36       18.0%  ########################################
       150,000     300,000      28       32.0%  ################################
       300,000     450,000      26       45.0%  #############################
       450,000     600,000      22       56.0%  #########################
       600,000     750,000      20       66.0%  #######################
       750,000     900,000      15       73.5%  #################
       900,000   1,050,000       9       78.0%  ##########
     1,050,000   1,200,000       9       82.5%  ##########
     1,200,000   1,350,000       7       86.0%  ########
     1,350,000   1,500,001       7       89.5%  ########
     1,500,001   1,650,000       6       92.5%  !!!!!!!
     1,650,000   1,800,000       4       94.5%  !!!!!
     1,800,000   1,950,000       4       96.5%  !!!!!
     1,950,000   2,100,000       1       97.0%  !!
     2,100,000   2,250,000       1       97.5%  !!
     2,250,000   2,400,000       4       99.5%  !!!!!
     2,400,000   2,550,000       0       99.5%
     2,550,000   2,700,000       0       99.5%
     2,700,000   2,850,000       0       99.5%
     2,850,000   3,000,000       1      100.0%  !!
     3,000,000   3,750,000       0      100.0%
     3,750,000   4,500,000       0      100.0%
     4,500,000   6,000,000       0      100.0%
     6,000,000   7,500,000       0      100.0%
     7,500,000  15,000,000       0      100.0%
    15,000,000           -       0      100.0%

    worst error (ps)  trial index            trial seed
           2,996,698           53   1673520411825919767
           2,354,162            9  12230742538403138438
           2,330,921          128  11272026761796415290
           2,266,312          141  10489332945248973070
           2,255,071           69    520183911818611217
           2,211,070          120    183042755383968018
           2,060,631          129   1212258568442629972
           1,904,329          163   1615655541693320134
           1,896,533          149  14566094999056889202
           1,872,425           66  12071801935558399709

    """
  expect_on_any_workers(
    ocxo_example_json(),
    "sweep study.json --max-overruns 201 --trials 200 --seed 7",
    CommandResult { stdout: expected },
  )
}

test "a trial that's exactly on the budget doesn't count toward the limit" with scenarios {
  expected = """
    sweep seed  1
    trials      3
    budget      10,000 ps
    overruns    0 (0%)
    p50         below 10,001 ps
    p99         below 10,001 ps
    p99.9       below 10,001 ps

    from (ps)  below (ps)  trials  cumulative  # held, ! overrun
            0       1,000       0          0%
        1,000       2,000       0          0%
        2,000       3,000       0          0%
        3,000       4,000       0          0%
        4,000       5,000       0          0%
        5,000       6,000       0          0%
        6,000       7,000       0          0%
        7,000       8,000       0          0%
        8,000       9,000       0          0%
        9,000      10,001       3        100%  ########################################
       10,001      11,000       0        100%
       11,000      12,000       0        100%
       12,000      13,000       0        100%
       13,000      14,000       0        100%
       14,000      15,000       0        100%
       15,000      16,000       0        100%
       16,000      17,000       0        100%
       17,000      18,000       0        100%
       18,000      19,000       0        100%
       19,000      20,000       0        100%
       20,000      25,000       0        100%
       25,000      30,000       0        100%
       30,000      40,000       0        100%
       40,000      50,000       0        100%
       50,000     100,000       0        100%
      100,000           -       0        100%

    worst error (ps)  trial index            trial seed
              10,000            0  12966619160104079557
              10,000            1   5011932619923276712
              10,000            2   7755907994849293148

    """
  expect_on_any_workers(
    exact_json(10_000, 10, [flat_json("bench", 10, 20)]),
    "sweep study.json --max-overruns 1 --trials 3",
    CommandResult { stdout: expected },
  )
}

test "the limit counts the overruns of all profiles together" with scenarios {
  expected = """
    sweep seed  7
    trials      550 of 500,000, stopped at the overrun limit
    budget      1,500,000 ps
    overruns    50 (9.1%)
    target      2.0000%
    holds for   unknown
    verdict     fail

    profile         trials  overruns      low      high  holds for  verdict        worst trial seed
    equipment room     201         0  0.0000%   4.2858%    unknown  undecided   9419237838865383591
    street cabinet     172        22  6.9670%  22.3148%    unknown  fail       11272026761796415290
    cooling fails      177        28  9.2773%  25.6690%    unknown  fail        3387337865057435118

    """
  expect_on_any_workers(
    ocxo_example_json(),
    "qualify study.json --max-overruns 50 --target 2% --seed 7",
    CommandResult { stdout: expected, exit_code: 4 },
  )
}

test "a part can pass when it's stopped at the limit" with scenarios {
  expected = """
    sweep seed  1
    trials      1,303 of 1,000,000,000, stopped at the overrun limit
    budget      1,500,000 ps
    overruns    100 (7.68%)
    target      25.0000%
    holds for   86,400 s
    verdict     pass

    profile         trials  overruns      low      high  holds for  verdict      worst trial seed
    equipment room     429         0  0.0000%   2.0548%   86,400 s  pass      8380304491071115670
    street cabinet     447        39  5.4920%  13.5869%   86,400 s  pass      3257358895996013133
    cooling fails      427        61  9.9416%  20.1043%   86,400 s  pass     16559147847673396497

    """
  expect_on_any_workers(
    ocxo_example_json(),
    "qualify study.json --max-overruns 100 --target 25% --trials 1000000000",
    CommandResult { stdout: expected },
  )
}

test "a limit that isn't a whole number of at least 1 is refused" with scenarios {
  limit = each("0", "-1", "1.5", "1e3", "1,000", "ten", "9223372036854775808", "")
  command = each("sweep", "qualify --target 1%")
  with_study(ocxo_example_json(), () => {
    refused = run_command("{command} study.json --max-overruns {limit}")
    expect refused.exit_code == 2 and refused.stdout == ""
    expect refused.stderr.contains("--max-overruns")
  })
}

// Returns the number that a line of progress, or the rest of a report's line, begins with.
fn leading_count(text: Str) -> Int {
  text.trim().cut(' ').0.replace(",", "").to_int() else panic("no count begins {text}")
}

// Starts a run that would never end by itself, and waits for this many lines of its progress.
fn start_endless(command: Str, lines: Int) -> HostProcess {
  process = start_command("{command} --trials 1000000000000 --progress 1ms")
  while process.stderr().lines().size < lines { scenarios.wait(1ms) }
  process
}

// Trials take no simulated time, so pausing the program stands in for ones that are slow to finish.
fn hold_up(process: HostProcess, time: Duration) {
  process.signal(:stop)
  scenarios.wait(time)
  process.signal(:cont)
}

// The report has every trial that its progress showed, and is that of a run of just its trials.
fn expect_whole_report(process: HostProcess, command: Str) {
  report = process.stdout()
  expect report.contains(" of 1,000,000,000,000, stopped early\n")

  completed = leading_count(report.lines()[1].trim_prefix("trials"))
  for line in process.stderr().lines() { expect leading_count(line) <= completed }
  expect report.replace(" of 1,000,000,000,000, stopped early", "")
    == run_command("{command} --trials {completed}").stdout
}

test "one Ctrl-C gets the report, even if the trials in hand take over a minute" with scenarios {
  command = each("sweep study.json", "qualify study.json --target 1%")
  with_study(ocxo_example_json(), () => {
    process = start_endless("{command} --workers 3", 3)
    process.signal(:int)
    hold_up(process, 2m)
    expect process.wait_for_exit(1s) == 130
    expect_whole_report(process, command)
  })
}

type Stop = int | term | hup

table signal_of(stop: Stop) -> unix.SignalKind {
  :int  => :int
  :term => :term
  :hup  => :hup
}

type Few = Int where 0 <= it <= 3
type Minutes = Int where 0 <= it <= 10_000

test "however long a run takes to stop, one signal gets its whole report" (
  stop: Stop,
  qualifies: Bool,
  has_limit: Bool,
  more_workers: Few,
  more_lines: Few,
  ms_before_delay: Few,
  delay: Minutes,
) with scenarios {
  command = if qualifies { "qualify study.json --target 5%" } else { "sweep study.json" }
  limit = if has_limit { " --max-overruns 1000000000" } else { "" }
  with_study(logged_json(), () => {
    process = start_endless("{command}{limit} --workers {1 + more_workers}", 1 + more_lines)
    process.signal(signal_of(stop))
    scenarios.wait(1ms * ms_before_delay)
    hold_up(process, 1m * delay)
    expect process.wait_for_exit(1s) == Int(signal_of(stop).exit_code())
    expect_whole_report(process, command)
  })
}

test "256 workers sweep a study with a reading for every second" with scenarios {
  expected = """
    sweep seed  3
    trials      3,000
    budget      12,000 ps
    overruns    220 (7.34%)
    p50         below 8,000 ps
    p99         below 24,000 ps
    p99.9       at least 24,000 ps

    from (ps)  below (ps)  trials  cumulative  # held, ! overrun
            0       2,000     808      26.93%  ####################################
        2,000       4,000     686      49.80%  ###############################
        4,000       8,000     914      80.26%  ########################################
        8,000      12,001     372      92.66%  #################
       12,001      16,000     149      97.63%  !!!!!!!
       16,000      24,000      64      99.76%  !!!
       24,000           -       7     100.00%  !

    worst error (ps)  trial index            trial seed
              30,619          996   1999570415282166448
              27,912        2,927  16936915399870016267
              27,033        2,508  10261550394184973018
              26,100        2,262   8469218939621821729
              24,771          764   6570048155001090742
              24,472        2,196   8141059091523492480
              24,081        2,011   7964062761767108666
              23,525        1,356  12057866155164486347
              23,457        2,329    619236384711096108
              22,511        2,317   5293197857988453442

    """
  with_study(logged_json(), () => {
    expect run_command("sweep study.json --trials 3000 --seed 3 --workers 256")
      == CommandResult { stdout: expected }
  })
}

test "256 workers qualify that study" with scenarios {
  expected = """
    sweep seed  3
    trials      3,000
    budget      12,000 ps
    overruns    220 (7.34%)
    target      5.0000%
    holds for   707 s
    verdict     fail

    profile  trials  overruns       low      high  holds for  verdict     worst trial seed
    logged    1,469       208  11.6482%  17.1068%      707 s  fail     1999570415282166448
    steady    1,531        12   0.3384%   1.8044%      900 s  pass     3728050394650548917

    """
  with_study(logged_json(), () => {
    expect run_command("qualify study.json --target 5% --trials 3000 --seed 3 --workers 256")
      == CommandResult { exit_code: 4, stdout: expected }
  })
}

test "256 workers stop at the overrun limit of that study" with scenarios {
  expected = """
    sweep seed  3
    trials      575 of 500,000, stopped at the overrun limit
    budget      12,000 ps
    overruns    40 (7.0%)
    p50         below 8,000 ps
    p99         below 24,000 ps
    p99.9       below 24,000 ps

    from (ps)  below (ps)  trials  cumulative  # held, ! overrun
            0       2,000     154       26.7%  #################################
        2,000       4,000     124       48.3%  ###########################
        4,000       8,000     187       80.8%  ########################################
        8,000      12,001      70       93.0%  ###############
       12,001      16,000      27       97.7%  !!!!!!
       16,000      24,000      13      100.0%  !!!
       24,000           -       0      100.0%

    worst error (ps)  trial index            trial seed
              20,828          101  17866083151871679547
              19,855          209  11514771663505684775
              19,328          342   1135652051997559799
              18,672          227   2101082522919579428
              17,878          124  13996637051530078479
              17,352          544   5055272452234670497
              17,203          468  10902351428698776302
              17,099          221   5814435153987082089
              17,042           60  14717699823536749694
              16,942          570   7579825145869141503

    """
  with_study(logged_json(), () => {
    expect run_command("sweep study.json --max-overruns 40 --seed 3 --workers 256")
      == CommandResult { stdout: expected }
  })
}

test "256 workers with one trial between them print no progress" with scenarios {
  expected = """
    sweep seed  3
    trials      1
    budget      12,000 ps
    overruns    0 (0%)
    p50         below 8,000 ps
    p99         below 8,000 ps
    p99.9       below 8,000 ps

    from (ps)  below (ps)  trials  cumulative  # held, ! overrun
            0       2,000       0          0%
        2,000       4,000       0          0%
        4,000       8,000       1        100%  ########################################
        8,000      12,001       0        100%
       12,001      16,000       0        100%
       16,000      24,000       0        100%
       24,000           -       0        100%

    worst error (ps)  trial index            trial seed
               4,642            0  12740027877540924608

    """
  with_study(logged_json(), () => {
    expect run_command("sweep study.json --trials 1 --seed 3 --workers 256 --progress 1s")
      == CommandResult { stdout: expected }
  })
}

test "a good part can fail on a single overrun" with scenarios {
  expected = """
    sweep seed  4
    trials      45 of 500,000, stopped at the overrun limit
    budget      3,300,000 ps
    overruns    1 (3%)
    target      0.1000%
    holds for   unknown
    verdict     fail

    profile  trials  overruns      low      high  holds for  verdict      worst trial seed
    flat         45         1  0.2040%  20.1664%    unknown  fail     13652284114088553891

    """
  with_study(good_part_json, () => {
    expect run_command("qualify study.json --target 0.1% --seed 4 --max-overruns 1")
      == CommandResult { exit_code: 4, stdout: expected }
  })
}

test "that part is undecided at ten overruns" with scenarios {
  expected = """
    sweep seed  4
    trials      9,880 of 500,000, stopped at the overrun limit
    budget      3,300,000 ps
    overruns    10 (0.11%)
    target      0.1000%
    holds for   854 s
    verdict     undecided

    profile  trials  overruns      low     high  holds for  verdict        worst trial seed
    flat      9,880        10  0.0404%  0.2528%      854 s  undecided  13652284114088553891

    """
  with_study(good_part_json, () => {
    expect run_command("qualify study.json --target 0.1% --seed 4 --max-overruns 10")
      == CommandResult { exit_code: 5, stdout: expected }
  })
}
