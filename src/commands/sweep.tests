// The sweep command, run to its last trial.
import server/scenarios { CommandResult, run_command }
import ../main { with_study }
import ../samples { exact_json, flat_json, gaining_json, logged_json, two_profiles_json }

test "a sweep prints the same report on any number of workers" with scenarios {
  with_study(two_profiles_json, () => {
    alone = run_command("sweep study.json --trials 4000 --workers 1")
    expect alone.exit_code == 0 and alone.stdout.contains("trials      4,000\n")
    expect run_command("sweep study.json --trials 4000 --workers 5") == alone
    expect run_command("sweep study.json --trials 4000") == alone
    expect run_command("sweep study.json --trials 4000 --seed 2").stdout.lines().last()
      != alone.stdout.lines().last()
  })
}

test "a sweep passes trials that are exactly on the budget, and no others" with scenarios {
  (budget, overruns) = each((5000, "0 (0%)"), (4999, "3 (100%)"))
  with_study(gaining_json(budget, 5), () => {
    expect run_command("sweep study.json --trials 3").stdout.contains("overruns    {overruns}")
  })
}

test "edges may repeat and be in any order, and tied trials are listed by index" with scenarios {
  expected = """
    sweep seed  18446744073709551615
    trials      12
    budget      4,999 ps
    overruns    12 (100%)
    p50         at least 5,000 ps
    p99         at least 5,000 ps
    p99.9       at least 5,000 ps

    from (ps)  below (ps)  trials  cumulative  # held, ! overrun
            0       1,000       0          0%
        1,000       4,999       0          0%
        4,999       5,000       0          0%
        5,000           -      12        100%  !!!!!!!!!!!!!!!!!!!!!!!!!!!!!!!!!!!!!!!!

    worst error (ps)  trial index            trial seed
               5,000            0  10328197420357168392
               5,000            1   2001052815362096135
               5,000            2   3034966416188864063
               5,000            3   4307652689820525169
               5,000            4   5688201951661422922
               5,000            5  17253320056290183966
               5,000            6  12863573212635159388
               5,000            7   9876339883186152419
               5,000            8   4393581213808703959
               5,000            9  13606272960826965273

    """
  study =
    exact_json(4999, 5, [flat_json("bench", 5)], frequency: -1, edges: [5000, 1000, 4999, 1000])
  with_study(study, () => {
    expect run_command("sweep study.json --trials 12 --seed 18446744073709551615 --workers 3")
      == CommandResult { stdout: expected }
  })
}

test "a tiny budget's default edges are rounded down, and each is shown once" with scenarios {
  expected = """
    sweep seed  0
    trials      2
    budget      3 ps
    overruns    2 (100%)
    p50         below 7 ps
    p99         below 7 ps
    p99.9       below 7 ps

    from (ps)  below (ps)  trials  cumulative  # held, ! overrun
            0           1       0          0%
            1           2       0          0%
            2           3       0          0%
            3           4       0          0%
            4           5       0          0%
            5           6       0          0%
            6           7       2        100%  !!!!!!!!!!!!!!!!!!!!!!!!!!!!!!!!!!!!!!!!
            7           9       0        100%
            9          12       0        100%
           12          15       0        100%
           15          30       0        100%
           30           -       0        100%

    worst error (ps)  trial index            trial seed
                   6            0  11091344671253066420
                   6            1   7312324333308842969

    """
  with_study(exact_json(3, 6, [flat_json("bench", 6)], frequency: 0.001), () => {
    expect run_command("sweep study.json --trials 2 --seed 0") == CommandResult { stdout: expected }
  })
}

test "256 workers sweep a study with a reading for every second" with scenarios {
  expected = """
    sweep seed  3
    trials      3,000
    budget      12,000 ps
    overruns    220 (7.34%)
    p50         below 8,000 ps
    p99         below 24,000 ps
    p99.9       at least 24,000 ps

    from (ps)  below (ps)  trials  cumulative  # held, ! overrun
            0       2,000     808      26.93%  ####################################
        2,000       4,000     686      49.80%  ###############################
        4,000       8,000     914      80.26%  ########################################
        8,000      12,001     372      92.66%  #################
       12,001      16,000     149      97.63%  !!!!!!!
       16,000      24,000      64      99.76%  !!!
       24,000           -       7     100.00%  !

    worst error (ps)  trial index            trial seed
              30,619          996   1999570415282166448
              27,912        2,927  16936915399870016267
              27,033        2,508  10261550394184973018
              26,100        2,262   8469218939621821729
              24,771          764   6570048155001090742
              24,472        2,196   8141059091523492480
              24,081        2,011   7964062761767108666
              23,525        1,356  12057866155164486347
              23,457        2,329    619236384711096108
              22,511        2,317   5293197857988453442

    """
  with_study(logged_json(), () => {
    expect run_command("sweep study.json --trials 3000 --seed 3 --workers 256")
      == CommandResult { stdout: expected }
  })
}

test "256 workers with one trial between them print no progress" with scenarios {
  expected = """
    sweep seed  3
    trials      1
    budget      12,000 ps
    overruns    0 (0%)
    p50         below 8,000 ps
    p99         below 8,000 ps
    p99.9       below 8,000 ps

    from (ps)  below (ps)  trials  cumulative  # held, ! overrun
            0       2,000       0          0%
        2,000       4,000       0          0%
        4,000       8,000       1        100%  ########################################
        8,000      12,001       0        100%
       12,001      16,000       0        100%
       16,000      24,000       0        100%
       24,000           -       0        100%

    worst error (ps)  trial index            trial seed
               4,642            0  12740027877540924608

    """
  with_study(logged_json(), () => {
    expect run_command("sweep study.json --trials 1 --seed 3 --workers 256 --progress 1s")
      == CommandResult { stdout: expected }
  })
}
