// The sweep command with --max-overruns.
import server/scenarios { CommandResult, run_command }
import ../main { expect_on_any_workers, with_study }
import ../samples { exact_json, flat_json, logged_json, ocxo_example_json, wrong_unit_json }

test "a sweep ends with the trial that brings its overruns to the limit" with scenarios {
  expected = """
    sweep seed  1
    trials      3,964 of 500,000, stopped at the overrun limit
    budget      1,500,000 ps
    overruns    300 (7.57%)
    p50         below 600,000 ps
    p99         below 2,250,000 ps
    p99.9       below 3,750,000 ps

     from (ps)  below (ps)  trials  cumulative  # held, ! overrun
             0     150,000     475      11.98%  ###############################
       150,000     300,000     626      27.77%  ########################################
       300,000     450,000     543      41.47%  ###################################
       450,000     600,000     489      53.80%  ################################
       600,000     750,000     375      63.26%  ########################
       750,000     900,000     353      72.17%  #######################
       900,000   1,050,000     297      79.66%  ###################
     1,050,000   1,200,000     202      84.76%  #############
     1,200,000   1,350,000     172      89.10%  ###########
     1,350,000   1,500,001     132      92.43%  #########
     1,500,001   1,650,000      76      94.34%  !!!!!
     1,650,000   1,800,000      86      96.51%  !!!!!!
     1,800,000   1,950,000      40      97.52%  !!!
     1,950,000   2,100,000      30      98.28%  !!
     2,100,000   2,250,000      31      99.06%  !!
     2,250,000   2,400,000      14      99.41%  !
     2,400,000   2,550,000      10      99.67%  !
     2,550,000   2,700,000       5      99.79%  !
     2,700,000   2,850,000       1      99.82%  !
     2,850,000   3,000,000       3      99.89%  !
     3,000,000   3,750,000       4     100.00%  !
     3,750,000   4,500,000       0     100.00%
     4,500,000   6,000,000       0     100.00%
     6,000,000   7,500,000       0     100.00%
     7,500,000  15,000,000       0     100.00%
    15,000,000           -       0     100.00%

    worst error (ps)  trial index            trial seed
           3,374,102          992  16559147847673396497
           3,289,987          905   3257358895996013133
           3,099,823        3,687  13236225673632788419
           3,076,749        1,036  15538733707027960418
           2,907,353        1,585   8989123949481571144
           2,861,583        1,242   7970108158875008269
           2,850,438        2,043  17733631733197604747
           2,818,121        2,190   8253357573402427188
           2,674,462           30  10446462571608245793
           2,627,300        3,783  12906349435385703315

    """
  expect_on_any_workers(ocxo_example_json(), "sweep study.json --max-overruns 300", CommandResult {
    stdout: expected,
  })
}

test "a limit of one ends a huge sweep at its first overrun" with scenarios {
  expected = """
    sweep seed  7
    trials      10 of 1,000,000,000,000, stopped at the overrun limit
    budget      1,500,000 ps
    overruns    1 (10%)
    p50         below 300,000 ps
    p99         below 2,400,000 ps
    p99.9       below 2,400,000 ps

     from (ps)  below (ps)  trials  cumulative  # held, ! overrun
             0     150,000       1         10%  ########
       150,000     300,000       5         60%  ########################################
       300,000     450,000       1         70%  ########
       450,000     600,000       1         80%  ########
       600,000     750,000       1         90%  ########
       750,000     900,000       0         90%
       900,000   1,050,000       0         90%
     1,050,000   1,200,000       0         90%
     1,200,000   1,350,000       0         90%
     1,350,000   1,500,001       0         90%
     1,500,001   1,650,000       0         90%
     1,650,000   1,800,000       0         90%
     1,800,000   1,950,000       0         90%
     1,950,000   2,100,000       0         90%
     2,100,000   2,250,000       0         90%
     2,250,000   2,400,000       1        100%  !!!!!!!!
     2,400,000   2,550,000       0        100%
     2,550,000   2,700,000       0        100%
     2,700,000   2,850,000       0        100%
     2,850,000   3,000,000       0        100%
     3,000,000   3,750,000       0        100%
     3,750,000   4,500,000       0        100%
     4,500,000   6,000,000       0        100%
     6,000,000   7,500,000       0        100%
     7,500,000  15,000,000       0        100%
    15,000,000           -       0        100%

    worst error (ps)  trial index            trial seed
           2,354,162            9  12230742538403138438
             609,443            7  10716835075861548241
             503,731            0  12923355070828475994
             428,235            8  13174318549515400916
             227,583            5  10317723608376870628
             219,938            6   9132737763460185622
             219,775            4  15515500169690382416
             187,180            1  13384373634642116503
             174,798            2  12810325307082193608
             138,590            3  16065949915008612757

    """
  expect_on_any_workers(
    ocxo_example_json(),
    "sweep study.json --max-overruns 1 --trials 1000000000000 --seed 7",
    CommandResult { stdout: expected },
  )
}

test "a sweep whose last trial reaches the limit has the usual report" with scenarios {
  expected = """
    sweep seed  7
    trials      49
    budget      1,500,000 ps
    overruns    5 (11%)
    p50         below 600,000 ps
    p99         below 2,400,000 ps
    p99.9       below 2,400,000 ps

     from (ps)  below (ps)  trials  cumulative  # held, ! overrun
             0     150,000       5         10%  #######################
       150,000     300,000       9         28%  ########################################
       300,000     450,000       4         36%  ##################
       450,000     600,000       8         53%  ####################################
       600,000     750,000       6         65%  ###########################
       750,000     900,000       3         71%  ##############
       900,000   1,050,000       1         73%  #####
     1,050,000   1,200,000       1         75%  #####
     1,200,000   1,350,000       5         85%  #######################
     1,350,000   1,500,001       2         89%  #########
     1,500,001   1,650,000       2         93%  !!!!!!!!!
     1,650,000   1,800,000       1         95%  !!!!!
     1,800,000   1,950,000       1         97%  !!!!!
     1,950,000   2,100,000       0         97%
     2,100,000   2,250,000       0         97%
     2,250,000   2,400,000       1        100%  !!!!!
     2,400,000   2,550,000       0        100%
     2,550,000   2,700,000       0        100%
     2,700,000   2,850,000       0        100%
     2,850,000   3,000,000       0        100%
     3,000,000   3,750,000       0        100%
     3,750,000   4,500,000       0        100%
     4,500,000   6,000,000       0        100%
     6,000,000   7,500,000       0        100%
     7,500,000  15,000,000       0        100%
    15,000,000           -       0        100%

    worst error (ps)  trial index            trial seed
           2,354,162            9  12230742538403138438
           1,802,161           46  16690173588461832562
           1,679,006           10   4155840643734383916
           1,604,651           47  15996186629891389305
           1,564,549           48   7769181773011036385
           1,471,550           15  10751784054972099797
           1,370,727           26   1488822436820412022
           1,333,125           42   4257795069649443753
           1,289,132           20   3003916342620907921
           1,278,086           37  12602984319189090619

    """
  expect_on_any_workers(
    ocxo_example_json(),
    "sweep study.json --max-overruns 5 --trials 49 --seed 7",
    CommandResult { stdout: expected },
  )
}

test "a sweep that runs out of trials first has the usual report" with scenarios {
  expected = """
    sweep seed  7
    trials      200
    budget      1,500,000 ps
    overruns    21 (10.5%)
    p50         below 600,000 ps
    p99         below 2,400,000 ps
    p99.9       below 3,000,000 ps

     from (ps)  below (ps)  trials  cumulative  # held, ! overrun
             0     150,000      36       18.0%  ########################################
       150,000     300,000      28       32.0%  ################################
       300,000     450,000      26       45.0%  #############################
       450,000     600,000      22       56.0%  #########################
       600,000     750,000      20       66.0%  #######################
       750,000     900,000      15       73.5%  #################
       900,000   1,050,000       9       78.0%  ##########
     1,050,000   1,200,000       9       82.5%  ##########
     1,200,000   1,350,000       7       86.0%  ########
     1,350,000   1,500,001       7       89.5%  ########
     1,500,001   1,650,000       6       92.5%  !!!!!!!
     1,650,000   1,800,000       4       94.5%  !!!!!
     1,800,000   1,950,000       4       96.5%  !!!!!
     1,950,000   2,100,000       1       97.0%  !!
     2,100,000   2,250,000       1       97.5%  !!
     2,250,000   2,400,000       4       99.5%  !!!!!
     2,400,000   2,550,000       0       99.5%
     2,550,000   2,700,000       0       99.5%
     2,700,000   2,850,000       0       99.5%
     2,850,000   3,000,000       1      100.0%  !!
     3,000,000   3,750,000       0      100.0%
     3,750,000   4,500,000       0      100.0%
     4,500,000   6,000,000       0      100.0%
     6,000,000   7,500,000       0      100.0%
     7,500,000  15,000,000       0      100.0%
    15,000,000           -       0      100.0%

    worst error (ps)  trial index            trial seed
           2,996,698           53   1673520411825919767
           2,354,162            9  12230742538403138438
           2,330,921          128  11272026761796415290
           2,266,312          141  10489332945248973070
           2,255,071           69    520183911818611217
           2,211,070          120    183042755383968018
           2,060,631          129   1212258568442629972
           1,904,329          163   1615655541693320134
           1,896,533          149  14566094999056889202
           1,872,425           66  12071801935558399709

    """
  expect_on_any_workers(
    ocxo_example_json(),
    "sweep study.json --max-overruns 201 --trials 200 --seed 7",
    CommandResult { stdout: expected },
  )
}

test "a trial that's exactly on the budget doesn't count toward the limit" with scenarios {
  expected = """
    sweep seed  1
    trials      3
    budget      10,000 ps
    overruns    0 (0%)
    p50         below 10,001 ps
    p99         below 10,001 ps
    p99.9       below 10,001 ps

    from (ps)  below (ps)  trials  cumulative  # held, ! overrun
            0       1,000       0          0%
        1,000       2,000       0          0%
        2,000       3,000       0          0%
        3,000       4,000       0          0%
        4,000       5,000       0          0%
        5,000       6,000       0          0%
        6,000       7,000       0          0%
        7,000       8,000       0          0%
        8,000       9,000       0          0%
        9,000      10,001       3        100%  ########################################
       10,001      11,000       0        100%
       11,000      12,000       0        100%
       12,000      13,000       0        100%
       13,000      14,000       0        100%
       14,000      15,000       0        100%
       15,000      16,000       0        100%
       16,000      17,000       0        100%
       17,000      18,000       0        100%
       18,000      19,000       0        100%
       19,000      20,000       0        100%
       20,000      25,000       0        100%
       25,000      30,000       0        100%
       30,000      40,000       0        100%
       40,000      50,000       0        100%
       50,000     100,000       0        100%
      100,000           -       0        100%

    worst error (ps)  trial index            trial seed
              10,000            0  12966619160104079557
              10,000            1   5011932619923276712
              10,000            2   7755907994849293148

    """
  expect_on_any_workers(
    exact_json(10_000, 10, [flat_json("bench", 10, 20)]),
    "sweep study.json --max-overruns 1 --trials 3",
    CommandResult { stdout: expected },
  )
}

test "an error that's too large doesn't fail a sweep that reaches its limit first" with scenarios {
  expected = """
    sweep seed  8
    trials      3 of 500,000, stopped at the overrun limit
    budget      50,000 ps
    overruns    3 (100%)
    p50         at least 50,001 ps
    p99         at least 50,001 ps
    p99.9       at least 50,001 ps

    from (ps)  below (ps)  trials  cumulative  # held, ! overrun
            0      50,001       0          0%
       50,001           -       3        100%  !!!!!!!!!!!!!!!!!!!!!!!!!!!!!!!!!!!!!!!!

    worst error (ps)  trial index            trial seed
             100,000            0  15145412344303851199
             100,000            1   4488606253859302375
             100,000            2  18239310512205954767

    """
  with_study(wrong_unit_json(), () => {
    expect run_command("sweep study.json --seed 8 --max-overruns 3 --workers 4")
      == CommandResult { stdout: expected }
  })
}

test "256 workers stop at the overrun limit of a study with a reading for every second"
    with scenarios {
  expected = """
    sweep seed  3
    trials      575 of 500,000, stopped at the overrun limit
    budget      12,000 ps
    overruns    40 (7.0%)
    p50         below 8,000 ps
    p99         below 24,000 ps
    p99.9       below 24,000 ps

    from (ps)  below (ps)  trials  cumulative  # held, ! overrun
            0       2,000     154       26.7%  #################################
        2,000       4,000     124       48.3%  ###########################
        4,000       8,000     187       80.8%  ########################################
        8,000      12,001      70       93.0%  ###############
       12,001      16,000      27       97.7%  !!!!!!
       16,000      24,000      13      100.0%  !!!
       24,000           -       0      100.0%

    worst error (ps)  trial index            trial seed
              20,828          101  17866083151871679547
              19,855          209  11514771663505684775
              19,328          342   1135652051997559799
              18,672          227   2101082522919579428
              17,878          124  13996637051530078479
              17,352          544   5055272452234670497
              17,203          468  10902351428698776302
              17,099          221   5814435153987082089
              17,042           60  14717699823536749694
              16,942          570   7579825145869141503

    """
  with_study(logged_json(), () => {
    expect run_command("sweep study.json --max-overruns 40 --seed 3 --workers 256")
      == CommandResult { stdout: expected }
  })
}
