# holdover

When a timing receiver loses its satellite reference, its oscillator has to hold time within a budget, such as one and a half microseconds over a day. This program finds the odds that a part overruns that budget.

You describe the part and its conditions in a *study*. A *trial* draws one oscillator and one temperature profile from the study, and finds its worst time error. The program has three commands:
- `sweep` runs many trials on every core, and reports the odds of an overrun. This is the main job.
- `trial` reruns one trial alone.
- `qualify` judges the part against a target, profile by profile.

## Writing a study
A study is a JSON file. This one is [examples/ocxo.json](examples/ocxo.json):

    {
      "budget_ps": 1500000,
      "holdover_seconds": 86400,
      "frequency_error_ppb": { "mean": 0, "sigma": 0.003 },
      "aging_ppb_per_day": { "mean": 0.008, "sigma": 0.006 },
      "temperature_ppb_per_c": { "mean": 0.0002, "sigma": 0.0005 },
      "profiles": [
        { "name": "equipment room", "readings": [[0, 22], [43200, 24], [86400, 22]] },
        { "name": "street cabinet", "readings": [[0, 15], [28800, 40], [50400, 35], [86400, 15]] },
        { "name": "cooling fails", "readings": [[0, 22], [21600, 22], [28800, 45], [86400, 45]] }
      ]
    }

| Field | Meaning |
|-|-|
| `budget_ps` | This is the largest time error that's allowed, early or late, in picoseconds. An error of exactly the budget isn't an overrun. |
| `holdover_seconds` | This is how long the part has to hold time. |
| `frequency_error_ppb` | This is its starting frequency error. |
| `aging_ppb_per_day` | This is its aging rate. |
| `temperature_ppb_per_c` | This is its temperature coefficient. |
| `profiles` | Each has a `name`, and `readings` of `[whole seconds, degrees Celsius]` from 0 to the end of the holdover or beyond. The temperature moves in a straight line between readings. |
| `bucket_edges_ps` | This optional list gives the histogram's edges. By default there's one at each tenth of the budget up to twice it, apart from the budget itself, and at 2.5, 3, 4, 5 and 10 times it, each rounded down. There are always edges at 0 and at the budget plus 1 ps. |

A study is refused if it has an unknown field, or a profile that ends before the holdover does, since a guess could make the part look better than it is.

The frequency error, the aging rate and the coefficient are normal distributions, whose `mean` or `sigma` is 0 if it's left out. Each trial draws these three terms independently, and keeps them for the whole holdover. It also draws one of the profiles, which are equally likely. Its clock starts on time, and at time t its frequency error is

    starting error + aging rate × t + coefficient × (temperature at t − temperature at 0)

There's no oscillator noise and no thermal lag, and there's no step size to choose. A trial steps from one reading to the next, exactly apart from floating-point rounding, and finds a peak that lies between them.

## Running a sweep
From the top of the project, build the program and run the example:

    stet build
    tmp/main sweep examples/ocxo.json

It prints this report, where each `...` stands for some more rows:

    sweep seed  1
    trials      500,000
    budget      1,500,000 ps
    overruns    40,006 (8.0012%)
    p50         below 600,000 ps
    p99         below 2,250,000 ps
    p99.9       below 3,000,000 ps

     from (ps)  below (ps)  trials  cumulative  # held, ! overrun
             0     150,000  63,434    12.6868%  ##################################
       150,000     300,000  75,099    27.7066%  ########################################
    ...
     1,350,000   1,500,001  15,777    91.9988%  #########
     1,500,001   1,650,000  12,095    94.4178%  !!!!!!!
    ...

    worst error (ps)  trial index            trial seed
           4,242,752      311,161  10879834009027984434
           4,030,981      235,057   3747056108977835237
    ...

About 8% of the trials overran. Each percentile is the lowest edge of the histogram that at least that fraction of the errors are below, so give closer edges for a finer answer. One that lies in the top bucket is reported as "at least" the last edge. The last table lists the ten worst trials. Their indexes start at 0, and a tie goes to the lower index.

All the timings in this file are rough. They were measured by hand on four cores, and they vary a lot from day to day. The sweep above takes about 0.02 s. With a reading for every second of a day, it has taken from 31 s to 91 s.

## Options
`sweep` and `qualify` take these options, and run the very same trials for them.

| Option | Meaning |
|-|-|
| `--trials N` | It runs this many trials. The default is 500,000. |
| `--seed N` | The same seed gives the same results, on any number of workers. The default is 1. |
| `--workers N` | It uses this many threads, from 1 to 256. The default is one for each core. |
| `--progress TIME` | It prints the results so far to standard error this often, as in `5s`. |
| `--max-overruns N` | It ends with the trial that brings the overruns to this many, which has to be at least 1. |
| `--target PERCENT` | This is the overrun fraction that's allowed in each profile, as in `0.1%`. Only `qualify` takes it, and requires it. It has at most four decimal places and a percent sign, and lies above 0% and below 100%. |

## Rerunning one trial
Give `trial` the study and a seed from a report. This is the worst trial of the sweep above:

    tmp/main trial examples/ocxo.json 10879834009027984434

It prints what the trial drew, and how it ended:

    seed                     10879834009027984434
    profile                  cooling fails
    frequency error          0.005516362 ppb
    aging                    0.017437536 ppb/day
    temperature coefficient  0.002140407 ppb/C
    worst error              4,242,752 ps at 86400 s
    budget                   1,500,000 ps, overrun
    holds for                46,136 s

`holds for` is the longest holdover that the trial wouldn't overrun, in whole seconds and up to the study's own.

A seed only reruns its trial with the same holdover, terms and profiles, in the same order, though the budget and the edges can change. It may also rerun slightly differently after an upgrade. The last digits of a random draw can change between releases of Stet, which could move a time error by a picosecond.

## Qualifying a part
`qualify` says whether each profile's odds of an overrun are within a target:

    tmp/main qualify examples/ocxo.json --target 0.1%

It prints:

    sweep seed  1
    trials      500,000
    budget      1,500,000 ps
    overruns    40,006 (8.0012%)
    target      0.1000%
    holds for   45,287 s
    verdict     fail

    profile          trials  overruns       low      high  holds for  verdict        worst trial seed
    equipment room  166,349       178   0.0855%   0.1340%   84,999 s  undecided   4105549391774566741
    street cabinet  167,069    16,704   9.7802%  10.2206%   45,287 s  fail        2880733142634348821
    cooling fails   166,582    23,124  13.6292%  14.1376%   54,396 s  fail       10879834009027984434

| Column | Meaning |
|-|-|
| `trials`, `overruns` | These are the n trials that drew this profile, and the k of them that overran. |
| `low`, `high` | These are the ends of the three-sigma Wilson range, which is every fraction p with (k − np)² ≤ 9np(1 − p). Low is rounded down, and high up. With no trials they're 0% and 100%. |
| `holds for` | This is the longest holdover, in whole seconds and up to the study's own, for which these trials would pass. It's `unknown` if they're too few to pass even with no overruns, and otherwise `0 s` if even one second wouldn't pass. |
| `verdict` | It's `pass` if high is at or below the target, and `fail` if low is at or above it. Otherwise it's `undecided`, which more trials may settle. |
| `worst trial seed` | This is the seed of the profile's worst trial, with a tie going to the lower index. With no trials it's `-`. |

The part fails if any profile fails, passes if all pass, and is otherwise undecided. It holds for the least of the rows' times, or `unknown` if any is.

**A `fail` on a few overruns is less sure than "three-sigma" sounds, so get about a hundred overruns before you reject a part.** Take one whose true odds are 0.097%, which meets `--target 0.1%`. Of seeds 1 to 2,000, it fails with 162 at `--max-overruns 1`, with 18 at 10, and with one at 100. A short run with no limit is no better: with `--trials 91`, it fails with 162 too.

`qualify` keeps a count for each second in which a trial of each profile first overran. So a billion trials of the example take about 13 MB and a minute, but a long holdover can take much more memory. A year with 80 million overruns took 1.4 GB.

## Ending at enough overruns
A hundred overruns give the odds to about a tenth of their size, which is enough for a quick first look:

    tmp/main sweep examples/ocxo.json --max-overruns 100

The run ends with the trial that brings its overruns to the limit, counting all profiles together. Its report is that of a run of just those trials, on any number of workers, apart from the second line:

    trials      1,303 of 500,000, stopped at the overrun limit

`--trials` is still the most that run, and if they all complete, the report is as it would be without the option. With a reading for every second of a day, those 1,303 trials take about 0.3 s.

A shorter holdover takes more trials to reach the limit. So to check a `holds for` time against the same trials, give their number as `--trials`.

## Stopping partway
Press Ctrl-C to stop a `sweep` or a `qualify` partway, or send it SIGTERM or SIGHUP. You get the report for the trials that completed, and its second line says `stopped early`. It has the same results as a run of just that many, and at least as many trials as any line of progress showed. There's no report if the signal comes before the study has been read, or if one of the trials has a time error that's too large to record.

**With long trials, far more workers than cores are slow to stop.** The workers first finish the trials that they have in hand, however long that takes. With a reading for every second of a year, 256 workers on one core take about four minutes, where the default workers take about a second. A second Ctrl-C ends the run outright, and loses the report. Otherwise a stopped run's report is only cut short if it has waited a minute for its reader.

**Ctrl-C on `sweep … | tee log` ends `tee` too, and leaves the log empty.** To keep the report, use `| tee -i log` or `> log`.

## Exit codes
| Code | Meaning |
|-|-|
| 0 | A `sweep` or a `trial` printed its report, whatever the odds, or `qualify` passed the part. |
| 1 | A time error was too large to record, so there's no report. That takes 2^63 ps, or 106 days, and most likely means a wrong unit in the study. |
| 2 | An option or the study couldn't be used. |
| 3 | The report couldn't be written. |
| 4 | `qualify` failed the part. |
| 5 | `qualify` left the part undecided. |

Codes 1 to 3 take the place of a verdict's. Reaching the overrun limit is an ordinary end, with the usual code. A run that's stopped ends by its signal in place of any code, which a shell shows as 130 for Ctrl-C. If its report couldn't be written, it says on standard error that the report is incomplete.

## What's proved, and what's only tested
The rules that you rely on are in bold below, each with how it's checked. Each proof covers one worker, or one change to the results that the workers share, and trusts Stet's threads and locks. That those steps add up to a whole run is only tested, by simulations that vary the workers' order and check the totals at every step. What's proved of the workers holds as long as no time error is too large to record. A count that overflowed would end the program, and not wrap.

**A trial's time error is right.** This is only tested, against worked examples and a model that takes tiny steps. So are the distributions of the draws, that the budget and the edges don't change a trial, and that an error that's called too large really is.

**The same seed gives the same results.**
- It's proved that a run uses the `--seed`, `--trials`, `--max-overruns` and `--workers` that you gave. Each recorded trial has the seed of its index, and the error that a rerun of that seed gives. The same trials give the same buckets, overruns and worst list, in whatever order they're recorded.
- The compiler checks that a trial can reach nothing but its study and its seed, and that its seed comes only from the sweep's seed and its index.
- It's only tested that a whole run has the results of running its trials in order, on any number of workers, and that `qualify` reports the same trials as `sweep`.

**The counts add up.**
- It's proved that whenever the histogram is read, even during a run, the buckets add up to the trials, and the overruns are the total of the buckets above the budget. Each time error is counted in the one bucket that it falls in, and is an overrun exactly when it's more than the budget. The histogram has the study's budget and the edges that are described above, and no others.
- It's only tested that the results behind a line of progress are those of the trials that it counts.

**A percentile never makes a part look better than it was.**
- It's proved that a percentile is the lowest edge that at least that fraction of the errors are below, and is "at least" the last edge only if there's no such edge.
- It's only tested that the report asks for the fraction on each label, and that its percentages agree with its percentiles.

**The trials that are listed as the worst are the worst.**
- It's proved that the list has the ten worst of the histogram's trials, or all of them if there are fewer, in order. A tie goes to the lower index, even for tenth place, and a trial that's recorded once is never listed twice.
- It's only tested that a seed, as it's printed, reruns its trial.

**No trial is lost or counted twice, even after a stop.**
- It's proved that the trials are handed out with no gaps or repeats, until none are left or the overrun limit is reached. A worker only ends then, or when it's told to stop. Even so it hands in each of its trials once, and no others. With no limit each is recorded at once, and recording a trial counts it once and ranks it once.
- It's only tested that the workers are told to stop only if the run is, and that one signal gets a whole report. The tests try each of the three signals, a stop that takes up to a week, a report that's read late and progress that's never read. They also check that the report has every trial that progress showed, and that it waits a minute for its reader.

**A run ends at its overrun limit.**
- It's proved that the results never have more overruns than the limit, even during the run, and that if they have that many, their last trial is an overrun. Trials are recorded in order with no gaps, and one that finishes early is kept until its turn. Short of the limit, recording only waits for a trial that's still running, and only gives up at one whose error is also too large when it's rerun alone.
- It's only tested that workers that wait for a slow one always go on, and that a report has fewer overruns than the limit only if the trials ran out or a signal came. The same goes for what the report's second line says about why the run ended.

**No part passes unless every profile does.**
- It's proved that low and high are the exact ends of the range, rounded outward, for any counts. A profile passes exactly when its whole range is at or below the target, and fails exactly when it's at or above it. A part passes exactly when every profile does, and fails exactly when any does. Exit code 0 is only chosen if every profile passed.
- It's also proved that each trial is counted for the profile that it drew and for no other, and that the profiles' trials and overruns always add up to the histogram's. The trial that's named as a profile's worst is its worst, with a tie going to the lower index.
- It's only tested that the program exits with the code that was chosen.

**A profile passes in the holdover that it's said to hold for.**
- It's proved that if a trial holds for T seconds, a rerun with just the holdover changed keeps the budget with T, unless T is 0, and overruns with T + 1, unless T is the study's own. Each trial is counted with the time that `trial` gives for its seed.
- It's also proved that a profile's time is the longest holdover that it passes, if each trial is taken to overrun any holdover that's longer than its own time. It's unknown exactly when the profile wouldn't pass even with no overruns. The part's time is the least of those, or is unknown if any is.
- It's only tested that this search goes up to the study's holdover, and uses the `--target` that you gave. It's also only tested that a trial keeps the budget in every shorter holdover and in no longer one, and therefore that a profile passes when it's qualified again with its time, and not with a second more. Floating-point rounding can upset that, if a peak is half a picosecond over the budget to some 15 digits. NOTES.md has an example.

**The rest is only tested.** That includes reading the study and the command line, the printed reports and the exit codes. It also includes that each worker has a thread of its own, with one for each core by default, and that workers take some thousands of steps at a time, so that they seldom wait for each other. No test times the threads, and with a million buckets more of them don't help.

To check all this, run `stet prove --thorough` and then `stet test --thorough --scripts`. The script that counts threads needs /proc. Those tests simulate a slow stop, and the scripts in slow/ take the real time. Run each of those by hand, in an empty folder, with the built program's path in `PROGRAM`.
