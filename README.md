# holdover

Finds the odds that an oscillator overruns its time budget after its receiver loses the satellite reference. It runs Monte Carlo trials on every core, and prints the overrun fraction, the 50th, 99th and 99.9th percentiles, a histogram, and the seeds of the ten worst trials. It can also qualify a part against a target, profile by profile.

    stet build                                              # writes tmp/main
    tmp/main sweep examples/ocxo.json                       # 500,000 trials
    tmp/main trial examples/ocxo.json 10879834009027984434  # its worst trial, alone
    tmp/main sweep examples/ocxo.json --trials 1000000000 --seed 7 --workers 2 --progress 1s
    tmp/main sweep examples/ocxo.json --max-overruns 100    # a quick first look
    tmp/main qualify examples/ocxo.json --target 0.1%       # a verdict for each profile

The first sweep's report begins:

    sweep seed  1
    trials      500,000
    budget      1,500,000 ps
    overruns    40,006 (8.0012%)
    p50         below 600,000 ps
    p99         below 2,250,000 ps
    p99.9       below 3,000,000 ps

`trial` prints what one trial drew and its worst error. Its last line, `holds for`, is the longest holdover that the trial wouldn't overrun, in whole seconds and up to the study's own.

`--progress` prints the results so far to standard error.

A sweep exits with 0 after a report, whatever the odds, or by the signal that stopped the sweep. 1 means that a time error was too large to record, 2 a bad option or study, and 3 that the report couldn't be written. A stopped sweep ends by its signal even then, and says on standard error that the report is incomplete.

A saved seed may rerun slightly differently after an upgrade. The last digits of a random draw can change between releases of Stet, which could move a time error by a picosecond.

## Stopping partway
Press Ctrl-C to stop a sweep partway. You get the report for the trials that completed, which has the same results as a sweep of just that many, and at least as many trials as any line of progress showed. A run begins once its study has been read, so a signal before then gives no report.

The workers first finish the trials that they have in hand, however long that takes. So with long trials, far more workers than cores are slow to stop. With a reading for every second of a year, 256 workers on one core take about four minutes, where the default workers take about a second. A second Ctrl-C ends the run outright, and loses the report. A stopped run's report is only cut short if it has waited a minute for its reader.

Ctrl-C on `sweep … | tee log` ends `tee` too, and leaves the log empty. To keep the report, use `| tee -i log` or `> log`.

## Ending at enough overruns
A hundred overruns give the odds to about a tenth of their size. With `--max-overruns N`, where N is at least 1, a `sweep` or a `qualify` ends with the trial that brings its overruns to N, counting all profiles together. The report is that of a run of just those trials, on any number of workers, apart from its second line:

    trials      1,303 of 500,000, stopped at the overrun limit

`--trials` is still the most that run, and if they all complete, the report is as it would be without the option. Reaching the limit is an ordinary end, with the usual exit code. A signal that comes short of it still gives `stopped early`. With a reading for every second of a day, those 1,303 trials take 0.3 s on four cores.

A shorter holdover takes more trials to reach the limit. So to check a `holds for` time against the same trials, give their number as `--trials`.

## Qualifying a part
`qualify` takes all of sweep's options, and runs the very trials that sweep would. `--target` is the overrun fraction that's allowed in each profile. It's required, has at most four decimal places and a percent sign, and lies above 0% and below 100%. The command above prints:

    sweep seed  1
    trials      500,000
    budget      1,500,000 ps
    overruns    40,006 (8.0012%)
    target      0.1000%
    holds for   45,287 s
    verdict     fail

    profile          trials  overruns       low      high  holds for  verdict        worst trial seed
    equipment room  166,349       178   0.0855%   0.1340%   84,999 s  undecided   4105549391774566741
    street cabinet  167,069    16,704   9.7802%  10.2206%   45,287 s  fail        2880733142634348821
    cooling fails   166,582    23,124  13.6292%  14.1376%   54,396 s  fail       10879834009027984434

| Column | Meaning |
|-|-|
| `trials`, `overruns` | The n trials that drew this profile, and the k of them that overran |
| `low`, `high` | The ends of the three-sigma Wilson range, which is every fraction p with (k − np)² ≤ 9np(1 − p). Low is rounded down, and high up. With no trials they're 0% and 100% |
| `holds for` | The longest holdover, in whole seconds and up to the study's own, for which these trials would pass. It's `unknown` if they're too few to pass even with no overruns, and otherwise `0 s` if even one second wouldn't pass |
| `verdict` | `pass` if high is at or below the target, `fail` if low is at or above it, and else `undecided`, which more trials may settle |
| `worst trial seed` | That of the profile's worst trial, with a tie going to the lower index, or `-` with no trials |

The part fails if any profile fails, passes if all pass, and is else undecided. It holds for the least of the rows' times, or `unknown` if any is. The exit code is 0 for pass, 4 for fail and 5 for undecided. Codes 1 to 3 and ending by a signal take precedence, and mean what they do for a sweep. Stopping and `--progress` work as they do there.

**A `fail` on a few overruns is less sure than "three-sigma" sounds, so get about a hundred overruns before you reject a part.** Take one whose true odds are 0.097%, which meets `--target 0.1%`. Of seeds 1 to 2,000, it fails with 162 at `--max-overruns 1`, with 18 at 10, and with one at 100. A short run with no limit is no better: with `--trials 91`, it fails with 162 too.

It keeps a count for each second in which a trial of each profile first overran. So a billion trials of the example take 13 MB and about a minute on four cores, but a long holdover can take much more: 1.4 GB for a year with 80 million overruns.

## The study
A study is a JSON file, such as [examples/ocxo.json](examples/ocxo.json).

| Field | Meaning |
|-|-|
| `budget_ps` | The largest time error that's allowed, early or late, in picoseconds |
| `holdover_seconds` | How long it has to hold time |
| `frequency_error_ppb` | The starting frequency error |
| `aging_ppb_per_day` | The aging rate |
| `temperature_ppb_per_c` | The temperature coefficient |
| `profiles` | Each has a `name`, and `readings` of `[whole seconds, degrees Celsius]` from 0 to the end of the holdover or beyond. The temperature moves in a straight line between readings |
| `bucket_edges_ps` | Optional. By default there's an edge at each tenth of the budget up to twice it, apart from the budget itself, and at 2.5, 3, 4, 5 and 10 times it, each rounded down. A percentile is always an edge, so give closer edges for a finer answer. There are always edges at 0 and at the budget plus 1 ps |

The three terms are normal distributions, written as `{ "mean": 0.008, "sigma": 0.006 }`, where either number is 0 if it's left out. Each trial draws the three terms and one of the profiles, which are equally likely. Its clock starts on time, and at time t its frequency error is

    starting error + aging rate × t + coefficient × (temperature at t − temperature at 0)

There's no step size to choose. A trial steps from one reading to the next, exactly apart from floating-point rounding, and finds a peak that lies between them. On four cores, 500,000 trials take 0.02 s for the example, and 36 s with a reading for every second of a day.

## What's proved, and what's tested
Proved of the histogram and the worst trials, for any budget, edges and time errors:
- A new histogram has the study's budget, and its edges or else the default ones above. It has edges at 0 and at the budget plus 1 ps, and no others.
- Whenever the histogram is read, even during a run, the buckets add up to the trials, and the overruns are the total of the buckets above the budget.
- Adding a time error counts it in the one bucket that it falls in, and in no other. It counts as an overrun exactly when it's more than the budget.
- A percentile is the lowest edge that at least that fraction of the errors are below. It's "at least" the last edge only if there's no such edge. That the report asks for the fraction on each label is only tested.
- The list of worst trials has the ten worst that were recorded, or all of them if there are fewer, in order. A tie goes to the lower index, even for tenth place, and a trial that's recorded once is never listed twice.
- The histogram and that list are always of the same trials.

A sweep hands out its trials to the workers in batches, and records them in one shared set of results. Proved of those steps, as long as no time error is too large to record:
- The sweep uses the `--seed`, `--trials`, `--max-overruns` and `--workers` that were given.
- Each batch starts where the last one ended, until all the trials are handed out or the overrun limit is reached.
- A worker hands in each of its trials once, and no others, even if it's stopped. With no overrun limit, each is recorded at once. Recording a trial counts it once and ranks it once.
- A worker only ends once it's told to stop, no trials are left or the overrun limit is reached.
- Each recorded trial has the seed of its index, and the error that a rerun of that seed gives.
- The same trials give the same buckets, overruns and worst list, in whatever order they're recorded.

Proved of a run with an overrun limit:
- The results never have more overruns than the limit, even during the run. If they have that many, their last trial is an overrun.
- Trials are recorded in order from the first, with no gaps. A trial that finishes early is kept until its turn. Short of the limit, recording only waits for a trial that's still running.
- Recording only gives up, for a time error that's too large, at a trial that comes before the limit and gives up when it's rerun alone too.

Proved of qualifying:
- Low and high are the exact ends of the range, rounded outward, for any counts. A profile passes exactly when its whole range is at or below the target, and fails exactly when it's at or above it.
- A part passes exactly when every profile does, and fails exactly when any does. It holds for the least of the rows' times, or is unknown if any is.
- Exit code 0 is only chosen if every profile passed. That the program then exits with the chosen code is only tested.
- Each trial is counted for the profile that it drew and for no other, with the time that `trial` gives for its seed. The profiles' trials and overruns always add up to the histogram's. The trial that's named as a profile's worst is its worst, with a tie going to the lower index.
- If a trial holds for T seconds, a rerun with just the holdover changed keeps the budget with T, unless T is 0. It overruns with T + 1, unless T is the study's own.
- A profile's time is the longest holdover that it passes, where a trial overruns any holdover that's longer than the trial's own time. It's unknown exactly when the profile wouldn't pass even with no overruns. That this search goes up to the study's holdover, and uses the `--target` that was given, is only tested.

The compiler also checks that a trial can reach nothing but its study and its seed, and that its seed comes only from the sweep's seed and its index.

Each proof covers one worker, or one change to the shared results, and trusts Stet's threads and locks. None says that a trial's time error is right, or that an error that's called too large really is. A count that overflowed would end the program at run time, and not wrap.

Only tested:
- That the steps add up to a whole sweep: the workers are only told to stop if the sweep is, and the results are those of running the trials in order, on any number of workers and after a stop. Simulations vary their order, and check the totals at every step.
- That a trial keeps the budget in every holdover that's shorter than its time, and in none that's longer, and so that a profile passes when it's qualified again with its time, and not with a second more. Floating-point rounding can upset the first, if a peak is half a picosecond over the budget to some 15 digits. NOTES.md has an example.
- That `qualify` reports the same trials as a sweep, on any number of workers and after a stop.
- That the steps add up to a whole run with an overrun limit: workers that wait for a slow one always go on, and a report only has fewer overruns than the limit if the trials ran out or a signal came.
- What a report's second line says about why the run ended.
- That the results behind each line of `--progress` are those of the trials that it counts.
- That each worker has a thread of its own, and that by default there's one for each core. That script needs /proc.
- That a batch has some thousands of steps, whatever the profiles are, so that workers seldom wait for each other. Nothing times the threads, and with a million buckets more of them don't help.
- That each signal gets a whole report from the built program, and that Ctrl-C does even if the report is read late or the progress is never read.
- That a stopped run gives its whole report however long it takes to stop, with every trial that its progress showed, and that the report then waits a minute for its reader. The tests simulate the delay. The scripts in slow/ take the real time, and are run by hand, in an empty folder with the built program's path in `PROGRAM`.
- The time errors themselves, against worked examples and a model that takes tiny steps, the distributions of the draws, and that the budget and the edges don't change a trial.
- That the printed percentages agree with the printed percentiles.
- Reading the study, the target and the rest of the command line, the printed reports, the exit codes, and that a printed seed reruns its trial.

Memory and speed were measured by hand.
