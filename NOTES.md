# Notes

## Rules that must always hold
1. The same seed gives me the same results, however many workers ran the trials and in whatever order.
2. Whenever I look, the buckets add up to the completed trials, and the overruns are the total of the buckets above the budget.
3. Each time error is counted once, in the bucket whose lower edge is at or below it and whose upper edge is above it, or else in the top bucket.
4. A percentile is the lowest edge that covers at least that fraction of the trials, so it never makes a part look better than it was.
5. No trial that broke the budget is passed, even if it broke it only for a moment, and none that kept it is failed.
6. The trials that are listed as the worst are the worst, and a listed seed reruns that very trial.
7. If I stop a run with one signal and its report can be written, I get the whole report, on any study and any number of workers. It has the results of a run of just the trials that completed, with none lost or counted twice, and at least as many trials as any line of progress showed. But a stopped run still fails, with no report, if one of its trials has a time error that's too large to record.
8. If a profile is said to hold for T seconds, with T above 0, it passes when I qualify the same trials with just the holdover changed to T. If T is short of the study's holdover, it doesn't pass with T + 1.
9. The rows' trials and overruns add up to those of a sweep with the same seed and trials, on any number of workers and after a stop.
10. No part passes unless every profile has passed.
11. With `--max-overruns N`, no report or line of progress shows more than N overruns. A report only shows fewer if the trials ran out or a signal stopped the run.

## Other rules that a user would notice
- An error of exactly the budget isn't an overrun.
- A percentile that lies in the top bucket is reported as "at least" the last edge.
- A trial draws its three terms independently, and keeps them for the whole holdover. There's no oscillator noise and no thermal lag.
- A time error of 2^63 ps (106 days) or more fails the whole run, with no report, since it most likely means a wrong unit. A trial after the one that reaches the overrun limit is no part of the run, so it can't fail it.
- If nobody reads what `--progress` prints, a run can't finish until someone does. A signal still gets its report, about 5 s later.
- A run begins once its study has been read. A signal before that ends the program with no report.
- A run that gets a signal and still reaches the overrun limit ends by the signal, and says `stopped at the overrun limit`.
- A stopped run takes as long as it needs to finish its trials in hand. Its report then has a minute to be read, from when it's ready or from the signal, whichever is later. After that it's cut short, and the run ends within seconds.
- A trial's worst error is rounded to the nearest picosecond before it's compared with the budget. So a peak of exactly 42.5 ps can come out as 43 ps in a holdover of 5 s, and as 42 ps in one of 6 s. The owner has settled that this rounding stays, though with a sigma of about 10^-16 of its mean it might upset rule 8.
- Among trials with equal errors, the one with the lower index is listed first. Indexes start at 0.
- The sweep's seed is 1 unless it's given, so running the same command again repeats its results.
- A seed reruns its trial only with the same holdover, terms and profiles, in the same order. The budget and the edges can change.
- A study with an unknown field is refused. So is a profile that ends before the holdover does, as guessing the rest could make a part look better.
- SIGTERM and SIGHUP stop a sweep as Ctrl-C does. A second Ctrl-C ends it outright.
- With several workers, a line of progress leaves out the trials that are still running, so it may differ from a sweep of that many trials. With an overrun limit, it's always of the first so many.
- A sweep that's stopped before any trial completes has no overrun fraction, percentiles or histogram.
- Percentages have enough places to show a single trial, and any bucket with a trial in it has a mark.
- Percentages are rounded against the part, so they agree with the percentiles: overruns up, and the cumulative column down. One overrun in 999 trials is 0.2%, as it misses 0.1%.
- The overrun that reaches the limit is the Nth by trial index, and not the Nth to finish, so rule 1 holds with a limit too.
- A target's point needs a digit on each side, so `.5%` and `5.%` aren't targets. Leading zeros are allowed.
- `qualify` has a row for each profile in the study's order, even where names repeat.
- A `qualify` that's stopped gives its whole report for the trials that completed, even if there are none.
- A trial whose error breaks the budget and comes back only holds until it first broke it.
- A billion trials of the example qualify in under 100 MB, on any number of workers, with an overrun limit or without.
