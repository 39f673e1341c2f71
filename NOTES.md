# Notes

## Rules that must always hold
1. The same seed gives me the same results, however many workers ran the trials and in whatever order.
2. Whenever I look, the buckets add up to the completed trials, and the overruns are the total of the buckets above the budget.
3. Each time error is counted once, in the bucket whose lower edge is at or below it and whose upper edge is above it, or else in the top bucket.
4. A percentile is the lowest edge that covers at least that fraction of the trials, so it never makes a part look better than it was.
5. No trial that broke the budget is passed, even if it broke it only for a moment, and none that kept it is failed.
6. The trials that are listed as the worst are the worst, and a listed seed reruns that very trial.
7. If I stop a run with one signal and its report can be written, I get the whole report, on any study and any number of workers. It has the results of a run of just the trials that completed, with none lost or counted twice, and at least as many trials as any line of progress showed. But a stopped run still fails, with no report, if one of its trials has a time error that's too large to record.
8. If a profile is said to hold for T seconds, with T above 0, it passes when I qualify the same trials with just the holdover changed to T. If T is short of the study's holdover, it doesn't pass with T + 1.
9. The rows' trials and overruns add up to those of a sweep with the same seed and trials, on any number of workers and after a stop.
10. No part passes unless every profile has passed.
11. With `--max-overruns N`, no report or line of progress shows more than N overruns. A report only shows fewer if the trials ran out or a signal stopped the run.

## Other rules that a user would notice
- A trial's worst error is rounded to the nearest picosecond before it's compared with the budget. So a peak of exactly 42.5 ps can come out as 43 ps in a holdover of 5 s, and as 42 ps in one of 6 s. With a sigma of about 10^-16 of its mean, that might upset rule 8.
- A trial whose error breaks the budget and comes back only holds until it first broke it.
- Percentages have enough places to show a single trial, and are rounded against the part, so that they agree with the percentiles: overruns up, and the cumulative column down. One overrun in 999 trials is 0.2%, as it misses 0.1%.
- Any bucket with a trial in it has a mark.
- With several workers, a line of progress leaves out the trials that are still running, so it may differ from a sweep of that many trials. With an overrun limit, it's always of the first so many.
- If nobody reads what `--progress` prints, a run can't finish until someone does. A signal still gets its report, about 5 s later.
- The overrun that reaches the limit is the Nth by trial index, and not the Nth to finish. A later trial is no part of the run, so its time error can't fail it.
- A run that gets a signal and still reaches the overrun limit says `stopped at the overrun limit`.
- A run that's stopped before any trial completes still gives its report. A sweep's then has no overrun fraction, percentiles or histogram, and a `qualify`'s is whole.
- The minute that a stopped run's report has to be read begins when it's ready or at the signal, whichever is later. After that, the run ends within seconds.
- A target's point needs a digit on each side, so `.5%` and `5.%` aren't targets. Leading zeros are allowed.
- `qualify` has a row for each profile in the study's order, even where names repeat.
- A billion trials of the example qualify in under 100 MB, on any number of workers, with an overrun limit or without.
