# Notes

## Open questions about the spec
- **Is an error of exactly the budget an overrun?** Taken as no, since it's "within" the budget. A bucket includes its lower edge, so a bucket that began at the budget would mix such trials with overruns. Every histogram therefore has an edge one picosecond above the budget, and the overruns are the buckets from there up.
- **What is a percentile that lies in the top bucket?** No edge covers it, so it's reported as "at least" the last edge.
- **How does an oscillator age?** The spec gives no model. Each trial draws an aging rate, a temperature coefficient and a starting frequency error from independent normal distributions, and keeps them for the whole holdover. There's no oscillator noise and no thermal lag.
- **Does an error that's too large to record belong in the top bucket?** A time error of 2^63 ps (106 days) or more fails the whole sweep, with no report, since it most likely means a wrong unit. Read to the letter, the spec would count it in the top bucket, and it would then be listed with no exact error.
- **Should unread progress be dropped?** If nobody reads what `--progress` prints, the sweep can't finish until someone does. A signal still gets its report, about 5 s later. Dropping the lines would need Stet's experimental stream calls.
- **How long should a stopped sweep wait for its reader?** It ends a minute after the signal, even if that cuts the report short, as with some 20,000 buckets and a pager that's left open. With no limit, SIGTERM couldn't end a sweep whose reader is stuck.
- **Must a saved seed rerun exactly after an upgrade of Stet?** Taken as no. The last digits of a normal draw may change between releases, which could move an error by a picosecond. Drawing them in this program's own code would stop that, but change every seed's results once.

## Rules that must always hold
1. The same seed gives me the same results, however many workers ran the trials and in whatever order.
2. Whenever I look, the buckets add up to the completed trials, and the overruns are the total of the buckets above the budget.
3. Each time error is counted once, in the bucket whose lower edge is at or below it and whose upper edge is above it, or else in the top bucket.
4. A percentile is the lowest edge that covers at least that fraction of the trials, so it never makes a part look better than it was.
5. No trial that broke the budget is passed, even if it broke it only for a moment, and none that kept it is failed.
6. The trials that are listed as the worst are the worst, and a listed seed reruns that very trial.
7. If I stop a sweep partway, I get the results of the trials that completed, with none lost or counted twice.

## Other rules that a user would notice
- A trial's worst error is rounded to the nearest picosecond before it's compared with the budget.
- Among trials with equal errors, the one with the lower index is listed first. Indexes start at 0.
- The sweep's seed is 1 unless it's given, so running the same command again repeats its results.
- A seed reruns its trial only with the same holdover, terms and profiles, in the same order. The budget and the edges can change.
- A study with an unknown field is refused. So is a profile that ends before the holdover does, as guessing the rest could make a part look better.
- SIGTERM and SIGHUP stop a sweep as Ctrl-C does. A second Ctrl-C ends it outright.
- With several workers, a line of progress leaves out the trials that are still running, so it may differ from a sweep of that many trials.
- A sweep that's stopped before any trial completes has no overrun fraction, percentiles or histogram.
- Percentages have enough places to show a single trial, and any bucket with a trial in it has a mark.
- Percentages are rounded against the part, so they agree with the percentiles: overruns up, and the cumulative column down. One overrun in 999 trials is 0.2%, as it misses 0.1%.
