# Reviews

## 2027-01-07, of d0995b7
**No bug found.**

### What was tried
- About 11,800 random studies, with holdovers from a second to a year, and budgets on a trial's peak or a picosecond under it. Time errors and `holds for` agreed with a model in exact fractions. The percentiles, Wilson ranges, verdicts and exit codes agreed with separate sums. Each profile passed for its time, and not for a second more.
- On those studies, limits of 1, of the run's own overruns, and of one more or fewer, on 1 to 256 workers. Each report was that of a plain sweep of as many trials, and a run that stopped at the limit ended on an overrun. No line of progress passed the limit.
- About 1,170 runs with a limit, each sent SIGINT, SIGTERM or SIGHUP at a random moment, half of them on a busy machine. None hung, or lost or repeated a trial. `nohup` is respected.
- Odd numbers and targets. Studies that were cut short, doubled, piped in, linked, or replaced during the run, or had repeated or misspelled fields, a byte-order mark, or control characters in a name. A full or closed output. A time error that's too large, before the limit and after it.
- A reading for every second of a month, one long profile among 9,000 short ones, a million buckets, and the largest holdover, budget and seed. Nearly a billion trials of `qualify`, with a limit, progress and 256 workers, took 70 MB.

### For the owner to decide
None of these breaks the spec or the tickets.

1. **A small overrun limit can fail a good part.** Take a budget of 3,300,000 ps, a holdover of 1,000 s, a frequency sigma of 1 ppb, no other terms and one profile. Its true odds are 0.097%, and 100 million trials pass it at `--target 0.1%`. But with `--seed 4 --max-overruns 1` it fails, with exit code 4. Of seeds 1 to 2,000, it failed with 162 at a limit of 1, with 60 at 3, with 18 at 10, and with just one at 100 or with no limit. The verdict follows the ticket's formula, but "three-sigma" suggests about 3 in 2,000. Should README.md warn against a verdict from a small limit?
2. **A signal that comes as the limit is reached** gives a whole report that says `stopped at the overrun limit`, and an exit by the signal. So a script loses `qualify`'s verdict code. It happened in 13 of the runs above. This is the open question in NOTES.md.

These gaps are in NOTES.md or README.md, and behave as they say:
- A run whose progress is never read doesn't end, even at its limit, until a signal comes. It then gives its whole report.
- The part with a peak of exactly 42.5 ps and a budget of 42 ps fails in 5 s, but passes in 6 s. Its `holds for` times still keep rule 8.

With 256 workers on four cores, a limit that's never reached made 100 million trials take 14 s, against 4 s without it. With the default workers it made no difference.
