# Reviews

## 2027-01-07, of d0995b7
**No bug found.**

### What was tried
- About 11,800 random studies, with holdovers from a second to a year, and budgets on a trial's peak or a picosecond under it. Time errors and `holds for` agreed with a model in exact fractions. The percentiles, Wilson ranges, verdicts and exit codes agreed with separate sums. Each profile passed for its time, and not for a second more.
- On those studies, limits of 1, of the run's own overruns, and of one more or fewer, on 1 to 256 workers. Each report was that of a plain sweep of as many trials, and a run that stopped at the limit ended on an overrun. No line of progress passed the limit.
- About 1,170 runs with a limit, each sent SIGINT, SIGTERM or SIGHUP at a random moment, half of them on a busy machine. None hung, or lost or repeated a trial. `nohup` is respected.
- Odd numbers and targets. Studies that were cut short, doubled, piped in, linked, or replaced during the run, or had repeated or misspelled fields, a byte-order mark, or control characters in a name. A full or closed output. A time error that's too large, before the limit and after it.
- A reading for every second of a month, one long profile among 9,000 short ones, a million buckets, and the largest holdover, budget and seed. Nearly a billion trials of `qualify`, with a limit, progress and 256 workers, took 70 MB.

### For the owner to decide
None of these breaks the spec or the tickets.

1. **A small overrun limit can fail a good part.** Take a budget of 3,300,000 ps, a holdover of 1,000 s, a frequency sigma of 1 ppb, no other terms and one profile. Its true odds are 0.097%, and 100 million trials pass it at `--target 0.1%`. But with `--seed 4 --max-overruns 1` it fails, with exit code 4. Of seeds 1 to 2,000, it failed with 162 at a limit of 1, with 60 at 3, with 18 at 10, and with just one at 100 or with no limit. The verdict follows the ticket's formula, but "three-sigma" suggests about 3 in 2,000. Should README.md warn against a verdict from a small limit?
2. **A signal that comes as the limit is reached** gives a whole report that says `stopped at the overrun limit`, and an exit by the signal. So a script loses `qualify`'s verdict code. It happened in 13 of the runs above. This is the open question in NOTES.md.

These gaps are in NOTES.md or README.md, and behave as they say:
- A run whose progress is never read doesn't end, even at its limit, until a signal comes. It then gives its whole report.
- The part with a peak of exactly 42.5 ps and a budget of 42 ps fails in 5 s, but passes in 6 s. Its `holds for` times still keep rule 8.

With 256 workers on four cores, a limit that's never reached made 100 million trials take 14 s, against 4 s without it. With the default workers it made no difference.

## 2027-01-07, of 44f392c
**One bug found.** It takes a very large study and far more workers than cores.

### The bug: one Ctrl-C can lose every completed trial
**Input.** The example, with a reading for every second of a year (490 MB), on 256 workers and two cores:

    python3 -c "
    import json
    study = json.load(open('examples/ocxo.json'))
    study['holdover_seconds'] = year = 31536000
    study['profiles'] = [{'name': 'year', 'readings': [[t, 20] for t in range(year + 1)]}]
    json.dump(study, open('tmp/year.json', 'w'))"
    taskset -c 0,1 tmp/main sweep tmp/year.json --workers 256 --progress 1s > tmp/report

Send one SIGINT after the first line of progress that counts some trials. That took 101 s, and it said `567 of 500,000 trials`.

**The right answer** is a report of at least those 567 trials, marked `stopped early`. SPEC.md says that an engineer can stop a sweep partway and still read consistent results, and rule 7 in NOTES.md says that none is lost. NOTES.md lets the minute after a signal cut short a report that's still unread, but this one goes to a file.

**What it did.** It ran for 60 s more, and ended by the signal with the file empty. Standard error had `stopped: the grace period after a signal ran out` and the runtime's list of waits. `qualify` did the same, after 641 trials.

On studies of this size, 256 workers lost the report in 5 of 5 runs on two cores, and in 4 of 10 on four. The other six reported 34 to 56 s after the signal. On four cores, 64 workers stopped in 11 s, 16 in 4 s, and four in 1 s, each with its report.

### What else was tried
This review looked where the last one didn't, and found nothing wrong in these:
- The draws. A billion trials of each term alone, and of all three together, fit the normal distribution, with 565 to 604 beyond five sigmas where 573 are due. About 1,600 sweep seeds, most of them neighbors, shared none of their first ten trial seeds, and their overruns varied as chance would have it.
- A real terminal: Ctrl-C once, twice quickly, and after Ctrl-S; Ctrl-Z and then `fg`, `kill` or a hang-up; and closing it on a job in front or behind. Also 90 stops by `timeout`, which sends its signal twice. Each report was that of a run of as many trials.
- Standard error closed, full, or left by its reader. Low limits on file size, open files and stack, odd values of `STET_CORES`, and four runs that append to one file.
- Spellings of `--progress`, from a microsecond to centuries. In a study: nulls, exponents, numbers of 5,000 digits, escaped names, readings of the wrong shape, deep nesting, UTF-16 and CRLF, and profile names that are empty, wide, right to left or like a report's line.
- 365 profiles with a reading for every second of a day, 900,000 profiles, and a million buckets with progress every millisecond.

### For the owner to decide
1. **Ctrl-C on `sweep … | tee log` loses the results.** It ends `tee` too, so the log is empty, and the program says that the report is incomplete. A closed pipe isn't a bug, but this is a common way to keep a long run's report. `tee -i` and `> log` both keep it. Should README.md say so?
2. **A signal while the study is being read gives no report,** where NOTES.md promises one even with no trials. Nothing is lost, and reading the year above takes about 3 s. Does a run begin before its study is read?
