# Reviews

## 2027-01-07, of 416b504
### Bug 1: a period's riders change buses, with no warning
Give this to `plan`, or the same numbers to `EstimatePeriod`.

```json
{
  "stops": [
    {"name": "A", "survey": [0, 0, 0, 1]},
    {"name": "B", "survey": [0, 0, 1, 1]},
    {"name": "C", "survey": [0, 0, 0, 1]},
    {"name": "D", "survey": [0, 0, 0, 0]}
  ],
  "runs": [
    {"name": "07:00", "seats": 19, "on": [3, 1, 0, 0], "off": [0, 1, 3, 0]},
    {"name": "07:10", "seats": 19, "on": [2, 1, 0, 0], "off": [0, 1, 0, 2]}
  ]
}
```

| | A→B | A→C | A→D | B→C | B→D |
|-|-|-|-|-|-|
| 07:00 alone | 1 | 2 | 0 | 1 | 0 |
| 07:10 alone | 1 | 0 | 1 | 0 | 1 |
| **The right answer** | 2 | 2 | 1 | 1 | 1 |
| **What it printed** | 2 | 1 | 2 | 2 | 0 |

Each run's counts allow only one table, whatever the survey, and `plan` prints that table for the
run alone. So the period's table has to be their sum, and there's nothing to round. The printed one
can't have happened: the rider who boarded 07:10 at B goes to C, where nobody left that bus. Both
runs were used as they were, the fit was called converged, and the exit was 0. NOTES.md says that a
trip is the sum of its fitted values, rounded, and that nobody changes buses (rules 7 and 8).

It's common in short periods. I simulated days of 5 to 40 runs on 10 to 25 stops, with true counts
and 100 riders surveyed. In 3,940 of 19,892 that converged, some trip had more riders than the runs
could have carried on it, or fewer than their counts force. I didn't see it in 177 months of 1,000
runs, or in 2.9 million small periods whose surveys had no zeros.

### Bug 2 (minor): `plan` loses runs if a field is given twice
```json
{
  "stops": [{"name": "A", "survey": [0, 1]}, {"name": "B", "survey": [0, 0]}],
  "runs": [{"name": "Mon", "seats": 19, "on": [5, 0], "off": [0, 5]}],
  "runs": [{"name": "Tue", "seats": 19, "on": [2, 0], "off": [0, 2]}]
}
```

It should refuse this, as it does a second period after the first, since it can't otherwise account
for every run. It printed A→B: 2, reported 1 run used and 0 set aside, and exited with 0, so Monday's
5 riders vanished. If the second list is just `[{"name": "Tue"}]`, it prints Monday's 5, though
README.md says that a run with missing fields is refused. Likewise, a null `"trust_boardings"` is
accepted if a second one follows it.

### For the owner to decide
README.md or NOTES.md allows each of these, but they could hurt.
- **Should one fare at the last stop cost a run all of its fares?** With trusted boardings 16, 3, 1,
  alightings 0, 3, 16, 16 seats and an allowance of 9, the run is set aside. Without trust, 19 of its
  20 riders are kept. This is the open question in NOTES.md.
- **Should a zero in a small survey count for so little?** In a simulated month on 25 stops with 100
  riders surveyed, 29,535 of 52,753 riders made trips that the survey didn't see, and the table gave
  those trips 11,791. It misplaced 37% of riders, against 5% with an empty survey, and was called
  converged. My riders chose their stops quite evenly, which favors the empty survey.
- **Is it acceptable that some fits never converge, whatever the limit?** Take 19 seats, boardings
  8, 2, 13, 0, 0 and alightings 0, 4, 5, 9, 5. Let 0→2, 1→4, 2→3 and 3→4 weigh 1, 1→3 weigh 0, and
  the rest 1e-200. The gap is 2 after 100,000 passes, and still 2 after 50 million. I saw this only
  with extreme weights, such as those that fall off as e^(-k × distance²). You're warned, and the
  counts are met.

### What I tried, and found nothing wrong with
- About 500,000 random periods through Go, of 1 to 1,200 runs on 2 to 47 stops, with miscounts,
  trusted or not, with few passes or many, billions of riders, and weights from the least float to
  the greatest. Every mend agreed with a model written from the tickets, every row and column added
  up, a period of one run gave that run's table, and no call stopped.
- About 70,000 tables against a separate fit in logarithms. No trip of a converged one was more than
  1.05 riders from it.
- Reversing a month's runs and changing its survey's unit, and 8 callers at once. The table stayed
  the same.
- Times. On 25 stops, 1,000 runs took 0.4 s and 12,000 took 9 s. On 60 stops, 1,000 took 4 s.
- `plan` with empty, cut-off and doubled input, a null run, a repeated run, odd values for
  `"trust_boardings"`, the largest count and allowance, odd names, and a full disk.

## 2027-01-07, of 49e5c56
I found no new bug. The code hasn't changed since the review above, so both of its bugs are open.

### For the owner to decide
These are new, and none breaks a stated rule.
- **Should mends pile riders onto the last stop?** README.md calls each mend a guess, but the guesses
  lean the same way, so they don't cancel out over a month. Take `fareMonth(1000)` in month_test.go,
  where 2% of alightings are missed, with the true trips as the survey and an allowance of 10. The
  table has 3,281 riders going to the last stop, trusted or not, and 2,591 really did. That's 27%
  too many.
- **Should a survey that's the wrong way round be refused?** Take 19 seats, boardings 8, 8, 0, 0 and
  alightings 0, 0, 8, 8. If 0→2 and 1→3 weigh 7, and 0→3 and 1→2 weigh 1, the table has those
  numbers. With the survey's rows and columns swapped, each of the four trips gets 4 riders. Backward
  cells are ignored, as README.md says, so the whole survey was dropped with no warning.
- **Should `plan` tell apart two stops with one name?** On a circular route of MTR, Market, Estate,
  Market and MTR, it printed two lines for MTR to Market, with 1 rider and 2. A refusal says "at
  Market", and not on which visit.
- **Should `plan` refuse a file that isn't UTF-8?** Saved as Big5, the stop 中環 is printed as four
  replacement characters, and the exit is 0. The numbers are right, but the names can't be read.

### What I tried, and found nothing wrong with
- How a Go job might keep its records: counts and surveys in arrays inside a struct, in globals, and
  counts in read-only mapped memory. The Go tests also pass with `-race`, and with `cgocheck2`.
- A job that runs for long, on README.md's release build and under the profiler. Memory stayed at
  9 MB over 1.4 million calls, and 1,000 goroutines that shared a period all got the same table. A
  million runs on four stops, half of them mended, took 2.4 s and 470 MB.
- About 2,600 months of 1,000 runs on 25 stops: feeder, outbound and circular routes, busy hubs,
  short trips, and one run repeated. Most surveys had 10 to 2,000 riders, and a few were out of date
  or fell off with distance. All converged, the slowest in about 3 s. With the true trips as the
  survey, at most 3.3% of riders were misplaced.
- Whether the extreme weights that stall a fit, above, can also give a wrong table that's called
  converged. I compared about 4 million single runs on 5 to 60 stops with a fit in logarithms, and
  searched near the stalled example. No trip of a converged table was more than 1.1 riders from it.
- `plan` with a period inside a run or a list, fields in the wrong place or misspelled, counts such
  as `5.0` and `"5"`, negative or zero seats, weights beyond a float's range, Chinese names, a byte
  order mark, UTF-16, and its own output.
