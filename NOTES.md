# Notes

## Rules that must always hold
1. The trips from each stop add up to exactly its boardings, and those to it to its alightings. For
   a period, those are the totals of the used runs, as mended. If I say to trust the boardings, a
   mend changes only alightings, so each row adds up to the boardings that I gave for those runs.
2. Every trip has a whole number of riders, and never a negative one.
3. Nobody travels backward, or gets off where they boarded.
4. A run's table never has more riders on the bus than it has seats.
5. Possible counts are always used as they are. Impossible ones are reported with their first bad
   stop and the reason. A single run is then refused, and a run of a period is mended or set aside.
   A mend is within my allowance and gives possible counts, and no smaller change would have done
   so. A run with a negative count anywhere is always set aside.
6. A refusal leaves my survey as it was, and my counts are never overwritten.
7. The table follows my survey: each trip is its fitted value, rounded up or down, unless I'm told
   that the fit didn't converge. For a period, that's the sum of its fitted values in the used runs.
8. No trip of a period has more riders than the used runs, as mended, could have carried on it, or
   fewer than their counts force, converged or not. So a trip that none had room for gets nobody.
9. A period of one possible run gives the same table as that run alone.
10. `plan` accounts for every run in my input, or refuses the input.

## Other rules
- At each stop, riders get off before others get on, so a full bus can swap all of its riders.
- If one stop has several faults, the first of these is reported: a negative count, a negative
  load, an overfull bus, riders left aboard.
- A route with no stops, or with no riders, is possible.
- A stop that's visited twice is two stops, and a trip between them is allowed.
- A zero in the survey counts as 10^-12 of the heaviest possible trip from its stop, or as the
  survey's lightest such share if that's less. A stop whose weights are all zero is treated as if
  they were equal. Unseen trips may get more riders than the counts force.
- If several of a single run's inputs are bad, sizes are reported first, then counts, then weights.
- If a period's survey isn't square, no run fits it, so the first is named. With no runs it's
  refused all the same.
- The same inputs always give the same table. A tie in rounding may go to either trip.
- `plan` takes its input for a period if it has `"runs"`, or if it has `"allowance"` or
  `"trust_boardings"` and no `"seats"`. A single run with either of those two is refused.
- For the warning about a backward survey, a stop's trip to itself is neither forward nor backward.
- Names are shared only if they're exactly the same, so case and spaces count. A stop and a run
  never share one. A name that's used once is written as it is, even if it looks like
  `Market (2 of 2)`.
- The control characters are U+0000 to U+001F and U+007F to U+009F. A name may have any other
  character, even an invisible one. An escape for half a character, such as `\ud800`, is printed as
  a replacement character.
