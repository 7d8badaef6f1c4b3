# Notes

## Open questions about the spec
- **What if a name already looks like a place?** A name that's used once is written as it is. So
  stops named `Market`, `Market` and `Market (2 of 2)` leave the last two looking the same.
- **Should other names that are hard to read be refused?** We take the control characters to be
  Unicode's: U+0000 to U+001F, and U+007F to U+009F. So a name may still have an invisible mark or
  the line separator U+2028. In a UTF-8 file it may also have an escape for half a character, such
  as `\ud800`, which is printed as a replacement character.

## Rules that must always hold
1. The trips from each stop add up to exactly its boardings, and those to it to its alightings. For
   a period, those are the totals of the used runs, mended ones included.
2. Every trip has a whole number of riders, and never a negative one.
3. Nobody travels backward, or gets off where they boarded.
4. A run's table never has more riders on the bus than it has seats.
5. A single run's impossible counts are refused, with the first bad stop named, and never mended.
   In a period, such a run is mended or set aside, with the same stop and reason. Possible counts
   are never refused, mended or set aside.
6. A refusal leaves my survey as it was, and my counts are never overwritten.
7. The table follows my survey: each trip is its fitted value, rounded up or down, unless I'm told
   that the fit didn't converge. For a period, that's the sum of its fitted values in the used runs.
8. No trip of a period has more riders than the used runs, as mended, could have carried on it, or
   fewer than their counts force, converged or not. So a trip that none had room for gets nobody.
9. Every mend is reported, is within my allowance and gives possible counts, and no smaller change
   would have done so. A run with a negative count anywhere is always set aside.
10. A period of one possible run gives the same table as that run alone.
11. If I trust a period's boardings, a mend changes only alightings, and each row adds up to exactly
    the boardings that I gave for the used runs. They aren't trusted unless I say so.
12. `plan` accounts for every run in my input, or refuses the input.

## Other rules
- At each stop, riders get off before others get on, so a full bus can swap all of its riders.
- If one stop has several faults, the first of these is reported: a negative count, a negative
  load, an overfull bus, riders left aboard.
- A route with no stops, or with no riders, is possible.
- A trip's weight is taken as a share of the heaviest possible trip from its stop. A zero counts as
  a share of 10^-12, or as the survey's lightest share if that's less. No share counts as less than
  10^-200. A stop whose weights are all zero is treated as if they were equal.
- A zero never forbids a trip, and unseen trips may get more riders than the counts force.
- A stop that's visited twice is two stops, and a trip between them is allowed.
- If several inputs are bad, sizes are reported first, then a single run's counts, then weights.
- A period's weights are checked even if no run is used. If its survey isn't square, no run fits it,
  so the first is named, and with no runs it's refused all the same.
- `plan` takes its input for a period if it has `"runs"`, or if it has `"allowance"` or
  `"trust_boardings"` and no `"seats"`. A single run with either of those two is refused.
- For the warning about a backward survey, a stop's trip to itself is neither forward nor backward.
- Names are shared only if they're exactly the same, so case and spaces count. A stop and a run
  never share one.
- The same inputs always give the same table. A tie in rounding may go to either trip.
