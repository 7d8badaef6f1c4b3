# Notes

## Open questions about the spec
- **Does a zero in the survey forbid a trip?** The survey is "rough", and the spec refuses only
  counts, so we take a zero to mean "never seen". The counts win: such a trip gets riders if they
  can't be matched otherwise. It can also get some when they could be, if the counts contradict the
  survey's odds along a chain of stops by a factor of about 10^12 in all. An ordinary survey can do
  that, if it saw mostly short trips: on 20 stops, one put about 400 more of 30,000 riders on unseen
  trips than the counts force. Should unseen trips get only the riders that the counts force?
- **Are the counts for one run, or for many?** We take them as one run of one bus, from empty to
  empty. For the totals of several runs, pass the seats of all of them together. An overfull run
  can then hide among emptier ones, and thousands of riders can use up the passes even on four
  stops. If totals are the usual input, the fit needs a faster method than plain scaling.
- **Can a route pass the same stop twice?** We know stops only by their order. So on a circular
  route, a rider can go from the terminus to the terminus, and `plan` prints the same name for both
  visits, in trips and in refusals. Does that count as getting off where they boarded?
- **What if riders are still aboard after the last stop?** No table could match both counts, so
  they're refused, and the last stop is named. Neither count is adjusted to agree with the other.

## Rules that must always hold
1. The trips from each stop add up to exactly its boardings, and those to it to its alightings.
2. Every trip has a whole number of riders, and never a negative one.
3. Nobody travels backward, or gets off where they boarded.
4. The table never has more riders on the bus than it has seats.
5. Impossible counts are refused, with the first bad stop named. Possible counts never are.
6. A refusal leaves my survey as it was.
7. The table follows my survey: each trip is its fitted value, rounded up or down, unless I'm told
   that the fit didn't converge.

## Other rules
- At each stop, riders get off before others get on, so a full bus can swap all of its riders.
- If one stop has several faults, the first of these is reported: a negative count, a negative
  load, an overfull bus, riders left aboard.
- A route with no stops, or with no riders, is possible.
- A trip's weight is taken as a share of the heaviest possible trip from its stop. A zero counts as
  a share of 10^-12, or as the survey's lightest share if that's less. No share counts as less than
  10^-200. A stop whose weights are all zero is treated as if they were equal.
- If several inputs are bad, sizes are reported first, then counts, then weights.
- The same inputs always give the same table. A tie in rounding may go to either trip.
