// The fewest and the most riders that a trip has, among all the tables that meet a run's counts.

import ./counts { Counts, load_before }

// The riders who are still aboard once a stop's riders have got off.
pub spec fn staying_at(run: Counts, stop: Int) -> Int {
  if not (0 <= stop < run.boardings.size == run.alightings.size) { return 0 }
  load_before(run.boardings, run.alightings, stop) - run.alightings[stop]
}

// The riders from one stop who reach a later one, if they get off before anyone else does.
pub spec fn fewest_reaching(run: Counts, from: Int, to: Int) -> Int {
  decreases max(to - from, 0)

  if to <= from + 1 { return run.boardings.get(from) else 0 }
  max(fewest_reaching(run, from, to - 1) - (run.alightings.get(to - 1) else 0), 0)
}

// The riders from one stop who reach a later one, if everyone else gets off before they do.
pub spec fn most_reaching(run: Counts, from: Int, to: Int) -> Int {
  decreases max(to - from, 0)

  if to <= from + 1 { return run.boardings.get(from) else 0 }
  min(most_reaching(run, from, to - 1), staying_at(run, to - 1))
}

pub spec fn fewest_riders(run: Counts, from: Int, to: Int) -> Int {
  max(fewest_reaching(run, from, to) - staying_at(run, to), 0)
}

pub spec fn most_riders(run: Counts, from: Int, to: Int) -> Int {
  min(most_reaching(run, from, to), run.alightings.get(to) else 0)
}

// Whether a forward trip has no fewer riders than the runs' counts force, and no more than the runs
// could have carried on it.
pub spec fn could_carry(runs: [Counts], from: Int, to: Int, riders: Int) -> Bool {
  runs.sum(run => fewest_riders(run, from, to))
    <= riders
    <= runs.sum(run => most_riders(run, from, to))
}
