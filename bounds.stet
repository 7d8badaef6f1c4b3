// The fewest and the most riders that a trip has, among all the tables that meet a run's counts.

import ./counts { Counts, load_before, reason_at }
import ./triangles { Exits, Triangle }

// The fewest and the most riders that a trip can have.
pub data Bounds { fewest: i128, most: i128 }

// The riders who are still aboard once a stop's riders have got off.
pub spec fn staying_at(run: Counts, stop: Int) -> Int {
  if not (0 <= stop < run.boardings.size == run.alightings.size) { return 0 }
  load_before(run.boardings, run.alightings, stop) - run.alightings[stop]
}

// The riders from one stop who reach a later one, if they get off before anyone else does.
pub spec fn fewest_reaching(run: Counts, from: Int, to: Int) -> Int {
  decreases max(to - from, 0)

  if to <= from + 1 { return run.boardings.get(from) else 0 }
  max(fewest_reaching(run, from, to - 1) - (run.alightings.get(to - 1) else 0), 0)
}

// The riders from one stop who reach a later one, if everyone else gets off before they do.
pub spec fn most_reaching(run: Counts, from: Int, to: Int) -> Int {
  decreases max(to - from, 0)

  if to <= from + 1 { return run.boardings.get(from) else 0 }
  min(most_reaching(run, from, to - 1), staying_at(run, to - 1))
}

pub spec fn fewest_riders(run: Counts, from: Int, to: Int) -> Int {
  max(fewest_reaching(run, from, to) - staying_at(run, to), 0)
}

pub spec fn most_riders(run: Counts, from: Int, to: Int) -> Int {
  min(most_reaching(run, from, to), run.alightings.get(to) else 0)
}

// Whether a forward trip has no fewer riders than the runs' counts force, and no more than the runs
// could have carried on it.
pub spec fn could_carry(runs: [Counts], from: Int, to: Int, riders: Int) -> Bool {
  runs.sum(run => fewest_riders(run, from, to))
    <= riders
    <= runs.sum(run => most_riders(run, from, to))
}

// Adds up each trip's bounds over the runs.
pub fn of_runs(runs: [Counts], stops: Size) -> Triangle<Bounds> {
  proved require every run in runs { run.has_stops(stops) and run.is_possible() }

  claim are_bounds_of(result, runs, stops)

  var totals = List.filled_by(stops, to => List.filled(to, Bounds { fewest: 0, most: 0 }))
  for at, run in runs {
    invariant are_bounds_of(totals, runs[..at], stops)

    // A run's seats are a u32, so it adds less than 2^32 to either bound.
    invariant every column in totals {
      every trip in column {
        0 <= trip.fewest <= at * (1 << 32) and 0 <= trip.most <= at * (1 << 32)
      }
    }

    add_run(edit totals, run)
  }

  totals
}

pub spec fn are_bounds_of(bounds: Triangle<Bounds>, runs: [Counts], stops: Int) -> Bool {
  bounds.size == stops and every to, column in bounds {
    column.size == to and every from, trip in column {
      trip.fewest == runs.sum(run => fewest_riders(run, from, to))
        and trip.most == runs.sum(run => most_riders(run, from, to))
    }
  }
}

// Adds one run's bounds to the totals, by driving its route once. For each earlier stop, it keeps
// the fewest of that stop's riders who can still be aboard, which is if they've always got off
// first, and the most, which is if they've always got off last.
fn add_run(edit totals: Triangle<Bounds>, run: Counts) {
  proved require run.has_stops(totals.size) and run.is_possible()

  // This only shows that an i128 can't overflow. At most 2^56 runs add under 2^32 each, so any
  // limit from 2^88 to 2^126 would do.
  proved require every to, column in totals {
    column.size == to
      and every trip in column { 0 <= trip.fewest <= 1 << 100 and 0 <= trip.most <= 1 << 100 }
  }

  claim every to, column in totals { is_added(column, (old totals)[to], run, to) }

  var aboard = List<Bounds>(), load = 0  // The bounds on the riders aboard, by where they got on.
  for to in 0..totals.size {
    invariant 0 <= load <= run.seats and load == load_before(run.boardings, run.alightings, to)
    invariant are_reaching(aboard, run, to)

    // The run has been added to the columns of the stops that the bus has passed, and no others.
    invariant every done in 0..to { is_added(totals[done], (old totals)[done], run, done) }
    invariant every later in to..totals.size { totals[later] == (old totals)[later] }

    (on, off) = (run.boardings[to], run.alightings[to])
    staying = load - off
    edit column = totals[to]
    spec earlier = column
    for from, riders in aboard {
      invariant column.size == to and is_added(column[..from], earlier[..from], run, to)
      invariant column[from..] == earlier[from..]

      // Only `staying` riders remain, so any beyond those get off here, but no more than `off` do.
      column[from].fewest += max(riders.fewest - staying, 0)
      column[from].most += min(riders.most, off)
    }

    // The fewest of a stop's riders are left if everyone who got off here was one of them, and the
    // most if everyone who stayed is.
    for edit riders in aboard {
      riders = Bounds { fewest: max(riders.fewest - off, 0), most: min(riders.most, staying) }
    }

    aboard.push(Bounds { fewest: on, most: on })
    load = staying + on
  }
}

spec fn are_reaching(aboard: [Bounds], run: Counts, to: Int) -> Bool {
  aboard.size == to and every from, riders in aboard {
    riders.fewest == fewest_reaching(run, from, to)
      and riders.most == most_reaching(run, from, to)
      and 0 <= riders.fewest <= run.seats
      and 0 <= riders.most <= run.seats
  }
}

spec fn is_added(column: [Bounds], earlier: [Bounds], run: Counts, to: Int) -> Bool {
  column.size == earlier.size and every from, trip in column {
    trip.fewest == earlier[from].fewest + fewest_riders(run, from, to)
      and trip.most == earlier[from].most + most_riders(run, from, to)
      and 0 <= fewest_riders(run, from, to) <= run.seats
      and 0 <= most_riders(run, from, to) <= run.seats
  }
}

pub fn are_kept(bounds: Triangle<Bounds>, exits: Exits) -> Bool {
  proved require bounds.size == exits.size
    and every to, column in bounds { column.size == exits[to].size }

  claim result == every to, column in bounds {
    every from, trip in column { trip.fewest <= exits[to][from] <= trip.most }
  }

  for to, column in bounds {
    for from, trip in column {
      if not (trip.fewest <= exits[to][from] <= trip.most) { return false }
    }
  }

  true
}
