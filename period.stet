// Makes one table for many runs. Each is fitted alone, so that nobody changes buses, and the sums
// are rounded once, so that a light trip isn't rounded away in every run.

import ./bounds { could_carry }
import ./counts { Counts }
import ./fitting { Fit, PassLimit }
import ./rounding { max_riders }
import ./settling
import ./tables { is_survey }
import ./triangles { Exits, is_triangular, meets_counts, riders_from }

// The fitted trips and the counts of some runs, added up.
pub data Sums {
  trips: List<F64>,
  boardings: List<Int>,
  alightings: List<Int>,
  passes: u32,  // The most that any of the runs took.
  gap: F64,
}

pub spec fn total_boardings(runs: [Counts], stops: Int) -> [Int] {
  range_list(0, stops).map(stop => runs.sum(run => run.boardings.get(stop) else 0))
}

pub spec fn total_alightings(runs: [Counts], stops: Int) -> [Int] {
  range_list(0, stops).map(stop => runs.sum(run => run.alightings.get(stop) else 0))
}

pub spec fn are_usable(runs: [Counts], stops: Int) -> Bool {
  every run in runs { run.has_stops(stops) and run.is_possible() }
}

// Whether the table meets the runs' totals, with only as many on a trip as they could have carried.
pub spec fn is_table_of(table: [F64], runs: [Counts], stops: Int) -> Bool {
  tables.explains(table, total_boardings(runs, stops), total_alightings(runs, stops))
    and every to in 0..stops {
      every from in 0..to {
        could_carry(runs, from, to, tables.riders(table, stops, from, to))
      }
    }
}

spec fn are_exits_of(exits: Exits, runs: [Counts], stops: Int) -> Bool {
  meets_counts(exits, total_boardings(runs, stops), total_alightings(runs, stops))
    and every to, column in exits {
      every from, riders in column { could_carry(runs, from, to, riders) }
    }
}

// Replaces the survey with the riders of all the runs.
pub fn estimate(runs: [Counts], edit table: [F64], stops: Size, max_passes: PassLimit) -> Fit {
  require table.size == stops * stops

  proved require are_usable(runs, stops), is_survey(table, stops)

  claim is_table_of(table, runs, stops)
  claim result.passes <= max_passes
  claim if result.is_converged {
    result.gap <= 0.01
      and tables.is_rounding_of(table, sums_of(runs, old table, stops, max_passes).trips, stops)
  }

  sums = sums_of(runs, table, stops, max_passes)
  rounded = round_sums(sums, runs, table, stops)
  exits = rounded else settle_run_by_run(runs, table, stops, max_passes)
  tables.write(edit table, exits)
  proof tables.counts_carry_over(table, exits, sums.boardings, sums.alightings)

  // A small gap is enough for some rounding to do, unless there are so many trillions of
  // riders that adding the floats lost some.
  is_converged = sums.gap <= fitting.tolerance and rounded is not none
  Fit { passes: sums.passes, gap: sums.gap, is_converged }
}

// Fits each run alone, and adds them up.
pub fn sums_of(runs: [Counts], survey: [F64], stops: Size, max_passes: PassLimit) -> Sums {
  proved require are_usable(runs, stops), is_survey(survey, stops)

  claim result.boardings == total_boardings(runs, stops)
  claim result.alightings == total_alightings(runs, stops)
  claim every total in result.alightings { total <= max_riders }
  claim result.trips.size == survey.size
  claim result.passes <= max_passes

  var trips = List.filled(survey.size, 0.0), passes: u32 = 0, gap = 0.0
  var boardings = List.filled(stops, 0), alightings = List.filled(stops, 0)
  for at, run in runs {
    // Both totals cover the runs so far.
    invariant boardings == total_boardings(runs[..at], stops)
    invariant alightings == total_alightings(runs[..at], stops)
    invariant every total in boardings { 0 <= total <= max_riders }
    invariant every total in alightings { 0 <= total <= max_riders }

    var fitted = copy survey
    fit = fitting.fit_as_one_of(runs.size, edit fitted, run.boardings, run.alightings, max_passes)
    passes = max(passes, fit.passes)
    gap += fit.gap

    for trip, riders in fitted { trips[trip] += riders }
    add_counts(edit boardings, run.boardings)
    add_counts(edit alightings, run.alightings)
  }

  Sums { trips, boardings, alightings, passes, gap }
}

// It takes two million runs of four billion riders to reach the limit.
fn add_counts(edit totals: [Int], counts: [Int]) {
  require totals.size == counts.size

  proved require every total in totals { total >= 0 }

  claim every stop, total in totals { total == (old totals)[stop] + counts[stop] <= max_riders }

  for stop, count in counts {
    if count > max_riders - totals[stop] { panic("a stop has under 2^53 riders in a period") }
    totals[stop] += count
  }
}

// Returns the best rounding of the sums that meets the totals and keeps each trip within its
// bounds, if there is one. Even a converged fit is slightly off, so a trip that can have 2 riders
// at most may be fitted as 2.001, which mustn't be rounded up.
fn round_sums(sums: Sums, runs: [Counts], survey: [F64], stops: Size) -> Exits? {
  proved require are_usable(runs, stops), sums.trips.size == survey.size == stops * stops
  proved require sums.boardings == total_boardings(runs, stops)
  proved require sums.alightings == total_alightings(runs, stops)

  claim if result is some(exits) {
    are_exits_of(exits, runs, stops) and rounding.are_rounded(exits, sums.trips, stops)
  }

  trip_bounds = bounds.of_runs(runs, stops)
  is_unseen = survey.map(weight => weight == 0.0)

  // The plain rounding goes first, so that a period of one run breaks ties as that run does alone.
  var exits = rounding.round(sums.trips, is_unseen, sums.boardings, sums.alightings, :nearest)
  if not bounds.are_kept(trip_bounds, exits) {
    exits = rounding.round(
      sums.trips,
      is_unseen,
      sums.boardings,
      sums.alightings,
      :toward_bounds(trip_bounds),
    )
    if not bounds.are_kept(trip_bounds, exits) { return none }
  }

  if settling.is_settled(exits, sums.boardings, sums.alightings) { exits } else { none }
}

// Meets the counts when no rounding of the sums will do. Settling the totals could move a rider to
// another bus, so each run is rounded and settled by itself. What that takes from a trip is owed to
// it in the later runs, which keeps the errors from adding up.
//
// This fits the runs again, since keeping all of their tables would cost every period the memory.
fn settle_run_by_run(runs: [Counts], survey: [F64], stops: Size, max_passes: PassLimit) -> Exits {
  proved require are_usable(runs, stops), is_survey(survey, stops)
  proved require every total in total_alightings(runs, stops) { total <= max_riders }

  claim are_exits_of(result, runs, stops)

  is_unseen = survey.map(weight => weight == 0.0)
  var exits = List.filled_by(stops, to => List.filled(to, 0))
  var owed = List.filled_by(stops, to => List.filled(to, 0.0))
  for at, run in runs {
    invariant are_exits_of(exits, runs[..at], stops)
    invariant owed.size == stops and is_triangular(owed)

    var fitted = copy survey
    _ = fitting.fit_as_one_of(runs.size, edit fitted, run.boardings, run.alightings, max_passes)
    proposal = rounding.round(fitted, is_unseen, run.boardings, run.alightings, :repaying(owed))
    ridden = settling.settle(proposal, run.boardings, run.alightings, run.seats)
    prove every to in 0..stops {
      total_alightings(runs[..at], stops)[to] <= total_alightings(runs, stops)[to]
    }

    exits = plus(exits, ridden)
    for to, column in ridden {
      for from, riders in column { owed[to][from] += fitted[from * stops + to] - F64(riders) }
    }
  }

  exits
}

fn plus(a: Exits, b: Exits) -> Exits {
  proved require a.size == b.size, is_triangular(a), is_triangular(b)
  proved require every to, column in a {
    every from, riders in column { 0 <= riders <= max_riders and 0 <= b[to][from] <= max_riders }
  }

  claim result.size == a.size and is_triangular(result)
  claim every to, column in result {
    every from, riders in column { riders == a[to][from] + b[to][from] }
  }

  claim every to, column in result { column.sum() == a[to].sum() + b[to].sum() }
  claim every from in 0..a.size {
    riders_from(result, from) == riders_from(a, from) + riders_from(b, from)
  }

  List.filled_by(a.size, to => List.filled_by(to, from => a[to][from] + b[to][from]))
}
