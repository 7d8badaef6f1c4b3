// Makes one table for many runs. Each is fitted alone, so that nobody changes buses, and the sums
// are rounded once, so that a light trip isn't rounded away in every run.

import ./bounds { could_carry }
import ./counts { Counts, could_ride }
import ./fitting { Fit, PassLimit }
import ./rounding { max_riders }
import ./settling { is_triangular, meets_counts, riders_from }
import ./tables { is_survey }

// The fitted trips and the counts of some runs, added up.
pub data Sums {
  trips: List<F64>,
  boardings: List<Int>,
  alightings: List<Int>,
  passes: u32,  // The most that any of the runs took.
  gap: F64,
}

pub spec fn total_boardings(runs: [Counts], stops: Int) -> [Int] {
  range_list(0, stops).map(stop => runs.sum(run => run.boardings.get(stop) else 0))
}

pub spec fn total_alightings(runs: [Counts], stops: Int) -> [Int] {
  range_list(0, stops).map(stop => runs.sum(run => run.alightings.get(stop) else 0))
}

pub spec fn are_usable(runs: [Counts], stops: Int) -> Bool {
  every run in runs { run.has_stops(stops) and run.is_possible() }
}

pub spec fn has_room(runs: [Counts], from: Int, to: Int) -> Bool {
  any run in runs { could_ride(run.boardings, run.alightings, from, to) }
}

// Whether the table meets the runs' totals, with only as many on a trip as they could have carried.
pub spec fn is_table_of(table: [F64], runs: [Counts], stops: Int) -> Bool {
  tables.explains(table, total_boardings(runs, stops), total_alightings(runs, stops))
    and every from in 0..stops {
      every to in 0..stops {
        if tables.riders(table, stops, from, to) > 0 { has_room(runs, from, to) }
      }
    }
    and every to in 0..stops {
      every from in 0..to {
        could_carry(runs, from, to, tables.riders(table, stops, from, to))
      }
    }
}

spec fn are_exits_of(exits: [List<Int>], runs: [Counts], stops: Int) -> Bool {
  meets_counts(exits, total_boardings(runs, stops), total_alightings(runs, stops))
    and every to, column in exits {
      every from, riders in column {
        if riders > 0 { has_room(runs, from, to) }
      }
    }
}

// Replaces the survey with the riders of all the runs.
pub fn estimate(runs: [Counts], edit table: [F64], stops: Size, max_passes: PassLimit) -> Fit {
  require table.size == stops * stops

  proved require are_usable(runs, stops), is_survey(table, stops)

  claim is_table_of(table, runs, stops)
  claim result.passes <= max_passes
  claim if result.is_converged {
    result.gap <= 0.01
      and tables.is_rounding_of(table, sums_of(runs, old table, stops, max_passes).trips, stops)
  }

  sums = sums_of(runs, table, stops, max_passes)
  is_unseen = table.map(weight => weight == 0.0)
  proposal = rounding.round(sums.trips, is_unseen, sums.boardings, sums.alightings)
  is_settled = settling.is_settled(proposal, sums.boardings, sums.alightings)
  exits = if is_settled { proposal } else { settle_run_by_run(runs, table, stops, max_passes) }
  tables.write(edit table, exits)
  proof tables.counts_carry_over(table, exits, sums.boardings, sums.alightings)

  // A small gap is enough for the rounding to be settled, unless there are so many trillions of
  // riders that adding the floats lost some.
  is_converged = sums.gap <= fitting.tolerance and is_settled
  Fit { passes: sums.passes, gap: sums.gap, is_converged }
}

// Fits each run alone, and adds them up.
pub fn sums_of(runs: [Counts], survey: [F64], stops: Size, max_passes: PassLimit) -> Sums {
  proved require are_usable(runs, stops), is_survey(survey, stops)

  claim result.boardings == total_boardings(runs, stops)
  claim result.alightings == total_alightings(runs, stops)
  claim every total in result.alightings { total <= max_riders }
  claim is_zero_without_room(result.trips, runs, stops)
  claim result.passes <= max_passes

  var trips = List.filled(survey.size, 0.0), passes: u32 = 0, gap = 0.0
  var boardings = List.filled(stops, 0), alightings = List.filled(stops, 0)
  for at, run in runs {
    // Both totals cover the runs so far, and no trip has riders unless some run has room for it.
    invariant boardings == total_boardings(runs[..at], stops)
    invariant alightings == total_alightings(runs[..at], stops)
    invariant every total in boardings { 0 <= total <= max_riders }
    invariant every total in alightings { 0 <= total <= max_riders }
    invariant is_zero_without_room(trips, runs, stops)

    var fitted = copy survey
    fit = fitting.fit_as_one_of(runs.size, edit fitted, run.boardings, run.alightings, max_passes)
    passes = max(passes, fit.passes)
    gap += fit.gap

    add_trips(edit trips, fitted, run)
    add_counts(edit boardings, run.boardings)
    add_counts(edit alightings, run.alightings)
  }

  Sums { trips, boardings, alightings, passes, gap }
}

spec fn is_zero_without_room(trips: [F64], runs: [Counts], stops: Int) -> Bool {
  trips.size == stops * stops and every from in 0..stops {
    every to in 0..stops { has_room(runs, from, to) or trips[from * stops + to] == 0.0 }
  }
}

// Adds only the trips that the run had room for, so that rule doesn't rest on the fit's floats.
fn add_trips(edit trips: [F64], fitted: [F64], run: Counts) {
  require run.boardings.size == run.alightings.size
  require trips.size == fitted.size == run.boardings.size * run.boardings.size

  claim every from in 0..run.boardings.size {
    every to in 0..run.boardings.size {
      at = from * run.boardings.size + to
      could_ride(run.boardings, run.alightings, from, to) or identical(trips[at], (old trips)[at])
    }
  }

  stops = run.boardings.size
  is_open = fitting.open_trips(run.boardings, run.alightings)
  for at in 0..trips.size {
    if is_open[at / stops][at % stops] { trips[at] += fitted[at] }
  }
}

// It takes two million runs of four billion riders to reach the limit.
fn add_counts(edit totals: [Int], counts: [Int]) {
  require totals.size == counts.size

  proved require every total in totals { total >= 0 }

  claim every stop, total in totals { total == (old totals)[stop] + counts[stop] <= max_riders }

  for stop, count in counts {
    if count > max_riders - totals[stop] { panic("a stop has under 2^53 riders in a period") }
    totals[stop] += count
  }
}

// Meets the counts when the rounded sums don't. Settling the totals could put a rider on a trip
// that no bus had room for, so each run is rounded and settled by itself. What that takes from a
// trip is owed to it in the later runs, which keeps the errors from adding up.
//
// This fits the runs again, since keeping all of their tables would cost every period the memory.
fn settle_run_by_run(
  runs: [Counts],
  survey: [F64],
  stops: Size,
  max_passes: PassLimit,
) -> List<List<Int>> {
  proved require are_usable(runs, stops), is_survey(survey, stops)
  proved require every total in total_alightings(runs, stops) { total <= max_riders }

  claim are_exits_of(result, runs, stops)

  is_unseen = survey.map(weight => weight == 0.0)
  var exits = List.filled_by(stops, to => List.filled(to, 0)), owed = List.filled(survey.size, 0.0)
  for at, run in runs {
    invariant are_exits_of(exits, runs[..at], stops) and owed.size == survey.size

    var fitted = copy survey
    _ = fitting.fit_as_one_of(runs.size, edit fitted, run.boardings, run.alightings, max_passes)
    proposal = rounding.round(fitted, is_unseen, run.boardings, run.alightings, owed)
    ridden = settling.settle(proposal, run.boardings, run.alightings, run.seats)
    exits = plus(exits, ridden)
    for to, column in ridden {
      for from, riders in column {
        owed[from * stops + to] += fitted[from * stops + to] - F64(riders)
      }
    }
  }

  exits
}

fn plus(a: [List<Int>], b: [List<Int>]) -> List<List<Int>> {
  proved require a.size == b.size, is_triangular(a), is_triangular(b)
  proved require every to, column in a {
    every from, riders in column { 0 <= riders <= max_riders and 0 <= b[to][from] <= max_riders }
  }

  claim result.size == a.size and is_triangular(result)
  claim every to, column in result {
    every from, riders in column { riders == a[to][from] + b[to][from] }
  }

  claim every to, column in result { column.sum() == a[to].sum() + b[to].sum() }
  claim every from in 0..a.size {
    riders_from(result, from) == riders_from(a, from) + riders_from(b, from)
  }

  List.filled_by(a.size, to => List.filled_by(to, from => a[to][from] + b[to][from]))
}
