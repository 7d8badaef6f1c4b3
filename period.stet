// Makes one table for many runs. Each is fitted alone, so that nobody changes buses, and the sums
// are rounded once, so that a light trip isn't rounded away in every run.

import ./counts { Counts }
import ./fitting { Fit, PassLimit }
import ./rounding { max_riders }
import ./settling
import ./tables

// The fitted trips and the counts of some runs, added up.
type Sums {
  trips: List<F64>,
  boardings: List<Int>,
  alightings: List<Int>,
  passes: u32 = 0,  // The most that any of the runs took.
  gap: F64 = 0.0,
} where alightings.size == boardings.size, trips.size == boardings.size * boardings.size

// Replaces the survey with the riders of all the runs, whose counts have to be possible.
pub fn estimate(runs: [Counts], edit table: [F64], stops: Size, max_passes: PassLimit) -> Fit {
  require table.size == stops * stops

  var sums = Sums.new(stops)
  for run in runs { sums.add(run, table, runs.size, max_passes) }

  is_unseen = table.map(weight => weight == 0.0)
  proposal = rounding.round(sums.trips, is_unseen, sums.boardings, sums.alightings)
  is_settled = settling.is_settled(proposal, sums.boardings, sums.alightings)
  exits = if is_settled { proposal } else { settle_run_by_run(runs, table, stops, max_passes) }
  tables.write(edit table, exits)

  // A small gap is enough for the rounding to be settled, unless there are so many trillions of
  // riders that adding the floats lost some.
  is_converged = sums.gap <= fitting.tolerance and is_settled
  Fit { passes: sums.passes, gap: sums.gap, is_converged }
}

// Meets the counts when the rounded sums don't. Settling the totals could put a rider on a trip
// that no bus had room for, so each run is rounded and settled by itself. What that takes from a
// trip is owed to it in the later runs, which keeps the errors from adding up.
//
// This fits the runs again, since keeping all of their tables would cost every period the memory.
fn settle_run_by_run(
  runs: [Counts],
  survey: [F64],
  stops: Size,
  max_passes: PassLimit,
) -> List<List<Int>> {
  require survey.size == stops * stops

  is_unseen = survey.map(weight => weight == 0.0)
  var exits = List.filled_by(stops, to => List.filled(to, 0)), owed = List.filled(survey.size, 0.0)
  for run in runs {
    var fitted = copy survey
    _ = fitting.fit_as_one_of(runs.size, edit fitted, run.boardings, run.alightings, max_passes)
    proposal = rounding.round(fitted, is_unseen, run.boardings, run.alightings, owed)
    ridden = settling.settle(proposal, run.boardings, run.alightings, run.seats)
    exits = plus(exits, ridden)
    for to, column in ridden {
      for from, riders in column {
        owed[from * stops + to] += fitted[from * stops + to] - F64(riders)
      }
    }
  }

  exits
}

fn Sums.new(stops: Size) -> Sums {
  zeros = List.filled(stops, 0)
  Sums { trips: List.filled(stops * stops, 0.0), boardings: zeros, alightings: zeros }
}

fn Sums.add(edit self, run: Counts, survey: [F64], runs: Size, max_passes: PassLimit) {
  require survey.size == @trips.size, run.boardings.size == run.alightings.size == @boardings.size

  var fitted = copy survey
  fit = fitting.fit_as_one_of(runs, edit fitted, run.boardings, run.alightings, max_passes)
  @passes = max(@passes, fit.passes)
  @gap += fit.gap

  stops = @boardings.size
  for from, ends in fitting.open_trips(run.boardings, run.alightings) {
    for to, is_open in ends {
      if is_open { @trips[from * stops + to] += fitted[from * stops + to] }
    }
  }

  for stop in 0..stops {
    @boardings[stop] = add_riders(@boardings[stop], run.boardings[stop])
    @alightings[stop] = add_riders(@alightings[stop], run.alightings[stop])
  }
}

// It takes two million runs of four billion riders to reach the limit.
fn add_riders(total: Int, count: Int) -> Int {
  if count > max_riders - total { panic("a stop has under 2^53 riders in a period") }
  total + count
}

fn plus(a: [List<Int>], b: [List<Int>]) -> List<List<Int>> {
  List.filled_by(a.size, to => List.filled_by(to, from => a[to][from] + b[to][from]))
}
