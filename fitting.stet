// Fits a survey to the counts by iterative proportional fitting.
//
// A table has a row for each boarding stop and a column for each alighting stop, so the trip from
// one stop to another is at `from * stops + to`.

import ./counts { could_ride, has_riders_staying, load_before }
import ./tables { is_allowed_weight, is_survey }

// The fit ends once its rows miss their counts by this many riders, all together. Any gap below
// one rider is enough for some rounding of the table to match the counts.
pub const tolerance = 0.01

// The most that an unseen trip weighs, as a share of the heaviest trip from the same stop. Scaling
// can't lift a true zero, so a rough survey could otherwise make possible counts unreachable.
const unseen_share = 1e-12

// The least share that any trip has, which keeps the scaling well within the range of a float.
const least_share = 1e-200

pub type PassLimit = u32 where it >= 1

// How near the scaling came to the counts, before any rounding. A fit is unconverged if its passes
// ran out with the gap above the tolerance. A period's also is if no rounding of its sums meets the
// totals within the trips' bounds, however small its gap.
pub data Fit {
  passes: u32,
  gap: F64,  // The riders by which the rows missed their counts, all together.
  is_converged: Bool,
}

// A single run's fit is called converged exactly when its gap is as small as README.md says, and it
// only gives up when its passes have run out.
pub spec fn Fit.is_honest(self, max_passes: Int) -> Bool {
  1 <= @passes <= max_passes
    and @is_converged == (@gap <= 0.01)
    and (@is_converged or @passes == max_passes)
}

// Replaces the survey with a table of fractional riders. The counts have to be possible, and the
// weights of forward trips finite and not negative.
pub fn fit(edit table: [F64], boardings: [Int], alightings: [Int], max_passes: PassLimit) -> Fit {
  require boardings.size == alightings.size, table.size == boardings.size * boardings.size

  proved require is_survey(table, boardings.size)

  claim terminates
  claim result.is_honest(max_passes)
  claim before scale_rows { seed(_, boardings, alightings) returned _ }

  seed(edit table, boardings, alightings)

  var totals = row_totals(table, boardings.size), passes: u32 = 0
  loop {
    decreases max_passes - passes

    scale_rows(edit table, factors_for(boardings, totals))
    scale_columns(edit table, factors_for(alightings, column_totals(table, boardings.size)))
    passes += 1

    // The columns were scaled last, so only the rows can be off.
    totals = row_totals(table, boardings.size)
    gap = gap_between(boardings, totals)
    is_converged = gap <= tolerance
    if is_converged or passes == max_passes { return Fit { passes, gap, is_converged } }
  }
}

// Fits one of several runs whose tables will be added up. Their gaps add up too, so it carries on
// from `fit` until this one's is within its share of the tolerance. For a run that's alone, that
// changes nothing.
pub fn fit_as_one_of(
  runs: Size,
  edit table: [F64],
  boardings: [Int],
  alightings: [Int],
  max_passes: PassLimit,
) -> Fit {
  require boardings.size == alightings.size, table.size == boardings.size * boardings.size

  proved require is_survey(table, boardings.size)

  claim terminates
  claim 1 <= result.passes <= max_passes

  start = fit(edit table, boardings, alightings, max_passes)
  var passes = start.passes, gap = start.gap, momentum = List.filled(boardings.size, 1.0)
  while gap > tolerance / F64(runs) and passes < max_passes {
    decreases max_passes - passes

    scale_with_momentum(edit table, edit momentum, boardings, alightings)
    passes += 1
    gap = gap_between(boardings, row_totals(table, boardings.size))
  }

  Fit { passes, gap, is_converged: gap <= tolerance }
}

// A pass that first repeats what the last one did to the columns (Nesterov's method, with
// restarts). With a sparse survey, plain passes need ten times as many to make the gap ten times
// smaller, and these need about three times. They still only scale rows and columns, so the fit is
// the same.
fn scale_with_momentum(
  edit table: [F64],
  edit momentum: [F64],
  boardings: [Int],
  alightings: [Int],
) {
  require momentum.size == boardings.size == alightings.size
  require table.size == boardings.size * boardings.size

  stops = boardings.size
  scale_columns(edit table, momentum)
  scale_rows(edit table, factors_for(boardings, row_totals(table, stops)))
  totals = column_totals(table, stops)
  factors = factors_for(alightings, totals)
  scale_columns(edit table, factors)

  // If the columns had to be pulled back, the momentum has overshot, and starts again from rest.
  var agreement = 0.0
  for to, total in totals {
    agreement += (F64(alightings[to]) - total) * (momentum[to] - 1.0)
  }

  for to, factor in factors {
    momentum[to] = if agreement < 0.0 { 1.0 } else { momentum[to] * factor }
  }
}

// The table that `fit` leaves. Claims need this, since they can't make a call that edits.
pub fn fitted_table(
  survey: [F64],
  boardings: [Int],
  alightings: [Int],
  max_passes: PassLimit,
) -> List<F64> {
  require boardings.size == alightings.size, survey.size == boardings.size * boardings.size

  proved require is_survey(survey, boardings.size)

  var table = copy survey
  _ = fit(edit table, boardings, alightings, max_passes)
  table
}

// Zeroes each trip that the counts rule out, and gives the others a weight above 0 and up to 1.
// Scaling alone would only creep toward the zeros, and huge weights would overflow its totals.
fn seed(edit table: [F64], boardings: [Int], alightings: [Int]) {
  require boardings.size == alightings.size, table.size == boardings.size * boardings.size

  proved require is_survey(table, boardings.size)

  claim seeds_rows(table, boardings, alightings, boardings.size)

  stops = boardings.size
  is_open = open_trips(boardings, alightings)
  floor = floor_for(table, is_open)
  for from in 0..stops {
    // The rows above are seeded, and the rest still hold the survey.
    invariant seeds_rows(table, boardings, alightings, from)
    invariant every at in from * stops..table.size { identical(table[at], (old table)[at]) }

    seed_row(edit table[from * stops..from * stops + stops], is_open[from], floor)
  }
}

// Whether the first few stops' trips have some weight exactly where the counts allow a rider.
spec fn seeds_rows(table: [F64], boardings: [Int], alightings: [Int], rows: Int) -> Bool {
  stops = boardings.size
  table.size == stops * stops and rows <= stops and every from in 0..rows {
    every to in 0..stops {
      (table[from * stops + to] > 0.0) == could_ride(boardings, alightings, from, to)
    }
  }
}

fn seed_row(edit row: [F64], is_open: [Bool], floor: F64) {
  require row.size == is_open.size

  proved require floor > 0.0
  proved require every to, weight in row {
    if is_open[to] { is_allowed_weight(weight) }
  }

  claim every to, weight in row { (weight > 0.0) == is_open[to] }

  heaviest = heaviest_of(row, is_open)
  for to in 0..row.size {
    share = if heaviest > 0.0 { row[to] / heaviest } else { 1.0 }
    row[to] = if is_open[to] { max(share, floor) } else { 0.0 }
  }
}

// The share that an unseen trip gets. It's no more than any seen trip's, since lifting those too
// would change the survey's odds.
fn floor_for(table: [F64], is_open: [List<Bool>]) -> F64 {
  require table.size == is_open.size * is_open.size

  proved require every from, ends in is_open {
    ends.size == is_open.size and every to in 0..ends.size {
      if ends[to] { is_allowed_weight(table[from * is_open.size + to]) }
    }
  }

  claim result > 0.0

  stops = is_open.size
  var floor = unseen_share
  for from in 0..stops {
    row = table[from * stops..from * stops + stops]
    heaviest = heaviest_of(row, is_open[from])
    for to, weight in row {
      if is_open[from][to] and weight > 0.0 { floor = min(floor, weight / heaviest) }
    }
  }

  max(floor, least_share)
}

fn heaviest_of(row: [F64], is_open: [Bool]) -> F64 {
  require row.size == is_open.size

  var heaviest = 0.0
  for to, weight in row {
    if is_open[to] { heaviest = max(heaviest, weight) }
  }

  heaviest
}

// For each boarding stop and each alighting stop, whether the counts leave room for a rider.
fn open_trips(boardings: [Int], alightings: [Int]) -> List<List<Bool>> {
  require boardings.size == alightings.size

  claim result.size == boardings.size and every ends in result { ends.size == boardings.size }
  claim every from, ends in result {
    every to, is_open in ends { is_open == could_ride(boardings, alightings, from, to) }
  }

  stops = boardings.size
  empties = empties_at(boardings, alightings)
  var trips = List<List<Bool>>()
  for from in 0..stops {
    // Nobody rides past a stop where the bus empties.
    var last = from + 1
    while last < stops and not empties[last] { last += 1 }

    trips.push(
      List.filled_by(stops, to => boardings[from] > 0 and from < to <= last and alightings[to] > 0)
    )
  }

  trips
}

// For each stop, whether the bus is empty once its riders have got off.
fn empties_at(boardings: [Int], alightings: [Int]) -> List<Bool> {
  require boardings.size == alightings.size

  claim result.size == boardings.size
  claim every stop, is_empty in result {
    is_empty != has_riders_staying(boardings, alightings, stop)
  }

  var empties = List<Bool>(), load: i128 = 0
  for stop, on in boardings {
    invariant empties.size == stop and load == load_before(boardings, alightings, stop)

    load -= alightings[stop]
    empties.push(load == 0)
    load += on
  }

  empties
}

// What to multiply each row or column by, to take it from its total to its count.
fn factors_for(counts: [Int], totals: [F64]) -> List<F64> {
  require counts.size == totals.size

  claim result.size == counts.size

  List.filled_by(counts.size, stop => if counts[stop] == 0 {
    0.0
  } else {
    F64(counts[stop]) / totals[stop]
  })
}

// The riders by which the totals miss their counts, all together.
fn gap_between(counts: [Int], totals: [F64]) -> F64 {
  require counts.size == totals.size

  var gap = 0.0
  for stop, total in totals { gap += (total - F64(counts[stop])).abs() }
  gap
}

// Once the table is seeded, only forward trips have riders, so these four skip the rest.

fn row_totals(table: [F64], stops: Size) -> List<F64> {
  require table.size == stops * stops

  claim result.size == stops

  List.filled_by(stops, from => {
    var total = 0.0
    for riders in table[from * stops + from + 1..from * stops + stops] { total += riders }
    total
  })
}

fn column_totals(table: [F64], stops: Size) -> List<F64> {
  require table.size == stops * stops

  claim result.size == stops

  var totals = List.filled(stops, 0.0)
  for from in 0..stops {
    row = table[from * stops..from * stops + stops]
    for to in from + 1..stops { totals[to] += row[to] }
  }

  totals
}

fn scale_rows(edit table: [F64], factors: [F64]) {
  require table.size == factors.size * factors.size

  stops = factors.size
  for from, factor in factors {
    edit row = table[from * stops..from * stops + stops]
    for to in from + 1..stops { row[to] *= factor }
  }
}

fn scale_columns(edit table: [F64], factors: [F64]) {
  require table.size == factors.size * factors.size

  stops = factors.size
  for from in 0..stops {
    edit row = table[from * stops..from * stops + stops]
    for to in from + 1..stops { row[to] *= factors[to] }
  }
}
