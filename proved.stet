// This file is only here for its proofs. They check the rules for counts against what a table says
// about the riders themselves, so a slip in those rules can't go unnoticed.

import ./bounds { could_carry, most_reaching, most_riders }
import ./counts { Counts, are_possible, could_ride, has_riders_staying, reason_at }
import ./fitting
import ./mending { Outcome, used_before, used_of }
import ./minibus
import ./tables { explains, riders }

// The riders who get on before one stop, and off at or after another.
pub spec fn riding(table: [F64], stops: Int, on_before: Int, off_from: Int) -> Int {
  range_list(0, on_before)
    .sum(from => range_list(off_from, stops).sum(to => riders(table, stops, from, to)))
}

// Everyone in the table has a seat, on the way to every stop.
pub spec fn seats_everyone(table: [F64], stops: Int, seats: Int) -> Bool {
  every stop in 0..=stops { riding(table, stops, stop, stop) <= seats }
}

pub fn estimate_never_overfills(
  boardings: [Int],
  alightings: [Int],
  seats: u32,
  edit table: [F64],
  max_passes: fitting.PassLimit,
) {
  claim if succeeds { seats_everyone(table, boardings.size, seats) }

  _ = minibus.estimate(boardings, alightings, seats, edit table, max_passes)
  proof possible_counts_fit(table, boardings, alightings, seats)
}

// The boardings that the caller gave for a stop, in the first few runs, less those of any that were
// set aside. This never looks at a mend's counts.
pub spec fn fares_at(stop: Int, runs: [Counts], outcomes: [Outcome], end: Int) -> Int {
  require 0 <= end <= runs.size == outcomes.size

  range_list(0, end).sum(at => {
    if outcomes[at] is :set_aside(_) { 0 } else { runs[at].boardings.get(stop) else 0 }
  })
}

// With trusted boardings, the table neither loses a rider who paid nor makes one up.
pub fn trusted_rows_match_the_fares(
  runs: [Counts],
  allowance: u64,
  edit table: [F64],
  max_passes: fitting.PassLimit,
) -> minibus.Report {
  spec stops = table.size.isqrt()

  claim if succeeds {
    result.outcomes.size == runs.size and every from in 0..stops {
      range_list(0, stops).sum(to => riders(table, stops, from, to))
        == fares_at(from, runs, result.outcomes, runs.size)
    }
  }

  report = minibus.estimate_period(runs, allowance, edit table, max_passes, trusts_boardings: true)
  prove every from in 0..stops {
    used_of(runs, report.outcomes).sum(run => run.boardings.get(from) else 0)
      == fares_at(from, runs, report.outcomes, runs.size)
  } by {
    used_runs_keep_their_fares(from, runs, report.outcomes, runs.size)
  }

  report
}

proof fn used_runs_keep_their_fares(stop: Int, runs: [Counts], outcomes: [Outcome], end: Int) {
  require 0 <= end <= runs.size == outcomes.size
  require every at, outcome in outcomes {
    if outcome is :mended(change) { change.counts.boardings == runs[at].boardings }
  }

  claim used_before(runs, outcomes, end).sum(run => run.boardings.get(stop) else 0)
    == fares_at(stop, runs, outcomes, end)

  if end > 0 { used_runs_keep_their_fares(stop, runs, outcomes, end - 1) }
}

// A trip that no run had room for gets nobody.
pub proof fn carried_riders_had_room(runs: [Counts], stops: Int, from: Int, to: Int, count: Int) {
  require 0 <= from < to < stops, every run in runs { run.has_stops(stops) }
  require could_carry(runs, from, to, count), count > 0

  claim any run in runs { could_ride(run.boardings, run.alightings, from, to) }

  prove every run in runs {
    most_riders(run, from, to) <= 0 or could_ride(run.boardings, run.alightings, from, to)
  } by {
    reaching_needs_room(run, stops, from, to)
  }
}

proof fn reaching_needs_room(run: Counts, stops: Int, from: Int, to: Int) {
  require 0 <= from < to < stops, run.has_stops(stops)

  decreases to
  claim if most_reaching(run, from, to) > 0 {
    run.boardings[from] > 0
      and every stop in from + 1..to { has_riders_staying(run.boardings, run.alightings, stop) }
  }

  if to > from + 1 { reaching_needs_room(run, stops, from, to - 1) }
}

// Counts that were taken correctly on a real run are never refused.
pub proof fn real_runs_are_possible(table: [F64], boardings: [Int], alightings: [Int], seats: u32) {
  require explains(table, boardings, alightings), seats_everyone(table, boardings.size, seats)

  claim are_possible(boardings, alightings, seats)

  stops = boardings.size
  prove every stop in 0..stops { reason_at(boardings, alightings, seats, stop) is none } by {
    riding_from_counts(table, boardings, alightings, stop, stop + 1)
    riding_from_counts(table, boardings, alightings, stop + 1, stop + 1)
    riding_bounds(table, stops, stop, stop + 1)
  }
}

// The fit never rules out a trip that somebody really made, however long it is.
pub proof fn real_trips_stay_open(
  table: [F64],
  boardings: [Int],
  alightings: [Int],
  from: Int,
  to: Int,
) {
  require explains(table, boardings, alightings)
  require 0 <= from < boardings.size, 0 <= to < boardings.size
  require riders(table, boardings.size, from, to) > 0

  claim could_ride(boardings, alightings, from, to)

  stops = boardings.size
  row_includes(table, stops, from, 0, stops, to)
  column_includes(table, stops, to, stops, from)
  prove every stop in from + 1..to { has_riders_staying(boardings, alightings, stop) } by {
    riding_from_counts(table, boardings, alightings, stop, stop + 1)
    riding_includes(table, stops, stop, stop + 1, from, to)
  }
}

proof fn riding_includes(
  table: [F64],
  stops: Int,
  on_before: Int,
  off_from: Int,
  from: Int,
  to: Int,
) {
  require tables.is_whole(table, stops), 0 <= from < on_before <= stops, 0 <= off_from <= to < stops

  claim riding(table, stops, on_before, off_from) >= riders(table, stops, from, to)

  riding_bounds(table, stops, on_before - 1, off_from)
  row_includes(table, stops, on_before - 1, off_from, stops, to)
  if from < on_before - 1 {
    riding_includes(table, stops, on_before - 1, off_from, from, to)
  }
}

proof fn row_includes(table: [F64], stops: Int, from: Int, start: Int, end: Int, one: Int) {
  require tables.is_whole(table, stops), 0 <= from < stops, 0 <= start <= end <= stops

  claim range_list(start, end).sum(to => riders(table, stops, from, to))
    >= if start <= one < end { riders(table, stops, from, one) } else { 0 }

  if end > start { row_includes(table, stops, from, start, end - 1, one) }
}

proof fn column_includes(table: [F64], stops: Int, to: Int, end: Int, one: Int) {
  require tables.is_whole(table, stops), 0 <= to < stops, 0 <= end <= stops

  claim range_list(0, end).sum(from => riders(table, stops, from, to))
    >= if 0 <= one < end { riders(table, stops, one, to) } else { 0 }

  if end > 0 { column_includes(table, stops, to, end - 1, one) }
}

proof fn possible_counts_fit(table: [F64], boardings: [Int], alightings: [Int], seats: u32) {
  require explains(table, boardings, alightings), are_possible(boardings, alightings, seats)

  claim seats_everyone(table, boardings.size, seats)

  stops = boardings.size
  prove every stop in 0..=stops { riding(table, stops, stop, stop) <= seats } by {
    riding_from_counts(table, boardings, alightings, stop, stop)
  }
}

proof fn riding_bounds(table: [F64], stops: Int, on_before: Int, off_from: Int) {
  require tables.is_whole(table, stops), 0 <= on_before <= stops, 0 <= off_from <= stops

  claim riding(table, stops, on_before, off_from) >= 0
  claim if off_from == stops { riding(table, stops, on_before, off_from) == 0 }

  if on_before > 0 { riding_bounds(table, stops, on_before - 1, off_from) }
}

// All who have got off so far got on earlier, so they can be subtracted.
proof fn riding_from_counts(
  table: [F64],
  boardings: [Int],
  alightings: [Int],
  on_before: Int,
  off_from: Int,
) {
  require explains(table, boardings, alightings)
  require 0 <= on_before <= boardings.size, 0 <= off_from <= min(on_before + 1, boardings.size)

  decreases on_before + off_from
  claim riding(table, boardings.size, on_before, off_from)
    == boardings[..on_before].sum() - alightings[..off_from].sum()

  stops = boardings.size
  if off_from > 0 {
    to = off_from - 1
    riding_from_counts(table, boardings, alightings, on_before, to)
    one_stop_later(table, stops, on_before, to)
    prove range_list(on_before, stops).sum(from => riders(table, stops, from, to)) == 0
    prove range_list(0, on_before).sum(from => riders(table, stops, from, to)) == alightings[to]
  } else if on_before > 0 {
    riding_from_counts(table, boardings, alightings, on_before - 1, 0)
  }
}

proof fn one_stop_later(table: [F64], stops: Int, on_before: Int, stop: Int) {
  require 0 <= on_before, 0 <= stop < stops

  claim riding(table, stops, on_before, stop)
    == riding(table, stops, on_before, stop + 1)
      + range_list(0, on_before).sum(from => riders(table, stops, from, stop))

  if on_before > 0 { one_stop_later(table, stops, on_before - 1, stop) }
}
