// Estimates who rides from where to where, from counts of who gets on and off at each stop.
// Stops are numbered from 0, in the order that the bus reaches them.

must only panic explicitly

import ./counts { Counts, Fault, first_fault }
import ./fitting { Fit, PassLimit }
import ./mending { Outcome }
import ./period
import ./rounding
import ./settling
import ./tables { Trip }

// Most surveys take far fewer passes. One with many zeros that the counts contradict can take more.
export const default_max_passes: u32 = 100_000

// Why the library won't use what it was given.
pub type Refusal = wrong_size | impossible_counts(Fault) | bad_weight(Trip)

// Fails unless a bus with this many seats could have produced the counts.
export fn check_counts(boardings: [Int], alightings: [Int], seats: u32) fails Refusal {
  claim succeeds == counts.are_possible(boardings, alightings, seats)
  claim if fails :impossible_counts(fault) { fault.is_first(boardings, alightings, seats) }
  claim (fails :wrong_size) == (boardings.size != alightings.size)
  claim never (fails :bad_weight(_))

  if boardings.size != alightings.size { fail :wrong_size }
  if first_fault(boardings, alightings, seats) is some(fault) { fail :impossible_counts(fault) }
}

// Replaces the survey in `table` with the number of riders who make each trip. The trip from one
// stop to another is at `from * stops + to`. Whatever the result says of the fit, the table meets
// both counts exactly. A refusal leaves it as it was.
export fn estimate(
  boardings: [Int],
  alightings: [Int],
  seats: u32,
  edit table: [F64],
  max_passes: PassLimit = default_max_passes,
) -> Fit fails Refusal {
  spec stops = boardings.size

  claim succeeds
    == (counts.are_possible(boardings, alightings, seats) and tables.is_survey(old table, stops))
  claim if succeeds { tables.explains(table, boardings, alightings) }
  claim if succeeds { result.is_honest(max_passes) }
  claim if succeeds and result.is_converged {
    fitted = fitting.fitted_table(old table, boardings, alightings, max_passes)
    tables.is_rounding_of(table, fitted, stops)
  }

  claim if fails { identical(table, old table) }
  claim (fails :wrong_size) == (alightings.size != stops or table.size != stops * stops)
  claim if fails :impossible_counts(fault) { fault.is_first(boardings, alightings, seats) }
  claim if fails :bad_weight(_) { counts.are_possible(boardings, alightings, seats) }
  claim if fails :bad_weight(trip) { trip.has_bad_weight(old table, stops) }

  if boardings.size.checked_mul(boardings.size) != table.size { fail :wrong_size }
  check_counts(boardings, alightings, seats)
  if tables.first_bad_weight(table, boardings.size) is some(trip) { fail :bad_weight(trip) }

  is_unseen = table.map(weight => weight == 0.0)
  fit = fitting.fit(edit table, boardings, alightings, max_passes)
  proposal = rounding.round(table, is_unseen, boardings, alightings, :nearest)
  exits = settling.settle(proposal, boardings, alightings, seats)

  // Otherwise `settle` would cover up a bad rounding, and the caller would never know.
  if fit.is_converged and exits != proposal { panic("a converged fit rounds to meet the counts") }

  tables.write(edit table, exits)
  proof tables.counts_carry_over(table, exits, boardings, alightings)
  fit
}

// Why the library won't use a period. A survey that isn't square fits no run, so `not_square` only
// comes up if there are none.
pub type PeriodRefusal = wrong_size(Size) | not_square | bad_weight(Trip)

// The fit's passes are the most that any run took, and its gap is the sum of the runs' gaps.
pub data Report { fit: Fit, outcomes: List<Outcome> }

// Replaces the survey in `table` with the riders of many runs on one route, and says what became of
// each run. One whose counts are impossible is mended if that changes them by at most `allowance`
// heads, and is otherwise set aside. If the boardings are trusted, a mend changes only alightings.
// A refusal leaves the table as it was.
export fn estimate_period(
  runs: [Counts],
  allowance: u64,
  edit table: [F64],
  max_passes: PassLimit = default_max_passes,
  trusts_boardings: Bool = false,
) -> Report fails PeriodRefusal {
  spec stops = table.size.isqrt()
  spec is_square = stops * stops == table.size
  spec sizes_agree = is_square and every run in runs { run.has_stops(stops) }

  claim succeeds == (sizes_agree and tables.is_survey(old table, stops))
  claim if succeeds {
    result.outcomes.size == runs.size and every at, outcome in result.outcomes {
      outcome.is_right(runs[at], allowance, trusts_boardings)
        and (outcome is :as_counted) == runs[at].is_possible()
    }
  }

  claim if succeeds {
    period.is_table_of(table, mending.used_of(runs, result.outcomes), stops)
  }

  claim if succeeds { result.fit.passes <= max_passes }
  claim if succeeds and result.fit.is_converged {
    sums = period.sums_of(mending.used_counts(runs, result.outcomes), old table, stops, max_passes)
    result.fit.gap <= 0.01 and tables.is_rounding_of(table, sums.trips, stops)
  }

  claim if fails { identical(table, old table) }
  claim if fails :wrong_size(at) {
    at < runs.size
      and not (is_square and runs[at].has_stops(stops))
      and every run in runs[..at] { is_square and run.has_stops(stops) }
  }

  claim (fails :not_square) == (runs.is_empty() and not is_square)
  claim if fails :bad_weight(trip) { sizes_agree and trip.has_bad_weight(old table, stops) }

  stops = table.size.isqrt()
  for at, run in runs {
    if stops * stops != table.size or run.boardings.size != stops or run.alightings.size != stops {
      fail :wrong_size(at)
    }
  }

  if stops * stops != table.size { fail :not_square }
  if tables.first_bad_weight(table, stops) is some(trip) { fail :bad_weight(trip) }

  outcomes = runs.map(run => mending.outcome_of(run, allowance, trusts_boardings))
  fit = period.estimate(mending.used_counts(runs, outcomes), edit table, stops, max_passes)
  Report { fit, outcomes }
}
