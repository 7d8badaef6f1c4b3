// Tests a period whose runs may be miscounted. period.tests has how possible runs are added up.

import ./counts { Counts, Fault }
import ./fitting { PassLimit }
import ./mending { Mend, Outcome }
import ./minibus { default_max_passes, estimate, estimate_period }
import ./runs { bus, real_run, rough_survey, table_of }
import ./tables { Trip }

fn flat_survey(stops: Size) -> List<F64> { List.filled(stops * stops, 1.0) }

// Estimates a period that has to converge, and returns its outcomes and its table.
fn period_of(
  survey: [F64],
  runs: [Counts],
  allowance: u64,
  trusts_boardings: Bool = false,
) -> (List<Outcome>, List<F64>) {
  var table = copy survey
  report = estimate_period(runs, allowance, edit table, default_max_passes, trusts_boardings)
  expect report.fit.is_converged
  (report.outcomes, table)
}

// Refusals

test "a period is refused for its sizes, and then for its weights" {
  var survey = flat_survey(3)
  survey[2] = -1.0
  var table = copy survey
  runs = [bus([5, 2, 0], [0, 3, 4]), bus([3, 2, 0], [0, 4, 2])]
  misfit = each(bus([4, 0, 0, 0], [0, 0, 4, 0]), bus([4, 0, 0], [0, 4]), bus([4, 0], [0, 4, 0]))
  expect estimate_period(runs + [misfit, misfit], 0, edit table) fails :wrong_size(2)
  expect estimate_period([misfit] + runs, 0, edit table) fails :wrong_size(0)
  expect estimate_period(runs, 0, edit table) fails :bad_weight(Trip { from: 0, to: 2 })
  expect estimate_period([], 0, edit table) fails :bad_weight(Trip { from: 0, to: 2 })
  expect table == survey
}

test "a survey that isn't square is refused, with or without runs" {
  var table = List.filled(10, 1.0)
  expect estimate_period([bus([5, 2, 0], [0, 3, 4])], 0, edit table) fails :wrong_size(0)
  expect estimate_period([], 0, edit table) fails :not_square
  expect table == List.filled(10, 1.0)
}

// Mending runs, and setting them aside

test "a period's impossible runs are mended or set aside, and reported in order" {
  runs = [bus([5, 2, 0], [0, 3, 4]), bus([3, 2, 0], [0, 4, 2]), bus([5, 2, 0], [0, 3, 3])]
  short = Fault { stop: 1, reason: :negative_load }
  left = Fault { stop: 2, reason: :left_aboard }

  // No bus is overfull, so trusting the boardings changes nothing.
  trusts_boardings = each(false, true)
  (outcomes, table) = period_of(flat_survey(3), runs, 1, trusts_boardings)
  expect outcomes == [
    :as_counted,
    :mended(Mend { fault: short, counts: bus([3, 2, 0], [0, 3, 2]), size: 1 }),
    :mended(Mend { fault: left, counts: bus([5, 2, 0], [0, 3, 4]), size: 1 }),
  ]
  expect table == table_of(3, [(0, 1, 9.0), (0, 2, 4.0), (1, 2, 6.0)])

  (strict_outcomes, strict_table) = period_of(flat_survey(3), runs, 0, trusts_boardings)
  expect strict_outcomes == [:as_counted, :set_aside(short), :set_aside(left)]
  expect strict_table == table_of(3, [(0, 1, 3.0), (0, 2, 2.0), (1, 2, 2.0)])
}

test "each run of a period has its own seats" {
  runs = [bus([17, 2, 0], [0, 3, 16], 16), bus([17, 2, 0], [0, 3, 16], 19)]
  fault = Fault { stop: 0, reason: :overfull }

  (outcomes, table) = period_of(flat_survey(3), runs, 2)
  mend = Mend { fault, counts: bus([16, 2, 0], [0, 3, 15], 16), size: 2 }
  expect outcomes == [:mended(mend), :as_counted]
  expect table == table_of(3, [(0, 1, 6.0), (0, 2, 27.0), (1, 2, 4.0)])

  (strict_outcomes, strict_table) = period_of(flat_survey(3), runs, 1)
  expect strict_outcomes == [:set_aside(fault), :as_counted]
  expect strict_table == table_of(3, [(0, 1, 3.0), (0, 2, 14.0), (1, 2, 2.0)])
}

test "runs with negative counts add nothing to a period" {
  runs = [bus([2, 0, 1], [1, 0, 2]), bus([2, -1, 0], [0, 0, 1]), bus([1, 0, 0], [0, 2, -1])]
  (outcomes, table) = period_of(flat_survey(3), runs, 100)
  fault = Fault { stop: 0, reason: :negative_load }
  expect outcomes == [
    :mended(Mend { fault, counts: bus([2, 0, 0], [0, 0, 2]), size: 2 }),
    :set_aside(Fault { stop: 1, reason: :negative_count }),
    :set_aside(Fault { stop: 1, reason: :negative_load }),
  ]
  expect table == table_of(3, [(0, 2, 2.0)])
  expect period_of(flat_survey(3), runs[1..], 100).1 == List.filled(9, 0.0)
  expect period_of(flat_survey(3), [], 100).1 == List.filled(9, 0.0)
}

test "runs that are set aside don't change how the others are fitted" (seed: u16) {
  run = real_run(25, :busy, seed)
  good = bus(run.boardings, run.alightings, 1000)
  bad = bus(run.boardings, run.alightings, 0)
  var table = rough_survey(25, seed), alone = rough_survey(25, seed)
  expect estimate_period([bad, good, bad], 0, edit table).fit
    == estimate(good.boardings, good.alightings, good.seats, edit alone)
  expect table == alone
}

// Trusting the boardings

test "a missed alighting on a full bus costs a rider, unless the boardings are trusted" {
  runs = [bus([16, 3, 0], [0, 2, 16], 16)]
  fault = Fault { stop: 1, reason: :overfull }

  (outcomes, trusted) = period_of(flat_survey(3), runs, 1, trusts_boardings: true)
  expect outcomes == [:mended(Mend { fault, counts: bus([16, 3, 0], [0, 3, 16], 16), size: 1 })]
  expect trusted == table_of(3, [(0, 1, 3.0), (0, 2, 13.0), (1, 2, 3.0)])

  // This makes the call itself, to test the library's default and not the helper's.
  var table = flat_survey(3)
  expect estimate_period(runs, 1, edit table).outcomes
    == [:mended(Mend { fault, counts: bus([16, 2, 0], [0, 2, 16], 16), size: 1 })]
  expect table == table_of(3, [(0, 1, 2.0), (0, 2, 14.0), (1, 2, 2.0)])
}

test "a run with trusted boardings is used only if the allowance covers its mend" {
  runs = [bus([19, 2, 0, 0], [0, 0, 20, 1])]
  fault = Fault { stop: 1, reason: :overfull }

  (outcomes, table) = period_of(flat_survey(4), runs, 4, trusts_boardings: true)
  expect outcomes == [:mended(Mend { fault, counts: bus([19, 2, 0, 0], [0, 2, 19, 0]), size: 4 })]
  expect table == table_of(4, [(0, 1, 2.0), (0, 2, 17.0), (1, 2, 2.0)])

  (strict_outcomes, strict_table) = period_of(flat_survey(4), runs, 3, trusts_boardings: true)
  expect strict_outcomes == [:set_aside(fault)]
  expect strict_table == List.filled(16, 0.0)
}

test "buses that are overfull twice keep their trusted boardings" {
  runs = List.filled(8, bus([16, 1, 2, 0], [0, 0, 1, 16], 16))
  fault = Fault { stop: 1, reason: :overfull }
  mend = Mend { fault, counts: bus([16, 1, 2, 0], [0, 1, 2, 16], 16), size: 2 }

  (outcomes, table) = period_of(flat_survey(4), runs, 2, trusts_boardings: true)
  expect outcomes == List.filled(8, Outcome.mended(mend))
  expect table == table_of(4, [
    (0, 1, 8.0),
    (0, 2, 15.0),
    (0, 3, 105.0),
    (1, 2, 1.0),
    (1, 3, 7.0),
    (2, 3, 16.0),
  ])
}

test "a run whose trusted boardings are impossible adds nothing to any row" {
  runs = [bus([17, 2, 0], [0, 3, 16], 16), bus([5, 2, 0], [0, 3, 4]), bus([5, 2, 1], [0, 3, 4])]
  (outcomes, table) = period_of(flat_survey(3), runs, 100, trusts_boardings: true)
  expect outcomes == [
    :set_aside(Fault { stop: 0, reason: :overfull }),
    :as_counted,
    :set_aside(Fault { stop: 2, reason: :left_aboard }),
  ]
  expect table == table_of(3, [(0, 1, 3.0), (0, 2, 2.0), (1, 2, 2.0)])
}

// Keeping riders on their buses

test "runs that each allow only one table give the sum of those tables" {
  runs = [bus([3, 1, 0, 0], [0, 1, 3, 0]), bus([2, 1, 0, 0], [0, 1, 0, 2])]
  max_passes: PassLimit = each(default_max_passes, 1)
  var table = table_of(4, [(0, 3, 1.0), (1, 2, 1.0), (1, 3, 1.0), (2, 3, 1.0)])
  report = estimate_period(runs, 0, edit table, max_passes)
  expect report.fit.is_converged or max_passes == 1
  expect table == table_of(4, [(0, 1, 2.0), (0, 2, 2.0), (0, 3, 1.0), (1, 2, 1.0), (1, 3, 1.0)])
}

test "a trip gets no more riders than the runs could have carried on it, as mended" {
  // Each run can carry one rider at most from stop 0 to stop 2.
  (last_off, allowance, trusts_boardings) = each((2, 0, false), (1, 1, false), (1, 1, true))
  runs = [bus([1, 2, 0, 0], [0, 0, 2, 1]), bus([3, 1, 0, 0], [0, 1, 1, last_off])]
  survey = table_of(4, [(0, 2, 1.0), (1, 3, 1.0), (2, 3, 1.0)])
  (_, table) = period_of(survey, runs, u64(allowance), trusts_boardings)
  expect table == table_of(4, [(0, 1, 1.0), (0, 2, 2.0), (0, 3, 1.0), (1, 2, 1.0), (1, 3, 2.0)])
}
