// Tests what a single run is refused for, and that its counts are met. minibus_survey.tests has how
// its table follows the survey, and minibus_period.tests has periods.

import ./runs {
  Crowd, Party, RealStops, Stops, each_spread_survey, real_run, run_of, scaled_up, scattered_survey,
  table_of,
}
import ./totals { expect_meets_counts }

// Refusals

test "counts are accepted, or refused with a reason" {
  check_counts([2, 0], [0, 2], 19)
  expect check_counts([2, 0], [2], 19) fails :wrong_size
  expect check_counts([2, 0], [0, 2], 1) fails :impossible_counts(Fault {
    stop: 0,
    reason: :overfull,
  })
}

test "a refusal leaves the survey as it was" {
  var table = [7.0, 0.5, 7.0, 7.0]
  expect estimate([2, 0], [0, 2], 1, edit table) fails :impossible_counts(Fault {
    stop: 0,
    reason: :overfull,
  })

  expect estimate([2, 0, 0], [0, 0, 2], 19, edit table) fails :wrong_size
  expect estimate([2, 0], [2], 19, edit table) fails :wrong_size
  expect table == [7.0, 0.5, 7.0, 7.0]
}

test "a bad weight is refused on a forward trip, and ignored on any other" {
  bad = each(-1.0, -0.5, -5e-324, F64.infinity(), -F64.infinity(), 0.0 / 0.0)
  var table = [0.0, bad, 0.0, 0.0]
  expect estimate([2, 0], [0, 2], 19, edit table) fails :bad_weight(Trip { from: 0, to: 1 })

  table = [bad, 1.0, bad, bad]
  _ = estimate([2, 0], [0, 2], 19, edit table)
  expect table == [0.0, 2.0, 0.0, 0.0]
}

test "a bad weight is refused even on a trip that nobody could have made" {
  var table = table_of(3, [(0, 1, 1.0), (1, 2, -0.5)])
  expect estimate([2, 0, 0], [0, 2, 0], 19, edit table) fails :bad_weight(Trip { from: 1, to: 2 })
}

test "the smallest and the largest weights are accepted" {
  var table = [0.0, each(-0.0, 0.0, 5e-324, F64.max_value()), 0.0, 0.0]
  _ = estimate([2, 0], [0, 2], 19, edit table)
  expect table == [0.0, 2.0, 0.0, 0.0]
}

// Meeting the counts

test "a survey becomes whole riders" {
  // The fit sends 3.75 riders on each of the heavier trips, and 1.25 on the lighter ones.
  var table = table_of(4, [(0, 2, 3.0), (0, 3, 1.0), (1, 2, 1.0), (1, 3, 3.0)])
  _ = estimate([5, 5, 0, 0], [0, 0, 5, 5], 16, edit table)
  expect table == table_of(4, [(0, 2, 4.0), (0, 3, 1.0), (1, 2, 1.0), (1, 3, 4.0)])
}

test "a route with no riders has no trips" {
  stops = each(0, 1, 3)
  var table = List.filled(stops * stops, 1.0)
  _ = estimate(List.filled(stops, 0), List.filled(stops, 0), 0, edit table)
  expect table == List.filled(stops * stops, 0.0)
}

test "riders go from one end of a long route to the other" {
  // Two riders make every possible trip.
  stops = each(12, 25, 40)
  boardings = List.filled_by(stops, stop => 2 * (stops - 1 - stop))
  alightings = List.filled_by(stops, stop => 2 * stop)
  var table = List.filled(stops * stops, 1.0)
  expect estimate(boardings, alightings, 800, edit table).is_converged
  expect every at, riders in table {
    riders == if at / stops < at % stops { 2.0 } else { 0.0 }
  }
}

test "the counts are met whatever the weights, their size or the passes" (
  stops: Stops,
  parties: List<Party>,
  weights: List<F64>,
) {
  var run = run_of(stops, parties)
  if each(false, true) { run = scaled_up(run) }

  var table = scattered_survey(stops, weights)
  _ = estimate(run.boardings, run.alightings, u32.max_value(), edit table, each(1, 300))
  expect_meets_counts(table, run)
}

test "no check at run time fails on a real route with extreme weights and counts" (
  stops: RealStops,
  crowd: Crowd,
  seed: u16,
) {
  var run = real_run(stops, crowd, seed)
  if each(false, true) { run = scaled_up(run) }

  var table = each_spread_survey(stops, seed)
  _ = estimate(run.boardings, run.alightings, u32.max_value(), edit table, 1000)
  expect_meets_counts(table, run)
}

// The limit on the passes

// The counts leave nobody for the trip from stop 1 to stop 2, and scaling only creeps toward that.
// After n passes, the gap is `riders / n`, less up to 3% that the unseen trip from stop 0 takes.
fn slow_fit(riders: Int) -> Fit {
  var table = table_of(4, [(0, 2, 1.0), (1, 2, 1.0), (1, 3, 1.0)])
  fit = estimate([riders, riders, 0, 0], [0, 0, riders, riders], u32.max_value(), edit table)
  expect table == table_of(4, [(0, 2, F64(riders)), (1, 3, F64(riders))])
  fit
}

test "a slow fit gets 100,000 passes, unless the caller says otherwise" {
  finished = slow_fit(900)
  expect finished.is_converged and 88_000 < finished.passes < 90_000

  unfinished = slow_fit(2000)
  expect not unfinished.is_converged and unfinished.passes == 100_000
  expect (unfinished.gap - 0.02).abs() < 0.001
}
