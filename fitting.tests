import ./model { gap_of, plain_fit }
import ./runs {
  Crowd, Party, RealStops, Stops, each_spread_survey, real_run, rough_survey, run_of, scaled_up,
  table_of,
}
import ./totals { expect_forward_only, totals_for, totals_of }

fn fitted(survey: [F64], boardings: [Int], alightings: [Int]) -> List<F64> {
  var table = copy survey
  expect fit(edit table, boardings, alightings, 100_000).is_converged
  table
}

fn is_near(table: [F64], expected: [F64]) -> Bool {
  table.size == expected.size
    and every at, riders in table { (riders - expected[at]).abs() <= 0.02 }
}

test "the fit keeps the survey's odds" {
  // Stops 0 and 1 send 10 riders each to stops 2 and 3. The odds are 9, and 7.5² / 2.5² = 9.
  survey = table_of(4, [(0, 1, 5.0), (0, 2, 9.0), (0, 3, 2.0), (1, 2, 1.0), (1, 3, 2.0)])
  expected = table_of(4, [(0, 2, 7.5), (0, 3, 2.5), (1, 2, 2.5), (1, 3, 7.5)])
  expect is_near(fitted(survey, [10, 10, 0, 0], [0, 0, 10, 10]), expected)
}

test "a zero counts as a trillionth of its stop's heaviest, and a seen weight as itself" {
  // The odds are 9 again, if the trip from stop 0 to stop 3 has a ninth of the other's share. The
  // least share is 1e-200. Nobody gets off at stop 1, so the trip there isn't the heaviest.
  (light, other) = each((0.0, 9e-12), (4e-12, 7.2e-12), (5e-100, 9e-100), (1e-300, 9e-200))
  survey = table_of(4, [(0, 1, 1e6), (0, 2, 5.0), (0, 3, light), (1, 2, 1.0), (1, 3, other)])
  expected = table_of(4, [(0, 2, 7.5), (0, 3, 2.5), (1, 2, 2.5), (1, 3, 7.5)])
  expect is_near(fitted(survey, [10, 10, 0, 0], [0, 0, 10, 10]), expected)
}

test "a zero never counts for more than a seen trip, even one from another stop" {
  survey = table_of(4, [(0, 2, 5.0), (0, 3, 0.0), (1, 2, 1.0), (1, 3, each(1e-13, 1e-100, 1e-300))])
  expected = table_of(4, [(0, 2, 5.0), (0, 3, 5.0), (1, 2, 5.0), (1, 3, 5.0)])
  expect is_near(fitted(survey, [10, 10, 0, 0], [0, 0, 10, 10]), expected)
}

test "nobody rides past a stop where the bus empties" {
  var table = List.filled(9, 1.0)
  expect fit(edit table, [4, 3, 0], [0, 4, 3], 100).passes == 1
  expect table == table_of(3, [(0, 1, 4.0), (1, 2, 3.0)])
}

test "the counts can force a trip that the survey never saw" {
  survey = table_of(3, [(0, 1, 1.0), (1, 2, 1.0)])
  expected = table_of(3, [(0, 1, 3.0), (0, 2, 2.0), (1, 2, 4.0)])
  expect is_near(fitted(survey, [5, 4, 0], [0, 3, 6]), expected)
}

test "running out of passes is reported" {
  var table = table_of(3, [(0, 1, 1.0), (1, 2, 1.0)])
  result = fit(edit table, [5, 4, 0], [0, 3, 6], 2)
  expect result.passes == 2 and not result.is_converged and (result.gap - 4.0).abs() < 1e-6
}

// This has a closed form, which needs no scaling: everyone aboard is equally likely to get off.
test "a flat survey mixes the riders evenly" (stops: Stops, parties: List<Party>) {
  run = run_of(stops, parties)
  var expected = List.filled(stops * stops, 0.0), aboard = List.filled(stops, 0.0), load = 0
  for to in 0..stops {
    for from in 0..to {
      if load > 0 {
        expected[from * stops + to] = aboard[from] * F64(run.alightings[to]) / F64(load)
      }

      aboard[from] -= expected[from * stops + to]
    }

    aboard[to] = F64(run.boardings[to])
    load += run.boardings[to] - run.alightings[to]
  }

  weight = each(0.0, 1.0, 5e-324, F64.max_value())
  expect is_near(
    fitted(List.filled(stops * stops, weight), run.boardings, run.alightings),
    expected,
  )
}

test "any survey is fitted to both counts" (stops: Stops, parties: List<Party>, seed: u8) {
  run = run_of(stops, parties)
  table = fitted(rough_survey(stops, seed), run.boardings, run.alightings)
  expect_forward_only(table, stops)
  (on, off) = totals_of(table, stops)
  (boardings, alightings) = totals_for(run)
  expect is_near(on, boardings) and is_near(off, alightings)
}

// A few of these need tens of thousands of passes, so both fits are cut short at the same one.
test "a real route's fit agrees with the plain one, and reports its true gap" (
  stops: RealStops,
  crowd: Crowd,
  seed: u16,
) {
  run = real_run(stops, crowd, seed)
  survey = rough_survey(stops, seed)
  max_passes: PassLimit = each(3, 1000)
  var table = copy survey
  result = fit(edit table, run.boardings, run.alightings, max_passes)
  expect is_near(table, plain_fit(survey, run, max_passes))
  expect (result.gap - gap_of(table, run)).abs() < 1e-6
}

test "fitting a run as one of one is the same as fitting it alone" (
  stops: Stops,
  parties: List<Party>,
  seed: u8,
) {
  run = run_of(stops, parties)
  max_passes: PassLimit = each(1, 100_000)
  var alone = rough_survey(stops, seed), as_one = rough_survey(stops, seed)
  expect fit_as_one_of(1, edit as_one, run.boardings, run.alightings, max_passes)
    == fit(edit alone, run.boardings, run.alightings, max_passes)
  expect as_one == alone
}

test "a fit that only creeps still gets within its share of the tolerance" {
  // The counts leave nobody for the trip from stop 1 to stop 2. After n plain passes the gap is
  // about 9 / n, so they'd take nearly a million to reach 0.00001.
  survey = table_of(4, [(0, 2, 1.0), (1, 2, 1.0), (1, 3, 1.0)])
  var table = copy survey
  result = fit_as_one_of(1000, edit table, [9, 9, 0, 0], [0, 0, 9, 9], 100_000)
  expect result.gap <= 0.00001 and result.passes < 3000

  table = copy survey
  limit = result.passes - 1
  cut_short = fit_as_one_of(1000, edit table, [9, 9, 0, 0], [0, 0, 9, 9], limit)
  expect cut_short.passes == limit and cut_short.gap > 0.00001
}

test "momentum leads to the same fit as plain scaling, and its true gap is reported" (
  stops: RealStops,
  crowd: Crowd,
  seed: u16,
) {
  run = real_run(stops, crowd, seed)
  survey = rough_survey(stops, seed)
  var table = copy survey
  result = fit_as_one_of(1000, edit table, run.boardings, run.alightings, 100_000)
  expect result.gap <= 0.00001 and (result.gap - gap_of(table, run)).abs() < 1e-9

  // Neither is further from the exact fit than its gap.
  plain = plain_fit(survey, run, 1000, 0.00001)
  slack = result.gap + gap_of(plain, run) + 1e-9
  expect every at, riders in table { (riders - plain[at]).abs() <= slack }
}

test "momentum doesn't run away, with extreme weights and counts and a goal that's out of reach" (
  stops: Stops,
  parties: List<Party>,
  seed: u16,
) {
  var run = run_of(stops, parties)
  if each(false, true) { run = scaled_up(run) }

  var table = each_spread_survey(stops, seed)
  var plain = copy table
  start = fit(edit plain, run.boardings, run.alightings, 20_000)
  result = fit_as_one_of(1 << 40, edit table, run.boardings, run.alightings, 20_000)
  expect table.all(riders => riders.is_finite()) and result.is_converged == start.is_converged
}
