// Tests that a single run's table follows the survey.

import random
import ./fitting
import ./minibus { default_max_passes, estimate }
import ./model { can_improve, plain_fit }
import ./runs {
  Crowd, Party, RealStops, Run, Stops, powers_of_ten, real_run, rough_survey, run_of, table_of,
}
import ./totals { expect_meets_counts }

fn estimated(run: Run, survey: [F64]) -> List<F64> {
  var table = copy survey
  expect estimate(run.boardings, run.alightings, u32.max_value(), edit table).is_converged
  table
}

// Surveys whose right answer is known

test "a survey of the true trips gives them back" (stops: Stops, parties: List<Party>) {
  run = run_of(stops, parties)
  expect estimated(run, run.trips.map(riders => riders / 7.0)) == run.trips
}

// This needs no model, since undoing such a bias is what proportional fitting is for.
test "a survey that favors some stops still gives back a real route's true trips" (
  stops: RealStops,
  crowd: Crowd,
  seed: u16,
) {
  run = real_run(stops, crowd, seed)
  var rng = random.new(seed)
  bias_on = List.filled_by(stops, _ => 0.1 + rng.float())
  bias_off = List.filled_by(stops, _ => 0.1 + rng.float())
  survey =
    List.filled_by(stops * stops, at => run.trips[at] * bias_on[at / stops] * bias_off[at % stops])
  expect estimated(run, survey) == run.trips
}

// Scaling undoes a bias for a stop, however large. This needs no model, and so shares no floor or
// other limit with the fit.
test "a survey that saw every trip gives them back, however much it favors some stops" (
  stops: RealStops,
  crowd: Crowd,
  seed: u16,
) {
  var run = real_run(stops, crowd, seed), rng = random.new(seed)
  for from in 0..stops {
    for to in from + 1..stops {
      run.boardings[from] += 1
      run.alightings[to] += 1
      run.trips[from * stops + to] += 1.0
    }
  }

  digits = each(3, 10, 90)
  bias_on = powers_of_ten(stops, digits, edit rng)
  bias_off = powers_of_ten(stops, digits, edit rng)
  survey =
    List.filled_by(stops * stops, at => run.trips[at] * bias_on[at / stops] * bias_off[at % stops])
  expect estimated(run, survey) == run.trips
}

test "a survey that falls off with distance is followed on the longest trips too" {
  // Each stop further makes a trip e times less likely. That's the same for everyone aboard, so the
  // riders from stops 0 and 20 share stops 30 and 39 evenly.
  run = run_of(40, [
    Party { one_end: 0, other_end: 1, riders: 1 },
    Party { one_end: 0, other_end: 30, riders: 4 },
    Party { one_end: 0, other_end: 39, riders: 4 },
    Party { one_end: 20, other_end: 30, riders: 4 },
    Party { one_end: 20, other_end: 39, riders: 4 },
  ])
  table = estimated(run, List.filled_by(1600, at => F64(at / 40 - at % 40).exp()))
  expect [table[30], table[39], table[20 * 40 + 30], table[20 * 40 + 39]] == [4.0, 4.0, 4.0, 4.0]
}

// Rounding the fit

test "each trip is less than a rider from its fitted value" (
  stops: Stops,
  parties: List<Party>,
  seed: u8,
) {
  run = run_of(stops, parties)
  var fitted = rough_survey(stops, seed)
  table = estimated(run, fitted)
  _ = fitting.fit(edit fitted, run.boardings, run.alightings, default_max_passes)
  expect every at, riders in table { (riders - fitted[at]).abs() < 1.0 }
  expect_meets_counts(table, run)
}

test "on a real route, each trip is its plainly fitted value, rounded" (
  stops: RealStops,
  crowd: Crowd,
  seed: u16,
) {
  run = real_run(stops, crowd, seed)
  var table = rough_survey(stops, seed)
  plain = plain_fit(table, run, 1000)
  fit = estimate(run.boardings, run.alightings, u32.max_value(), edit table, 1000)
  expect_meets_counts(table, run)

  // README.md promises this even of a fit that didn't converge, while its gap is below a rider.
  if fit.gap < 1.0 {
    expect every at, riders in table { (riders - plain[at]).abs() < 1.0 + 1e-6 }
  }
}

test "on a real route, no other rounding has fewer riders on unseen trips, or else less error" (
  stops: RealStops,
  crowd: Crowd,
  seed: u16,
) {
  run = real_run(stops, crowd, seed)
  var rng = random.new(seed)

  // The more zeros there are, the more unseen trips the counts force.
  zeros = each(0.0, 0.5, 0.9)
  survey = List.filled_by(stops * stops, _ => if rng.chance(zeros) { 0.0 } else { rng.float() })
  var table = copy survey, fitted = copy survey
  fit = estimate(run.boardings, run.alightings, u32.max_value(), edit table, 1000)
  _ = fitting.fit(edit fitted, run.boardings, run.alightings, 1000)
  if fit.gap < 1.0 {
    expect every at, riders in table { riders == fitted[at].floor() or riders == fitted[at].ceil() }
    expect not can_improve(table, fitted, survey.map(weight => weight == 0.0), stops)
  }
}

// Trips that the survey never saw

test "nobody makes an unseen trip if the seen ones can meet the counts" (
  stops: Stops,
  parties: List<Party>,
  seed: u8,
) {
  run = run_of(stops, parties)
  noise = rough_survey(stops, seed)
  survey =
    List.filled_by(stops * stops, at => if run.trips[at] > 0.0 { 1.0 + noise[at] } else { 0.0 })
  expect every at, riders in estimated(run, survey) { survey[at] > 0.0 or riders == 0.0 }
}

test "a rider is kept off an unseen trip, even at the price of more than two riders of error" {
  // Scaling a column changes no fit, so the fit has these numbers without `tiny`. That includes 0.8
  // riders from stop 0 to stop 3, where the zero counts as 8.15e-12.
  tiny = 8.15e-12 / 0.8
  var table = table_of(6, [
    (0, 3, 0.0),
    (0, 4, 8.15),
    (0, 5, 8.05),
    (1, 3, 1.15 * tiny),
    (1, 4, 1.8),
    (1, 5, 1.05),
    (2, 3, 1.05 * tiny),
    (2, 4, 1.05),
    (2, 5, 1.9),
  ])
  _ = estimate([17, 4, 4, 0, 0, 0], [0, 0, 0, 3, 11, 11], 25, edit table)
  expect table[3..6] == [0.0, 9.0, 8.0]
  expect table[9..12] == [2.0, 1.0, 1.0]
  expect table[15..18] == [1.0, 1.0, 2.0]
}

test "a tie goes against the trip that was never seen, however light the other is" {
  // Both weights count as 1e-200, so each of the four trips is fitted with half a rider.
  (first, second) = each((0.0, 1e-300), (1e-300, 0.0))
  var table = table_of(4, [(0, 2, 1.0), (0, 3, first), (1, 2, 1.0), (1, 3, second)])
  _ = estimate([1, 1, 0, 0], [0, 0, 1, 1], 2, edit table)
  expect table
    == if first == 0.0 {
      table_of(4, [(0, 2, 1.0), (1, 3, 1.0)])
    } else {
      table_of(4, [(0, 3, 1.0), (1, 2, 1.0)])
    }
}

test "a long chain of surveyed trips that the counts contradict can outweigh a zero" {
  // The survey saw only trips of one and two stops. The counts can be met by those alone, but only
  // with odds between them that are 100 times the survey's, at each of 20 stops.
  var parties = List<Party>(), survey = List.filled(400, 0.0)
  for from in 0..19 {
    parties.push(Party { one_end: u8(from), other_end: u8(from + 1), riders: 3 })
    survey[from * 20 + from + 1] = 100.0
    if from == 18 { continue }
    parties.push(Party { one_end: u8(from), other_end: u8(from + 2), riders: 3 })
    survey[from * 20 + from + 2] = 1.0
  }

  expect any at, riders in estimated(run_of(20, parties), survey) {
    survey[at] == 0.0 and riders > 0.0
  }
}
