import random
import ./mending { Mend }
import ./model { can_improve, plain_fit }
import ./runs {
  Crowd, Party, RealStops, Run, Stops, bus, each_spread_survey, powers_of_ten, real_run,
  rough_survey, run_of, scaled_up, scattered_survey, table_of,
}
import ./totals { expect_meets_counts }

test "counts are accepted, or refused with a reason" {
  check_counts([2, 0], [0, 2], 19)
  expect check_counts([2, 0], [2], 19) fails :wrong_size
  expect check_counts([2, 0], [0, 2], 1) fails :impossible_counts(Fault {
    stop: 0,
    reason: :overfull,
  })
}

fn estimated(run: Run, survey: [F64]) -> List<F64> {
  var table = copy survey
  expect estimate(run.boardings, run.alightings, u32.max_value(), edit table).is_converged
  table
}

test "a survey becomes whole riders" {
  // The fit sends 3.75 riders on each of the heavier trips, and 1.25 on the lighter ones.
  var table = table_of(4, [(0, 2, 3.0), (0, 3, 1.0), (1, 2, 1.0), (1, 3, 3.0)])
  _ = estimate([5, 5, 0, 0], [0, 0, 5, 5], 16, edit table)
  expect table == table_of(4, [(0, 2, 4.0), (0, 3, 1.0), (1, 2, 1.0), (1, 3, 4.0)])
}

test "a route with no riders has no trips" {
  stops = each(0, 1, 3)
  var table = List.filled(stops * stops, 1.0)
  _ = estimate(List.filled(stops, 0), List.filled(stops, 0), 0, edit table)
  expect table == List.filled(stops * stops, 0.0)
}

test "a refusal leaves the survey as it was" {
  var table = [7.0, 0.5, 7.0, 7.0]
  expect estimate([2, 0], [0, 2], 1, edit table) fails :impossible_counts(Fault {
    stop: 0,
    reason: :overfull,
  })

  expect estimate([2, 0, 0], [0, 0, 2], 19, edit table) fails :wrong_size
  expect estimate([2, 0], [2], 19, edit table) fails :wrong_size
  expect table == [7.0, 0.5, 7.0, 7.0]
}

test "a bad weight is refused on a forward trip, and ignored on any other" {
  bad = each(-1.0, -0.5, -5e-324, F64.infinity(), -F64.infinity(), 0.0 / 0.0)
  var table = [0.0, bad, 0.0, 0.0]
  expect estimate([2, 0], [0, 2], 19, edit table) fails :bad_weight(Trip { from: 0, to: 1 })

  table = [bad, 1.0, bad, bad]
  _ = estimate([2, 0], [0, 2], 19, edit table)
  expect table == [0.0, 2.0, 0.0, 0.0]
}

test "the smallest and the largest weights are accepted" {
  var table = [0.0, each(-0.0, 0.0, 5e-324, F64.max_value()), 0.0, 0.0]
  _ = estimate([2, 0], [0, 2], 19, edit table)
  expect table == [0.0, 2.0, 0.0, 0.0]
}

test "a bad weight is refused even on a trip that nobody could have made" {
  var table = table_of(3, [(0, 1, 1.0), (1, 2, -0.5)])
  expect estimate([2, 0, 0], [0, 2, 0], 19, edit table) fails :bad_weight(Trip { from: 1, to: 2 })
}

// The counts leave nobody for the trip from stop 1 to stop 2, and scaling only creeps toward that.
// After n passes, the gap is `riders / n`, less up to 3% that the unseen trip from stop 0 takes.
fn slow_fit(riders: Int) -> Fit {
  var table = table_of(4, [(0, 2, 1.0), (1, 2, 1.0), (1, 3, 1.0)])
  fit = estimate([riders, riders, 0, 0], [0, 0, riders, riders], u32.max_value(), edit table)
  expect table == table_of(4, [(0, 2, F64(riders)), (1, 3, F64(riders))])
  fit
}

test "a slow fit gets 100,000 passes, unless the caller says otherwise" {
  finished = slow_fit(900)
  expect finished.is_converged and 88_000 < finished.passes < 90_000

  unfinished = slow_fit(2000)
  expect not unfinished.is_converged and unfinished.passes == 100_000
  expect (unfinished.gap - 0.02).abs() < 0.001
}

test "a survey of the true trips gives them back" (stops: Stops, parties: List<Party>) {
  run = run_of(stops, parties)
  expect estimated(run, run.trips.map(riders => riders / 7.0)) == run.trips
}

test "nobody makes an unseen trip if the seen ones can meet the counts" (
  stops: Stops,
  parties: List<Party>,
  seed: u8,
) {
  run = run_of(stops, parties)
  noise = rough_survey(stops, seed)
  survey =
    List.filled_by(stops * stops, at => if run.trips[at] > 0.0 { 1.0 + noise[at] } else { 0.0 })
  expect every at, riders in estimated(run, survey) { survey[at] > 0.0 or riders == 0.0 }
}

test "each trip is less than a rider from its fitted value" (
  stops: Stops,
  parties: List<Party>,
  seed: u8,
) {
  run = run_of(stops, parties)
  var fitted = rough_survey(stops, seed)
  table = estimated(run, fitted)
  _ = fitting.fit(edit fitted, run.boardings, run.alightings, default_max_passes)
  expect every at, riders in table { (riders - fitted[at]).abs() < 1.0 }
  expect_meets_counts(table, run)
}

test "the counts are met whatever the weights, their size or the passes" (
  stops: Stops,
  parties: List<Party>,
  weights: List<F64>,
) {
  var run = run_of(stops, parties)
  if each(false, true) { run = scaled_up(run) }

  var table = scattered_survey(stops, weights)
  _ = estimate(run.boardings, run.alightings, u32.max_value(), edit table, each(1, 300))
  expect_meets_counts(table, run)
}

test "on a real route, each trip is its plainly fitted value, rounded" (
  stops: RealStops,
  crowd: Crowd,
  seed: u16,
) {
  run = real_run(stops, crowd, seed)
  var table = rough_survey(stops, seed)
  plain = plain_fit(table, run, 1000)
  fit = estimate(run.boardings, run.alightings, u32.max_value(), edit table, 1000)
  expect_meets_counts(table, run)

  // README.md promises this even of a fit that didn't converge, while its gap is below a rider.
  if fit.gap < 1.0 {
    expect every at, riders in table { (riders - plain[at]).abs() < 1.0 + 1e-6 }
  }
}

test "on a real route, no other rounding has fewer riders on unseen trips, or else less error" (
  stops: RealStops,
  crowd: Crowd,
  seed: u16,
) {
  run = real_run(stops, crowd, seed)
  var rng = random.new(seed)

  // The more zeros there are, the more unseen trips the counts force.
  zeros = each(0.0, 0.5, 0.9)
  survey = List.filled_by(stops * stops, _ => if rng.chance(zeros) { 0.0 } else { rng.float() })
  var table = copy survey, fitted = copy survey
  fit = estimate(run.boardings, run.alightings, u32.max_value(), edit table, 1000)
  _ = fitting.fit(edit fitted, run.boardings, run.alightings, 1000)
  if fit.gap < 1.0 {
    expect every at, riders in table { riders == fitted[at].floor() or riders == fitted[at].ceil() }
    expect not can_improve(table, fitted, survey.map(weight => weight == 0.0), stops)
  }
}

test "a rider is kept off an unseen trip, even at the price of more than two riders of error" {
  // Scaling a column changes no fit, so the fit has these numbers without `tiny`. That includes 0.8
  // riders from stop 0 to stop 3, where the zero counts as 8.15e-12.
  tiny = 8.15e-12 / 0.8
  var table = table_of(6, [
    (0, 3, 0.0),
    (0, 4, 8.15),
    (0, 5, 8.05),
    (1, 3, 1.15 * tiny),
    (1, 4, 1.8),
    (1, 5, 1.05),
    (2, 3, 1.05 * tiny),
    (2, 4, 1.05),
    (2, 5, 1.9),
  ])
  _ = estimate([17, 4, 4, 0, 0, 0], [0, 0, 0, 3, 11, 11], 25, edit table)
  expect table[3..6] == [0.0, 9.0, 8.0]
  expect table[9..12] == [2.0, 1.0, 1.0]
  expect table[15..18] == [1.0, 1.0, 2.0]
}

test "a tie goes against the trip that was never seen, however light the other is" {
  // Both weights count as 1e-200, so each of the four trips is fitted with half a rider.
  (first, second) = each((0.0, 1e-300), (1e-300, 0.0))
  var table = table_of(4, [(0, 2, 1.0), (0, 3, first), (1, 2, 1.0), (1, 3, second)])
  _ = estimate([1, 1, 0, 0], [0, 0, 1, 1], 2, edit table)
  expect table
    == if first == 0.0 {
      table_of(4, [(0, 2, 1.0), (1, 3, 1.0)])
    } else {
      table_of(4, [(0, 3, 1.0), (1, 2, 1.0)])
    }
}

// This needs no model, since undoing such a bias is what proportional fitting is for.
test "a survey that favors some stops still gives back a real route's true trips" (
  stops: RealStops,
  crowd: Crowd,
  seed: u16,
) {
  run = real_run(stops, crowd, seed)
  var rng = random.new(seed)
  bias_on = List.filled_by(stops, _ => 0.1 + rng.float())
  bias_off = List.filled_by(stops, _ => 0.1 + rng.float())
  survey =
    List.filled_by(stops * stops, at => run.trips[at] * bias_on[at / stops] * bias_off[at % stops])
  expect estimated(run, survey) == run.trips
}

test "riders go from one end of a long route to the other" {
  // Two riders make every possible trip.
  stops = each(12, 25, 40)
  boardings = List.filled_by(stops, stop => 2 * (stops - 1 - stop))
  alightings = List.filled_by(stops, stop => 2 * stop)
  var table = List.filled(stops * stops, 1.0)
  expect estimate(boardings, alightings, 800, edit table).is_converged
  expect every at, riders in table {
    riders == if at / stops < at % stops { 2.0 } else { 0.0 }
  }
}

test "a long chain of surveyed trips that the counts contradict can outweigh a zero" {
  // The survey saw only trips of one and two stops. The counts can be met by those alone, but only
  // with odds between them that are 100 times the survey's, at each of 20 stops.
  var parties = List<Party>(), survey = List.filled(400, 0.0)
  for from in 0..19 {
    parties.push(Party { one_end: u8(from), other_end: u8(from + 1), riders: 3 })
    survey[from * 20 + from + 1] = 100.0
    if from == 18 { continue }
    parties.push(Party { one_end: u8(from), other_end: u8(from + 2), riders: 3 })
    survey[from * 20 + from + 2] = 1.0
  }

  expect any at, riders in estimated(run_of(20, parties), survey) {
    survey[at] == 0.0 and riders > 0.0
  }
}

test "no check at run time fails on a real route with extreme weights and counts" (
  stops: RealStops,
  crowd: Crowd,
  seed: u16,
) {
  var run = real_run(stops, crowd, seed)
  if each(false, true) { run = scaled_up(run) }

  var table = each_spread_survey(stops, seed)
  _ = estimate(run.boardings, run.alightings, u32.max_value(), edit table, 1000)
  expect_meets_counts(table, run)
}

test "a survey that falls off with distance is followed on the longest trips too" {
  // Each stop further makes a trip e times less likely. That's the same for everyone aboard, so the
  // riders from stops 0 and 20 share stops 30 and 39 evenly.
  run = run_of(40, [
    Party { one_end: 0, other_end: 1, riders: 1 },
    Party { one_end: 0, other_end: 30, riders: 4 },
    Party { one_end: 0, other_end: 39, riders: 4 },
    Party { one_end: 20, other_end: 30, riders: 4 },
    Party { one_end: 20, other_end: 39, riders: 4 },
  ])
  table = estimated(run, List.filled_by(1600, at => F64(at / 40 - at % 40).exp()))
  expect [table[30], table[39], table[20 * 40 + 30], table[20 * 40 + 39]] == [4.0, 4.0, 4.0, 4.0]
}

// Scaling undoes a bias for a stop, however large. This needs no model, and so shares no floor or
// other limit with the fit.
test "a survey that saw every trip gives them back, however much it favors some stops" (
  stops: RealStops,
  crowd: Crowd,
  seed: u16,
) {
  var run = real_run(stops, crowd, seed), rng = random.new(seed)
  for from in 0..stops {
    for to in from + 1..stops {
      run.boardings[from] += 1
      run.alightings[to] += 1
      run.trips[from * stops + to] += 1.0
    }
  }

  digits = each(3, 10, 90)
  bias_on = powers_of_ten(stops, digits, edit rng)
  bias_off = powers_of_ten(stops, digits, edit rng)
  survey =
    List.filled_by(stops * stops, at => run.trips[at] * bias_on[at / stops] * bias_off[at % stops])
  expect estimated(run, survey) == run.trips
}

// Estimates a period on three stops, where every weight is 1.
fn period_of(
  runs: [Counts],
  allowance: u64,
  trusts_boardings: Bool = false,
) -> (List<Outcome>, List<F64>) {
  var table = List.filled(9, 1.0)
  report = estimate_period(runs, allowance, edit table, default_max_passes, trusts_boardings)
  expect report.fit.is_converged
  (report.outcomes, table)
}

test "a period's impossible runs are mended or set aside, and reported in order" {
  runs = [bus([5, 2, 0], [0, 3, 4]), bus([3, 2, 0], [0, 4, 2]), bus([5, 2, 0], [0, 3, 3])]
  short = Fault { stop: 1, reason: :negative_load }
  left = Fault { stop: 2, reason: :left_aboard }

  // No bus is overfull, so trusting the boardings changes nothing.
  trusts_boardings = each(false, true)
  (outcomes, table) = period_of(runs, 1, trusts_boardings)
  expect outcomes == [
    :as_counted,
    :mended(Mend { fault: short, counts: bus([3, 2, 0], [0, 3, 2]), size: 1 }),
    :mended(Mend { fault: left, counts: bus([5, 2, 0], [0, 3, 4]), size: 1 }),
  ]
  expect table == table_of(3, [(0, 1, 9.0), (0, 2, 4.0), (1, 2, 6.0)])

  (strict_outcomes, strict_table) = period_of(runs, 0, trusts_boardings)
  expect strict_outcomes == [:as_counted, :set_aside(short), :set_aside(left)]
  expect strict_table == table_of(3, [(0, 1, 3.0), (0, 2, 2.0), (1, 2, 2.0)])
}

test "each run of a period has its own seats" {
  runs = [bus([17, 2, 0], [0, 3, 16], 16), bus([17, 2, 0], [0, 3, 16], 19)]
  fault = Fault { stop: 0, reason: :overfull }

  (outcomes, table) = period_of(runs, 2)
  mend = Mend { fault, counts: bus([16, 2, 0], [0, 3, 15], 16), size: 2 }
  expect outcomes == [:mended(mend), :as_counted]
  expect table == table_of(3, [(0, 1, 6.0), (0, 2, 27.0), (1, 2, 4.0)])

  (strict_outcomes, strict_table) = period_of(runs, 1)
  expect strict_outcomes == [:set_aside(fault), :as_counted]
  expect strict_table == table_of(3, [(0, 1, 3.0), (0, 2, 14.0), (1, 2, 2.0)])
}

test "a missed alighting on a full bus costs a rider, unless the boardings are trusted" {
  runs = [bus([16, 3, 0], [0, 2, 16], 16)]
  fault = Fault { stop: 1, reason: :overfull }

  (outcomes, trusted) = period_of(runs, 1, trusts_boardings: true)
  expect outcomes == [:mended(Mend { fault, counts: bus([16, 3, 0], [0, 3, 16], 16), size: 1 })]
  expect trusted == table_of(3, [(0, 1, 3.0), (0, 2, 13.0), (1, 2, 3.0)])

  var table = List.filled(9, 1.0)
  expect estimate_period(runs, 1, edit table).outcomes
    == [:mended(Mend { fault, counts: bus([16, 2, 0], [0, 2, 16], 16), size: 1 })]
  expect table == table_of(3, [(0, 1, 2.0), (0, 2, 14.0), (1, 2, 2.0)])
}

test "a run with trusted boardings is used only if the allowance covers its mend" {
  runs = [bus([19, 2, 0, 0], [0, 0, 20, 1])]
  fault = Fault { stop: 1, reason: :overfull }

  var table = List.filled(16, 1.0)
  expect estimate_period(runs, 4, edit table, trusts_boardings: true).outcomes
    == [:mended(Mend { fault, counts: bus([19, 2, 0, 0], [0, 2, 19, 0]), size: 4 })]
  expect table == table_of(4, [(0, 1, 2.0), (0, 2, 17.0), (1, 2, 2.0)])

  table = List.filled(16, 1.0)
  expect estimate_period(runs, 3, edit table, trusts_boardings: true).outcomes
    == [:set_aside(fault)]
  expect table == List.filled(16, 0.0)
}

test "buses that are overfull twice keep their trusted boardings" {
  runs = List.filled(8, bus([16, 1, 2, 0], [0, 0, 1, 16], 16))
  fault = Fault { stop: 1, reason: :overfull }
  mend = Mend { fault, counts: bus([16, 1, 2, 0], [0, 1, 2, 16], 16), size: 2 }

  var table = List.filled(16, 1.0)
  expect estimate_period(runs, 2, edit table, trusts_boardings: true).outcomes
    == List.filled(8, Outcome.mended(mend))
  expect table == table_of(4, [
    (0, 1, 8.0),
    (0, 2, 15.0),
    (0, 3, 105.0),
    (1, 2, 1.0),
    (1, 3, 7.0),
    (2, 3, 16.0),
  ])
}

test "a run whose trusted boardings are impossible adds nothing to any row" {
  runs = [bus([17, 2, 0], [0, 3, 16], 16), bus([5, 2, 0], [0, 3, 4]), bus([5, 2, 1], [0, 3, 4])]
  (outcomes, table) = period_of(runs, 100, trusts_boardings: true)
  expect outcomes == [
    :set_aside(Fault { stop: 0, reason: :overfull }),
    :as_counted,
    :set_aside(Fault { stop: 2, reason: :left_aboard }),
  ]
  expect table == table_of(3, [(0, 1, 3.0), (0, 2, 2.0), (1, 2, 2.0)])
}

test "runs with negative counts add nothing to a period" {
  runs = [bus([2, 0, 1], [1, 0, 2]), bus([2, -1, 0], [0, 0, 1]), bus([1, 0, 0], [0, 2, -1])]
  (outcomes, table) = period_of(runs, 100)
  fault = Fault { stop: 0, reason: :negative_load }
  expect outcomes == [
    :mended(Mend { fault, counts: bus([2, 0, 0], [0, 0, 2]), size: 2 }),
    :set_aside(Fault { stop: 1, reason: :negative_count }),
    :set_aside(Fault { stop: 1, reason: :negative_load }),
  ]
  expect table == table_of(3, [(0, 2, 2.0)])
  expect period_of(runs[1..], 100).1 == List.filled(9, 0.0)
  expect period_of([], 100).1 == List.filled(9, 0.0)
}

test "runs that are set aside don't change how the others are fitted" (seed: u16) {
  run = real_run(25, :busy, seed)
  good = bus(run.boardings, run.alightings, 1000)
  bad = bus(run.boardings, run.alightings, 0)
  var table = rough_survey(25, seed), alone = rough_survey(25, seed)
  expect estimate_period([bad, good, bad], 0, edit table).fit
    == estimate(good.boardings, good.alightings, good.seats, edit alone)
  expect table == alone
}

test "a period is refused for its sizes, and then for its weights" {
  var survey = List.filled(9, 1.0)
  survey[2] = -1.0
  var table = copy survey
  runs = [bus([5, 2, 0], [0, 3, 4]), bus([3, 2, 0], [0, 4, 2])]
  misfit = each(bus([4, 0, 0, 0], [0, 0, 4, 0]), bus([4, 0, 0], [0, 4]), bus([4, 0], [0, 4, 0]))
  expect estimate_period(runs + [misfit, misfit], 0, edit table) fails :wrong_size(2)
  expect estimate_period([misfit] + runs, 0, edit table) fails :wrong_size(0)
  expect estimate_period(runs, 0, edit table) fails :bad_weight(Trip { from: 0, to: 2 })
  expect estimate_period([], 0, edit table) fails :bad_weight(Trip { from: 0, to: 2 })
  expect table == survey
}

test "a survey that isn't square is refused, with or without runs" {
  var table = List.filled(10, 1.0)
  expect estimate_period([bus([5, 2, 0], [0, 3, 4])], 0, edit table) fails :wrong_size(0)
  expect estimate_period([], 0, edit table) fails :not_square
  expect table == List.filled(10, 1.0)
}

test "runs that each allow only one table give the sum of those tables" {
  runs = [bus([3, 1, 0, 0], [0, 1, 3, 0]), bus([2, 1, 0, 0], [0, 1, 0, 2])]
  max_passes: PassLimit = each(default_max_passes, 1)
  var table = table_of(4, [(0, 3, 1.0), (1, 2, 1.0), (1, 3, 1.0), (2, 3, 1.0)])
  report = estimate_period(runs, 0, edit table, max_passes)
  expect report.fit.is_converged or max_passes == 1
  expect table == table_of(4, [(0, 1, 2.0), (0, 2, 2.0), (0, 3, 1.0), (1, 2, 1.0), (1, 3, 1.0)])
}

test "a trip gets no more riders than the runs could have carried on it, as mended" {
  // Each run can carry one rider at most from stop 0 to stop 2.
  (last_off, allowance, trusts_boardings) = each((2, 0, false), (1, 1, false), (1, 1, true))
  runs = [bus([1, 2, 0, 0], [0, 0, 2, 1]), bus([3, 1, 0, 0], [0, 1, 1, last_off])]
  var table = table_of(4, [(0, 2, 1.0), (1, 3, 1.0), (2, 3, 1.0)])
  report = estimate_period(runs, u64(allowance), edit table, default_max_passes, trusts_boardings)
  expect report.fit.is_converged
  expect table == table_of(4, [(0, 1, 1.0), (0, 2, 2.0), (0, 3, 1.0), (1, 2, 1.0), (1, 3, 2.0)])
}
