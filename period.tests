import random
import ./minibus
import ./model { can_improve, gap_of, plain_fit, ranges_of }
import ./runs {
  Crowd, Party, RealStops, Run, Stops, bus, real_run, rough_survey, run_of, scaled_up,
  scattered_survey, sum_of, table_of,
}
import ./totals { expect_meets_counts }

fn counts_of(run: Run) -> Counts { bus(run.boardings, run.alightings, u32.max_value()) }

// Checks the rules that hold whether or not the fit converged.
fn expect_ridden(table: [F64], runs: [Run], stops: Size) {
  expect_meets_counts(table, sum_of(runs, stops))
  for at, riders in table {
    expect riders == 0.0 or runs.any(run => model.could_ride(run, at / stops, at % stops))
  }
}

test "the sums are rounded once" {
  run = bus([1, 1, 0, 0], [0, 0, 1, 1])
  var survey = List.filled(16, 1.0)
  survey[2] = 9.0

  var table = copy survey
  expect estimate(List.filled(100, run), edit table, 4, 100_000).is_converged
  expect table == table_of(4, [(0, 2, 75.0), (0, 3, 25.0), (1, 2, 25.0), (1, 3, 75.0)])

  table = copy survey
  expect estimate([run], edit table, 4, 100_000).is_converged
  expect table == table_of(4, [(0, 2, 1.0), (1, 3, 1.0)])
}

test "nobody changes buses" {
  var table = List.filled(16, 1.0)
  runs = [bus([4, 0, 0, 0], [0, 0, 4, 0]), bus([0, 4, 0, 0], [0, 0, 0, 4])]
  _ = estimate(runs, edit table, 4, each(1, 100_000))
  expect table == table_of(4, [(0, 2, 4.0), (1, 3, 4.0)])
}

test "no runs give zeros" {
  stops = each(0, 1, 3)
  var table = List.filled(stops * stops, 1.0)
  expect estimate([], edit table, stops, 1) == Fit { passes: 0, gap: 0.0, is_converged: true }
  expect table == List.filled(stops * stops, 0.0)
}

test "a period of one run gives that run's table, converged or not" (
  stops: RealStops,
  crowd: Crowd,
  seed: u16,
) {
  run = counts_of(real_run(stops, crowd, seed))
  max_passes: PassLimit = each(1, 20, 1000)
  var table = rough_survey(stops, seed), alone = rough_survey(stops, seed)
  expect estimate([run], edit table, stops, max_passes)
    == minibus.estimate(run.boardings, run.alightings, run.seats, edit alone, max_passes)
  expect table == alone
}

test "the totals are met and nobody changes buses, whatever the weights, the riders or the passes" (
  stops: Stops,
  buses: [List<Party>; 4],
  weights: List<F64>,
) {
  var runs = buses.map(parties => run_of(stops, parties))
  if each(false, true) { runs = runs.map(run => scaled_up(run)) }

  var table = scattered_survey(stops, weights)
  _ = estimate(runs.map(run => counts_of(run)), edit table, stops, each(1, 300))
  expect_ridden(table, runs, stops)
}

fn quiet_runs(count: Size, stops: RealStops, seed: u16) -> List<Run> {
  List.filled_by(count, at => real_run(stops, :quiet, seed +% u16(at)))
}

test "on a real route, each trip is the sum of its plainly fitted values, rounded" (
  stops: RealStops,
  seed: u16,
) {
  runs = quiet_runs(4, stops, seed)
  survey = rough_survey(stops, seed)
  var sums = List.filled(survey.size, 0.0), slack = 0.01
  for run in runs {
    plain = plain_fit(survey, run, 1000, 0.001)
    for at, riders in plain { sums[at] += riders }
    slack += gap_of(plain, run)
  }

  var table = copy survey
  expect estimate(runs.map(run => counts_of(run)), edit table, stops, 100_000).is_converged
  expect every at, riders in table { (riders - sums[at]).abs() < 1.0 + slack }
}

// Checks that no other rounding of the sums, among those that the runs could have carried, has
// fewer riders on unseen trips, or else less error.
fn expect_best_rounding(runs: [Run], survey: [F64], stops: Size, max_passes: PassLimit) {
  var sums = List.filled(survey.size, 0.0), gap = 0.0, passes: u32 = 0
  for run in runs {
    var fitted = copy survey
    fit = fitting.fit_as_one_of(runs.size, edit fitted, run.boardings, run.alightings, max_passes)
    for at, riders in fitted { sums[at] += riders }
    gap += fit.gap
    passes = max(passes, fit.passes)
  }

  var table = copy survey
  fit = estimate(runs.map(run => counts_of(run)), edit table, stops, max_passes)
  expect fit == Fit { passes, gap, is_converged: gap <= 0.01 }
  expect_ridden(table, runs, stops)
  if gap < 1.0 {
    expect every at, riders in table { riders == sums[at].floor() or riders == sums[at].ceil() }
    is_unseen = survey.map(weight => weight == 0.0)
    expect not can_improve(table, sums, is_unseen, stops, ranges_of(runs, stops))
  }
}

test "no other rounding of the sums has fewer riders on unseen trips, or else less error" (
  stops: RealStops,
  seed: u16,
) {
  expect_best_rounding(
    quiet_runs(4, stops, seed),
    rough_survey(stops, seed),
    stops,
    each(1, 20, 100_000),
  )
}

test "runs whose fits don't finish don't cost the others their light trips" {
  // After 20 passes, the last runs' fits each still have 2.5 riders from stop 4 to stop 5.
  light = bus([1, 1, 0, 0, 0, 0, 0], [0, 0, 1, 1, 0, 0, 0])
  slow = bus([0, 0, 0, 100, 100, 0, 0], [0, 0, 0, 0, 0, 100, 100], 200)
  survey_of_light = [(0, 2, 9.0), (0, 3, 1.0), (1, 2, 1.0), (1, 3, 1.0)]
  var table = table_of(7, survey_of_light + [(3, 5, 1.0), (4, 5, 1.0), (4, 6, 1.0)])
  fit = estimate(List.filled(100, light) + [slow, slow], edit table, 7, 20)
  expect not fit.is_converged and fit.passes == 20 and fit.gap > 9.0
  expect table[2..4] == [75.0, 25.0] and table[7 + 2..7 + 4] == [25.0, 75.0]
  expect table[4 * 7 + 5] <= 5.0
}

// A few quiet runs, and a survey that saw few of the trips. The fit then presses many trips against
// the fewest or the most riders that they can have.
fn short_day(stops: Size, seed: u16) -> (List<Run>, List<F64>) {
  var rng = random.new(seed), survey = List.filled(stops * stops, 0.0)
  runs = List.filled_by(rng.between(2, 5), _ => run_of(stops, List.filled_by(stops, _ => Party {
    one_end: u8(rng.below(stops)),
    other_end: u8(rng.below(stops)),
    riders: rng.between(1, 2),
  })))

  for at in 0..survey.size {
    if rng.chance(0.3) { survey[at] = F64(rng.between(1, 3)) }
  }

  (runs, survey)
}

type ShortStops = Int where 4 <= it <= 12

test "each trip is between the fewest and the most that the runs allow, converged or not" (
  stops: ShortStops,
  seed: u16,
) {
  (runs, survey) = short_day(stops, seed)
  max_passes: PassLimit = each(1, 20, 200, 100_000)
  var table = copy survey
  fit = estimate(runs.map(run => counts_of(run)), edit table, stops, max_passes)
  expect fit.is_converged or max_passes < 100_000
  expect_ridden(table, runs, stops)
  for at, (fewest, most) in ranges_of(runs, stops) { expect F64(fewest) <= table[at] <= F64(most) }
}

test "a short day gets the best rounding that its runs could have carried" (
  stops: ShortStops,
  seed: u16,
) {
  (runs, survey) = short_day(stops, seed)
  expect_best_rounding(runs, survey, stops, each(200, 100_000))
}
