// A slow, plain fit and a judge of roundings, for the other tests. They're written from SPEC.md,
// NOTES.md and README.md, and must share no code with the library.

import ./runs { Run }

// Scales the rows and columns in turn, until the rows are within `goal` riders of their counts or
// the passes run out.
pub fn plain_fit(survey: [F64], run: Run, max_passes: Int, goal: F64 = 0.01) -> List<F64> {
  stops = run.stops
  var table = starting_weights(survey, run)
  for _ in 0..max_passes {
    for from in 0..stops { scale(edit table, from * stops, 1, run.boardings, from) }
    for to in 0..stops { scale(edit table, to, stops, run.alightings, to) }
    if gap_of(table, run) <= goal { break }
  }

  table
}

// The riders by which the rows miss their counts, all together.
pub fn gap_of(table: [F64], run: Run) -> F64 {
  var gap = 0.0
  for from, count in run.boardings {
    gap += (total_of(table, from * run.stops, 1, run.stops) - F64(count)).abs()
  }

  gap
}

fn starting_weights(survey: [F64], run: Run) -> List<F64> {
  stops = run.stops
  var table = List.filled(stops * stops, 0.0), open = List<Int>(), lightest = 1e-12
  for from in 0..stops {
    ends = List.filled_by(stops, to => to).filter(to => could_ride(run, from, to))
    heaviest = ends.map(to => survey[from * stops + to]).max() else 0.0
    for to in ends {
      at = from * stops + to
      table[at] = if heaviest == 0.0 { 1.0 } else { survey[at] / heaviest }
      if survey[at] > 0.0 { lightest = min(lightest, table[at]) }
      open.push(at)
    }
  }

  for at in open { table[at] = max(table[at], max(lightest, 1e-200)) }
  table
}

// Whether the counts would still be possible without one rider who made this trip.
pub fn could_ride(run: Run, from: Int, to: Int) -> Bool {
  var on = copy run.boardings, off = copy run.alightings, load = 0
  on[from] -= 1
  off[to] -= 1
  for stop in 0..run.stops {
    if on[stop] < 0 or off[stop] < 0 or off[stop] > load { return false }
    load += on[stop] - off[stop]
  }

  from < to
}

// The fewest and the most riders on each trip, among a run's tables, added up over the runs.
pub fn ranges_of(runs: [Run], stops: Size) -> List<(Int, Int)> {
  List.filled_by(
    stops * stops,
    at => (
      runs.sum(run => riders_on(run, at / stops, at % stops, is_favored: false)),
      runs.sum(run => riders_on(run, at / stops, at % stops, is_favored: true)),
    ),
  )
}

// Drives the bus, letting riders off one at a time. For a trip that's favored, its riders are the
// last to leave before its end and the first to leave there. Otherwise it's the other way round.
fn riders_on(run: Run, from: Int, to: Int, is_favored: Bool) -> Int {
  var ours = 0, others = 0, riders = 0
  for stop in 0..=to {
    do_ours_go_first = is_favored == (stop == to)
    for _ in 0..run.alightings[stop] {
      if ours > 0 and (do_ours_go_first or others == 0) {
        ours -= 1
        if stop == to { riders += 1 }
      } else {
        others -= 1
      }
    }

    if stop == from { ours += run.boardings[stop] } else { others += run.boardings[stop] }
  }

  riders
}

// Scales a row or a column, which begins at `first` and has its cells `step` apart.
fn scale(edit table: [F64], first: Int, step: Int, counts: [Int], stop: Int) {
  if counts[stop] == 0 { return }
  factor = F64(counts[stop]) / total_of(table, first, step, counts.size)
  for i in 0..counts.size { table[first + i * step] *= factor }
}

fn total_of(table: [F64], first: Int, step: Int, cells: Int) -> F64 {
  var total = 0.0
  for i in 0..cells { total += table[first + i * step] }
  total
}

// Rounding a trip the other way, which takes a rider from one stop's count to another's.
data Move { start: Int, end: Int, cost: F64 }

// Whether another rounding with the same counts has fewer riders on unseen trips, or as many and
// less error. Any other differs by cycles that round trips up and down in turn, so this looks for a
// cycle that costs less than nothing, by Bellman and Ford's method. For a period, it has to keep
// each trip within its range.
pub fn can_improve(
  whole: [F64],
  fitted: [F64],
  is_unseen: [Bool],
  stops: Size,
  ranges: [(Int, Int)] = [],
) -> Bool {
  var moves = List<Move>()
  for at, riders in whole {
    if riders == fitted[at] { continue }
    other = if riders < fitted[at] { riders + 1.0 } else { riders - 1.0 }
    if ranges.get(at) is some((fewest, most)) and not (F64(fewest) <= other <= F64(most)) {
      continue
    }

    error = (other - fitted[at]).abs() - (riders - fitted[at]).abs()

    // No cycle's error is as much as 1,000. README.md allows 0.00002 for each trip that differs.
    cost = error + 0.00002 + if is_unseen[at] { 1000.0 * (other - riders) } else { 0.0 }
    (row, column) = (at / stops, stops + at % stops)
    (start, end) = if other > riders { (row, column) } else { (column, row) }
    moves.push(Move { start, end, cost })
  }

  var cheapest = List.filled(2 * stops, 0.0)
  for _ in 0..=2 * stops {
    before = copy cheapest
    for move in moves {
      cheapest[move.end] = min(cheapest[move.end], cheapest[move.start] + move.cost)
    }

    if cheapest == before { return false }
  }

  true
}
