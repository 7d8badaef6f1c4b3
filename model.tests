// A slow, plain fit for the other tests to compare with. It's written from SPEC.md and NOTES.md,
// and must share no code with the library.

import ./runs { Run }

// Scales the rows and columns in turn, until the rows are within 0.01 riders of their counts or the
// passes run out.
pub fn plain_fit(survey: [F64], run: Run, max_passes: Int) -> List<F64> {
  stops = run.stops
  var table = starting_weights(survey, run)
  for _ in 0..max_passes {
    for from in 0..stops { scale(edit table, from * stops, 1, run.boardings, from) }
    for to in 0..stops { scale(edit table, to, stops, run.alightings, to) }
    if gap_of(table, run) <= 0.01 { break }
  }

  table
}

// The riders by which the rows miss their counts, all together.
pub fn gap_of(table: [F64], run: Run) -> F64 {
  var gap = 0.0
  for from, count in run.boardings {
    gap += (total_of(table, from * run.stops, 1, run.stops) - F64(count)).abs()
  }

  gap
}

fn starting_weights(survey: [F64], run: Run) -> List<F64> {
  stops = run.stops
  var table = List.filled(stops * stops, 0.0)
  for from in 0..stops {
    ends = List.filled_by(stops, to => to).filter(to => could_ride(run, from, to))
    heaviest = ends.map(to => survey[from * stops + to]).max() else 0.0
    for to in ends {
      table[from * stops + to] = if heaviest == 0.0 {
        1.0
      } else {
        max(survey[from * stops + to], heaviest * 1e-12)
      }
    }
  }

  table
}

// Whether the counts would still be possible without one rider who made this trip.
fn could_ride(run: Run, from: Int, to: Int) -> Bool {
  var on = copy run.boardings, off = copy run.alightings, load = 0
  on[from] -= 1
  off[to] -= 1
  for stop in 0..run.stops {
    if on[stop] < 0 or off[stop] < 0 or off[stop] > load { return false }
    load += on[stop] - off[stop]
  }

  from < to
}

// Scales a row or a column, which begins at `first` and has its cells `step` apart.
fn scale(edit table: [F64], first: Int, step: Int, counts: [Int], stop: Int) {
  if counts[stop] == 0 { return }
  factor = F64(counts[stop]) / total_of(table, first, step, counts.size)
  for i in 0..counts.size { table[first + i * step] *= factor }
}

fn total_of(table: [F64], first: Int, step: Int, cells: Int) -> F64 {
  var total = 0.0
  for i in 0..cells { total += table[first + i * step] }
  total
}
