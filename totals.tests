// Adds up a table's rows and columns, for the other tests to compare with the counts.

import ./runs { Run }

// The riders who get on at each stop, and those who get off.
pub fn totals_of(table: [F64], stops: Size) -> (List<F64>, List<F64>) {
  var on = List.filled(stops, 0.0), off = List.filled(stops, 0.0)
  for at, riders in table {
    on[at / stops] += riders
    off[at % stops] += riders
  }

  (on, off)
}

// The run's counts, in the form of a table's totals. Floats are exact for any that the tests use.
pub fn totals_for(run: Run) -> (List<F64>, List<F64>) {
  (run.boardings.map(count => F64(count)), run.alightings.map(count => F64(count)))
}

// Checks that nobody goes backward or stays put, and that no trip has a negative number of riders.
pub fn expect_forward_only(table: [F64], stops: Size) {
  for at, riders in table {
    expect if at / stops < at % stops { riders >= 0.0 } else { riders == 0.0 }
  }
}

// Checks that the table has whole riders going forward, who add up to exactly the counts.
pub fn expect_meets_counts(table: [F64], run: Run) {
  expect table.all(riders => riders == riders.floor())
  expect_forward_only(table, run.stops)
  expect totals_of(table, run.stops) == totals_for(run)
}
