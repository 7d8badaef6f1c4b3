import ./model { ranges_of }
import ./runs { Party, Run, bus, run_of }

// Every table that meets a run's counts, found by trying each number of riders on each trip.
fn all_tables(run: Run) -> List<List<Int>> {
  stops = run.stops
  var found: List<List<Int>> = [List.filled(stops * stops, 0)]
  for to in 0..stops {
    for from in 0..to {
      found = found.flat_map(table => {
        left = run.boardings[from] - table[from * stops..from * stops + to].sum()
        List.filled_by(left + 1, riders => {
          var longer = copy table
          longer[from * stops + to] = riders
          longer
        })
      })
    }

    found.retain(table => {
      List.filled_by(to, from => table[from * stops + to]).sum() == run.alightings[to]
    })
  }

  found
}

test "a trip's bounds are its fewest and most riders among each run's tables, added up" (
  buses: [[Party; 4]; 2],
) {
  runs = buses.map(parties => run_of(6, parties))
  tables = runs.map(run => all_tables(run))
  ranges = ranges_of(runs, 6)
  for to, column in of_runs(runs.map(run => bus(run.boardings, run.alightings, 24)), 6) {
    for from, trip in column {
      riders = tables.map(of_run => of_run.map(table => table[from * 6 + to]).sorted())
      (fewest, most) = (riders.sum(all => all[0]), riders.sum(all => all[all.size - 1]))
      expect trip == Bounds { fewest, most }
      expect ranges[from * 6 + to] == (fewest, most)  // The tests of longer routes rely on this.
    }
  }
}
