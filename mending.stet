// Decides whether a period uses a run as it was counted, mends it or sets it aside.

import ./counts { Counts, Fault, first_fault }

// The fault is that of the run as it was counted. The size is the sum of the changes, up or down.
pub data Mend { fault: Fault, counts: Counts, size: u64 }

pub type Outcome = as_counted | mended(Mend) | set_aside(Fault)

pub fn outcome_of(run: Counts, allowance: u64) -> Outcome {
  require run.boardings.size == run.alightings.size

  fault = first_fault(run.boardings, run.alightings, run.seats) else return :as_counted

  // The first fault may be of another kind, with a negative count at a later stop.
  if run.boardings.any(on => on < 0) or run.alightings.any(off => off < 0) {
    return :set_aside(fault)
  }

  (mended, size) = mend(run)
  if size > allowance { return :set_aside(fault) }
  :mended(Mend { fault, counts: mended, size: u64(size) })
}

// The counts that go into the table, in order.
pub fn used_counts(runs: [Counts], outcomes: [Outcome]) -> List<Counts> {
  require runs.size == outcomes.size

  var used = List<Counts>()
  for at, outcome in outcomes {
    match outcome {
      :as_counted => used.push(runs[at])
      :mended(change) => used.push(change.counts)
      :set_aside(_) => {}
    }
  }

  used
}

// Returns possible counts, and how far they are from the run's. A count is changed only when the
// bus forces it, and by no more than it has to be.
fn mend(run: Counts) -> (Counts, i128) {
  require run.boardings.size == run.alightings.size

  var boardings = List<Int>(), alightings = List<Int>(), load = 0, size: i128 = 0
  for stop in 0..run.boardings.size {
    is_last = stop == run.boardings.size - 1
    off = if is_last { load } else { min(run.alightings[stop], load) }
    load -= off
    on = if is_last { 0 } else { min(run.boardings[stop], run.seats - load) }
    load += on

    boardings.push(on)
    alightings.push(off)
    size += (run.boardings[stop] - on).abs()
    size += (run.alightings[stop] - off).abs()
  }

  (Counts { boardings, alightings, seats: run.seats }, size)
}
