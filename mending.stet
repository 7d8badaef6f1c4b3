// Decides whether a period uses a run as it was counted, mends it or sets it aside.

import ./counts { Counts, Fault, first_fault, load_before, reason_at }

// The fault is that of the run as it was counted. The size is the sum of the changes, up or down.
pub data Mend { fault: Fault, counts: Counts, size: u64 }

pub type Outcome = as_counted | mended(Mend) | set_aside(Fault)

// Whether the two are counts for the same bus on the same route.
pub spec fn are_comparable(run: Counts, other: Counts) -> Bool {
  run.has_stops(run.boardings.size)
    and other.has_stops(run.boardings.size)
    and other.seats == run.seats
}

// The sum of the changes to the run's counts, up or down, at the first few stops.
spec fn change_before(run: Counts, boardings: [Int], alightings: [Int], end: Int) -> Int {
  require 0 <= end <= boardings.size == alightings.size
  require boardings.size <= run.boardings.size == run.alightings.size

  range_list(0, end).sum(stop => {
    (run.boardings[stop] - boardings[stop]).abs() + (run.alightings[stop] - alightings[stop]).abs()
  })
}

spec fn change_between(run: Counts, other: Counts) -> Int {
  require are_comparable(run, other)

  change_before(run, other.boardings, other.alightings, run.boardings.size)
}

// Whether changing the run's counts by this many heads could make them possible. Trusted boardings
// can't be changed.
pub spec fn can_mend(run: Counts, heads: Int, trusts_boardings: Bool) -> Bool {
  any other: Counts {
    are_comparable(run, other)
      and other.is_possible()
      and change_between(run, other) <= heads
      and (if trusts_boardings { other.boardings == run.boardings })
  }
}

pub spec fn has_negative(run: Counts) -> Bool {
  (any on in run.boardings { on < 0 }) or (any off in run.alightings { off < 0 })
}

// The rule for a mend, at one stop.
spec fn is_mended_at(
  run: Counts,
  boardings: [Int],
  alightings: [Int],
  stop: Int,
  trusts_boardings: Bool,
) -> Bool {
  require 0 <= stop < boardings.size == alightings.size
  require boardings.size <= run.boardings.size == run.alightings.size

  aboard = load_before(boardings, alightings, stop)
  (on, off) = (boardings[stop], alightings[stop])
  if stop == run.boardings.size - 1 { return off == aboard and on == 0 }
  cut = min(run.alightings[stop], aboard)
  if trusts_boardings {
    excess = max(aboard - cut + on - run.seats, 0)
    return off == cut + excess and on == run.boardings[stop]
  }

  off == cut and on == min(run.boardings[stop], run.seats - (aboard - off))
}

spec fn is_mend_of(run: Counts, mended: Counts, trusts_boardings: Bool) -> Bool {
  are_comparable(run, mended) and every stop in 0..run.boardings.size {
    is_mended_at(run, mended.boardings, mended.alightings, stop, trusts_boardings)
  }
}

// Trusting the boardings never makes a mend larger, so it's compared with changes to either count.
pub spec fn Outcome.is_right(self, run: Counts, allowance: Int, trusts_boardings: Bool) -> Bool {
  match self {
    :as_counted => run.is_possible()
    :mended(change) => change.fault.is_first(run.boardings, run.alightings, run.seats)
      and not has_negative(run)
      and is_mend_of(run, change.counts, trusts_boardings)
      and (if trusts_boardings { change.counts.boardings == run.boardings })
      and change.counts.is_possible()
      and change.size == change_between(run, change.counts) <= allowance
      and not can_mend(run, Int(change.size) - 1, trusts_boardings: false)
    :set_aside(fault) => fault.is_first(run.boardings, run.alightings, run.seats)
      and (has_negative(run) or not can_mend(run, allowance, trusts_boardings))
  }
}

pub fn outcome_of(run: Counts, allowance: u64, trusts_boardings: Bool = false) -> Outcome {
  require run.boardings.size == run.alightings.size

  claim result.is_right(run, allowance, trusts_boardings)
  claim (result is :as_counted) == run.is_possible()

  fault = first_fault(run.boardings, run.alightings, run.seats) else return :as_counted

  // The first fault may be of another kind, with a negative count at a later stop.
  if run.boardings.any(on => on < 0) or run.alightings.any(off => off < 0) {
    return :set_aside(fault)
  }

  if trusts_boardings and not can_all_board(run) { return :set_aside(fault) }

  (mended, size) = mend(run, trusts_boardings)
  if size > allowance { return :set_aside(fault) }
  :mended(Mend { fault, counts: mended, size: u64(size) })
}

// The counts that go into the table, in order.
pub spec fn used_of(runs: [Counts], outcomes: [Outcome]) -> [Counts] {
  used_before(runs, outcomes, min(runs.size, outcomes.size))
}

pub spec fn used_before(runs: [Counts], outcomes: [Outcome], end: Int) -> [Counts] {
  require 0 <= end <= min(runs.size, outcomes.size)

  range_list(0, end).filter_map(at => match outcomes[at] {
    :as_counted => runs[at]
    :mended(change) => change.counts
    :set_aside(_) => none
  })
}

pub fn used_counts(runs: [Counts], outcomes: [Outcome]) -> List<Counts> {
  require runs.size == outcomes.size

  claim result == used_of(runs, outcomes)

  var used = List<Counts>()
  for at, outcome in outcomes {
    match outcome {
      :as_counted => used.push(runs[at])
      :mended(change) => used.push(change.counts)
      :set_aside(_) => {}
    }
  }

  used
}

// Whether any alightings could go with the run's boardings. Even an empty bus has only so many
// seats, and someone who boards at the last stop has nowhere to get off.
fn can_all_board(run: Counts) -> Bool {
  run.boardings.all(on => on <= run.seats) and (run.boardings.last() else 0) == 0
}

// Returns possible counts, and how far they are from the run's. A count is changed only when the
// bus forces it, and by no more than it has to be.
fn mend(run: Counts, trusts_boardings: Bool) -> (Counts, i128) {
  require run.boardings.size == run.alightings.size

  proved require not has_negative(run)
  proved require if trusts_boardings { can_all_board(run) }

  claim is_mend_of(run, result.0, trusts_boardings) and result.0.is_possible()
  claim if trusts_boardings { result.0.boardings == run.boardings }
  claim result.1 == change_between(run, result.0) >= 0
  claim not can_mend(run, result.1 - 1, trusts_boardings: false)

  var boardings = List<Int>(), alightings = List<Int>(), load = 0, size: i128 = 0
  for stop in 0..run.boardings.size {
    invariant boardings.size == alightings.size == stop
    invariant 0 <= load <= run.seats and load == load_before(boardings, alightings, stop)
    invariant every done in 0..stop {
      is_mended_at(run, boardings, alightings, done, trusts_boardings)
    }

    invariant every done in 0..stop { boardings[done] >= 0 and alightings[done] >= 0 }
    invariant size == change_before(run, boardings, alightings, stop)
      and 0 <= size <= stop * (1 << 64)

    is_last = stop == run.boardings.size - 1
    var off = if is_last { load } else { min(run.alightings[stop], load) }

    // Enough get off to seat everyone who paid, so there are no boardings to cut.
    if trusts_boardings { off = max(off, load + run.boardings[stop] - run.seats) }
    load -= off
    on = if is_last { 0 } else { min(run.boardings[stop], run.seats - load) }
    load += on

    boardings.push(on)
    alightings.push(off)
    size += (run.boardings[stop] - on).abs()
    size += (run.alightings[stop] - off).abs()
  }

  mended = Counts { boardings, alightings, seats: run.seats }
  prove every other: Counts {
    if are_comparable(run, other) and other.is_possible() { change_between(run, other) >= size }
  } by {
    if are_comparable(run, other) and other.is_possible() {
      never_behind(run, mended, other, run.boardings.size, trusts_boardings)
    }
  }

  (mended, size)
}

// Any other possible counts have changed as much as the mend has, and as much again as their load
// differs from the mend's. So changing a count early never saves anything.
proof fn never_behind(
  run: Counts,
  mended: Counts,
  other: Counts,
  end: Int,
  trusts_boardings: Bool,
) {
  require is_mend_of(run, mended, trusts_boardings), not has_negative(run)
  require if trusts_boardings { can_all_board(run) }
  require are_comparable(run, other), other.is_possible(), 0 <= end <= run.boardings.size

  spec load = load_before(mended.boardings, mended.alightings, end)

  claim 0 <= load <= run.seats
  claim change_before(run, other.boardings, other.alightings, end)
    >= change_before(run, mended.boardings, mended.alightings, end)
      + (load_before(other.boardings, other.alightings, end) - load).abs()

  if end > 0 {
    never_behind(run, mended, other, end - 1, trusts_boardings)
    prove is_mended_at(run, mended.boardings, mended.alightings, end - 1, trusts_boardings)
    prove reason_at(other.boardings, other.alightings, run.seats, end - 1) is none
  }
}
