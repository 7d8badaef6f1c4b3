// Makes a proposed table of whole riders match the counts exactly, by driving the route once and
// letting off only riders who are aboard. Nothing here depends on the floats that led to the
// proposal, so the counts are met even if the fit ran out of passes.

import ./bounds { fewest_reaching, fewest_riders, most_reaching, most_riders }
import ./counts { Counts, are_possible, load_before, reason_at }
import ./triangles { Exits, is_triangular, meets_counts, riders_from }

// Whether a proposal already meets the counts.
pub fn is_settled(proposal: Exits, boardings: [Int], alightings: [Int]) -> Bool {
  require proposal.size == boardings.size == alightings.size

  proved require is_triangular(proposal)

  claim result == meets_counts(proposal, boardings, alightings)

  var boarded = List<i128>()
  for to, column in proposal {
    invariant boarded.size == to
    invariant every from, total in boarded {
      total == riders_from(proposal[..to], from) and 0 <= total <= to * (1 << 63)
    }

    invariant every done in 0..to {
      proposal[done].sum() == alightings[done] and every riders in proposal[done] { riders >= 0 }
    }

    var alighted: i128 = 0
    for from, riders in column {
      invariant boarded.size == to
        and alighted == column[..from].sum()
        and 0 <= alighted <= from * (1 << 63)
      invariant every done in 0..from { column[done] >= 0 }
      invariant every at, total in boarded {
        total == riders_from(proposal[..to], at) + (if at < from { column[at] } else { 0 })
          and 0 <= total <= (if at < from { to + 1 } else { to }) * (1 << 63)
      }

      if riders < 0 { return false }
      boarded[from] += riders
      alighted += riders
    }

    if alighted != alightings[to] { return false }
    boarded.push(0)
  }

  boarded == boardings.map(count => i128(count))
}

pub fn settle(proposal: Exits, boardings: [Int], alightings: [Int], seats: u32) -> Exits {
  proved require are_possible(boardings, alightings, seats)
  proved require proposal.size == boardings.size and is_triangular(proposal)

  spec run = Counts { boardings, alightings, seats }

  claim meets_counts(result, boardings, alightings)
  claim every column in result {
    every riders in column { riders <= seats }
  }

  claim every to, column in result {
    every from, riders in column {
      fewest_riders(run, from, to) <= riders <= most_riders(run, from, to)
    }
  }

  claim if meets_counts(proposal, boardings, alightings) { result == proposal }

  var exits = Exits(), aboard = List<Int>()  // The riders aboard, by where they got on.
  for stop, wanted in proposal {
    invariant exits.size == stop and aboard.size == stop and is_triangular(exits)
    invariant aboard.sum() == load_before(boardings, alightings, stop) and aboard.sum() <= seats
    invariant every from, riders in aboard {
      riders >= 0 and riders + riders_from(exits, from) == boardings[from]
    }

    invariant every column in exits {
      every riders in column { 0 <= riders <= seats }
    }

    // Only riders who are aboard get off, so bounding those keeps each trip within its bounds.
    invariant every from, riders in aboard {
      fewest_reaching(run, from, stop) <= riders <= most_reaching(run, from, stop)
    }

    invariant if meets_counts(proposal, boardings, alightings) { exits == proposal[..stop] }

    prove if meets_counts(proposal, boardings, alightings) {
      every from, off in wanted { 0 <= off <= aboard[from] }
    } by {
      prove every from, off in wanted { 0 <= off <= aboard[from] } by {
        leaves_enough(proposal, stop, from)
      }
    }

    exits.push(let_off(edit aboard, wanted, alightings[stop]))
    aboard.push(boardings[stop])
  }

  exits
}

// Takes `count` riders off the bus, as near as it can to those that are wanted.
fn let_off(edit aboard: [Int], wanted: [Int], count: Int) -> List<Int> {
  proved require wanted.size == aboard.size and every riders in aboard { riders >= 0 }
  proved require 0 <= count <= aboard.sum() <= u32.max_value()

  claim result.size == aboard.size and result.sum() == count
  claim aboard.sum() == (old aboard).sum() - count
  claim every from, off in result {
    0 <= off <= count and aboard[from] == (old aboard)[from] - off >= 0
  }

  claim if wanted.sum() == count and every from, off in wanted { 0 <= off <= (old aboard)[from] } {
    result == wanted
  }

  var leaving = List<Int>(), needed = count, later = aboard.sum()
  for from in 0..aboard.size {
    invariant leaving.size == from and leaving.sum() + needed == count and 0 <= needed <= count
    invariant needed <= later == (old aboard)[from..].sum()
    invariant aboard.sum() == (old aboard).sum() - leaving.sum()

    invariant if wanted.sum() == count
        and every at, off in wanted { 0 <= off <= (old aboard)[at] } {
      leaving == wanted[..from]
    }

    prove if wanted.sum() == count and every at, off in wanted { 0 <= off <= (old aboard)[at] } {
      needed - (later - aboard[from]) <= wanted[from] <= needed
    } by {
      prove wanted.sum() == wanted[..from].sum() + wanted[from] + wanted[from + 1..].sum()
      prove 0 <= wanted[from + 1..].sum() <= (old aboard)[from + 1..].sum()
    }

    // Enough have to get off here that those who boarded later can make up the rest.
    later -= aboard[from]
    off = wanted[from].clamp(max(needed - later, 0), min(aboard[from], needed))
    leaving.push(off)
    aboard[from] -= off
    needed -= off
  }

  leaving
}

// The riders who get off up to and including one stop are no more than get off on the whole route.
proof fn leaves_enough(exits: Exits, stop: Int, from: Int) {
  require 0 <= from < stop < exits.size, is_triangular(exits)
  require every column in exits {
    every riders in column { riders >= 0 }
  }

  claim riders_from(exits[..stop], from) + exits[stop][from] <= riders_from(exits, from)
}
