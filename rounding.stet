// Rounds a fitted table to whole riders. Rounding each trip by itself would miss the counts, so
// every trip is rounded down, and a minimum-cost flow chooses which ones to round up instead.

import graph
import ./bounds { Bounds }
import ./triangles { Exits, Triangle, is_triangular }

// The table holds floats, which can't count every rider beyond this.
pub const max_riders = (1 << 53) - 1

// The flow takes whole costs, so a rider is divided into this many parts.
const parts_per_rider = 1 << 16

// This outweighs the fractions, so a trip that the survey never saw is rounded up only as a last
// resort.
const unseen_cost: u32 = 1 << 31

const unbounded = Bounds { fewest: 0, most: Int.max_value() }

// A trip that could be rounded up, and what that would cost.
type Candidate { from: Size, to: Size, cost: u32 }

// Whether the riders are the fitted value, rounded up or down.
pub spec fn is_rounded(riders: Int, fitted: F64) -> Bool {
  0 <= riders <= max_riders and F64(riders - 1) < fitted < F64(riders + 1)
}

// Returns the rounding that's nearest to the table among those that meet the counts. There's always
// one if the fit's gap is below one rider. Otherwise the result may miss the counts.
//
// `owed` has the riders that earlier roundings took from each trip, if there were any. A trip
// that's owed some is rounded up the sooner.
//
// If there are `limits`, a trip that's fitted outside them is always rounded toward them. The
// result may then miss the counts at a smaller gap.
pub fn round(
  table: [F64],
  is_unseen: [Bool],
  boardings: [Int],
  alightings: [Int],
  owed: [F64] = [],
  limits: Triangle<Bounds> = [],
) -> Exits {
  require boardings.size == alightings.size
  require table.size == boardings.size * boardings.size, is_unseen.size == table.size
  require owed.is_empty() or owed.size == table.size

  proved require limits.is_empty()
    or (limits.size == boardings.size and every to, column in limits { column.size == to })

  claim result.size == boardings.size and is_triangular(result)
  claim every to, column in result {
    every from, riders in column { is_rounded(riders, table[from * boardings.size + to]) }
  }

  stops = boardings.size
  var rounded = List.filled(table.size, 0), candidates = List<Candidate>()
  var spare_on = copy boardings, spare_off = copy alightings
  for from in 0..stops {
    invariant rounded.size == table.size and rounds_rows(rounded, table, stops, from)

    for to in from + 1..stops {
      invariant every done in from + 1..to {
        is_rounded(rounded[from * stops + done], table[from * stops + done])
      }

      invariant every candidate in candidates { candidate.can_round_up(table, stops) }

      at = from * stops + to
      whole = whole_part(table[at])
      fraction = fraction_of(table[at])
      limit = if limits.is_empty() { unbounded } else { limits[to][from] }
      riders = if fraction > 0.0 and whole < limit.fewest { whole + 1 } else { whole }
      rounded[at] = riders

      // A fit that ran out of passes can overshoot a count, which then has nobody to spare.
      spare_on[from] = max(spare_on[from], riders) - riders
      spare_off[to] = max(spare_off[to], riders) - riders

      if fraction > 0.0 and limit.fewest <= whole < limit.most {
        due = if owed.is_empty() { fraction } else { (fraction + owed[at]).clamp(0.0, 1.0) }
        candidates.push(Candidate { from, to, cost: cost_of(due, is_unseen[at]) })
      }
    }
  }

  for candidate in cheapest_choice(candidates, spare_on, spare_off) {
    invariant rounded.size == table.size and rounds_rows(rounded, table, stops, stops)

    prove candidate.can_round_up(table, stops)
    at = candidate.from * stops + candidate.to
    rounded[at] = whole_part(table[at]) + 1
  }

  List.filled_by(stops, to => List.filled_by(to, from => rounded[from * stops + to]))
}

// Whether every forward trip from the first few stops has been rounded.
spec fn rounds_rows(rounded: [Int], table: [F64], stops: Int, rows: Int) -> Bool {
  rounded.size == table.size == stops * stops and rows <= stops and every from in 0..rows {
    every to in from + 1..stops {
      is_rounded(rounded[from * stops + to], table[from * stops + to])
    }
  }
}

spec fn Candidate.can_round_up(self, table: [F64], stops: Int) -> Bool {
  @from < @to < stops
    and table.size == stops * stops
    and table[@from * stops + @to].to_int(0, max_riders) is some(whole)
    and is_rounded(whole + 1, table[@from * stops + @to])
}

fn whole_part(fitted: F64) -> Int {
  fitted.to_int(0, max_riders) else panic("a fitted trip has from 0 to 2^53 riders")
}

fn fraction_of(fitted: F64) -> F64 {
  claim if result > 0.0 { is_rounded(whole_part(fitted) + 1, fitted) }

  whole = whole_part(fitted)
  prove fitted <= F64(max_riders)
  fitted - F64(whole)
}

// A stop has far fewer candidates than a u32 can count, so no more spare riders could be used.
fn capacity_for(spare: Int) -> u32 {
  u32.of(min(spare, u32.max_value())) else panic("a possible count isn't negative")
}

// The number of trips to round up is fixed, so the total error is least when their fractions are
// the largest.
fn cost_of(fraction: F64, is_unseen: Bool) -> u32 {
  shortfall = ((1.0 - fraction) * F64(parts_per_rider)).to_int(0, parts_per_rider)
    else panic("a fraction is between 0 and 1")
  u32(shortfall) + if is_unseen { unseen_cost } else { 0 }
}

// Gives as many spare riders a trip as it can, at most one on each candidate, at the least cost.
// Each flows from the source, to the stop where they board, to the one where they alight, to the
// sink.
fn cheapest_choice(candidates: [Candidate], spare_on: [Int], spare_off: [Int]) -> List<Candidate> {
  require spare_on.size == spare_off.size

  claim every candidate in result { candidates.has(candidate) }

  stops = spare_on.size
  (source, sink) = (2 * stops, 2 * stops + 1)
  edges = candidates.map(trip => (Int(trip.from), stops + trip.to))
    + List.filled_by(stops, stop => (source, stop))
    + List.filled_by(stops, stop => (stops + stop, sink))
  capacities =
    List.filled(candidates.size, u32(1)) + (spare_on + spare_off).map(spare => capacity_for(spare))
  costs = candidates.map(trip => trip.cost) + List.filled(2 * stops, u32(0))

  network = graph.Network.from_edges(sink + 1, edges) else panic("a route has under 2^30 trips")
  flow = network.min_cost_flow(source, sink, capacities, costs, Int.max_value())

  var chosen = List<Candidate>()
  for at, candidate in candidates {
    if flow.edge_flows[at] > 0 { chosen.push(candidate) }
  }

  chosen
}
