// Rounds a fitted table to whole riders. Rounding each trip by itself would miss the counts, so
// every trip is rounded down, and a minimum-cost flow chooses which ones to round up instead.

import graph
import ./bounds { Bounds }
import ./triangles { Exits, Triangle, is_triangular }

// The table holds floats, which can't count every rider beyond this.
pub const max_riders = (1 << 53) - 1

// The flow takes whole costs, so a rider is divided into this many parts.
const parts_per_rider = 1 << 16

// This outweighs the fractions, so a trip that the survey never saw is rounded up only as a last
// resort.
const unseen_cost: u32 = 1 << 31

// How to choose among the roundings that meet the counts.
pub type Method =
  // The one that's nearest to the table.
  | nearest
  // The nearest, after rounding each trip that's fitted outside its bounds toward them.
  | toward_bounds(read Triangle<Bounds>)
  // A trip is rounded up the sooner if it's owed riders that earlier roundings took from it, and
  // the later if they gave it too many.
  | repaying(read Triangle<F64>)

// Which way to round a trip. With `either` the flow chooses, and prefers the larger shares of a
// rider, from 0 to 1.
type Direction = down | up | either(F64)

// A trip that could be rounded up, and what that would cost.
type Candidate { from: Size, to: Size, cost: u32 }

// Whether the riders are the fitted value, rounded up or down.
pub spec fn is_rounded(riders: Int, fitted: F64) -> Bool {
  0 <= riders <= max_riders and F64(riders - 1) < fitted < F64(riders + 1)
}

// Whether every forward trip of the table has been rounded.
pub spec fn are_rounded(exits: Exits, table: [F64], stops: Int) -> Bool {
  table.size == stops * stops
    and exits.size == stops
    and is_triangular(exits)
    and every to, column in exits {
      every from, riders in column { is_rounded(riders, table[from * stops + to]) }
    }
}

// Whether the method's table has the trips to this stop.
spec fn Method.reaches(self, stop: Int) -> Bool {
  match self {
    :nearest => true
    :toward_bounds(bounds) => stop < bounds.size and is_triangular(bounds)
    :repaying(owed) => stop < owed.size and is_triangular(owed)
  }
}

// Which way to round a trip that's fitted with `whole` riders and a fraction of another.
fn Method.direction_of(self, from: Size, to: Size, whole: Int, fraction: F64) -> Direction {
  proved require from < to and @reaches(to)

  match self {
    :nearest => :either(fraction)
    :toward_bounds(bounds) if whole < bounds[to][from].fewest => :up
    :toward_bounds(bounds) if whole >= bounds[to][from].most => :down
    :toward_bounds(_) => :either(fraction)
    :repaying(owed) => :either((fraction + owed[to][from]).clamp(0.0, 1.0))
  }
}

// Returns a rounding that meets the counts. There's always one if the fit's gap is below one rider,
// though rounding toward the bounds may need a smaller gap. Otherwise the result may miss them.
pub fn round(
  table: [F64],
  is_unseen: [Bool],
  boardings: [Int],
  alightings: [Int],
  method: Method,
) -> Exits {
  require boardings.size == alightings.size
  require table.size == boardings.size * boardings.size, is_unseen.size == table.size

  proved require method.reaches(boardings.size - 1)

  claim are_rounded(result, table, boardings.size)

  stops = boardings.size
  var rounded = List.filled(table.size, 0), candidates = List<Candidate>()
  var spare_on = copy boardings, spare_off = copy alightings
  for from in 0..stops {
    invariant rounded.size == table.size and rounds_rows(rounded, table, stops, from)
    invariant every candidate in candidates { candidate.can_round_up(table, stops) }

    for to in from + 1..stops {
      invariant every done in from + 1..to {
        is_rounded(rounded[from * stops + done], table[from * stops + done])
      }

      at = from * stops + to
      whole = whole_part(table[at])
      fraction = fraction_of(table[at])
      var riders = whole
      if fraction > 0.0 {
        match method.direction_of(from, to, whole, fraction) {
          :down => {}
          :up => riders = whole + 1
          :either(share) =>
            candidates.push(Candidate { from, to, cost: cost_of(share, is_unseen[at]) })
        }
      }

      rounded[at] = riders

      // A fit that ran out of passes can overshoot a count, which then has nobody to spare.
      spare_on[from] = max(spare_on[from], riders) - riders
      spare_off[to] = max(spare_off[to], riders) - riders
    }
  }

  for candidate in cheapest_choice(candidates, spare_on, spare_off) {
    invariant rounded.size == table.size and rounds_rows(rounded, table, stops, stops)

    prove candidate.can_round_up(table, stops)
    at = candidate.from * stops + candidate.to
    rounded[at] = whole_part(table[at]) + 1
  }

  List.filled_by(stops, to => List.filled_by(to, from => rounded[from * stops + to]))
}

// Whether every forward trip from the first few stops has been rounded.
spec fn rounds_rows(rounded: [Int], table: [F64], stops: Int, rows: Int) -> Bool {
  rounded.size == table.size == stops * stops and rows <= stops and every from in 0..rows {
    every to in from + 1..stops {
      is_rounded(rounded[from * stops + to], table[from * stops + to])
    }
  }
}

spec fn Candidate.can_round_up(self, table: [F64], stops: Int) -> Bool {
  @from < @to < stops
    and table.size == stops * stops
    and table[@from * stops + @to].to_int(0, max_riders) is some(whole)
    and is_rounded(whole + 1, table[@from * stops + @to])
}

fn whole_part(fitted: F64) -> Int {
  fitted.to_int(0, max_riders) else panic("a fitted trip has from 0 to 2^53 riders")
}

fn fraction_of(fitted: F64) -> F64 {
  claim if result > 0.0 { is_rounded(whole_part(fitted) + 1, fitted) }

  whole = whole_part(fitted)
  prove fitted <= F64(max_riders)
  fitted - F64(whole)
}

// A stop has far fewer candidates than a u32 can count, so no more spare riders could be used.
fn capacity_for(spare: Int) -> u32 {
  u32.of(min(spare, u32.max_value())) else panic("a possible count isn't negative")
}

// The number of trips to round up is fixed, so the total error is least when their fractions are
// the largest.
fn cost_of(fraction: F64, is_unseen: Bool) -> u32 {
  shortfall = ((1.0 - fraction) * F64(parts_per_rider)).to_int(0, parts_per_rider)
    else panic("a fraction is between 0 and 1")
  u32(shortfall) + if is_unseen { unseen_cost } else { 0 }
}

// Gives as many spare riders a trip as it can, at most one on each candidate, at the least cost.
// Each flows from the source, to the stop where they board, to the one where they alight, to the
// sink.
fn cheapest_choice(candidates: [Candidate], spare_on: [Int], spare_off: [Int]) -> List<Candidate> {
  require spare_on.size == spare_off.size

  claim every candidate in result { candidates.has(candidate) }

  stops = spare_on.size
  (source, sink) = (2 * stops, 2 * stops + 1)
  edges = candidates.map(trip => (Int(trip.from), stops + trip.to))
    + List.filled_by(stops, stop => (source, stop))
    + List.filled_by(stops, stop => (stops + stop, sink))
  capacities =
    List.filled(candidates.size, u32(1)) + (spare_on + spare_off).map(spare => capacity_for(spare))
  costs = candidates.map(trip => trip.cost) + List.filled(2 * stops, u32(0))

  network = graph.Network.from_edges(sink + 1, edges) else panic("a route has under 2^30 trips")
  flow = network.min_cost_flow(source, sink, capacities, costs, Int.max_value())

  var chosen = List<Candidate>()
  for at, candidate in candidates {
    if flow.edge_flows[at] > 0 { chosen.push(candidate) }
  }

  chosen
}
