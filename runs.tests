// Makes up runs of a bus for the other tests, rider by rider, so their counts are always possible.

import random

pub type Stops = Int where 2 <= it <= 7

// Riders who make the same trip. Their two stops are taken modulo the route's size, in any order.
pub data Party { one_end: u8, other_end: u8, riders: Riders }

pub type Riders = Int where 1 <= it <= 6

pub data Run { stops: Size, boardings: List<Int>, alightings: List<Int>, trips: List<F64> }

pub fn run_of(stops: Size, parties: [Party]) -> Run {
  var run = Run {
    stops,
    boardings: List.filled(stops, 0),
    alightings: List.filled(stops, 0),
    trips: List.filled(stops * stops, 0.0),
  }

  for party in parties {
    (a, b) = (Int(party.one_end) % stops, Int(party.other_end) % stops)
    if a == b { continue }
    run.boardings[min(a, b)] += party.riders
    run.alightings[max(a, b)] += party.riders
    run.trips[min(a, b) * stops + max(a, b)] += F64(party.riders)
  }

  run
}

// A survey that has nothing to do with any run. About one weight in three is zero.
pub fn rough_survey(stops: Size, seed: u8) -> List<F64> {
  var rng = random.new(seed)
  List.filled_by(stops * stops, _ => if rng.below(3) == 0 { 0.0 } else { F64(1 + rng.below(40)) })
}

// A table that has zeros apart from these cells, each of which is (from, to, value).
pub fn table_of(stops: Size, cells: [(Int, Int, F64)]) -> List<F64> {
  var table = List.filled(stops * stops, 0.0)
  for (from, to, value) in cells { table[from * stops + to] = value }
  table
}
