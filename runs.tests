// Makes up runs of a bus for the other tests, rider by rider, so their counts are always possible.

import random
import ./counts { Counts }

pub type Stops = Int where 2 <= it <= 7

// Riders who make the same trip. Their two stops are taken modulo the route's size, in any order.
pub data Party { one_end: u8, other_end: u8, riders: Riders }

pub type Riders = Int where 1 <= it <= 6

pub data Run { stops: Size, boardings: List<Int>, alightings: List<Int>, trips: List<F64> }

pub fn run_of(stops: Size, parties: [Party]) -> Run {
  var run = Run {
    stops,
    boardings: List.filled(stops, 0),
    alightings: List.filled(stops, 0),
    trips: List.filled(stops * stops, 0.0),
  }

  for party in parties {
    (a, b) = (Int(party.one_end) % stops, Int(party.other_end) % stops)
    if a == b { continue }
    run.boardings[min(a, b)] += party.riders
    run.alightings[max(a, b)] += party.riders
    run.trips[min(a, b) * stops + max(a, b)] += F64(party.riders)
  }

  run
}

// The same run, with its riders multiplied until they number nearly 2^32, the most that a bus
// seats.
pub fn scaled_up(run: Run) -> Run {
  scale = u32.max_value() / max(run.boardings.sum(), 1)
  Run {
    stops: run.stops,
    boardings: run.boardings.map(count => count * scale),
    alightings: run.alightings.map(count => count * scale),
    trips: run.trips.map(riders => riders * F64(scale)),
  }
}

// The counts and the trips of several runs, added up.
pub fn sum_of(runs: [Run], stops: Size) -> Run {
  Run {
    stops,
    boardings: List.filled_by(stops, stop => runs.sum(run => run.boardings[stop])),
    alightings: List.filled_by(stops, stop => runs.sum(run => run.alightings[stop])),
    trips: List.filled_by(stops * stops, at => runs.sum(run => run.trips[at])),
  }
}

pub fn bus(boardings: [Int], alightings: [Int], seats: u32 = 19) -> Counts {
  Counts { boardings, alightings, seats }
}

// The length of a real minibus route.
pub type RealStops = Int where 12 <= it <= 40

// From a quiet run, on which the bus often empties, to the totals of many busy ones.
pub table Crowd | parties_per_stop: Int {
  quiet         | 1
  busy          | 4
  totals        | 200
}

// Generated lists of parties are too short to fill a real route, so these come from a seed. On half
// of the routes, they may ride from one end to the other.
pub fn real_run(stops: RealStops, crowd: Crowd, seed: u16) -> Run {
  var rng = random.new(seed), parties = List<Party>()
  reach = if rng.chance(0.5) { stops } else { rng.between(2, stops) }
  for _ in 0..stops * crowd.parties_per_stop {
    (from, to) = (rng.below(stops), rng.below(stops))
    if (to - from).abs() > reach { continue }
    parties.push(Party { one_end: u8(from), other_end: u8(to), riders: rng.between(1, 2) })
  }

  run_of(stops, parties)
}

// A survey that has nothing to do with any run. About one weight in three is zero.
pub fn rough_survey(stops: Size, seed: u16) -> List<F64> {
  var rng = random.new(seed)
  List.filled_by(stops * stops, _ => if rng.below(3) == 0 { 0.0 } else { F64(1 + rng.below(40)) })
}

// A survey of zeros, with generated weights of any size scattered over it.
pub fn scattered_survey(stops: Size, weights: [F64]) -> List<F64> {
  var survey = List.filled(stops * stops, 0.0)
  for at, weight in weights {
    if weight.is_finite() { survey[at * 11 % survey.size] = weight.abs() }
  }

  survey
}

// Runs the test with three surveys: of weights that are near each other, far apart, and spread over
// the whole range of a float.
pub fn each_spread_survey(stops: Size, seed: u16) -> List<F64> {
  var rng = random.new(seed)
  powers_of_ten(stops * stops, each(1, 12, 308), edit rng)
}

// Random weights from 10^-digits to 10^digits.
pub fn powers_of_ten(count: Size, digits: Size, edit rng: random.Rng) -> List<F64> {
  List.filled_by(count, _ => F64(10).pow(F64(rng.between(-digits, digits))))
}

// A table that has zeros apart from these cells, each of which is (from, to, value).
pub fn table_of(stops: Size, cells: [(Int, Int, F64)]) -> List<F64> {
  var table = List.filled(stops * stops, 0.0)
  for (from, to, value) in cells { table[from * stops + to] = value }
  table
}
