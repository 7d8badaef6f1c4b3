// Decides whether one run of a bus could have produced the head counts.

// The head counts of one run, with an entry for each stop, and the seats on its bus.
pub data Counts { boardings: List<Int>, alightings: List<Int>, seats: u32 }

// If a stop has several of these, the first is reported.
pub type Reason = negative_count | negative_load | overfull | left_aboard

// A stop whose counts are impossible.
pub data Fault { stop: Size, reason: Reason }

// The riders on the bus as it reaches a stop.
pub spec fn load_before(boardings: [Int], alightings: [Int], stop: Int) -> Int {
  require 0 <= stop <= boardings.size == alightings.size

  boardings[..stop].sum() - alightings[..stop].sum()
}

// What's wrong at a stop. Riders get off first, so those who board there can't be among them.
pub spec fn reason_at(boardings: [Int], alightings: [Int], seats: Int, stop: Int) -> Reason? {
  require 0 <= stop < boardings.size == alightings.size

  staying = load_before(boardings, alightings, stop) - alightings[stop]
  leaving = staying + boardings[stop]
  if boardings[stop] < 0 or alightings[stop] < 0 { return :negative_count }
  if staying < 0 { return :negative_load }
  if leaving > seats { return :overfull }
  if stop == boardings.size - 1 and leaving > 0 { return :left_aboard }
  none
}

pub spec fn are_possible(boardings: [Int], alightings: [Int], seats: Int) -> Bool {
  boardings.size == alightings.size
    and every stop in 0..boardings.size { reason_at(boardings, alightings, seats, stop) is none }
}

pub spec fn Counts.is_possible(self) -> Bool { are_possible(@boardings, @alightings, @seats) }

pub spec fn Counts.has_stops(self, stops: Int) -> Bool {
  @boardings.size == stops and @alightings.size == stops
}

// Whether anyone is still aboard once a stop's riders have got off.
pub spec fn has_riders_staying(boardings: [Int], alightings: [Int], stop: Int) -> Bool {
  0 <= stop < boardings.size == alightings.size
    and load_before(boardings, alightings, stop) != alightings[stop]
}

// Whether the counts leave room for a rider on this trip.
pub spec fn could_ride(boardings: [Int], alightings: [Int], from: Int, to: Int) -> Bool {
  0 <= from < to < boardings.size == alightings.size
    and boardings[from] > 0
    and alightings[to] > 0
    and every stop in from + 1..to { has_riders_staying(boardings, alightings, stop) }
}

pub spec fn Fault.is_first(self, boardings: [Int], alightings: [Int], seats: Int) -> Bool {
  @stop < boardings.size == alightings.size
    and reason_at(boardings, alightings, seats, @stop) == @reason
    and every stop in 0..@stop { reason_at(boardings, alightings, seats, stop) is none }
}

pub fn first_fault(boardings: [Int], alightings: [Int], seats: u32) -> Fault? {
  require boardings.size == alightings.size

  claim (result is none) == are_possible(boardings, alightings, seats)
  claim if result is some(fault) { fault.is_first(boardings, alightings, seats) }

  var load = 0
  for stop in 0..boardings.size {
    // The load stays within the seats, so no count can make it overflow.
    invariant 0 <= load <= seats and load == load_before(boardings, alightings, stop)

    (on, off) = (boardings[stop], alightings[stop])
    if on < 0 or off < 0 { return Fault { stop, reason: :negative_count } }
    if off > load { return Fault { stop, reason: :negative_load } }
    load -= off
    if on > seats - load { return Fault { stop, reason: :overfull } }
    load += on
    if stop == boardings.size - 1 and load > 0 { return Fault { stop, reason: :left_aboard } }
  }

  none
}
