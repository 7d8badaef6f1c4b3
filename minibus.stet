// Estimates who rides from where to where, from counts of who gets on and off at each stop.
// Stops are numbered from 0, in the order that the bus reaches them.

must only panic explicitly

import ./counts { Fault, first_fault }

// Why the library won't use what it was given.
pub type Refusal = wrong_size | impossible_counts(Fault)

// Fails unless a bus with this many seats could have produced the counts.
export fn check_counts(boardings: [Int], alightings: [Int], seats: u32) fails Refusal {
  claim succeeds == counts.are_possible(boardings, alightings, seats)
  claim if fails :impossible_counts(fault) { fault.is_first(boardings, alightings, seats) }
  claim (fails :wrong_size) == (boardings.size != alightings.size)

  if boardings.size != alightings.size { fail :wrong_size }
  if first_fault(boardings, alightings, seats) is some(fault) { fail :impossible_counts(fault) }
}
