// The caller's table, which holds the survey on the way in and whole riders on the way out.
// The trip from one stop to another is at `from * stops + to`.

import ./rounding { is_rounded, max_riders }
import ./triangles { Exits, meets_counts, riders_from }

pub data Trip { from: Size, to: Size }

// The code has a test of its own, `is_weight`, so that a slip there can't change the claims too.
// A NaN fails both comparisons.
pub spec fn is_allowed_weight(number: F64) -> Bool { 0.0 <= number <= F64.max_value() }

// The weights of backward trips are never read, so they can be anything.
pub spec fn is_survey(table: [F64], stops: Int) -> Bool {
  table.size == stops * stops and every from in 0..stops {
    every to in from + 1..stops { is_allowed_weight(table[from * stops + to]) }
  }
}

pub spec fn Trip.has_bad_weight(self, table: [F64], stops: Int) -> Bool {
  table.size == stops * stops
    and @from < @to < stops
    and not is_allowed_weight(table[@from * stops + @to])
}

fn is_weight(number: F64) -> Bool { number.is_finite() and number >= 0.0 }

pub fn first_bad_weight(table: [F64], stops: Size) -> Trip? {
  require table.size == stops * stops

  claim (result is none) == is_survey(table, stops)
  claim if result is some(trip) { trip.has_bad_weight(table, stops) }

  for from in 0..stops {
    for to in from + 1..stops {
      if not is_weight(table[from * stops + to]) { return Trip { from, to } }
    }
  }

  none
}

// The number in a cell, as an integer. `is_whole` says that this loses nothing.
pub spec fn riders(table: [F64], stops: Int, from: Int, to: Int) -> Int {
  (table.get(from * stops + to) else 0.0).to_int() else 0
}

pub spec fn is_whole(table: [F64], stops: Int) -> Bool {
  table.size == stops * stops and every from in 0..stops {
    every to in 0..stops {
      0 <= riders(table, stops, from, to) <= max_riders
        and table[from * stops + to] == F64(riders(table, stops, from, to))
    }
  }
}

pub spec fn is_forward_only(table: [F64], stops: Int) -> Bool {
  every from in 0..stops {
    every to in 0..=from { riders(table, stops, from, to) == 0 }
  }
}

pub spec fn rows_add_up(table: [F64], boardings: [Int]) -> Bool {
  stops = boardings.size
  every from in 0..stops {
    range_list(0, stops).sum(to => riders(table, stops, from, to)) == boardings[from]
  }
}

pub spec fn columns_add_up(table: [F64], alightings: [Int]) -> Bool {
  stops = alightings.size
  every to in 0..stops {
    range_list(0, stops).sum(from => riders(table, stops, from, to)) == alightings[to]
  }
}

// Whether the table is one way that the counted riders could have traveled.
pub spec fn explains(table: [F64], boardings: [Int], alightings: [Int]) -> Bool {
  boardings.size == alightings.size
    and is_whole(table, boardings.size)
    and is_forward_only(table, boardings.size)
    and rows_add_up(table, boardings)
    and columns_add_up(table, alightings)
}

// Whether each forward trip has its fitted number of riders, rounded up or down.
pub spec fn is_rounding_of(table: [F64], fitted: [F64], stops: Int) -> Bool {
  fitted.size == stops * stops and every to in 0..stops {
    every from in 0..to {
      is_rounded(riders(table, stops, from, to), fitted[from * stops + to])
    }
  }
}

// Overwrites the table with the riders in `exits`.
pub fn write(edit table: [F64], exits: Exits) {
  require table.size == exits.size * exits.size

  proved require every column in exits {
    every count in column { 0 <= count <= max_riders }
  }

  claim is_whole(table, exits.size) and holds(table, exits)

  stops = exits.size
  for at in 0..table.size { table[at] = F64(exits[at % stops].get(at / stops) else 0) }
}

pub spec fn holds(table: [F64], exits: Exits) -> Bool {
  every from in 0..exits.size {
    every to in 0..exits.size {
      riders(table, exits.size, from, to) == (exits[to].get(from) else 0)
    }
  }
}

pub proof fn counts_carry_over(table: [F64], exits: Exits, boardings: [Int], alightings: [Int]) {
  require meets_counts(exits, boardings, alightings),
    is_whole(table, exits.size),
    holds(table, exits)

  claim explains(table, boardings, alightings)

  stops = exits.size
  prove every to in 0..stops {
    range_list(0, stops).sum(from => riders(table, stops, from, to)) == exits[to].sum()
  } by {
    column_carries_over(table, exits, to, stops)
  }
}

proof fn column_carries_over(table: [F64], exits: Exits, to: Int, end: Int) {
  require holds(table, exits), 0 <= to < exits.size, 0 <= end <= exits.size

  claim range_list(0, end).sum(from => riders(table, exits.size, from, to))
    == exits[to][..min(end, exits[to].size)].sum()

  if end > 0 { column_carries_over(table, exits, to, end - 1) }
}
