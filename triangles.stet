// Tables that only have room for forward trips. The caller's table is flat, as tables.stet says.

// A value for each forward trip, at `[to][from]`. There's a column for each stop, with an entry for
// each stop before it, so the columns come in the order that the bus lets its riders off.
pub type Triangle<T> = List<List<T>>

// The whole riders who get off at each stop, by where they got on.
pub type Exits = Triangle<Int>

pub spec fn is_triangular<T>(triangle: [List<T>]) -> Bool {
  every to, column in triangle { column.size == to }
}

// The riders from one stop, in all of the exits or in their first few columns.
pub spec fn riders_from(columns: [List<Int>], from: Int) -> Int {
  columns.sum(column => column.get(from) else 0)
}

pub spec fn meets_counts(exits: Exits, boardings: [Int], alightings: [Int]) -> Bool {
  exits.size == boardings.size == alightings.size
    and is_triangular(exits)
    and every column in exits {
      every riders in column { riders >= 0 }
    }
    and every to, column in exits { column.sum() == alightings[to] }
    and every from, count in boardings { riders_from(exits, from) == count }
}
