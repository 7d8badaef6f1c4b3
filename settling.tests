import ./runs { Party, Stops, run_of }

test "a proposal that meets the counts is kept" {
  proposal: Exits = [[], [1], [0, 3], [4, 0, 2]]
  expect settle(proposal, [5, 3, 2, 0], [0, 1, 3, 6], 19) == proposal
}

test "riders that a proposal misses are added, and its extra ones are dropped" {
  expect settle([[], [3], [0, 4]], [5, 4, 0], [0, 3, 6], 19) == [[], [3], [2, 4]]
  expect settle([[], [5], [2, 9]], [5, 4, 0], [0, 3, 6], 19) == [[], [3], [2, 4]]
}

test "any proposal is made to meet the counts" (
  stops: Stops,
  parties: List<Party>,
  noise: List<Int>,
) {
  run = run_of(stops, parties)
  proposal =
    List.filled_by(stops, to => List.filled_by(to, from => noise.get(to * 2 + from) else 1))
  exits = settle(proposal, run.boardings, run.alightings, u32.max_value())
  expect exits.map(column => column.sum()) == run.alightings
  expect List.filled_by(stops, from => exits[from + 1..].sum(column => column[from]))
    == run.boardings
  expect exits.all(column => column.all(riders => riders >= 0))
  expect is_settled(exits, run.boardings, run.alightings)
  expect is_settled(proposal, run.boardings, run.alightings) == (proposal == exits)
}
