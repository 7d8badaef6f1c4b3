import ./counts { Reason }
import ./runs { bus }

fn mended(stop: Size, reason: Reason, new_counts: Counts, size: u64) -> Outcome {
  :mended(Mend { fault: Fault { stop, reason }, counts: new_counts, size })
}

fn set_aside(stop: Size, reason: Reason) -> Outcome { :set_aside(Fault { stop, reason }) }

test "possible counts are used as they are, whatever the allowance" {
  run = each(bus([5, 2, 0], [0, 3, 4]), bus([19, 19, 0], [0, 19, 19]), bus([], []))
  expect outcome_of(run, each(0, 100), trusts_boardings: each(false, true)) == :as_counted
}

test "alightings are cut to the riders aboard, if the allowance covers it" {
  run = bus([3, 2, 0], [0, 4, 2])
  expect outcome_of(run, 1) == mended(1, :negative_load, bus([3, 2, 0], [0, 3, 2]), 1)
  expect outcome_of(run, 0) == set_aside(1, :negative_load)
}

test "everyone gets off at the last stop, and nobody boards" {
  expect outcome_of(bus([5, 2, 0], [0, 3, 3]), 1)
    == mended(2, :left_aboard, bus([5, 2, 0], [0, 3, 4]), 1)
  expect outcome_of(bus([2, 0, 1], [1, 0, 2]), 100)
    == mended(0, :negative_load, bus([2, 0, 0], [0, 0, 2]), 2)
  expect outcome_of(bus([3], [0]), 3) == mended(0, :left_aboard, bus([0], [0]), 3)
}

test "boardings are cut to the free seats, and the size includes what that changes later" {
  run = bus([17, 2, 0], [0, 3, 16], 16)
  expect outcome_of(run, 2) == mended(0, :overfull, bus([16, 2, 0], [0, 3, 15], 16), 2)
  expect outcome_of(run, 1) == set_aside(0, :overfull)
}

test "a negative count anywhere sets a run aside, with its first fault" {
  expect outcome_of(bus([2, -1, 0], [0, 0, 1]), 100) == set_aside(1, :negative_count)
  expect outcome_of(bus([1, 0, 0], [0, 2, -1]), 100) == set_aside(1, :negative_load)
  expect outcome_of(bus([20, 0, -1], [0, 0, 19]), 100) == set_aside(0, :overfull)
}

test "a mend's size doesn't overflow" {
  (huge, most) = (Int.max_value(), u64.max_value())
  expect outcome_of(bus([0, huge], [huge, 1]), most)
    == mended(0, :negative_load, bus([0, 0], [0, 0]), most)
  expect outcome_of(bus([0, huge], [huge, 2]), most) == set_aside(0, :negative_load)
}

fn trusting(run: Counts, allowance: u64) -> Outcome {
  outcome_of(run, allowance, trusts_boardings: true)
}

test "with trusted boardings, an overfull bus has its alightings raised by the excess" {
  run = bus([16, 3, 0], [0, 2, 16], 16)
  expect trusting(run, 1) == mended(1, :overfull, bus([16, 3, 0], [0, 3, 16], 16), 1)
  expect outcome_of(run, 1) == mended(1, :overfull, bus([16, 2, 0], [0, 2, 16], 16), 1)
}

test "raised alightings are cut later, and the allowance has to cover both" {
  run = bus([19, 2, 0, 0], [0, 0, 20, 1])
  expect trusting(run, 4) == mended(1, :overfull, bus([19, 2, 0, 0], [0, 2, 19, 0]), 4)
  expect trusting(run, 3) == set_aside(1, :overfull)
}

test "a run whose trusted boardings are impossible is set aside, whatever the allowance" {
  most = u64.max_value()
  expect trusting(bus([17, 2, 0], [0, 3, 16], 16), most) == set_aside(0, :overfull)
  expect trusting(bus([5, 2, 1], [0, 3, 4]), most) == set_aside(2, :left_aboard)
  expect trusting(bus([3], [0]), most) == set_aside(0, :left_aboard)
  expect trusting(bus([1, Int.max_value(), 0], [2, 0, 0]), most) == set_aside(0, :negative_load)
  expect trusting(bus([2, -1, 0], [0, 0, 1]), most) == set_aside(1, :negative_count)
}

test "trusted boardings may fill every seat at once" {
  expect trusting(bus([5, 16, 0], [0, 0, 16], 16), 5)
    == mended(1, :overfull, bus([5, 16, 0], [0, 5, 16], 16), 5)
}

// Tries every way of driving the rest of the route, and returns the least change to its counts.
fn least_change(run: Counts, stop: Int, load: Int, keeps_boardings: Bool = false) -> Int? {
  if stop == run.boardings.size {
    return if load == 0 { 0 } else { none }
  }

  var changes = List<Int>()
  for off in 0..=load {
    for on in 0..=run.seats - load + off {
      if keeps_boardings and on != run.boardings[stop] { continue }
      rest = least_change(run, stop + 1, load - off + on, keeps_boardings) else continue
      changes.push((on - run.boardings[stop]).abs() + (off - run.alightings[stop]).abs() + rest)
    }
  }

  changes.min()
}

type Few = u32 where it <= 3

test "a mend gives possible counts, and no search finds a smaller one" (
  heads: [(Few, Few); 5],
  seats: Few,
) {
  run = bus(heads.map(pair => Int(pair.0)), heads.map(pair => Int(pair.1)), seats)
  match outcome_of(run, 100) {
    :mended(Mend { counts: new_counts, size, .. }) => {
      expect least_change(new_counts, 0, 0) == 0
      expect size > 0 and least_change(run, 0, 0) == Int(size)
    }
    other => expect other == :as_counted and least_change(run, 0, 0) == 0
  }
}

test "trusted boardings are kept if a search can keep them, and by no larger a mend" (
  heads: [(Few, Few); 4],
  last_off: Few,
) {
  on = heads.map(pair => Int(pair.0)) + [each(0, 1)]
  run = bus(on, heads.map(pair => Int(pair.1)) + [Int(last_off)], each(0, 2, 3))
  least = least_change(run, 0, 0, keeps_boardings: true)
  match trusting(run, 100) {
    :as_counted => expect least == 0
    :mended(Mend { counts: new_counts, size, .. }) => {
      expect new_counts.boardings == run.boardings and least_change(new_counts, 0, 0) == 0
      expect size > 0 and least == Int(size) and least_change(run, 0, 0) == Int(size)
    }
    :set_aside(_) => expect least is none
  }
}
