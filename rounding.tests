import ./fitting
import ./model { can_improve }
import ./runs { Party, Run, rough_survey, run_of, table_of }
import ./totals { expect_meets_counts, totals_for, totals_of }

// Three stops send one rider each to three later ones. In each row, every share is below a half.
const shares = table_of(6, [
  (0, 3, 0.35),
  (0, 4, 0.4),
  (0, 5, 0.25),
  (1, 3, 0.45),
  (1, 4, 0.2),
  (1, 5, 0.35),
  (2, 3, 0.2),
  (2, 4, 0.4),
  (2, 5, 0.4),
])

fn round_shares(is_unseen: [Bool]) -> Exits {
  round(shares, is_unseen, [1, 1, 1, 0, 0, 0], [0, 0, 0, 1, 1, 1], :nearest)[3..]
    .map(column => copy column[..3])
}

test "no rider is lost where every share would round to zero" {
  // These shares add up to 1.25, and no other three do as well.
  expect round_shares(List.filled(36, false)) == [[0, 1, 0], [1, 0, 0], [0, 0, 1]]
}

test "a trip that the survey never saw is passed over" {
  var is_unseen = List.filled(36, false)
  is_unseen[1 * 6 + 3] = true
  expect round_shares(is_unseen) == [[1, 0, 0], [0, 0, 1], [0, 1, 0]]
}

test "a share that's larger only in its fifth decimal place is the one rounded up" {
  share = each(0.49998, 0.50002)
  table = table_of(4, [(0, 2, share), (0, 3, 1.0 - share), (1, 2, 1.0 - share), (1, 3, share)])
  exits = round(table, List.filled(16, false), [1, 1, 0, 0], [0, 0, 1, 1], :nearest)
  expect exits[2] == if share > 0.5 { [1, 0] } else { [0, 1] }
}

test "one rider is kept off an unseen trip, even if every other rider has to move" {
  // Each stop in the first half sends 0.999 riders to its partner in the second half, and 0.001 to
  // the next one's partner. So there are only two roundings.
  half = each(2, 20, 100)
  stops = 2 * half
  var table = List.filled(stops * stops, 0.0), is_unseen = List.filled(stops * stops, false)
  for from in 0..half {
    table[from * stops + half + from] = 0.999
    table[from * stops + half + (from + 1) % half] = 0.001
  }

  is_unseen[half] = true
  (ones, zeros) = (List.filled(half, 1), List.filled(half, 0))
  exits = round(table, is_unseen, ones + zeros, zeros + ones, :nearest)
  expect every from in 0..half { exits[half + (from + 1) % half][from] == 1 }
}

test "a trip that's owed riders is rounded up, though its share is the smaller" {
  table = table_of(4, [(0, 2, 0.75), (0, 3, 0.25), (1, 2, 0.25), (1, 3, 0.75)])
  debt = each(0.2, 0.3, 40.0)
  owed: Triangle<F64> = [[], [0.0], [-debt, debt], [debt, -debt, 0.0]]
  exits = round(table, List.filled(16, false), [1, 1, 0, 0], [0, 0, 1, 1], :repaying(owed))
  expect exits[2] == if debt > 0.25 { [0, 1] } else { [1, 0] }
}

test "a trip that's fitted outside its bounds is rounded toward them, whatever its share" {
  table = table_of(4, [(0, 2, 0.75), (0, 3, 0.25), (1, 2, 0.25), (1, 3, 0.75)])
  var bounds = List.filled_by(4, to => List.filled(to, Bounds { fewest: 0, most: 1 }))
  if each(true, false) { bounds[2][0].most = 0 } else { bounds[2][1].fewest = 1 }
  exits = round(table, List.filled(16, false), [1, 1, 0, 0], [0, 0, 1, 1], :toward_bounds(bounds))
  expect exits[2] == [0, 1] and exits[3] == [1, 0, 0]
}

test "a table can have more riders than any one bus" {
  many = each(1 << 32, 1 << 50)
  (light, heavy) = (F64(many) + 0.25, F64(many) + 0.75)
  table = table_of(4, [(0, 2, light), (0, 3, heavy), (1, 2, heavy), (1, 3, light)])
  total = 2 * many + 1
  exits = round(table, List.filled(16, false), [total, total, 0, 0], [0, 0, total, total], :nearest)
  expect exits[2] == [many, many + 1] and exits[3] == [many + 1, many, 0]
}

// Lower is better, and the riders on unseen trips count first.
fn score(whole: [F64], fitted: [F64], is_unseen: [Bool]) -> (Int, F64) {
  var unseen = 0, error = 0.0
  for at, riders in whole {
    if is_unseen[at] and riders > fitted[at] { unseen += 1 }
    error += (riders - fitted[at]).abs()
  }

  (unseen, error)
}

// Tries every way of rounding each trip up or down, and keeps those that meet the counts.
fn roundings(fitted: [F64], run: Run) -> List<List<F64>> {
  var open = List<Int>(), found = List<List<F64>>()
  for at, riders in fitted {
    if riders != riders.floor() { open.push(at) }
  }

  for choice in 0..1 << open.size {
    var whole = fitted.map(riders => riders.floor())
    for bit, at in open { whole[at] += F64((choice >> bit) & 1) }
    if totals_of(whole, run.stops) == totals_for(run) { found.push(whole) }
  }

  found
}

fn best_score(fitted: [F64], is_unseen: [Bool], run: Run) -> (Int, F64)? {
  var best: (Int, F64)? = none
  for whole in roundings(fitted, run) {
    found = score(whole, fitted, is_unseen)
    if best is not some((unseen, error))
        or found.0 < unseen
        or (found.0 == unseen and found.1 < error) {
      best = found
    }
  }

  best
}

test "no other rounding that meets the counts is better" (parties: List<Party>, seed: u8) {
  run = run_of(5, parties)
  var fitted = rough_survey(5, seed)
  is_unseen = fitted.map(weight => weight == 0.0)
  expect fitting.fit(edit fitted, run.boardings, run.alightings, 100_000).is_converged

  exits = round(fitted, is_unseen, run.boardings, run.alightings, :nearest)
  whole = List.filled_by(25, at => F64(exits[at % 5].get(at / 5) else 0))
  expect_meets_counts(whole, run)
  expect every at, riders in whole { riders == fitted[at].floor() or riders == fitted[at].ceil() }

  (unseen, error) = score(whole, fitted, is_unseen)
  best = best_score(fitted, is_unseen, run) else panic("the rounding above is one")
  expect unseen == best.0 and error <= best.1 + 0.001
}

// Longer routes have too many roundings to try, so their tests rely on `can_improve`.
test "the judge of roundings agrees with a search of them all" (seed: u16) {
  run = run_of(5, List.filled_by(25, at => Party {
    one_end: u8(at / 5),
    other_end: u8(at % 5),
    riders: 1,
  }))

  var fitted = rough_survey(5, seed)
  is_unseen = fitted.map(weight => weight == 0.0)
  _ = fitting.fit(edit fitted, run.boardings, run.alightings, 100_000)

  best = best_score(fitted, is_unseen, run) else panic("a fitted table has a rounding")
  for whole in roundings(fitted, run) {
    (unseen, error) = score(whole, fitted, is_unseen)
    is_faulted = can_improve(whole, fitted, is_unseen, 5)
    if (unseen, error) == best { expect not is_faulted }
    if unseen > best.0 or error > best.1 + 10.0 * 0.00002 { expect is_faulted }
  }
}
