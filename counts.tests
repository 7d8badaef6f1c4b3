expect first_fault([], [], 19) is none
expect first_fault([0, 0], [0, 0], 0) is none
expect first_fault([5, 3, 0], [0, 2, 6], 19) is none

test "a full bus can swap all of its riders at one stop" {
  expect first_fault([19, 19, 0], [0, 19, 19], 19) is none
}

test "one rider more than the seats is too many" {
  expect first_fault([16, 4, 0], [0, 0, 20], 19) == Fault { stop: 1, reason: :overfull }
}

test "riders who board at a stop can't make up for too many getting off there" {
  expect first_fault([2, 5, 0], [0, 3, 4], 19) == Fault { stop: 1, reason: :negative_load }
  expect first_fault([1], [1], 19) == Fault { stop: 0, reason: :negative_load }
}

test "the bus has to end empty" {
  expect first_fault([3, 0], [0, 2], 19) == Fault { stop: 1, reason: :left_aboard }
  expect first_fault([3, 1], [0, 3], 19) == Fault { stop: 1, reason: :left_aboard }
}

test "a negative count is refused, even if the loads work out" {
  expect first_fault([3, -1, 0], [0, 0, 2], 19) == Fault { stop: 1, reason: :negative_count }
  expect first_fault([3, 0, 0], [0, -1, 4], 19) == Fault { stop: 1, reason: :negative_count }
}

test "the earliest of several bad stops is named" {
  expect first_fault([20, 0, -1], [0, 30, 0], 19) == Fault { stop: 0, reason: :overfull }
  expect first_fault([1, 0, 40], [0, 2, 0], 19) == Fault { stop: 1, reason: :negative_load }
}

test "huge counts don't overflow" {
  huge = Int.max_value()
  expect first_fault([1, huge, 0], [0, 0, huge], 19) == Fault { stop: 1, reason: :overfull }
  expect first_fault([1, 0], [0, huge], 19) == Fault { stop: 1, reason: :negative_load }
}
