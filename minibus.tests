test "counts are accepted, or refused with a reason" {
  check_counts([2, 0], [0, 2], 19)
  expect check_counts([2, 0], [2], 19) fails :wrong_size
  expect check_counts([2, 0], [0, 2], 1) fails :impossible_counts(Fault {
    stop: 0,
    reason: :overfull,
  })
}
