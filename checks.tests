const two_rivals: List<List<Int>> = [[0, 1], [0]]

test "an unranked item, a shared item and a missing applicant are caught" {
  expect is_valid<Int>(two_rivals, [1, 0]) and is_valid<Int>(two_rivals, [none, none])
  expect not is_valid<Int>(two_rivals, [0, 1])
  expect not is_valid<Int>(two_rivals, [0, 0])
  expect not is_valid<Int>(two_rivals, [0])
}
