import ../tests/support/model { SmallItem }

test "a whole row moves over for someone who can only sit at its end" {
  var seating = Seating.new(3)
  expect seating.add(0, 0, 1) and seating.add(1, 1, 2)
  end = each(0, 2)
  expect seating.add(2, end, end)
  expect [0, 1, 2].map(item => seating.holder(item)) == if end == 0 { [2, 0, 1] } else { [0, 1, 2] }
}

test "someone with an item of their own isn't in the way" {
  var seating = Seating.new(3)
  expect seating.add(0, 0, 1) and seating.add(1, 1, 2) and seating.add(2, 0, 1)
  expect not seating.add(3, 0, 1)
  expect seating.blockers(0, 1).sorted() == [0, 2]
}

type Pairs = List<(SmallItem, SmallItem)> where it.size <= 7

test "an applicant is refused only if no seating fits them in" (pairs: Pairs) {
  var seating = Seating.new(5), seated = List<List<Size>>()
  for (left, right) in pairs {
    seated.push([left, right])
    fits = model.all_assignments(seated).any(assignment => not assignment.has(none))
    expect seating.add(seated.size - 1, left, right) == fits
    if not fits { _ = seated.pop() }
  }

  for applicant, items in seated { expect items.any(item => seating.holder(item) == applicant) }
}
