import ./tests/model { SmallWorld }

const two_rivals: List<List<Int>> = [[0, 1], [0]]

test "an unranked item, a shared item and a missing applicant are caught" {
  expect is_valid<Int>(two_rivals, [1, 0]) and is_valid<Int>(two_rivals, [none, none])
  expect not is_valid<Int>(two_rivals, [0, 1])
  expect not is_valid<Int>(two_rivals, [0, 0])
  expect not is_valid<Int>(two_rivals, [0])
}

test "exactly the assignments that lose no vote pass as popular" (world: SmallWorld) {
  rankings = model.strict_rankings(world)
  passed = model.all_assignments(rankings).filter(assignment => is_popular(rankings, assignment))
  expect passed == model.popular_assignments(rankings)
}

test "exactly the assignments with the most first choices pass as such" (world: SmallWorld) {
  rankings = model.strict_rankings(world)
  most = model.best_choice_counts(rankings).first() else 0
  for assignment in model.all_assignments(rankings) {
    count = model.choice_counts(rankings, assignment).first() else 0
    expect has_most_first_choices(rankings, assignment) == (count == most)
  }
}

fn is_crowded_among_six(applicants: [Size], items: [Int]) -> Bool {
  is_crowded<Int>([[0, 1], [0, 2, 1], [0, 1], [0, 3, 1], [0], [2, 1]], applicants, items)
}

test is_crowded_among_six {
  [0, 1, 2], [0, 1] => true
  [0, 1], [0, 1]    => false  // There's room for both.
  [0, 1, 1], [0, 1] => false  // One is counted twice.
  [0, 1, 3], [0, 1] => false  // One has a backup elsewhere.
  [0, 1, 4], [0, 1] => false  // One may go without.
  [0, 1, 5], [0, 1] => false  // One has a first choice elsewhere.
  [0, 1, 6], [0, 1] => false  // One doesn't exist.
}
