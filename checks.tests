import ./tests/model { SmallWorld }

const two_rivals: List<List<Int>> = [[0, 1], [0]]

test "an unranked item, a shared item and a missing applicant are caught" {
  expect is_valid<Int>(two_rivals, [1, 0]) and is_valid<Int>(two_rivals, [none, none])
  expect not is_valid<Int>(two_rivals, [0, 1])
  expect not is_valid<Int>(two_rivals, [0, 0])
  expect not is_valid<Int>(two_rivals, [0])
}

test "exactly the assignments that lose no vote pass as popular" (world: SmallWorld) {
  rankings = model.strict_rankings(world)
  passed = model.all_assignments(rankings).filter(assignment => is_popular(rankings, assignment))
  expect passed == model.popular_assignments(rankings)
}

test "exactly the assignments with the most first choices pass as such" (world: SmallWorld) {
  rankings = model.strict_rankings(world)
  most = model.best_choice_counts(rankings).first() else 0
  for assignment in model.all_assignments(rankings) {
    count = model.choice_counts(rankings, assignment).first() else 0
    expect has_most_first_choices(rankings, assignment) == (count == most)
  }
}
