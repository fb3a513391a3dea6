import ./tests/support/model { SmallCounts, SmallWorld }

const two_rivals: List<List<Int>> = [[0, 1], [0]]

test "an unranked item, a shared item and a missing applicant are caught" {
  expect is_valid<Int>(two_rivals, [1, 0]) and is_valid<Int>(two_rivals, [none, none])
  expect not is_valid<Int>(two_rivals, [0, 1])
  expect not is_valid<Int>(two_rivals, [0, 0])
  expect not is_valid<Int>(two_rivals, [0])
}

test "exactly the assignments that lose no vote pass as popular" (world: SmallWorld) {
  rankings = model.strict_rankings(world)
  passed = model.all_assignments(rankings).filter(assignment => is_popular(rankings, assignment))
  expect passed == model.popular_assignments(rankings)
}

test "exactly the assignments with the most first choices pass as such" (world: SmallWorld) {
  rankings = model.strict_rankings(world)
  most = model.best_choice_counts(rankings).first() else 0
  for assignment in model.all_assignments(rankings) {
    count = model.choice_counts(rankings, assignment).first() else 0
    expect has_most_first_choices(rankings, assignment) == (count == most)
  }
}

fn is_crowded_among_six(applicants: [Size], items: [Int]) -> Bool {
  is_crowded_one_place<Int>([[0, 1], [0, 2, 1], [0, 1], [0, 3, 1], [0], [2, 1]], applicants, items)
}

test is_crowded_among_six {
  [0, 1, 2], [0, 1] => true
  [0, 1], [0, 1]    => false  // There's room for both.
  [0, 1, 1], [0, 1] => false  // One is counted twice.
  [0, 1, 3], [0, 1] => false  // One has a backup elsewhere.
  [0, 1, 4], [0, 1] => false  // One may go without.
  [0, 1, 5], [0, 1] => false  // One has a first choice elsewhere.
  [0, 1, 6], [0, 1] => false  // One doesn't exist.
}

test "an item may be given as often as it has places, and no more" {
  counts = Map<Int, Int>.of_pairs([(0, 2)])
  expect is_valid<Int>(two_rivals, [0, 0], counts)
  expect not is_valid<Int>([[0], [0], [0]], [0, 0, 0], counts)
  expect not is_valid<Int>(two_rivals, [1, 0], Map.of_pairs([(1, 0)]))
}

test "with several places, exactly the right assignments pass each check" (
  world: SmallWorld,
  counts: SmallCounts,
) {
  (rankings, capacities) = (model.strict_rankings(world), model.capacities(counts))
  given = model.by_item(capacities)
  winners = model.popular_assignments(rankings, capacities)
  most = model.best_choice_counts(rankings, capacities).first() else 0
  for assignment in model.all_assignments(rankings, capacities) {
    expect is_popular(rankings, assignment, given) == winners.has(assignment)
    count = model.choice_counts(rankings, assignment).first() else 0
    expect has_most_first_choices(rankings, assignment, given) == (count == most)
  }
}

// Items 0 and 1 have two places each, and 3 has more than anyone could fill.
fn is_crowded_among_eight(applicants: [Size], items: [Int]) -> Bool {
  rankings: List<List<Int>> = [[0, 1], [0, 2, 1], [0, 1], [0, 1], [1], [0, 3], [0], [2, 1]]
  is_crowded_several_places(rankings, applicants, items, Map.of_pairs([
    (0, 2),
    (1, 2),
    (3, Int.max_value()),
  ]))
}

test is_crowded_among_eight {
  [0, 1, 2, 3], [0, 1]    => true
  [0, 1, 2], [0, 1]       => false  // There's room for all three.
  [0, 1, 2, 2], [0, 1]    => false  // One is counted twice.
  [0, 1, 2, 5], [0, 1]    => false  // One has a backup elsewhere.
  [0, 1, 2, 5], [0, 1, 3] => false  // That backup has room.
  [0, 1, 2, 6], [0, 1]    => false  // One may go without.
  [0, 1, 2, 7], [0, 1, 2] => false  // One is sure of their first choice.
  [0, 1, 2, 8], [0, 1]    => false  // One doesn't exist.
  [], []                  => false
}
