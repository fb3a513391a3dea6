import ../tests/model { SmallCounts, SmallWorld }

test "an item that just fits those who rank it first is nobody's backup" {
  expect search([[0, 1, 2], [0, 1, 2], [1], [1]], [1, 2, 1]) == [0, 2, 1, 1]
}

test "someone moves to their backup so that others aren't left out" {
  expect search([[0, 1], [0], [0]], [2, 1]) == [1, 0, 0]
}

test "someone without a backup gives way to those who have one" {
  expect search([[0], [0, 1], [0, 1], [0, 1]], [2, 1]) == [none, 0, 0, 1]
}

test "it finds a largest popular assignment whenever the model has any" (
  world: SmallWorld,
  counts: SmallCounts,
) {
  rankings = model.strict_rankings(world)
  capacities = if each(true, false) { model.capacities(counts) } else { List.filled(5, 1) }
  winners = model.popular_assignments(rankings, capacities)
  if search(rankings, capacities) is some(assignment) {
    expect winners.has(assignment)
    expect winners.map(model.placed_count).max() == model.placed_count(assignment)
  } else {
    expect winners.is_empty()
  }
}
