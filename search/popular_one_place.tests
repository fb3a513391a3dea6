import ../tests/support/model { SmallWorld }

test "a backup skips the items that others rank first" {
  expect search([[0, 1, 2], [0, 1, 2], [1, 0, 3]], 4) == :found([0, 2, 1])
}

test "someone moves to their backup so that another isn't left out" {
  expect search([[0, 1], [0]], 2) == :found([1, 0])
}

test "someone without a backup gives way to two who have one" {
  expect search([[0], [0, 1], [0, 1]], 2) == :found([none, 0, 1])
}

test "a shortage leaves out those who aren't part of it" {
  expect search([[0, 1], [0, 3], [2], [0, 2, 1], [0, 1]], 4)
    == :crowded(Shortage { applicants: [0, 3, 4], items: [0, 1] })
}

test "a shortage can span two full groups and the applicant between them" {
  expect search([[0, 1], [0, 1], [2, 3], [2, 3], [0, 3]], 4)
    == :crowded(Shortage { applicants: [0, 1, 2, 3, 4], items: [0, 2, 1, 3] })
}

test "it finds a largest popular assignment whenever the model has any" (world: SmallWorld) {
  rankings = model.strict_rankings(world)
  winners = model.popular_assignments(rankings)
  match search(rankings, 5) {
    :found(assignment) => {
      expect winners.has(assignment)
      expect winners.map(model.placed_count).max() == model.placed_count(assignment)
    }
    :crowded(_) => expect winners.is_empty()
  }
}
