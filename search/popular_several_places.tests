import ../tests/support/model { SmallCounts, SmallWorld }
import ../tests/support/samples

test "an item that just fits those who rank it first is nobody's backup" {
  expect search([[0, 1, 2], [0, 1, 2], [1], [1]], [1, 2, 1]) == :found([0, 2, 1, 1])
}

test "someone moves to their backup so that others aren't left out" {
  expect search([[0, 1], [0], [0]], [2, 1]) == :found([1, 0, 0])
}

test "someone without a backup gives way to those who have one" {
  expect search([[0], [0, 1], [0, 1], [0, 1]], [2, 1]) == :found([none, 0, 0, 1])
}

test "it finds a largest popular assignment whenever the model has any" (
  world: SmallWorld,
  counts: SmallCounts,
) {
  rankings = model.strict_rankings(world)
  capacities = if each(true, false) { model.capacities(counts) } else { List.filled(5, 1) }
  winners = model.popular_assignments(rankings, capacities)
  match search(rankings, capacities) {
    :found(assignment) => {
      expect winners.has(assignment)
      expect winners.map(model.placed_count).max() == model.placed_count(assignment)
    }
    :crowded(_) => expect winners.is_empty()
  }
}

test "a shortage leaves out those who have room elsewhere, and those who come later" {
  rankings: List<List<Size>> = [[0, 1], [0, 2], [0, 1], [1], [0, 1], [0, 1], [0, 1]]
  :crowded(shortage) = search(rankings, [2, 2, 1]) else panic("nothing is popular")
  expect shortage.applicants == [0, 2, 4, 5]
    and shortage.items == [0, 1]
    and shortage.rooms == [2, 1]
}

test "the shortage is the first of all the groups that are crowds" (seed: u64) {
  rankings = samples.crowded_rankings(seed, 9, 5)
  capacities = samples.capacities(seed, 5, each(1, 2, 3))
  match search(rankings, capacities) {
    :found(_) => expect model.first_crowd(rankings, capacities) is none
    :crowded(shortage) => {
      expect model.first_crowd(rankings, capacities) == shortage.applicants
      expect shortage.items == model.crowded_items(rankings, capacities, shortage.applicants)
      expect shortage.rooms == shortage.items.map(item => model.room(rankings, capacities, item))
    }
  }
}

test "extra places go to the first choices of those who are left out" {
  expect extra_places(List.filled(6, [0, 1]) + List.filled(3, [2, 3]), [2, 1, 1, 2]) == [3, 0, 0, 0]
}

test "the extra places add up to the shortfall, and are enough" (seed: u64) {
  rankings = samples.crowded_rankings(seed, 8, 5)
  capacities = samples.capacities(seed, 5, each(1, 2, 3))
  extra = extra_places(rankings, capacities)
  expect extra.sum() == model.shortfall(rankings, capacities)
  for item, count in extra {
    expect count == 0 or (count > 0 and model.is_oversubscribed(rankings, capacities, item))
  }

  expect search(rankings, List.filled_by(5, item => capacities[item] + extra[item])) is :found(_)
}
