import graph
import ../tests/support/model { SmallCounts, SmallWorld }
import ../tests/support/samples

fn ones(item_count: Size) -> List<Int> { List.filled(item_count, 1) }

test "a contested first choice goes to whoever leaves the most seconds" {
  expect search([[0, 2], [0, 1], [1]], ones(3)) == [2, 0, 1]
}

test "one first choice counts for more than placing everyone" {
  rankings: List<List<Size>> = [[0], [0, 1], [1, 2]]
  expect model.choice_counts(rankings, search(rankings, ones(3))) == [2, 0]
}

test "a round in which no item is open doesn't end the search" {
  expect search([[0], [1], [0, 1, 2]], ones(3)) == [0, 1, 2]
}

// Random rankings almost never need a link to be removed. These do.
test "a third choice isn't traded for another fourth" {
  rankings: List<List<Size>> = [[2, 3, 1, 5], [3], [1], [0], [2, 4, 7], [2, 4, 6], [2, 1, 0, 6]]
  expect model.choice_counts(rankings, search(rankings, ones(8))) == [4, 1, 1, 1]
}

test "no assignment has better counts of choices" (world: SmallWorld) {
  rankings = model.strict_rankings(world)
  assignment = search(rankings, ones(5))
  expect model.is_allowed(rankings, assignment)
  expect model.choice_counts(rankings, assignment) == model.best_choice_counts(rankings)
}

// Solves the same problem by weights. With under 64 applicants and up to six ranks, one choice
// outweighs all the worse ones together.
fn heaviest_assignment(rankings: [List<Size>], capacities: [Int]) -> List<Size?> {
  var columns = List<Size>()
  for item, capacity in capacities { columns.grow_by(capacity, item) }

  top = 64.pow(5)
  costs = rankings.flat_map(ranking => columns.map(item => {
    u32(if ranking.find(item) is some(rank) { top - 64.pow(5 - rank) } else { top })
  }))

  var assignment: List<Size?> = List.filled(rankings.size, none)
  for applicant, column in graph.min_cost_assignment(rankings.size, columns.size, costs) {
    if column is some(at) and rankings[applicant].has(columns[at]) {
      assignment[applicant] = columns[at]
    }
  }

  assignment
}

test "larger cases agree with a weighted assignment" (seed: u64) {
  item_count = each(8, 25, 60)
  rankings = samples.skewed_rankings(seed, item_count, 6)
  assignment = search(rankings, ones(item_count))
  expect model.is_allowed(rankings, assignment)
  expect model.choice_counts(rankings, assignment)
    == model.choice_counts(rankings, heaviest_assignment(rankings, ones(item_count)))
}

test "no assignment to items with several places has better counts" (
  world: SmallWorld,
  counts: SmallCounts,
) {
  (rankings, capacities) = (model.strict_rankings(world), model.capacities(counts))
  assignment = search(rankings, capacities)
  expect model.is_allowed(rankings, assignment, capacities)
  expect model.choice_counts(rankings, assignment) == model.best_choice_counts(rankings, capacities)
}

test "larger cases with several places agree with a weighted assignment" (seed: u64) {
  item_count = each(4, 8, 25)
  rankings = samples.skewed_rankings(seed, item_count, 6)
  var capacities = samples.capacities(seed, item_count, each(2, 6))
  if each(false, true) { capacities = samples.with_some_closed(seed, capacities) }
  assignment = search(rankings, capacities)
  expect model.is_allowed(rankings, assignment, capacities)
  expect model.choice_counts(rankings, assignment)
    == model.choice_counts(rankings, heaviest_assignment(rankings, capacities))
}
