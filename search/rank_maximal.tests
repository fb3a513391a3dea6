import graph
import ../tests/model { SmallWorld }
import ../tests/samples

test "a contested first choice goes to whoever leaves the most seconds" {
  expect search([[0, 2], [0, 1], [1]], 3) == [2, 0, 1]
}

test "one first choice counts for more than placing everyone" {
  rankings: List<List<Size>> = [[0], [0, 1], [1, 2]]
  expect model.choice_counts(rankings, search(rankings, 3)) == [2, 0]
}

test "a round in which no item is open doesn't end the search" {
  expect search([[0], [1], [0, 1, 2]], 3) == [0, 1, 2]
}

// Random rankings almost never need a link to be removed. These do.
test "a third choice isn't traded for another fourth" {
  rankings: List<List<Size>> = [[2, 3, 1, 5], [3], [1], [0], [2, 4, 7], [2, 4, 6], [2, 1, 0, 6]]
  expect model.choice_counts(rankings, search(rankings, 8)) == [4, 1, 1, 1]
}

test "no assignment has better counts of choices" (world: SmallWorld) {
  rankings = model.strict_rankings(world)
  assignment = search(rankings, 5)
  expect model.is_allowed(rankings, assignment)
  expect model.choice_counts(rankings, assignment) == model.best_choice_counts(rankings)
}

// Solves the same problem by weights. With under 64 applicants and up to six places, one choice
// outweighs all the worse ones together.
fn heaviest_assignment(rankings: [List<Size>], item_count: Size) -> List<Size?> {
  top = 64.pow(5)
  var costs = List.filled(rankings.size * item_count, u32(top))
  for applicant, ranking in rankings {
    for place, item in ranking {
      costs[applicant * item_count + item] = u32(top - 64.pow(5 - place))
    }
  }

  var assignment: List<Size?> = List.filled(rankings.size, none)
  for applicant, column in graph.min_cost_assignment(rankings.size, item_count, costs) {
    if column is some(item) and rankings[applicant].has(item) { assignment[applicant] = item }
  }

  assignment
}

test "larger cases agree with a weighted assignment" (seed: u64) {
  item_count = each(8, 25, 60)
  rankings = samples.skewed_rankings(seed, item_count, 6)
  assignment = search(rankings, item_count)
  expect model.is_allowed(rankings, assignment)
  expect model.choice_counts(rankings, assignment)
    == model.choice_counts(rankings, heaviest_assignment(rankings, item_count))
}
