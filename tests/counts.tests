// Counts that are huge, and counts that should make no difference.

import popular { Crowd, assign, assign_places }
import ./support/model
import ./support/samples
import ./support/shorthand { as_outcome, extras, fallback_for, popular_for, spelled }

test "a count can be the largest Int" {
  huge = Int.max_value()
  expect popular_for(["a b"; 3], [("a", huge), ("b", huge)]) == ["a", "a", "a"]
  expect popular_for(["a b"; 3], [("b", huge)]) == ["a", "b", "b"]
  fallback = fallback_for(["a b c"; 4], [("c", huge)])
  expect spelled(fallback.assignment) == ["a", "b", "c", "c"]
}

test "a count for an item that nobody ranks changes nothing" {
  fallback = fallback_for(["a b"; 3], [("z", 5)])
  expect fallback.crowd == Crowd<Text> { applicants: [0, 1, 2], items: ["a", "b"] }
  expect fallback.rooms == [1, 1] and extras(fallback) == ["1 at a"]
  expect fallback == fallback_for(["a b"; 3], [])
}

test "one place for every item gives the label, assignment and crowd that `assign` does" (
  seed: u64,
) {
  item_count = each(8, 25, 60, 150)
  rankings = samples.skewed_rankings(seed, item_count, each(2, 6))

  // Nobody ranks the item that has five places.
  counts = each(Map<Size, Int>(), model.by_item(List.filled(item_count, 1) + [5]))
  expect assign(rankings) == as_outcome(assign_places(rankings, counts))
}
