// What closing an item does to an assignment, a crowd and the extra places.

import popular { Crowd, assign_places }
import ./support/model
import ./support/samples
import ./support/shorthand { extras, fallback_for, popular_for, spelled }

test "nobody receives a closed item, even if they ranked nothing else" {
  expect popular_for(["a b", "b c", "b"], [("b", 0)]) == ["a", "c", "-"]
}

test "a count of zero is accepted, whether or not its item is ranked" {
  expect popular_for(["a b"], [("a", 2), ("z", 0), ("b", 0)]) == ["a"]
}

test "closing a crowd's backup, or every item, leaves a popular assignment" {
  expect popular_for(["a b"; 3], [("b", 0)]) == ["a", "-", "-"]
  expect popular_for(["a b"; 3], [("b", 0), ("a", 0)]) == ["-", "-", "-"]
}

test "a closed item is nobody's backup" {
  fallback = fallback_for(["a z b"; 3], [("z", 0)])
  expect spelled(fallback.assignment) == ["a", "b", "-"]
  expect fallback.crowd == Crowd<Text> { applicants: [0, 1, 2], items: ["a", "b"] }
  expect fallback.rooms == [1, 1] and extras(fallback) == ["1 at a"]
}

test "the best open item stands in for a closed first choice, and is served in turn" {
  fallback = fallback_for(["z a b"; 5], [("z", 0), ("a", 2), ("b", 2)])
  expect spelled(fallback.assignment) == ["a", "a", "b", "b", "-"]
  expect fallback.crowd == Crowd<Text> { applicants: [0, 1, 2, 3, 4], items: ["a", "b"] }
  expect fallback.rooms == [2, 2] and extras(fallback) == ["1 at a"]
  expect popular_for(["z a b"; 5], [("z", 0), ("a", 3), ("b", 2)]) == ["a", "a", "a", "b", "b"]
}

test "a fallback counts choices in the rankings as they were given" {
  fallback = fallback_for(["y z a b", "z a b", "a b"], [("y", 0), ("z", 0)])
  expect spelled(fallback.assignment) == ["-", "b", "a"]
  expect fallback.crowd == Crowd<Text> { applicants: [0, 1, 2], items: ["a", "b"] }
}

test "in a popular answer, someone whose first choice is closed can win another's first" {
  expect popular_for(["z a", "a z"], [("z", 0)]) == ["a", "-"]
}

test "in a fallback, a closed first choice doesn't move up the next" {
  fallback = fallback_for(["z a", "a z", "b c", "b c", "b c"], [("z", 0)])
  expect spelled(fallback.assignment) == ["-", "a", "b", "c", "-"]
}

test "extra places are listed as their items first appear, anywhere in a ranking" {
  rankings = ["z e c", "a b", "a b", "a b", "z c d", "c d", "c d"]
  expect extras(fallback_for(rankings, [("a", 1), ("z", 0)])) == ["1 at c", "1 at a"]
}

test "a misspelled item closes nothing" {
  expect popular_for(["gardens"], [("garden", 0)]) == ["gardens"]
}

test "closing an item that nobody ranks changes nothing" (seed: u64) {
  item_count = each(8, 25, 60)
  rankings = samples.skewed_rankings(seed, item_count, each(2, 6))
  capacities = samples.capacities(seed, item_count, each(1, 3))
  expect assign_places(rankings, model.by_item(capacities + [0]))
    == assign_places(rankings, model.by_item(capacities))
}
