// The surprises that README.md warns of, for an organizer who changes a count and asks again.

import ./support/shorthand { ask, extras, fallback_for, popular_for, spelled }

test "adding more than the extra places can bring a fallback back" {
  rankings = ["a b", "a b c", "b c", "a b c", "b c"]
  expect extras(fallback_for(rankings, [])) == ["1 at b"]
  expect ask(rankings, [("b", 2)]) is :popular(_)
  expect ask(rankings, [("b", 3)]) is :fallback(_)
  expect ask(rankings, [("b", 4)]) is :popular(_)
}

test "adding the extra places can place fewer people" {
  rankings = ["a", "a b c d", "a b c", "a b"]
  fallback = fallback_for(rankings, [])
  expect spelled(fallback.assignment) == ["a", "d", "c", "b"] and extras(fallback) == ["1 at a"]
  expect popular_for(rankings, [("a", 2)]) == ["-", "a", "a", "b"]
}

test "an unrelated count can move people" {
  rankings = ["c d", "a d", "a b", "z"]
  expect popular_for(rankings, []) == ["c", "a", "b", "z"]
  expect popular_for(rankings, [("z", 2)]) == ["c", "d", "a", "z"]
}
