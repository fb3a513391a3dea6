// The surprises that README.md warns of, for an organizer who changes something and asks again.

import popular { Crowd }
import ./support/shorthand { ask, extras, fallback_for, popular_for, spelled }

test "adding more than the extra places can bring a fallback back" {
  rankings = ["a b", "a b c", "b c", "a b c", "b c"]
  expect extras(fallback_for(rankings, [])) == ["1 at b"]
  expect ask(rankings, [("b", 2)]) is :popular(_)
  expect ask(rankings, [("b", 3)]) is :fallback(_)
  expect ask(rankings, [("b", 4)]) is :popular(_)
}

test "adding the extra places can place fewer people" {
  rankings = ["a", "a b c d", "a b c", "a b"]
  fallback = fallback_for(rankings, [])
  expect spelled(fallback.assignment) == ["a", "d", "c", "b"] and extras(fallback) == ["1 at a"]
  expect popular_for(rankings, [("a", 2)]) == ["-", "a", "a", "b"]
}

test "an unrelated count can move people" {
  rankings = ["c d", "a d", "a b", "z"]
  expect popular_for(rankings, []) == ["c", "a", "b", "z"]
  expect popular_for(rankings, [("z", 2)]) == ["c", "d", "a", "z"]
}

test "clearing one crowd reveals another" {
  rankings = ["a b", "c d", "c d", "c d", "a b", "a b", "a b"]
  expect fallback_for(rankings, []).crowd.applicants == [1, 2, 3]
  fallback = fallback_for(rankings, [("c", 2)])
  expect spelled(fallback.assignment) == ["a", "c", "c", "d", "b", "-", "-"]
  expect fallback.crowd == Crowd<Text> { applicants: [0, 4, 5], items: ["a", "b"] }
  expect fallback.rooms == [1, 1] and extras(fallback) == ["2 at a"]
}

test "more places at an unused item can move people whom closing it doesn't" {
  rankings = ["c d", "a d", "a b", "z y"]
  expect popular_for(rankings, [("y", 0), ("q", 2)]) == ["c", "a", "b", "z"]
  expect popular_for(rankings, [("y", 2)]) == ["c", "d", "a", "z"]
}

test "dropping an item can win a tie" {
  before = fallback_for(["a b c", "a b", "c", "a b"], [])
  after = fallback_for(["a b", "a b", "c", "a b"], [])
  expect spelled(before.assignment) == ["b", "a", "c", "-"]
  expect spelled(after.assignment) == ["a", "b", "c", "-"]
  crowd = Crowd<Text> { applicants: [0, 1, 3], items: ["a", "b"] }
  expect before.crowd == crowd and after.crowd == crowd
}
