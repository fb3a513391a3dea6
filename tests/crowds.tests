// Examples of fallbacks, and of the crowds, rooms and extra places that they name.

import popular { Crowd, assign }
import ./support/shorthand { as_outcome, extras, fallback_for, parsed, popular_for, spelled }

test "three people who agree get a fallback, and are named as the crowd" {
  same: List<Text> = ["window", "corner", "door"]
  :fallback(fallback) = assign<Text>([same, ["attic"], same, same]) else panic("it's not popular")
  expect fallback.crowd == Crowd<Text> { applicants: [0, 2, 3], items: ["window", "corner"] }
  expect fallback.assignment == ["window", "attic", "corner", "door"]
}

test "a fifth makes a crowd, and one more place clears it" {
  fallback = fallback_for(["a b"; 5], [("a", 2), ("b", 2)])
  expect spelled(fallback.assignment) == ["a", "a", "b", "b", "-"]
  expect fallback.crowd == Crowd<Text> { applicants: [0, 1, 2, 3, 4], items: ["a", "b"] }
  expect fallback.rooms == [2, 2] and extras(fallback) == ["1 at a"]
  expect popular_for(["a b"; 5], [("a", 3), ("b", 2)]) == ["a", "a", "a", "b", "b"]
}

test "a backup's room is what's left after those who rank it first" {
  fallback = fallback_for(["a b c", "a b c", "a b c", "b"], [("b", 2)])
  expect spelled(fallback.assignment) == ["a", "b", "c", "b"]
  expect fallback.crowd == Crowd<Text> { applicants: [0, 1, 2], items: ["a", "b"] }
  expect fallback.rooms == [1, 1] and extras(fallback) == ["1 at a"]
}

test "of two separate crowds, the one that's complete first is reported" {
  early: List<Int> = [1, 2]
  late: List<Int> = [3, 4]
  :fallback(fallback) =
    assign<Int>([early, early, late, late, late, early]) else panic("nothing is popular")
  expect fallback.crowd == Crowd<Int> { applicants: [2, 3, 4], items: [3, 4] }
}

test "a large crowd is reported if it's complete before a smaller one" {
  rankings: List<List<Int>> = [[0, 1], [0, 1], [2, 3], [2, 3], [0, 3], [8, 9], [8, 9], [8, 9]]
  :fallback(fallback) = assign(rankings) else panic("nothing is popular")
  expect fallback.crowd == Crowd<Int> { applicants: [0, 1, 2, 3, 4], items: [0, 2, 1, 3] }
}

test "the first crowd is named, but the extra places clear them all" {
  fallback = fallback_for(["a b", "c d", "c d", "c d", "a b", "a b", "a b"], [])
  expect spelled(fallback.assignment) == ["a", "c", "d", "-", "b", "-", "-"]
  expect fallback.crowd == Crowd<Text> { applicants: [1, 2, 3], items: ["c", "d"] }
  expect fallback.rooms == [1, 1] and extras(fallback) == ["2 at a", "1 at c"]
}

test "a crowd can span items of unequal room" {
  fallback = fallback_for(["a b", "a b", "a b", "c d", "c d", "a d"], [("a", 2)])
  expect spelled(fallback.assignment) == ["a", "a", "b", "c", "d", "-"]
  expect fallback.crowd
    == Crowd<Text> { applicants: [0, 1, 2, 3, 4, 5], items: ["a", "c", "b", "d"] }
  expect fallback.rooms == [2, 1, 1, 1] and extras(fallback) == ["1 at a"]
}

test "empty rankings keep their positions in a fallback from either call" {
  rankings = ["", "a b", "a b", "", "a b"]
  counted = fallback_for(rankings, [])
  expect spelled(counted.assignment) == ["-", "a", "b", "-", "-"]
  expect counted.crowd == Crowd<Text> { applicants: [1, 2, 4], items: ["a", "b"] }
  expect assign(parsed(rankings)) == as_outcome<Text>(:fallback(counted))
}
