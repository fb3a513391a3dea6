// Repeated items and counts below zero are refused, and the refusal names the first fault.

import popular { BadCount, RepeatedItem, assign }
import ./support/shorthand { ask }

test "a ranking that repeats an item is refused" {
  expect assign<Text>([["a"], ["a", "b", "a"]]) fails RepeatedItem { applicant: 1, place: 2 }
  expect "{RepeatedItem { applicant: 1, place: 2 }}"
    == "rankings[1][2] repeats an earlier item of that ranking"
}

test "the earliest of several repeats is the one that's reported" {
  expect assign<Int>([[1, 2, 2, 1, 2]]) fails RepeatedItem { applicant: 0, place: 2 }
  expect assign<Int>([[], [1, 2, 3, 1], [4, 4]]) fails RepeatedItem { applicant: 1, place: 3 }
}

test "a repeat of a closed item is refused, at its place in the ranking as it was given" {
  expect ask(["a", "z a z"], [("z", 0)]) fails RepeatedItem { applicant: 1, place: 2 }
}

test "a repeat is reported before a bad count" {
  expect ask(["a b a"], [("a", 2), ("z", each(0, -1)), ("b", 0)]) fails RepeatedItem {
    applicant: 0,
    place: 2,
  }
}

test "the first count below zero is refused, even if nobody ranks its item" {
  low = each(-1, Int.min_value())
  expect ask(["a b"], [("a", 2), ("z", low), ("b", -1)]) fails BadCount { item: "z", .. }
  expect ask([], [("z", low)]) fails BadCount { item: "z", .. }
}

test "a closed item doesn't hide a bad count that comes after it" {
  expect ask(["a b"], [("a", 0), ("z", -1), ("b", -2)]) fails BadCount { item: "z", count: -1 }
  expect ask(["a b"], [("a", 0), ("b", -3)]) fails BadCount { item: "b", count: -3 }
}

test "a bad count's message names the item" {
  expect "{BadCount<Text> { item: "z", count: -1 }}" == `"z" has a count of -1, which is below zero`
}
