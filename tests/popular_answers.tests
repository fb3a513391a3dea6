// Examples in which some assignment is popular.

import popular { assign }
import ./support/shorthand { popular_for }

test "people who want different things all get their first choice" {
  expect assign<Text>([["window", "door"], ["door", "window"]]) == :popular(["window", "door"])
}

test "nobody at all, and someone who accepts nothing" {
  expect assign<Text>([]) == :popular([])
  expect assign<Text>([[], ["door"]]) == :popular([none, "door"])
}

test "too many people for one item are no crowd if they accept nothing else" {
  expect assign<Int>([[-7], [-7], [-7]]) == :popular([-7, none, none])
}

test "four who agree fill two items of two places" {
  expect popular_for(["a b"; 4], [("a", 2), ("b", 2)]) == ["a", "a", "b", "b"]
}

test "someone's first choice is a backup only while it has a place to spare" {
  expect popular_for(["a b c", "a b c", "b"], [("b", 2)]) == ["a", "b", "b"]
  expect popular_for(["a b c", "a b c", "b", "b"], [("b", 2)]) == ["a", "c", "b", "b"]
}

test "of two popular assignments, the one that places more is given" {
  expect popular_for(["a", "a", "a b", "b"], [("a", 2), ("b", 2)]) == ["a", "a", "b", "b"]
}

test "counts with nobody at all, and with someone who accepts nothing" {
  expect popular_for([], [("a", 2)]).is_empty()
  expect popular_for(["", "a", "a"], [("a", 2)]) == ["-", "a", "a"]
}
