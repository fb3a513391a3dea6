// Of two applicants with the same ranking, the earlier never does worse.

import popular { Crowd, assign, assign_places }
import ./support/model
import ./support/samples
import ./support/shorthand { extras, fallback_for, popular_for, spelled }

test "three who agree are served in turn, by either call" {
  crowd = Crowd<Text> { applicants: [0, 1, 2], items: ["a", "b"] }
  :fallback(plain) = assign<Text>(List.filled(3, ["a", "b", "c"])) else panic("it's not popular")
  expect spelled(plain.assignment) == ["a", "b", "c"] and plain.crowd == crowd
  counted = fallback_for(["a b c"; 3], [])
  expect spelled(counted.assignment) == ["a", "b", "c"] and counted.crowd == crowd
}

test "those who agree are served in turn with others between them" {
  fallback = fallback_for(["a b c", "x", "a b c", "x", "a b c"], [])
  expect spelled(fallback.assignment) == ["a", "x", "b", "-", "c"]
  expect fallback.crowd == Crowd<Text> { applicants: [0, 2, 4], items: ["a", "b"] }
}

test "a popular answer serves those who agree in turn" {
  expect popular_for(["a", "a b", "a b"], [("a", 2)]) == ["a", "a", "b"]
}

test "a hundred who agree fill each item in turn" {
  fallback = fallback_for(["a b c d"; 100], [("a", 20), ("b", 20), ("c", 20), ("d", 20)])
  expect spelled(fallback.assignment)
    == ["a", "b", "c", "d", "-"].flat_map(item => List.filled(20, Text(item)))
  expect fallback.crowd
    == Crowd<Text> { applicants: List.filled_by(41, at => Size(at)), items: ["a", "b"] }
  expect fallback.rooms == [20, 20] and extras(fallback) == ["60 at a"]
}

test "people whose rankings differ only in a closed item don't trade" {
  expect popular_for(["a", "z a b", "a b"], [("a", 2), ("z", 0)]) == ["a", "b", "a"]
  expect popular_for(["a", "z a b", "z a b"], [("a", 2), ("z", 0)]) == ["a", "a", "b"]
}

test "nobody is passed over for a later applicant with the same ranking" (seed: u64) {
  drawn = samples.skewed_rankings(seed, each(4, 12, 100), each(3, 6))
  rankings = samples.copying(seed, drawn, each(3, 60))
  assignment = match assign(rankings) {
    :popular(given) => given
    :fallback(fallback) => fallback.assignment
  }

  expect model.passed_over(rankings, assignment) == none
}

test "nobody is passed over when items have places or are closed" (seed: u64) {
  item_count = each(4, 12)
  drawn = samples.skewed_rankings(seed, item_count, each(3, 6))
  rankings = samples.copying(seed, drawn, each(3, 60))
  var capacities = samples.capacities(seed, item_count, each(3, 12))
  if each(false, true) { capacities = samples.with_some_closed(seed, capacities) }
  assignment = match assign_places(rankings, model.by_item(capacities)) {
    :popular(given) => given
    :fallback(fallback) => fallback.assignment
  }

  expect model.passed_over(rankings, assignment) == none
}
