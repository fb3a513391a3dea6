// Checks `assign_places` on examples, against the model, and against `assign`.

import popular {
  BadCount, Crowd, PlacesFallback, PlacesOutcome, RepeatedItem, assign, assign_places,
}
import ./model
import ./samples

// "a b c" is one ranking, best first.
fn ask(rankings: [Str], take counts: List<(Text, Int)>) -> PlacesOutcome<Text> {
  assign_places(rankings.map(line => line.words().map(word => Text(word))), Map.of_pairs(counts))
}

pub fn popular_for(rankings: [Str], take counts: List<(Text, Int)>) -> List<Text> {
  :popular(assignment) = ask(rankings, counts) else panic("it should be popular")
  spelled(assignment)
}

pub fn fallback_for(rankings: [Str], take counts: List<(Text, Int)>) -> PlacesFallback<Text> {
  :fallback(fallback) = ask(rankings, counts) else panic("it should be a fallback")
  fallback
}

pub fn spelled(assignment: [Text?]) -> List<Text> { assignment.map(given => given else "-") }

pub fn extras(fallback: PlacesFallback<Text>) -> List<Text> {
  fallback.extra_places.map((item, count) => "{count} at {item}")
}

test "four who agree fill two items of two places" {
  expect popular_for(["a b"; 4], [("a", 2), ("b", 2)]).sorted() == ["a", "a", "b", "b"]
}

test "a fifth makes a crowd, and one more place clears it" {
  fallback = fallback_for(["a b"; 5], [("a", 2), ("b", 2)])
  expect spelled(fallback.assignment).sorted() == ["-", "a", "a", "b", "b"]
  expect fallback.crowd == Crowd<Text> { applicants: [0, 1, 2, 3, 4], items: ["a", "b"] }
  expect fallback.rooms == [2, 2] and extras(fallback) == ["1 at a"]
  expect popular_for(["a b"; 5], [("a", 3), ("b", 2)]).sorted() == ["a", "a", "a", "b", "b"]
}

test "someone's first choice is a backup only while it has a place to spare" {
  three = popular_for(["a b c", "a b c", "b"], [("b", 2)])
  expect three[..2].sorted() == ["a", "b"] and three[2] == "b"
  four = popular_for(["a b c", "a b c", "b", "b"], [("b", 2)])
  expect four[..2].sorted() == ["a", "c"] and four[2..] == ["b", "b"]
}

test "a backup's room is what's left after those who rank it first" {
  fallback = fallback_for(["a b c", "a b c", "a b c", "b"], [("b", 2)])
  given = spelled(fallback.assignment)
  expect given[..3].sorted() == ["a", "b", "c"] and given[3] == "b"
  expect fallback.crowd == Crowd<Text> { applicants: [0, 1, 2], items: ["a", "b"] }
  expect fallback.rooms == [1, 1] and extras(fallback) == ["1 at a"]
}

test "of two popular assignments, the one that places more is given" {
  expect popular_for(["a", "a", "a b", "b"], [("a", 2), ("b", 2)]) == ["a", "a", "b", "b"]
}

test "the first crowd is named, but the extra places clear them all" {
  fallback = fallback_for(["a b", "c d", "c d", "c d", "a b", "a b", "a b"], [])
  expect spelled(fallback.assignment).sorted() == ["-", "-", "-", "a", "b", "c", "d"]
  expect fallback.crowd == Crowd<Text> { applicants: [1, 2, 3], items: ["c", "d"] }
  expect fallback.rooms == [1, 1] and extras(fallback) == ["2 at a", "1 at c"]
}

test "a count can be the largest Int" {
  huge = Int.max_value()
  expect popular_for(["a b"; 3], [("a", huge), ("b", huge)]) == ["a", "a", "a"]
  expect popular_for(["a b"; 3], [("b", huge)]).sorted() == ["a", "b", "b"]
  fallback = fallback_for(["a b c"; 4], [("c", huge)])
  expect spelled(fallback.assignment).sorted() == ["a", "b", "c", "c"]
}

test "a count for an item that nobody ranks changes nothing" {
  fallback = fallback_for(["a b"; 3], [("z", 5)])
  expect fallback.crowd == Crowd<Text> { applicants: [0, 1, 2], items: ["a", "b"] }
  expect fallback.rooms == [1, 1] and extras(fallback) == ["1 at a"]
  expect fallback == fallback_for(["a b"; 3], [])
}

test "counts with nobody at all, and with someone who accepts nothing" {
  expect popular_for([], [("a", 2)]).is_empty()
  expect popular_for(["", "a", "a"], [("a", 2)]) == ["-", "a", "a"]
}

test "the first count below zero is refused, even if nobody ranks its item" {
  low = each(-1, Int.min_value())
  expect ask(["a b"], [("a", 2), ("z", low), ("b", -1)]) fails BadCount { item: "z", .. }
  expect ask([], [("z", low)]) fails BadCount { item: "z", .. }
}

test "a repeat is reported before a bad count" {
  expect ask(["a b a"], [("a", 2), ("z", each(0, -1)), ("b", 0)]) fails RepeatedItem {
    applicant: 0,
    place: 2,
  }
}

test "a bad count's message names the item" {
  expect "{BadCount<Text> { item: "z", count: -1 }}" == `"z" has a count of -1, which is below zero`
}

test "nobody receives a closed item, even if they ranked nothing else" {
  expect popular_for(["a b", "b c", "b"], [("b", 0)]) == ["a", "c", "-"]
}

test "a count of zero is accepted, whether or not its item is ranked" {
  expect popular_for(["a b"], [("a", 2), ("z", 0), ("b", 0)]) == ["a"]
}

test "closing a crowd's backup, or every item, leaves a popular assignment" {
  expect popular_for(["a b"; 3], [("b", 0)]).sorted() == ["-", "-", "a"]
  expect popular_for(["a b"; 3], [("b", 0), ("a", 0)]) == ["-", "-", "-"]
}

test "a closed item is nobody's backup" {
  fallback = fallback_for(["a z b"; 3], [("z", 0)])
  expect spelled(fallback.assignment).sorted() == ["-", "a", "b"]
  expect fallback.crowd == Crowd<Text> { applicants: [0, 1, 2], items: ["a", "b"] }
  expect fallback.rooms == [1, 1] and extras(fallback) == ["1 at a"]
}

test "in a crowd, the best open item stands in for a closed first choice" {
  fallback = fallback_for(["z a b"; 5], [("z", 0), ("a", 2), ("b", 2)])
  expect spelled(fallback.assignment).sorted() == ["-", "a", "a", "b", "b"]
  expect fallback.crowd == Crowd<Text> { applicants: [0, 1, 2, 3, 4], items: ["a", "b"] }
  expect fallback.rooms == [2, 2] and extras(fallback) == ["1 at a"]
  expect popular_for(["z a b"; 5], [("z", 0), ("a", 3), ("b", 2)]).sorted()
    == ["a", "a", "a", "b", "b"]
}

test "a fallback counts choices in the rankings as they were given" {
  fallback = fallback_for(["y z a b", "z a b", "a b"], [("y", 0), ("z", 0)])
  expect spelled(fallback.assignment) == ["-", "b", "a"]
  expect fallback.crowd == Crowd<Text> { applicants: [0, 1, 2], items: ["a", "b"] }
}

test "extra places are listed as their items first appear, at any place in a ranking" {
  rankings = ["z e c", "a b", "a b", "a b", "z c d", "c d", "c d"]
  expect extras(fallback_for(rankings, [("a", 1), ("z", 0)])) == ["1 at c", "1 at a"]
}

test "a closed item doesn't hide a bad count that comes after it" {
  expect ask(["a b"], [("a", 0), ("z", -1), ("b", -2)]) fails BadCount { item: "z", count: -1 }
}

test "a repeat of a closed item is refused, at its place in the ranking as it was given" {
  expect ask(["a", "z a z"], [("z", 0)]) fails RepeatedItem { applicant: 1, place: 2 }
}

test "adding more than the extra places can bring a fallback back" {
  rankings = ["a b", "a b c", "b c", "a b c", "b c"]
  expect extras(fallback_for(rankings, [])) == ["1 at b"]
  expect ask(rankings, [("b", 2)]) is :popular(_)
  expect ask(rankings, [("b", 3)]) is :fallback(_)
  expect ask(rankings, [("b", 4)]) is :popular(_)
}

test "adding the extra places can place fewer people" {
  rankings = ["a", "a b c d", "a b c", "a b"]
  fallback = fallback_for(rankings, [])
  expect spelled(fallback.assignment) == ["a", "d", "c", "b"] and extras(fallback) == ["1 at a"]
  expect popular_for(rankings, [("a", 2)]) == ["-", "a", "a", "b"]
}

test "an unrelated count can move people" {
  rankings = ["c d", "a d", "a b", "z"]
  expect popular_for(rankings, []) == ["c", "a", "b", "z"]
  expect popular_for(rankings, [("z", 2)]) == ["c", "d", "a", "z"]
}

test "a misspelled item closes nothing" {
  expect popular_for(["gardens"], [("garden", 0)]) == ["gardens"]
}

test "in a fallback, a closed first choice doesn't move up the next" {
  fallback = fallback_for(["z a", "a z", "b c", "b c", "b c"], [("z", 0)])
  expect spelled(fallback.assignment) == ["-", "a", "b", "c", "-"]
}

fn expect_as_model(rankings: [List<Size>], capacities: [Int]) {
  winners = model.popular_assignments(rankings, capacities)
  match assign_places(rankings, model.by_item(capacities)) {
    :popular(assignment) => {
      expect winners.has(assignment)
      expect winners.map(model.placed_count).max() == model.placed_count(assignment)
    }
    :fallback(fallback) => {
      expect winners.is_empty() and model.is_allowed(rankings, fallback.assignment, capacities)
      expect model.choice_counts(rankings, fallback.assignment)
        == model.best_choice_counts(rankings, capacities)
      expect fallback.crowd.applicants == model.first_crowd(rankings, capacities)
      expect fallback.extra_places.values().sum() == model.shortfall(rankings, capacities)
    }
  }
}

test "crowded rankings are answered as the model's votes say" (seed: u64) {
  expect_as_model(samples.crowded_rankings(seed, each(5, 6), 3), samples.capacities(seed, 3, 2))
}

test "rankings with two closed items are answered as the model's votes say" (seed: u64) {
  var rankings = samples.crowded_rankings(seed, each(4, 6), 3)
  for closed in 3..5 { rankings = samples.also_ranking(seed, rankings, closed) }
  expect_as_model(rankings, samples.capacities(seed, 3, each(1, 2)) + [0, 0])
}

test "closing an item that nobody ranks changes nothing" (seed: u64) {
  item_count = each(8, 25, 60)
  rankings = samples.skewed_rankings(seed, item_count, each(2, 6))
  capacities = samples.capacities(seed, item_count, each(1, 3))
  expect assign_places(rankings, model.by_item(capacities + [0]))
    == assign_places(rankings, model.by_item(capacities))
}

test "one place for every item gives the label, assignment and crowd that `assign` does" (
  seed: u64,
) {
  item_count = each(8, 25, 60, 150)
  rankings = samples.skewed_rankings(seed, item_count, each(2, 6))

  // Nobody ranks the item that has five places.
  counts = each(Map<Size, Int>(), model.by_item(List.filled(item_count, 1) + [5]))
  expect assign(rankings) == match assign_places(rankings, counts) {
    :popular(assignment) => :popular(assignment)
    :fallback(fallback) =>
      :fallback(popular.Fallback { assignment: fallback.assignment, crowd: fallback.crowd })
  }
}
