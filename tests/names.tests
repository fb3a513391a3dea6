// Ties are settled by the order of the input, so renaming the items only renames the answer. That
// holds even if the names are of a kind that the proofs don't cover.

import popular { Crowd, Fallback, Outcome, RepeatedItem, assign, assign_places }
import random
import ./support/model { SmallWorld }
import ./support/samples
import ./support/shorthand { as_outcome }

// What to ask, in numbers. The seed shuffles the names and the order of the counts.
data Question { rankings: List<List<Size>>, capacities: List<Int>, seed: u64 }

fn with_drawn_counts(
  take rankings: List<List<Size>>,
  item_count: Size,
  seed: u64,
  has_closed: Bool,
) -> Question {
  var capacities = samples.capacities(seed, item_count, 3)
  if has_closed { capacities = samples.with_some_closed(seed, capacities) }
  Question { rankings, capacities, seed }
}

fn renamed<Name: Key + Copy + Owned>(outcome: Outcome<Size>, names: [Name]) -> Outcome<Name> {
  match outcome {
    :popular(assignment) => :popular(assignment.map(given => given.map(item => names[item])))
    :fallback(fallback) => :fallback(Fallback {
      assignment: fallback.assignment.map(given => given.map(item => names[item])),
      crowd: Crowd {
        applicants: fallback.crowd.applicants,
        items: fallback.crowd.items.map(item => names[item]),
      },
    })
  }
}

// Asks both calls, in numbers and in these names.
fn expect_same_with_names<Name: Key + Copy + Owned>(question: Question, names: [Name]) {
  rankings = question.rankings.map(ranking => ranking.map(item => names[item]))
  expect assign(rankings) == renamed(assign(question.rankings), names)

  var rng = random.new(question.seed)
  var counts = List.filled_by(names.size, item => (names[item], question.capacities[item]))
  rng.shuffle(edit counts)

  named = assign_places(rankings, Map.of_pairs(counts)) catch _ { panic("it was refused") }
  numbered = assign_places(question.rankings, model.by_item(question.capacities))
  expect as_outcome(named) == renamed(as_outcome(numbered), names)
  if named is :fallback(fallback) and numbered is :fallback(plain) {
    expect fallback.rooms == plain.rooms
    expect fallback.extra_places.map((item, count) => (item, count))
      == plain.extra_places.map((item, count) => (names[item], count))
  }
}

// These names sort and hash differently from the items' numbers.
fn expect_same_with_shuffled_names(question: Question) {
  var rng = random.new(question.seed)
  var names = List.filled_by(question.capacities.size, item => item * 1000 - 2000)
  rng.shuffle(edit names)
  expect_same_with_names(question, names)
  expect_same_with_names<Text>(question, names.map(name => "desk {name}"))
}

test "a tie goes the same way when two items swap names" {
  (best, other) = each((1, 2), (2, 1))
  expect assign<Int>([[best, other], [best, other]]) == :popular([best, other])
}

test "renaming the items of small rankings only renames the answer" (world: SmallWorld, seed: u64) {
  rankings = model.strict_rankings(world)
  expect_same_with_shuffled_names(with_drawn_counts(rankings, 5, seed, each(false, true)))
}

test "neither the items' names nor the order of the counts settles a tie" (seed: u64) {
  item_count = each(8, 25, 60, 150)
  rankings = samples.skewed_rankings(seed, item_count, 6)
  expect_same_with_shuffled_names(with_drawn_counts(rankings, item_count, seed, each(false, true)))
}

data Desk { floor: Int?, name: Text }
type Spot = lobby | room(Int) | shed(Text)

// An item that's none or empty mustn't be taken for going without.
fn expect_same_with_odd_items(question: Question) {
  expect_same_with_names<Int?>(question, [none, 0, 1, -1, Int.min_value()])
  expect_same_with_names<List<Int>>(question, [[], [0], [0, 0], [1], [0, 1]])
  expect_same_with_names<Spot>(question, [:lobby, :room(0), :shed(""), :room(1), :shed("a")])
  desks = List.filled_by(5, at => Desk { floor: if at > 1 { at } else { none }, name: "{at % 2}" })
  expect_same_with_names(question, desks)
}

test "other kinds of item get the same answer as numbers" (world: SmallWorld, seed: u64) {
  rankings = each(model.strict_rankings(world), samples.crowded_rankings(seed, 9, 5))
  expect_same_with_odd_items(with_drawn_counts(rankings, 5, seed, each(false, true)))
}

test "an item can be a record" {
  (low, high) = (Desk { floor: 1, name: "A" }, Desk { floor: 2, name: "A" })
  expect assign<Desk>([[high, low], [high]]) == :popular([low, high])
}

test "people who rank the same records are served in turn" {
  desks: List<Desk> = [
    Desk { floor: 1, name: "A" },
    Desk { floor: 2, name: "A" },
    Desk { floor: 1, name: "B" },
  ]
  :fallback(fallback) = assign(List.filled(4, desks)) else panic("it should be a fallback")
  expect fallback.assignment == [desks[0], desks[1], desks[2], none]
}

test "other kinds of item are refused when they're repeated" {
  expect assign<Int?>([[none], [none, 0, none]]) fails RepeatedItem { applicant: 1, place: 2 }
  expect assign<Spot>([[:room(1), :room(2), :room(1)]]) fails RepeatedItem {
    applicant: 0,
    place: 2,
  }
}
