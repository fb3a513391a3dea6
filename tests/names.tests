// Ties are settled by the order of the input, so renaming the items only renames the answer.

import popular { Crowd, Fallback, Outcome, RepeatedItem, assign, assign_places }
import random
import ./support/model { SmallWorld }
import ./support/samples

fn renamed<Name: Key + Copy + Owned>(outcome: Outcome<Size>, names: [Name]) -> Outcome<Name> {
  match outcome {
    :popular(assignment) => :popular(assignment.map(given => given.map(item => names[item])))
    :fallback(fallback) => :fallback(Fallback {
      assignment: fallback.assignment.map(given => given.map(item => names[item])),
      crowd: Crowd {
        applicants: fallback.crowd.applicants,
        items: fallback.crowd.items.map(item => names[item]),
      },
    })
  }
}

fn expect_same_with_names<Name: Key + Copy + Owned>(rankings: [List<Size>], names: [Name]) {
  outcome = assign(rankings.map(ranking => ranking.map(item => names[item])))
  expect outcome == renamed(assign(rankings), names)
}

// The new names sort and hash differently from the old ones.
fn expect_names_ignored(rankings: [List<Size>], item_count: Size, seed: u64) {
  var rng = random.new(seed), numbers = List.filled_by(item_count, item => item * 1000 - 2000)
  rng.shuffle(edit numbers)
  expect_same_with_names(rankings, numbers)
  expect_same_with_names<Text>(rankings, numbers.map(number => "desk {number}"))
}

test "a tie goes the same way when two items swap names" {
  (best, other) = each((1, 2), (2, 1))
  expect assign<Int>([[best, other], [best, other]]) == :popular([best, other])
}

test "renaming the items of small rankings only renames the answer" (world: SmallWorld, seed: u64) {
  expect_names_ignored(model.strict_rankings(world), 5, seed)
}

test "renaming the items of larger rankings only renames the answer" (seed: u64) {
  item_count = each(8, 25, 60, 150)
  expect_names_ignored(samples.skewed_rankings(seed, item_count, 6), item_count, seed)
}

data Desk { floor: Int?, name: Text }
type Spot = lobby | room(Int) | shed(Text)

test "an item can be a record" {
  (low, high) = (Desk { floor: 1, name: "A" }, Desk { floor: 2, name: "A" })
  expect assign<Desk>([[high, low], [high]]) == :popular([low, high])
}

// The proofs don't cover these. An item that's none or empty mustn't be taken for going without.
test "other kinds of item get the same answer as numbers" (world: SmallWorld) {
  rankings = model.strict_rankings(world)
  expect_same_with_names<Int?>(rankings, [none, 0, 1, -1, Int.min_value()])
  expect_same_with_names<List<Int>>(rankings, [[], [0], [0, 0], [1], [0, 1]])
  expect_same_with_names<Spot>(rankings, [:lobby, :room(0), :shed(""), :room(1), :shed("a")])
  desks = List.filled_by(5, at => Desk { floor: if at > 1 { at } else { none }, name: "{at % 2}" })
  expect_same_with_names(rankings, desks)
}

test "other kinds of item are refused when they're repeated" {
  expect assign<Int?>([[none], [none, 0, none]]) fails RepeatedItem { applicant: 1, place: 2 }
  expect assign<Spot>([[:room(1), :room(2), :room(1)]]) fails RepeatedItem {
    applicant: 0,
    place: 2,
  }
}

// The named counts are also given in another order.
fn expect_same_places_with_names<Name: Key + Copy + Owned>(
  rankings: [List<Size>],
  names: [Name],
  seed: u64,
  has_closed: Bool,
) {
  var capacities = samples.capacities(seed, names.size, 3)
  if has_closed { capacities = samples.with_some_closed(seed, capacities) }
  var rng = random.new(seed)
  var counts = List.filled_by(names.size, item => (names[item], capacities[item]))
  rng.shuffle(edit counts)

  named =
    assign_places(rankings.map(ranking => ranking.map(item => names[item])), Map.of_pairs(counts))
  match (assign_places(rankings, model.by_item(capacities)) catch _ { panic("it was refused") }) {
    :popular(assignment) => {
      expect named == :popular(assignment.map(given => given.map(item => names[item])))
    }
    :fallback(plain) => {
      :fallback(fallback) = named else panic("the labels differ")
      expect fallback.assignment == plain.assignment.map(given => given.map(item => names[item]))
      expect fallback.crowd.applicants == plain.crowd.applicants and fallback.rooms == plain.rooms
      expect fallback.crowd.items == plain.crowd.items.map(item => names[item])
      expect fallback.extra_places.map((item, count) => (item, count))
        == plain.extra_places.map((item, count) => (names[item], count))
    }
  }
}

test "neither the items' names nor the order of the counts settles a tie" (seed: u64) {
  item_count = each(8, 25, 60)
  rankings = samples.skewed_rankings(seed, item_count, 6)
  var rng = random.new(seed), numbers = List.filled_by(item_count, item => item * 1000 - 2000)
  rng.shuffle(edit numbers)
  has_closed = each(false, true)
  expect_same_places_with_names(rankings, numbers, seed, has_closed)
  expect_same_places_with_names<Text>(
    rankings,
    numbers.map(number => "topic {number}"),
    seed,
    has_closed,
  )
}

test "other kinds of item get the same places as numbers" (seed: u64) {
  rankings = samples.crowded_rankings(seed, 9, 5)
  has_closed = each(false, true)
  expect_same_places_with_names<Int?>(rankings, [none, 0, 1, -1, Int.min_value()], seed, has_closed)
  expect_same_places_with_names<List<Int>>(
    rankings,
    [[], [0], [0, 0], [1], [0, 1]],
    seed,
    has_closed,
  )
  expect_same_places_with_names<Spot>(
    rankings,
    [:lobby, :room(0), :shed(""), :room(1), :shed("a")],
    seed,
    has_closed,
  )
  desks = List.filled_by(5, at => Desk { floor: if at > 1 { at } else { none }, name: "{at % 2}" })
  expect_same_places_with_names(rankings, desks, seed, has_closed)
}
