// Checks both calls on rankings that are small enough for the model to hold every vote.

import popular { Crowd, Outcome, assign, assign_places }
import ./support/model { SmallWorld }
import ./support/samples
import ./support/shorthand { as_outcome }

fn expect_as_model(rankings: [List<Size>], capacities: [Int], outcome: Outcome<Size>) {
  winners = model.popular_assignments(rankings, capacities)
  match outcome {
    :popular(assignment) => {
      expect winners.has(assignment)
      expect winners.map(model.placed_count).max() == model.placed_count(assignment)
    }
    :fallback(fallback) => {
      expect winners.is_empty() and model.is_allowed(rankings, fallback.assignment, capacities)
      expect model.choice_counts(rankings, fallback.assignment)
        == model.best_choice_counts(rankings, capacities)
      expect fallback.crowd.applicants == model.first_crowd(rankings, capacities)
    }
  }
}

fn check_assign(rankings: [List<Size>]) {
  outcome = assign(rankings)
  expect_as_model(rankings, [], outcome)
  if outcome is :fallback(fallback) { expect_tight_crowd(rankings, fallback.crowd) }
}

fn check_assign_places(rankings: [List<Size>], capacities: [Int]) {
  outcome = assign_places(rankings, model.by_item(capacities))
  expect_as_model(rankings, capacities, as_outcome(outcome))
  if outcome is :fallback(fallback) {
    expect fallback.extra_places.values().sum() == model.shortfall(rankings, capacities)
  }
}

// The members don't fit into their first choices and backups, but would without any one of them.
fn expect_tight_crowd(rankings: [List<Size>], crowd: Crowd<Size>) {
  firsts = rankings.flat_map(ranking => ranking.first_items(1))
  options = crowd.applicants.map(applicant => {
    ranking = rankings[applicant]
    ranking[..1] + ranking.filter(item => not firsts.has(item))[..1]
  })

  expect crowd.applicants.is_sorted() and crowd.items.size == crowd.applicants.size - 1
  expect Set.of(options.flat_map(items => items)) == Set.of(crowd.items)
  for absent in 0..options.size {
    expect model.all_assignments(options[..absent] + options[absent + 1..])
      .any(seats => not seats.has(none))
  }
}

test "generated rankings are answered as the model says" (world: SmallWorld) {
  check_assign(model.strict_rankings(world))
}

const orders: List<List<Size>> = [[0, 1, 2], [0, 2, 1], [1, 0, 2], [1, 2, 0], [2, 0, 1], [2, 1, 0]]

test "every way for three people to rank up to three items is answered as the model says" {
  var rankings = Set<List<Size>>()
  for order in orders {
    for size in 0..=3 { rankings.add(order[..size]) }
  }

  for a in rankings {
    for b in rankings {
      for c in rankings { check_assign([a, b, c]) }
    }
  }
}

test "crowded rankings are answered as the model's votes say" (seed: u64) {
  check_assign_places(samples.crowded_rankings(seed, each(5, 6), 3), samples.capacities(seed, 3, 2))
}

test "rankings with two closed items are answered as the model's votes say" (seed: u64) {
  var rankings = samples.crowded_rankings(seed, each(4, 6), 3)
  for closed in 3..5 { rankings = samples.also_ranking(seed, rankings, closed) }
  check_assign_places(rankings, samples.capacities(seed, 3, each(1, 2)) + [0, 0])
}
