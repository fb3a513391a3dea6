// A second look at each answer, in linear time and with no code from the searches. It's proved
// never to fail for Ints and Texts, and stays for the sake of other items, which the proofs don't
// cover.

import ./rules
import ./theorems

pub fn is_valid<Item: Key + Copy + Owned>(rankings: [List<Item>], assignment: [Item?]) -> Bool {
  claim result == rules.is_valid(rankings, assignment)

  if assignment.size != rankings.size { return false }
  var taken = Set<Item>()
  for applicant, given in assignment {
    invariant every held: Item { taken.has(held) == assignment[..applicant].has(held) }

    item = given else continue
    if not rankings[applicant].has(item) or not taken.add(item) { return false }
  }

  true
}

pub fn is_popular<Item: Key + Copy + Owned>(rankings: [List<Item>], assignment: [Item?]) -> Bool {
  claim result == rules.is_popular(rankings, assignment)

  proof if rules.is_popular(rankings, assignment) {
    theorems.popular_is_settled(rankings, assignment)
  }

  if not is_valid(rankings, assignment) { return false }
  held = held_as_first(rankings, assignment)
  for applicant, ranking in rankings {
    envied = ranking[..ranking.find_where(item => assignment[applicant] == item) else ranking.size]
    if not envied.all(item => held.has(item)) { return false }
  }

  proof theorems.settled_is_popular(rankings, assignment)
  true
}

pub fn has_most_first_choices<Item: Key + Copy + Owned>(
  rankings: [List<Item>],
  assignment: [Item?],
) -> Bool {
  claim result == rules.has_most_first_choices(rankings, assignment)

  proof if rules.has_most_first_choices(rankings, assignment) {
    theorems.the_most_first_choices_are_all(rankings, assignment)
  }

  if not is_valid(rankings, assignment) { return false }
  held = held_as_first(rankings, assignment)
  if not rankings.all(ranking => ranking.is_empty() or held.has(ranking[0])) { return false }

  proof theorems.all_first_choices_are_the_most(rankings, assignment)
  true
}

fn held_as_first<Item: Key + Copy + Owned>(
  rankings: [List<Item>],
  assignment: [Item?],
) -> Set<Item> {
  require assignment.size == rankings.size
  claim every item: Item {
    result.has(item) == theorems.is_held_as_first(rankings, assignment, item)
  }

  var held = Set<Item>()
  for applicant, ranking in rankings {
    invariant every item: Item {
      held.has(item) == any holder in 0..applicant {
        assignment[holder] == item and rules.is_first_choice(rankings[holder], item)
      }
    }

    if ranking is [first, ..] and assignment[applicant] == first { held.add(first) }
  }

  held
}

pub fn is_crowded<Item: Key + Copy + Owned>(
  rankings: [List<Item>],
  applicants: [Size],
  items: [Item],
) -> Bool {
  claim if result { rules.is_crowded(rankings, applicants, items) }
  claim if rules.is_crowded(rankings, applicants, items)
      and rules.is_in_order(rankings, applicants, items) {
    result
  }

  claim if result {
    every assignment: List<Item?> { not rules.is_popular(rankings, assignment) }
  }

  if applicants.size <= items.size { return false }
  firsts = first_choices(rankings)
  shared = Set.of(items)
  for at, applicant in applicants {
    invariant every i in 0..at {
      every j in 0..i { applicants[j] < applicants[i] }
    }

    invariant every member in applicants[..at] {
      member < rankings.size and rules.is_confined(rankings, rankings[member], items)
    }

    if at > 0 and applicant <= applicants[at - 1] { return false }
    ranking = rankings.get(applicant) else return false
    backup = ranking.find_where(item => not firsts.has(item)) else return false
    prove rules.is_backup(rankings, ranking, backup)
    if not shared.has(ranking[0]) or not shared.has(ranking[backup]) { return false }
  }

  proof theorems.crowd_leaves_nothing_popular(rankings, applicants, items)
  true
}

fn first_choices<Item: Key + Copy + Owned>(rankings: [List<Item>]) -> Set<Item> {
  claim every item: Item { result.has(item) == rules.is_anyones_first(rankings, item) }

  var firsts = Set<Item>()
  for ranking in rankings {
    if ranking is [first, ..] { firsts.add(first) }
  }

  firsts
}
