// A second look at each answer, in linear time and with no code from the searches. It's proved
// never to fail for Ints and Texts, so it's here for other items, which the proofs don't cover.

import ./capacity_rules { are_nonnegative, capacity_of, fan_count, holder_count, is_rising }
import ./proofs/counting
import ./proofs/one_place
import ./proofs/settling
import ./rules

fn capacity<Item: Key + Copy + Owned>(counts: Map<Item, Int>, item: Item) -> Int {
  counts.get(item) else 1
}

pub fn is_valid<Item: Key + Copy + Owned>(
  rankings: [List<Item>],
  assignment: [Item?],
  counts: Map<Item, Int> = Map(),
) -> Bool {
  claim result == capacity_rules.is_valid(rankings, SpecMap.of(counts), assignment)

  if assignment.size != rankings.size { return false }
  var taken = Map<Item, Int>()
  for applicant, given in assignment {
    invariant every held: Item {
      (taken.get(held) else 0)
        == range_list(0, applicant).count(person => assignment[person] == held)
    }

    invariant every person in 0..applicant {
      if assignment[person] is some(held) {
        rankings[person].has(held)
          and (taken.get(held) else 0) <= capacity_of(SpecMap.of(counts), held)
      }
    }

    item = given else continue
    prove (taken.get(item) else 0) < holder_count(assignment, item) by {
      counting.later_holder_counts(assignment, item, applicant)
    }

    edit holders = taken.get_or_insert(item, 0)
    if not rankings[applicant].has(item) or holders >= capacity(counts, item) { return false }
    holders += 1
  }

  true
}

pub fn is_popular<Item: Key + Copy + Owned>(
  rankings: [List<Item>],
  assignment: [Item?],
  counts: Map<Item, Int> = Map(),
) -> Bool {
  proved require are_nonnegative(SpecMap.of(counts))
  proved require capacity_rules.are_all_open(rankings, SpecMap.of(counts))
  claim result == capacity_rules.is_popular(rankings, SpecMap.of(counts), assignment)

  proof if capacity_rules.is_popular(rankings, SpecMap.of(counts), assignment) {
    settling.popular_is_settled(rankings, SpecMap.of(counts), assignment)
  }

  if not is_valid(rankings, assignment, counts) { return false }
  held = held_as_first(rankings, assignment)
  for applicant, ranking in rankings {
    envied = ranking[..ranking.find_where(item => assignment[applicant] == item) else ranking.size]
    if not envied.all(item => fills(held, counts, item)) { return false }
  }

  proof settling.settled_is_popular(rankings, SpecMap.of(counts), assignment)
  true
}

pub fn has_most_first_choices<Item: Key + Copy + Owned>(
  rankings: [List<Item>],
  assignment: [Item?],
  counts: Map<Item, Int> = Map(),
) -> Bool {
  proved require are_nonnegative(SpecMap.of(counts))
  claim result == capacity_rules.has_most_first_choices(rankings, SpecMap.of(counts), assignment)

  proof if capacity_rules.has_most_first_choices(rankings, SpecMap.of(counts), assignment) {
    settling.the_most_first_choices_serve_fans(rankings, SpecMap.of(counts), assignment)
  }

  if not is_valid(rankings, assignment, counts) { return false }
  held = held_as_first(rankings, assignment)
  for applicant, ranking in rankings {
    if ranking is [first, ..]
        and assignment[applicant] != first
        and not fills(held, counts, first) {
      return false
    }
  }

  proof settling.served_fans_are_the_most(rankings, SpecMap.of(counts), assignment)
  true
}

// How many of each item's holders rank it first.
fn held_as_first<Item: Key + Copy + Owned>(
  rankings: [List<Item>],
  assignment: [Item?],
) -> Map<Item, Int> {
  require assignment.size == rankings.size
  claim every item: Item {
    (result.get(item) else 0) == settling.fan_holder_count(rankings, assignment, item)
  }

  var held = Map<Item, Int>()
  for applicant, ranking in rankings {
    invariant every item: Item {
      (held.get(item) else 0) == range_list(0, applicant).count(
        person => assignment[person] == item and rules.is_first_choice(rankings[person], item)
      )
    }

    if ranking is [first, ..] and assignment[applicant] == first { held.increment(first) }
  }

  held
}

fn fills<Item: Key + Copy + Owned>(
  people: Map<Item, Int>,
  counts: Map<Item, Int>,
  item: Item,
) -> Bool {
  (people.get(item) else 0) >= capacity(counts, item)
}

// Whether the applicants are a crowd, when every item has one place.
pub fn is_crowded_one_place<Item: Key + Copy + Owned>(
  rankings: [List<Item>],
  applicants: [Size],
  items: [Item],
) -> Bool {
  claim if result { rules.is_crowded(rankings, applicants, items) }
  claim if rules.is_crowded(rankings, applicants, items)
      and rules.is_in_order(rankings, applicants, items) {
    result
  }

  claim if result {
    every assignment: List<Item?> { not rules.is_popular(rankings, assignment) }
  }

  if applicants.size <= items.size { return false }
  firsts = first_choices(rankings)
  shared = Set.of(items)
  for at, applicant in applicants {
    invariant is_rising(applicants[..at])
    invariant every member in applicants[..at] {
      member < rankings.size and rules.is_confined(rankings, rankings[member], items)
    }

    if at > 0 and applicant <= applicants[at - 1] { return false }
    ranking = rankings.get(applicant) else return false
    backup = ranking.find_where(item => not firsts.has(item)) else return false
    prove rules.is_backup(rankings, ranking, backup)
    if not shared.has(ranking[0]) or not shared.has(ranking[backup]) { return false }
  }

  proof one_place.crowd_leaves_nothing_popular(rankings, applicants, items)
  true
}

fn first_choices<Item: Key + Copy + Owned>(rankings: [List<Item>]) -> Set<Item> {
  claim every item: Item { result.has(item) == rules.is_anyones_first(rankings, item) }

  var firsts = Set<Item>()
  for ranking in rankings {
    if ranking is [first, ..] { firsts.add(first) }
  }

  firsts
}

// Whether the applicants are a crowd, when items have these counts of places.
pub fn is_crowded_several_places<Item: Key + Copy + Owned>(
  rankings: [List<Item>],
  applicants: [Size],
  items: [Item],
  counts: Map<Item, Int>,
) -> Bool {
  proved require are_nonnegative(SpecMap.of(counts))
  spec spec_counts = SpecMap.of(counts)
  claim result
    == (capacity_rules.is_crowded(rankings, spec_counts, applicants, items)
      and is_rising(applicants))

  fans = fan_counts(rankings)
  var excess: Int = applicants.size
  for at, item in items {
    invariant excess >= 0
      and excess == applicants.size - capacity_rules.total_room(rankings, spec_counts, items[..at])

    (place_count, first_count) = (capacity(counts, item), fans.get(item) else 0)
    room = if first_count > place_count { place_count } else { place_count - first_count }
    if room > excess { return false }
    excess -= room
  }

  shared = Set.of(items)
  for at, applicant in applicants {
    invariant is_rising(applicants[..at])
    invariant every member in applicants[..at] {
      member < rankings.size
        and capacity_rules.is_confined(rankings, spec_counts, rankings[member], items)
    }

    if at > 0 and applicant <= applicants[at - 1] { return false }
    ranking = rankings.get(applicant) else return false
    backup = ranking.find_where(item => not fills(fans, counts, item)) else return false
    prove capacity_rules.backup_of(rankings, spec_counts, ranking) == ranking[backup]
    if (fans.get(ranking[0]) else 0) <= capacity(counts, ranking[0]) { return false }
    if not shared.has(ranking[0]) or not shared.has(ranking[backup]) { return false }
  }

  excess > 0
}

fn fan_counts<Item: Key + Copy + Owned>(rankings: [List<Item>]) -> Map<Item, Int> {
  claim every item: Item { (result.get(item) else 0) == fan_count(rankings, item) }

  var fans = Map<Item, Int>()
  for applicant, ranking in rankings {
    invariant every item: Item {
      (fans.get(item) else 0)
        == range_list(0, applicant).count(person => rules.is_first_choice(rankings[person], item))
    }

    if ranking is [first, ..] { fans.increment(first) }
  }

  fans
}
