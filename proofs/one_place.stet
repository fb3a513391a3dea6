// What settling.stet and crowding.stet come to when every item has one place, in the terms of
// rules.stet.

import ../capacity_rules { capacity_of, holder_count }
import ../rules { is_first_choice, is_popular, is_valid, place_of }
import ./counting
import ./settling

pub spec fn is_held_as_first<Item: Key + Copy + Owned>(
  rankings: [List<Item>],
  assignment: [Item?],
  item: Item,
) -> Bool {
  assignment.size == rankings.size and any holder in 0..rankings.size {
    assignment[holder] == item and is_first_choice(rankings[holder], item)
  }
}

// Every item that someone would rather have is held by a person who ranks it first.
pub spec fn is_settled<Item: Key + Copy + Owned>(
  rankings: [List<Item>],
  assignment: [Item?],
) -> Bool {
  assignment.size == rankings.size and every applicant, ranking in rankings {
    every rank in 0..place_of(ranking, assignment[applicant]) {
      is_held_as_first(rankings, assignment, ranking[rank])
    }
  }
}

pub spec fn are_all_one<Item: Key + Copy + Owned>(counts: SpecMap<Item, Int>) -> Bool {
  every item: Item { capacity_of(counts, item) == 1 }
}

proof fn keeps_validity<Item: Key + Copy + Owned>(
  rankings: [List<Item>],
  counts: SpecMap<Item, Int>,
  assignment: [Item?],
) {
  require are_all_one(counts)
  claim capacity_rules.is_valid(rankings, counts, assignment) == is_valid(rankings, assignment)

  prove every item: Item {
    (holder_count(assignment, item) <= 1) == every person, given in assignment {
      given != item or every other in 0..person { assignment[other] != item }
    }
  } by {
    counting.one_holder_at_most(assignment, item, assignment.size)
  }
}

// With one place for every item, the rules about capacities are the plain ones.
pub proof fn keeps_rules<Item: Key + Copy + Owned>(
  rankings: [List<Item>],
  counts: SpecMap<Item, Int>,
  assignment: [Item?],
) {
  require are_all_one(counts)
  claim capacity_rules.is_valid(rankings, counts, assignment) == is_valid(rankings, assignment)
  claim capacity_rules.is_popular(rankings, counts, assignment) == is_popular(rankings, assignment)
  claim capacity_rules.has_most_first_choices(rankings, counts, assignment)
    == rules.has_most_first_choices(rankings, assignment)
  claim capacity_rules.has_best_choices(rankings, counts, assignment)
    == rules.has_best_choices(rankings, assignment)

  keeps_validity(rankings, counts, assignment)
  prove every rival: List<Item?> {
    capacity_rules.is_valid(rankings, counts, rival) == is_valid(rankings, rival)
  } by {
    keeps_validity(rankings, counts, rival)
  }
}

pub proof fn keeps_largest<Item: Key + Copy + Owned>(
  rankings: [List<Item>],
  counts: SpecMap<Item, Int>,
  assignment: [Item?],
) {
  require are_all_one(counts)
  claim capacity_rules.is_largest_popular(rankings, counts, assignment)
    == rules.is_largest_popular(rankings, assignment)

  keeps_rules(rankings, counts, assignment)
  prove every rival: List<Item?> {
    capacity_rules.is_popular(rankings, counts, rival) == is_popular(rankings, rival)
  } by {
    keeps_rules(rankings, counts, rival)
  }
}

proof fn keeps_settled<Item: Key + Copy + Owned>(
  rankings: [List<Item>],
  counts: SpecMap<Item, Int>,
  assignment: [Item?],
) {
  require are_all_one(counts), assignment.size == rankings.size
  claim settling.is_settled(rankings, counts, assignment) == is_settled(rankings, assignment)

  prove every item: Item {
    settling.is_filled_by_fans(rankings, counts, assignment, item)
      == is_held_as_first(rankings, assignment, item)
  }
}

pub proof fn settled_is_popular<Item: Key + Copy + Owned>(
  rankings: [List<Item>],
  assignment: [Item?],
) {
  require is_valid(rankings, assignment), is_settled(rankings, assignment)
  claim is_popular(rankings, assignment)

  counts = SpecMap<Item, Int>()
  keeps_rules(rankings, counts, assignment)
  keeps_settled(rankings, counts, assignment)
  settling.settled_is_popular(rankings, counts, assignment)
}

pub proof fn popular_is_settled<Item: Key + Copy + Owned>(
  rankings: [List<Item>],
  assignment: [Item?],
) {
  require counting.fits_a_list(rankings.size), is_popular(rankings, assignment)
  claim is_settled(rankings, assignment)

  counts = SpecMap<Item, Int>()
  keeps_rules(rankings, counts, assignment)
  keeps_settled(rankings, counts, assignment)
  settling.popular_is_settled(rankings, counts, assignment)
}

pub proof fn best_choices_start_with_firsts<Item: Key + Copy + Owned>(
  rankings: [List<Item>],
  assignment: [Item?],
) {
  require rules.has_best_choices(rankings, assignment)
  claim rules.has_most_first_choices(rankings, assignment)

  prove every each: List<Item?> {
    if is_valid(rankings, each) {
      rules.first_choice_count(rankings, each) == rules.choice_count(rankings, each, 0)
    }
  }
}

// A popular assignment would have to give each member of a crowd a different one of its items.
pub proof fn crowd_leaves_nothing_popular<Item: Key + Copy + Owned>(
  rankings: [List<Item>],
  applicants: [Size],
  items: [Item],
) {
  require counting.fits_a_list(rankings.size)
  require rules.is_crowded(rankings, applicants, items)
  claim every assignment: List<Item?> { not is_popular(rankings, assignment) }

  prove every assignment: List<Item?> { not is_popular(rankings, assignment) } by {
    popular_is_settled(rankings, assignment)
    seats = items.map(item => some(item))
    prove every applicant in applicants { seats.has(assignment[applicant]) } by {
      settled_gives_first_or_backup(rankings, assignment, applicant, items)
    }

    pigeonhole(applicants, applicant => assignment[applicant], seats)
  }
}

proof fn settled_gives_first_or_backup<Item: Key + Copy + Owned>(
  rankings: [List<Item>],
  assignment: [Item?],
  applicant: Int,
  items: [Item],
) {
  require is_valid(rankings, assignment), is_settled(rankings, assignment)
  require 0 <= applicant < rankings.size, rules.is_confined(rankings, rankings[applicant], items)
  claim assignment[applicant] is some(item) and items.has(item)

  ranking = rankings[applicant]
  rank = place_of(ranking, assignment[applicant])

  // The applicant has nothing worse than their backup, since nobody holds that as a first choice.
  prove every better in 0..rank { rules.is_anyones_first(rankings, ranking[better]) }
}
