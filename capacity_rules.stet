// The terms of rules.stet that change when an item can have several places, and those that are new.
// They're only for proofs, and never run. A `place` here is still a position in a ranking, so an
// item's number of places is called its capacity.

pub module

import ./rules { choice_count, first_choice_count, placed_count, ties_before, votes_for }

pub spec fn capacity_of<Item: Key + Copy + Owned>(counts: SpecMap<Item, Int>, item: Item) -> Int {
  counts.get(item) else 1
}

pub spec fn holder_count<Item: Key + Copy + Owned>(assignment: [Item?], item: Item) -> Int {
  assignment.count_of(some(item))
}

// Nobody receives an item that they didn't rank, and no item goes to more applicants than it has
// places.
pub spec fn is_valid<Item: Key + Copy + Owned>(
  rankings: [List<Item>],
  counts: SpecMap<Item, Int>,
  assignment: [Item?],
) -> Bool {
  assignment.size == rankings.size and every applicant, given in assignment {
    if given is some(item) {
      rankings[applicant].has(item) and holder_count(assignment, item) <= capacity_of(counts, item)
    }
  }
}

// It has the most first choices, then the most seconds, and so on down the rankings.
pub spec fn has_best_choices<Item: Key + Copy + Owned>(
  rankings: [List<Item>],
  counts: SpecMap<Item, Int>,
  assignment: [Item?],
) -> Bool {
  is_valid(rankings, counts, assignment) and every rival: List<Item?> {
    every place: Size {
      if is_valid(rankings, counts, rival) and ties_before(rankings, rival, assignment, place) {
        choice_count(rankings, rival, place) <= choice_count(rankings, assignment, place)
      }
    }
  }
}
