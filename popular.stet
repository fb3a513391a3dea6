// Matches applicants to items, such as desks or project topics, so that no other assignment would
// win a vote among the applicants. Only the applicants have preferences.

pub module

// `must not panic` would have each caller's release rule out a `panic` for its own item type,
// and the prover can't do that for an optional.
must only panic explicitly

part calls/refusing, calls/solving, calls/checking

import ./calls/closing { Request }
import ./capacity_rules
import ./checks
import ./proofs/closures
import ./proofs/crowding
import ./proofs/one_place
import ./proofs/settling
import ./rules
import ./search/handing_out { hand_out }
import ./search/numbering { Numbering }
import ./search/popular_one_place
import ./search/popular_several_places
import ./search/rank_maximal

// An assignment has each applicant's item at that applicant's position, or none if they go without.
pub type Outcome<Item: Owned> = popular(List<Item?>) | fallback(Fallback<Item>)

// What's given when no assignment is popular. It has the most first choices, then the most seconds,
// and so on, but some other assignment would outvote it.
pub data Fallback<Item: Owned> { assignment: List<Item?>, crowd: Crowd<Item> }

// Why no assignment is popular: it would have to give each of these applicants one of these items,
// and there is too little room.
pub data Crowd<Item: Owned> { applicants: List<Size>, items: List<Item> }

// The item at `rankings[applicant][place]` also comes earlier in that ranking. It's refused because
// either place could be the one that was meant.
pub data RepeatedItem { applicant: Size, place: Size }

RepeatedItem is Shown {
  fn text(self) -> LogLine {
    "rankings[{@applicant}][{@place}] repeats an earlier item of that ranking"
  }
}

// What `assign_places` gives. It's labeled as an Outcome is.
pub type PlacesOutcome<Item: Key + Owned> = popular(List<Item?>) | fallback(PlacesFallback<Item>)

// The assignment is chosen as a Fallback's is, and doesn't use the extra places.
pub data PlacesFallback<Item: Key + Owned> {
  assignment: List<Item?>,
  crowd: Crowd<Item>,
  rooms: List<Int>,              // The room of each of the crowd's items, in their order.
  extra_places: Map<Item, Int>,  // Adding all of these to the counts gives a popular assignment.
}

// This item's count of places is below zero.
pub data BadCount<Item: Owned> { item: Item, count: Int }

BadCount<Item: Shown + Owned> is Shown {
  fn text(self) -> LogLine { "{@item} has a count of {@count}, which is below zero" }
}

// Takes a ranking for each applicant, which lists the items that they would accept, best first.
// Returns a popular assignment if there is one, and otherwise a fallback.
pub fn assign<Item: Key + Copy + Owned>(rankings: [List<Item>]) -> Outcome<Item>
    fails RepeatedItem {
  // Every call ends, with an answer or a refusal.
  claim never panics
  claim terminates

  // Only rankings that repeat an item are refused.
  claim succeeds == every ranking in rankings { rules.is_strict(ranking) }

  // The refusal names the earliest repeat, in the earliest ranking that has one.
  claim if fails RepeatedItem { applicant, place } {
    applicant < rankings.size
      and rules.is_first_repeat(rankings[applicant], place)
      and every earlier in 0..applicant { rules.is_strict(rankings[earlier]) }
  }

  // Nobody receives an unranked item, and no item is given twice.
  claim if succeeds { rules.is_valid(rankings, result.assignment()) }

  // Of two applicants with the same ranking, the earlier never does worse.
  claim if succeeds { rules.respects_seniority(rankings, result.assignment()) }

  // An assignment that's labeled popular never loses a vote.
  claim if succeeds and result is :popular(assignment) { rules.is_popular(rankings, assignment) }

  // It also places as many applicants as any popular assignment does.
  claim if succeeds and result is :popular(assignment) {
    rules.is_largest_popular(rankings, assignment)
  }

  // A fallback gives as many first choices as possible.
  claim if succeeds and result is :fallback(fallback) {
    rules.has_most_first_choices(rankings, fallback.assignment)
  }

  // Of the assignments that do so, it gives the most seconds, and then the most thirds, and so on.
  claim if succeeds and result is :fallback(fallback) {
    rules.has_best_choices(rankings, fallback.assignment)
  }

  // A fallback names a real crowd, and is only given if no assignment is popular.
  claim if succeeds and result is :fallback(fallback) {
    rules.is_crowded(rankings, fallback.crowd.applicants, fallback.crowd.items)
      and every assignment: List<Item?> { not rules.is_popular(rankings, assignment) }
  }

  // The crowd is the first to form, has no needless member, is one item short and is in order.
  claim if succeeds and result is :fallback(fallback) {
    rules.is_first_crowd(rankings, fallback.crowd.applicants)
      and fallback.crowd.applicants.size == fallback.crowd.items.size + 1
      and rules.is_in_order(rankings, fallback.crowd.applicants, fallback.crowd.items)
  }

  refuse_repeats(rankings)
  outcome = solve_one_place(rankings)
  proof if outcome is :fallback(fallback) {
    one_place.best_choices_start_with_firsts(rankings, fallback.assignment)
  }

  // Each call has its own `panic`, as a caller's `must not panic` can't rule out one in a helper.
  if not outcome.passes_checks(rankings) {
    panic("the search gave an answer that breaks the rules")
  }

  outcome
}

// Does what `assign` does, for items that have the given counts of places. An item with no count
// has one place, and a count of zero closes an item. A fallback also says what to add so that some
// assignment is popular.
pub fn assign_places<Item: Key + Copy + Owned>(
  rankings: [List<Item>],
  counts: Map<Item, Int>,
) -> PlacesOutcome<Item> fails RepeatedItem | BadCount<Item> {
  spec spec_counts = SpecMap.of(counts)
  spec open = capacity_rules.without_closed(rankings, spec_counts)
  spec are_strict = every ranking in rankings { rules.is_strict(ranking) }

  // Every call ends, with an answer or a refusal.
  claim never panics
  claim terminates

  // Only a repeated item or a count below zero is refused.
  claim succeeds == (are_strict and every _, count in counts { count >= 0 })

  // The refusal of a repeat names the earliest, in the earliest ranking that has one.
  claim if fails RepeatedItem { applicant, place } {
    applicant < rankings.size
      and rules.is_first_repeat(rankings[applicant], place)
      and every earlier in 0..applicant { rules.is_strict(rankings[earlier]) }
  }

  // A count is only refused if nothing is repeated, and it's the first bad one that was given.
  claim if fails BadCount { item, count } {
    are_strict
      and counts.entry_list().find_where(entry => entry.value < 0) is some(at)
      and counts.entry_list()[at].key == item
      and counts.entry_list()[at].value == count
  }

  // Nobody receives an unranked item, and no item goes to more applicants than it has places.
  claim if succeeds {
    capacity_rules.is_valid(rankings, spec_counts, result.assignment())
  }

  // Of two applicants with the same ranking, the earlier never does worse.
  claim if succeeds { rules.respects_seniority(rankings, result.assignment()) }

  // Nobody receives a closed item.
  claim if succeeds {
    every given in result.assignment() {
      if given is some(item) { counts.get(item) != 0 }
    }
  }

  // A closed item is never named in a crowd, or given extra places.
  claim if succeeds and result is :fallback(fallback) {
    (every item in fallback.crowd.items { counts.get(item) != 0 })
      and every item, _ in fallback.extra_places { counts.get(item) != 0 }
  }

  // An assignment that's labeled popular never loses a vote.
  claim if succeeds and result is :popular(assignment) {
    capacity_rules.is_popular(rankings, spec_counts, assignment)
  }

  // It also places as many applicants as any popular assignment does.
  claim if succeeds and result is :popular(assignment) {
    capacity_rules.is_largest_popular(rankings, spec_counts, assignment)
  }

  // A fallback is only given if no assignment is popular.
  claim if succeeds and result is :fallback(_) {
    every assignment: List<Item?> {
      not capacity_rules.is_popular(rankings, spec_counts, assignment)
    }
  }

  // It gives as many first choices as possible, then as many seconds, and so on.
  claim if succeeds and result is :fallback(fallback) {
    capacity_rules.has_most_first_choices(rankings, spec_counts, fallback.assignment)
      and capacity_rules.has_best_choices(rankings, spec_counts, fallback.assignment)
  }

  // Its crowd is real, is the first to form, has no needless member, is in order and has its rooms.
  // Here and in the next claim, a best open item stands in for a closed first choice.
  claim if succeeds and result is :fallback(fallback) {
    capacity_rules.is_named_crowd(
      open, spec_counts, fallback.crowd.applicants, fallback.crowd.items, fallback.rooms,
    )
  }

  // Its extra places are at oversubscribed items, add up to the shortfall and would leave no crowd.
  // proved.stet goes on to add them, and shows that the answer is then popular.
  claim if succeeds and result is :fallback(fallback) {
    capacity_rules.make_up_shortfall(open, spec_counts, fallback.extra_places)
      and capacity_rules.clear_every_crowd(open, spec_counts, fallback.extra_places)
  }

  refuse_repeats(rankings)
  for item, count in counts {
    if count < 0 { fail BadCount { item, count } }
  }

  request = Request<Item>.new(rankings, counts)
  outcome = solve_several_places(request)
  proof closures.the_same_are_popular(rankings, spec_counts)
  proof if outcome is :fallback(fallback) {
    settling.best_choices_start_with_firsts(rankings, spec_counts, fallback.assignment)
    closures.only_open_items_are_named(
      open, spec_counts, fallback.crowd.applicants, fallback.crowd.items, fallback.extra_places,
    )
    crowding.crowd_leaves_nothing_popular(
      open, spec_counts, fallback.crowd.applicants, fallback.crowd.items,
    )
  }

  if not outcome.passes_checks(request) { panic("the search gave an answer that breaks the rules") }

  outcome
}

fn Outcome.assignment(self) -> [Item?] {
  match self {
    :popular(assignment) => assignment
    :fallback(fallback) => fallback.assignment
  }
}

spec fn PlacesOutcome.assignment(self) -> [Item?] {
  match self {
    :popular(assignment) => assignment
    :fallback(fallback) => fallback.assignment
  }
}
