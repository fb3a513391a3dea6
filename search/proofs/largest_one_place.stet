// Why seating everyone who fits, and then filling the first choices, is popular and places the
// most.

part of popular_one_place

import ../../proofs/counting

// The applicant is only left out if they want nothing, or there's no room at their first choice.
spec fn had_a_turn(seating: Seating, applicant: Int, ranking: [Size]) -> Bool {
  is_seated(seating.holders, applicant) or ranking.size == 0 or not seating.has_room(ranking[0])
}

// The assignment gives the items below `end` to their holders, and gives out nothing else.
spec fn mirrors(assignment: [Size?], seating: Seating, end: Int) -> Bool {
  require end <= seating.holders.size

  (every applicant, given in assignment {
    if given is some(item) { item < end and holder_of(seating, item) == applicant }
  })
    and every item in 0..end {
      if seating.holders[item] is some(holder) {
        holder.applicant < assignment.size and assignment[holder.applicant] == item
      }
    }
}

spec fn only_promotes(rankings: [List<Size>], was: [Size?], now: [Size?]) -> Bool {
  was.size == rankings.size and now.size == rankings.size and every applicant, given in now {
    given == was[applicant] or rules.is_first_choice(rankings[applicant], given)
  }
}

// Everyone has their first choice or their backup. Someone who has no backup may go without.
spec fn gives_options(rankings: [List<Size>], backups: [Size?], assignment: [Size?]) -> Bool {
  backups.size == rankings.size
    and assignment.size == rankings.size
    and every applicant, given in assignment {
      given == backups[applicant] or rules.is_first_choice(rankings[applicant], given)
    }
}

spec fn is_finished(rankings: [List<Size>], backups: [Size?], seating: Seating) -> Bool {
  are_below(rankings, seating.holders.size)
    and seats_by_choice(rankings, backups, seating.holders)
    and every applicant, ranking in rankings {
      had_a_turn(seating, applicant, ranking)
        and (backups[applicant] is none or is_seated(seating.holders, applicant))
    }
}

proof fn filled_seating_is_largest(
  rankings: [List<Size>],
  backups: [Size?],
  seating: Seating,
  seated: [Size?],
  assignment: [Size?],
) {
  require counting.fits_a_list(rankings.size)
  require are_backups(rankings, backups), is_finished(rankings, backups, seating)
  require mirrors(seated, seating, seating.holders.size),
    only_promotes(rankings, seated, assignment)
  require rules.is_valid(rankings, assignment)
  require every ranking in rankings { ranking.size == 0 or assignment.has(ranking[0]) }
  claim rules.is_largest_popular(rankings, assignment)

  one_place.settled_is_popular(rankings, assignment)
  prove every rival: List<Size?> {
    if rules.is_popular(rankings, rival) {
      rules.placed_count(rival) <= rules.placed_count(assignment)
    }
  } by {
    one_place.popular_is_settled(rankings, rival)
    settled_gives_options(rankings, backups, rival)
    no_more_fit(rankings, backups, seating, assignment, rival)
  }
}

proof fn settled_gives_options(rankings: [List<Size>], backups: [Size?], assignment: [Size?]) {
  require are_backups(rankings, backups), rules.is_valid(rankings, assignment)
  require one_place.is_settled(rankings, assignment)
  claim gives_options(rankings, backups, assignment)
}

// Each applicant whom a rival places is matched by a different one who's seated: themselves if
// their item has room, and otherwise that item's holder.
proof fn no_more_fit(
  rankings: [List<Size>],
  backups: [Size?],
  seating: Seating,
  assignment: [Size?],
  rival: [Size?],
) {
  require is_finished(rankings, backups, seating), assignment.size == rankings.size
  require every applicant, given in assignment {
    if is_seated(seating.holders, applicant) { given is not none }
  }

  require rules.is_valid(rankings, rival), gives_options(rankings, backups, rival)
  claim rules.placed_count(rival) <= rules.placed_count(assignment)

  // Nobody stands in twice, as the holder of an item without room has no option that has room.
  full_cluster_is_stuck(seating)
  counting.pairing_bounds_placed(
    rival,
    assignment,
    person => stand_in(seating, person, rival.get(person) else none),
  )
}

spec fn stand_in(seating: Seating, applicant: Int, given: Size?) -> Int {
  if given is some(item) and not seating.has_room(item) {
    holder_of(seating, item)
  } else {
    applicant
  }
}
