// Why the quick tests in checks.stet settle questions about every possible assignment.

import ./rules { is_first_choice, is_popular, is_valid, place_of, prefers, votes_for }

// A proof's lists can be any size, but the rules only speak of rivals that a program could hold.
pub spec fn fits_a_list(size: Int) -> Bool { size <= 1 << 48 }

pub spec fn is_held_as_first<Item: Key + Copy + Owned>(
  rankings: [List<Item>],
  assignment: [Item?],
  item: Item,
) -> Bool {
  assignment.size == rankings.size and any holder in 0..rankings.size {
    assignment[holder] == item and is_first_choice(rankings[holder], item)
  }
}

// Every item that someone would rather have is held by a person who ranks it first.
pub spec fn is_settled<Item: Key + Copy + Owned>(
  rankings: [List<Item>],
  assignment: [Item?],
) -> Bool {
  assignment.size == rankings.size and every applicant, ranking in rankings {
    every place in 0..place_of(ranking, assignment[applicant]) {
      is_held_as_first(rankings, assignment, ranking[place])
    }
  }
}

// Each voter for a rival takes their new item from a different person, who then votes against it.
pub proof fn settled_is_popular<Item: Key + Copy + Owned>(
  rankings: [List<Item>],
  assignment: [Item?],
) {
  require is_valid(rankings, assignment), is_settled(rankings, assignment)
  claim is_popular(rankings, assignment)

  prove every rival: List<Item?> {
    if is_valid(rankings, rival) {
      votes_for(rankings, rival, assignment) <= votes_for(rankings, assignment, rival)
    }
  } by {
    settled_survives(rankings, assignment, rival)
  }
}

proof fn settled_survives<Item: Key + Copy + Owned>(
  rankings: [List<Item>],
  assignment: [Item?],
  rival: [Item?],
) {
  require is_valid(rankings, assignment),
    is_settled(rankings, assignment),
    is_valid(rankings, rival)
  claim votes_for(rankings, rival, assignment) <= votes_for(rankings, assignment, rival)

  voters = range_list(0, rankings.size)
  gainers = voters.filter(voter => prefers(rankings[voter], rival[voter], assignment[voter]))
  losers = voters.filter(voter => prefers(rankings[voter], assignment[voter], rival[voter]))
  lost = losers.map(loser => assignment[loser])
  prove every gainer in gainers { lost.has(rival[gainer]) } by {
    item = rankings[gainer][place_of(rankings[gainer], rival[gainer])]
    prove rival[gainer] == item and is_held_as_first(rankings, assignment, item)
    prove any loser in losers { assignment[loser] == item }
  }

  pigeonhole(gainers, gainer => rival[gainer], lost)
}

// A rival can only give out each first choice once, and this assignment gives them all.
pub proof fn all_first_choices_are_the_most<Item: Key + Copy + Owned>(
  rankings: [List<Item>],
  assignment: [Item?],
) {
  require is_valid(rankings, assignment)
  require every ranking in rankings {
    ranking.size == 0 or is_held_as_first(rankings, assignment, ranking[0])
  }

  claim rules.has_most_first_choices(rankings, assignment)

  prove every rival: List<Item?> {
    if is_valid(rankings, rival) {
      rules.first_choice_count(rankings, rival) <= rules.first_choice_count(rankings, assignment)
    }
  } by {
    people = range_list(0, rankings.size)
    rival_winners = people.filter(person => is_first_choice(rankings[person], rival[person]))
    winners = people.filter(person => is_first_choice(rankings[person], assignment[person]))
    won = winners.map(winner => assignment[winner])
    prove every person in rival_winners { won.has(rival[person]) } by {
      prove any winner in winners { assignment[winner] == rankings[person][0] }
    }

    pigeonhole(rival_winners, person => rival[person], won)
  }
}

// If nobody held some first choice as such, handing it over would make one more.
pub proof fn the_most_first_choices_are_all<Item: Key + Copy + Owned>(
  rankings: [List<Item>],
  assignment: [Item?],
) {
  require fits_a_list(rankings.size)
  require rules.has_most_first_choices(rankings, assignment)
  claim every ranking in rankings {
    ranking.size == 0 or is_held_as_first(rankings, assignment, ranking[0])
  }

  prove every taker, ranking in rankings {
    ranking.size == 0 or is_held_as_first(rankings, assignment, ranking[0])
  } by {
    rival = handed_over(assignment, taker, ranking[0])
    count_differs_at(
      range_list(0, rankings.size),
      taker,
      person => is_first_choice(rankings[person], rival[person]),
      person => is_first_choice(rankings[person], assignment[person]),
    )
  }
}

pub proof fn best_choices_start_with_firsts<Item: Key + Copy + Owned>(
  rankings: [List<Item>],
  assignment: [Item?],
) {
  require rules.has_best_choices(rankings, assignment)
  claim rules.has_most_first_choices(rankings, assignment)

  prove every each: List<Item?> {
    if is_valid(rankings, each) {
      rules.first_choice_count(rankings, each) == rules.choice_count(rankings, each, 0)
    }
  }
}

// A popular assignment would have to give each member of a crowd a different one of its items.
pub proof fn crowd_leaves_nothing_popular<Item: Key + Copy + Owned>(
  rankings: [List<Item>],
  applicants: [Size],
  items: [Item],
) {
  require fits_a_list(rankings.size)
  require rules.is_crowded(rankings, applicants, items)
  claim every assignment: List<Item?> { not is_popular(rankings, assignment) }

  prove every assignment: List<Item?> { not is_popular(rankings, assignment) } by {
    popular_is_settled(rankings, assignment)
    seats = items.map(item => some(item))
    prove every applicant in applicants { seats.has(assignment[applicant]) } by {
      settled_gives_first_or_backup(rankings, assignment, applicant, items)
    }

    pigeonhole(applicants, applicant => assignment[applicant], seats)
  }
}

proof fn settled_gives_first_or_backup<Item: Key + Copy + Owned>(
  rankings: [List<Item>],
  assignment: [Item?],
  applicant: Int,
  items: [Item],
) {
  require is_valid(rankings, assignment), is_settled(rankings, assignment)
  require 0 <= applicant < rankings.size, rules.is_confined(rankings, rankings[applicant], items)
  claim assignment[applicant] is some(item) and items.has(item)

  ranking = rankings[applicant]
  place = place_of(ranking, assignment[applicant])

  // The applicant has nothing worse than their backup, since nobody holds that as a first choice.
  prove every better in 0..place { rules.is_anyones_first(rankings, ranking[better]) }
}

pub proof fn popular_is_settled<Item: Key + Copy + Owned>(
  rankings: [List<Item>],
  assignment: [Item?],
) {
  require fits_a_list(rankings.size)
  require is_popular(rankings, assignment)
  claim is_settled(rankings, assignment)

  prove every applicant, ranking in rankings {
    every place in 0..place_of(ranking, assignment[applicant]) {
      is_held_as_first(rankings, assignment, ranking[place])
    }
  } by {
    // An item's place is where it first appears, which is no later than here.
    prove place_of(ranking, ranking[place]) <= place
    envied_is_held_as_first(rankings, assignment, applicant, ranking[place])
  }
}

// Otherwise the envier could take the item, and its holder could take their own first choice. Those
// two would outvote the one person, at most, who is left with nothing.
proof fn envied_is_held_as_first<Item: Key + Copy + Owned>(
  rankings: [List<Item>],
  assignment: [Item?],
  envier: Int,
  item: Item,
) {
  require fits_a_list(rankings.size)
  require is_popular(rankings, assignment), 0 <= envier < rankings.size
  require prefers(rankings[envier], item, assignment[envier])
  claim is_held_as_first(rankings, assignment, item)

  voters = range_list(0, rankings.size)
  moved = handed_over(assignment, envier, item)
  handing_over_is_valid(rankings, assignment, envier, item)
  if assignment.find(item) is some(holder) {
    first = rankings[holder][0]
    if first != item {
      rival = handed_over(moved, holder, first)
      handing_over_is_valid(rankings, moved, holder, first)
      gainers = voters.filter(voter => prefers(rankings[voter], rival[voter], assignment[voter]))
      losers = voters.filter(voter => prefers(rankings[voter], assignment[voter], rival[voter]))

      // Without this, the proof is only found by a long search.
      prove gainers.has(envier) and gainers.has(holder) by {
        prove voters[envier] == envier and voters[holder] == holder
        prove holder != envier and rival[envier] == item
        prove prefers(rankings[holder], rival[holder], assignment[holder])
      }

      // So the rival gets at least two votes, and loses at most one.
      pigeonhole([envier, holder], voter => voter, gainers)
      prove every loser in losers { assignment[loser] == first }
      pigeonhole(losers, loser => assignment[loser], [some(first)])
    }
  } else {
    // If the item is free, the envier votes to take it, and nobody objects.
    prove votes_for(rankings, moved, assignment) > 0
    prove votes_for(rankings, assignment, moved) == 0
  }
}

// The assignment after `taker` is given the item, and whoever held it is left with nothing.
spec fn handed_over<Item: Key + Copy + Owned>(
  assignment: [Item?],
  taker: Int,
  item: Item,
) -> [Item?] {
  range_list(0, assignment.size).map(person => {
    if person == taker {
      some(item)
    } else if assignment[person] == item {
      none
    } else {
      assignment[person]
    }
  })
}

proof fn handing_over_is_valid<Item: Key + Copy + Owned>(
  rankings: [List<Item>],
  assignment: [Item?],
  taker: Int,
  item: Item,
) {
  require is_valid(rankings, assignment), 0 <= taker < rankings.size, rankings[taker].has(item)
  claim is_valid(rankings, handed_over(assignment, taker, item))
}

// If each applicant whom this assignment places is paired with a different one whom that places,
// this places no more. If it places as many, nobody is left unpaired.
pub proof fn pairing_bounds_placed(this: [Size?], that: [Size?], pair: fn(Int) -> Int) {
  require every person, given in this {
    given is none or (0 <= pair(person) < that.size and that[pair(person)] is not none)
  }

  require every person, given in this {
    given is none or every other in 0..person { this[other] is none or pair(other) != pair(person) }
  }

  claim rules.placed_count(this) <= rules.placed_count(that)
  claim if rules.placed_count(this) == rules.placed_count(that) {
    every other, given in that {
      given is none
        or any person in 0..this.size { this[person] is not none and pair(person) == other }
    }
  }

  these = range_list(0, this.size).filter(person => this[person] is not none)
  those = range_list(0, that.size).filter(person => that[person] is not none)
  prove every other, given in that { given is none or those.has(other) }
  pigeonhole(these, pair, those)
}
