// Why the quick tests in checks.stet settle questions about every possible assignment.

import ./rules { is_first_choice, is_popular, is_valid, place_of, prefers, votes_for }

pub spec fn is_held_as_first<Item: Key + Copy + Owned>(
  rankings: [List<Item>],
  assignment: [Item?],
  item: Item,
) -> Bool {
  assignment.size == rankings.size and any holder in 0..rankings.size {
    assignment[holder] == item and is_first_choice(rankings[holder], item)
  }
}

// Every item that someone would rather have is held by a person who ranks it first.
pub spec fn is_settled<Item: Key + Copy + Owned>(
  rankings: [List<Item>],
  assignment: [Item?],
) -> Bool {
  assignment.size == rankings.size and every applicant, ranking in rankings {
    every place in 0..place_of(ranking, assignment[applicant]) {
      is_held_as_first(rankings, assignment, ranking[place])
    }
  }
}

// Each voter for a rival takes their new item from a different person, who then votes against it.
pub proof fn settled_is_popular<Item: Key + Copy + Owned>(
  rankings: [List<Item>],
  assignment: [Item?],
) {
  require is_valid(rankings, assignment), is_settled(rankings, assignment)
  claim is_popular(rankings, assignment)

  prove every rival: List<Item?> {
    if is_valid(rankings, rival) {
      votes_for(rankings, rival, assignment) <= votes_for(rankings, assignment, rival)
    }
  } by {
    settled_survives(rankings, assignment, rival)
  }
}

proof fn settled_survives<Item: Key + Copy + Owned>(
  rankings: [List<Item>],
  assignment: [Item?],
  rival: [Item?],
) {
  require is_valid(rankings, assignment),
    is_settled(rankings, assignment),
    is_valid(rankings, rival)
  claim votes_for(rankings, rival, assignment) <= votes_for(rankings, assignment, rival)

  voters = range_list(0, rankings.size)
  gainers = voters.filter(voter => prefers(rankings[voter], rival[voter], assignment[voter]))
  losers = voters.filter(voter => prefers(rankings[voter], assignment[voter], rival[voter]))
  lost = losers.map(loser => assignment[loser])
  prove every gainer in gainers { lost.has(rival[gainer]) } by {
    item = rankings[gainer][place_of(rankings[gainer], rival[gainer])]
    prove rival[gainer] == item and is_held_as_first(rankings, assignment, item)
    prove any loser in losers { assignment[loser] == item }
  }

  pigeonhole(gainers, gainer => rival[gainer], lost)
}

// A rival can only give out each first choice once, and this assignment gives them all.
pub proof fn all_first_choices_are_the_most<Item: Key + Copy + Owned>(
  rankings: [List<Item>],
  assignment: [Item?],
) {
  require is_valid(rankings, assignment)
  require every ranking in rankings {
    ranking.size == 0 or is_held_as_first(rankings, assignment, ranking[0])
  }

  claim rules.has_most_first_choices(rankings, assignment)

  prove every rival: List<Item?> {
    if is_valid(rankings, rival) {
      rules.first_choice_count(rankings, rival) <= rules.first_choice_count(rankings, assignment)
    }
  } by {
    people = range_list(0, rankings.size)
    rival_winners = people.filter(person => is_first_choice(rankings[person], rival[person]))
    winners = people.filter(person => is_first_choice(rankings[person], assignment[person]))
    won = winners.map(winner => assignment[winner])
    prove every person in rival_winners { won.has(rival[person]) } by {
      prove any winner in winners { assignment[winner] == rankings[person][0] }
    }

    pigeonhole(rival_winners, person => rival[person], won)
  }
}
