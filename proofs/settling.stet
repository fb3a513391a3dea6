// How to judge an assignment without comparing it with every other. It's popular exactly when it's
// settled, and has the most first choices exactly when it serves fans. An item's fans are those who
// rank it first. The searches and checks.stet both rest on this.

import ../capacity_rules {
  are_all_open, are_nonnegative, capacity_of, fan_count, holder_count, is_popular, is_valid,
}
import ../rules { first_choice_count, is_first_choice, place_of, placed_count, prefers, votes_for }
import ./counting

// The number of the item's holders who rank it first.
pub spec fn fan_holder_count<Item: Key + Copy + Owned>(
  rankings: [List<Item>],
  assignment: [Item?],
  item: Item,
) -> Int {
  require assignment.size == rankings.size

  range_list(0, rankings.size)
    .count(person => assignment[person] == item and is_first_choice(rankings[person], item))
}

pub spec fn is_filled_by_fans<Item: Key + Copy + Owned>(
  rankings: [List<Item>],
  counts: SpecMap<Item, Int>,
  assignment: [Item?],
  item: Item,
) -> Bool {
  assignment.size == rankings.size
    and fan_holder_count(rankings, assignment, item) >= capacity_of(counts, item)
}

// Every item that someone would rather have is full of people who rank it first.
pub spec fn is_settled<Item: Key + Copy + Owned>(
  rankings: [List<Item>],
  counts: SpecMap<Item, Int>,
  assignment: [Item?],
) -> Bool {
  assignment.size == rankings.size and every applicant, ranking in rankings {
    every rank in 0..place_of(ranking, assignment[applicant]) {
      is_filled_by_fans(rankings, counts, assignment, ranking[rank])
    }
  }
}

// Everyone has their first choice, unless it's full of others who rank it first.
pub spec fn serves_fans<Item: Key + Copy + Owned>(
  rankings: [List<Item>],
  counts: SpecMap<Item, Int>,
  assignment: [Item?],
) -> Bool {
  assignment.size == rankings.size and every applicant, ranking in rankings {
    ranking.size == 0
      or assignment[applicant] == ranking[0]
      or is_filled_by_fans(rankings, counts, assignment, ranking[0])
  }
}

pub proof fn valid_overfills_nothing<Item: Key + Copy + Owned>(
  rankings: [List<Item>],
  counts: SpecMap<Item, Int>,
  assignment: [Item?],
) {
  require are_nonnegative(counts), is_valid(rankings, counts, assignment)
  claim every item: Item { holder_count(assignment, item) <= capacity_of(counts, item) }
}

// Each voter for a rival takes their new place from a different person, who then votes against it.
pub proof fn settled_is_popular<Item: Key + Copy + Owned>(
  rankings: [List<Item>],
  counts: SpecMap<Item, Int>,
  assignment: [Item?],
) {
  require are_nonnegative(counts),
    is_valid(rankings, counts, assignment),
    is_settled(rankings, counts, assignment)
  claim is_popular(rankings, counts, assignment)

  prove every rival: List<Item?> {
    if is_valid(rankings, counts, rival) {
      votes_for(rankings, rival, assignment) <= votes_for(rankings, assignment, rival)
    }
  } by {
    settled_survives(rankings, counts, assignment, rival)
  }
}

// What this assignment gives to those who would vote for it over that one.
spec fn gains<Item: Key + Copy + Owned>(
  rankings: [List<Item>],
  this: [Item?],
  that: [Item?],
) -> [Item?] {
  opaque

  require this.size == rankings.size, that.size == rankings.size
  claim result.size == rankings.size
  claim every voter, given in result {
    given == if prefers(rankings[voter], this[voter], that[voter]) { this[voter] } else { none }
  }

  range_list(0, rankings.size).map(voter => {
    if prefers(rankings[voter], this[voter], that[voter]) { this[voter] } else { none }
  })
}

proof fn settled_survives<Item: Key + Copy + Owned>(
  rankings: [List<Item>],
  counts: SpecMap<Item, Int>,
  assignment: [Item?],
  rival: [Item?],
) {
  require are_nonnegative(counts),
    is_settled(rankings, counts, assignment),
    is_valid(rankings, counts, rival)
  claim votes_for(rankings, rival, assignment) <= votes_for(rankings, assignment, rival)

  (gained, lost) = (gains(rankings, rival, assignment), gains(rankings, assignment, rival))
  prove every item: Item { holder_count(gained, item) <= holder_count(lost, item) } by {
    gains_displace_fans(rankings, assignment, rival, item, rankings.size)
    if gained.find_where(given => given == item) is some(gainer) {
      prove rival[gainer] == item and prefers(rankings[gainer], rival[gainer], assignment[gainer])
      prove rankings[gainer][place_of(rankings[gainer], rival[gainer])] == item
      prove is_filled_by_fans(rankings, counts, assignment, item)
    }
  }

  counting.fewer_of_each(gained, lost)
  prove every voter, ranking in rankings {
    (gained[voter] is not none) == prefers(ranking, rival[voter], assignment[voter])
      and (lost[voter] is not none) == prefers(ranking, assignment[voter], rival[voter])
  }

  prove placed_count(gained) == votes_for(rankings, rival, assignment)
  prove placed_count(lost) == votes_for(rankings, assignment, rival)
}

// A fan who holds the item either keeps it, and gains nothing, or votes against losing it.
proof fn gains_displace_fans<Item: Key + Copy + Owned>(
  rankings: [List<Item>],
  assignment: [Item?],
  rival: [Item?],
  item: Item,
  end: Int,
) {
  require assignment.size == rankings.size, rival.size == rankings.size, 0 <= end <= rankings.size

  (gained, lost) = (gains(rankings, rival, assignment), gains(rankings, assignment, rival))
  people = range_list(0, end)
  claim people.count(person => gained[person] == item) + people.count(
    person => assignment[person] == item and is_first_choice(rankings[person], item)
  ) <= people.count(person => rival[person] == item) + people.count(person => lost[person] == item)

  if end > 0 {
    gains_displace_fans(rankings, assignment, rival, item, end - 1)
    last = end - 1
    prove if assignment[last] == item and is_first_choice(rankings[last], item) {
      gained[last] is none and (rival[last] == item or lost[last] == item)
    }
  }
}

// What an assignment gives as first choices.
spec fn firsts_in<Item: Key + Copy + Owned>(
  rankings: [List<Item>],
  assignment: [Item?],
) -> [Item?] {
  opaque

  require assignment.size == rankings.size
  claim result.size == rankings.size
  claim every person, given in result {
    given
      == if is_first_choice(rankings[person], assignment[person]) {
        assignment[person]
      } else {
        none
      }
  }

  range_list(0, rankings.size).map(person => {
    if is_first_choice(rankings[person], assignment[person]) { assignment[person] } else { none }
  })
}

proof fn firsts_are_counted<Item: Key + Copy + Owned>(rankings: [List<Item>], assignment: [Item?]) {
  require assignment.size == rankings.size
  claim placed_count(firsts_in(rankings, assignment)) == first_choice_count(rankings, assignment)
  claim every item: Item {
    holder_count(firsts_in(rankings, assignment), item)
      == fan_holder_count(rankings, assignment, item)
  }
}

pub proof fn fan_holders_are_both<Item: Key + Copy + Owned>(
  rankings: [List<Item>],
  assignment: [Item?],
  item: Item,
) {
  require assignment.size == rankings.size
  claim 0 <= fan_holder_count(rankings, assignment, item) <= holder_count(assignment, item)
  claim fan_holder_count(rankings, assignment, item) <= fan_count(rankings, item)
}

// An item goes to all its fans, or to as many as it has places.
pub proof fn served_fans_are_counted<Item: Key + Copy + Owned>(
  rankings: [List<Item>],
  counts: SpecMap<Item, Int>,
  assignment: [Item?],
  item: Item,
) {
  require serves_fans(rankings, counts, assignment)
  claim fan_holder_count(rankings, assignment, item)
    >= min(fan_count(rankings, item), capacity_of(counts, item))
}

// No rival can give an item to more of its fans.
pub proof fn served_fans_are_the_most<Item: Key + Copy + Owned>(
  rankings: [List<Item>],
  counts: SpecMap<Item, Int>,
  assignment: [Item?],
) {
  require are_nonnegative(counts),
    is_valid(rankings, counts, assignment),
    serves_fans(rankings, counts, assignment)
  claim capacity_rules.has_most_first_choices(rankings, counts, assignment)

  firsts_are_counted(rankings, assignment)
  prove every rival: List<Item?> {
    if is_valid(rankings, counts, rival) {
      first_choice_count(rankings, rival) <= first_choice_count(rankings, assignment)
    }
  } by {
    prove every item: Item {
      fan_holder_count(rankings, rival, item) <= fan_holder_count(rankings, assignment, item)
    } by {
      // The rival is limited by the item's fans and its places, and this one reaches that limit.
      fan_holders_are_both(rankings, rival, item)
      served_fans_are_counted(rankings, counts, assignment, item)
    }

    firsts_are_counted(rankings, rival)
    counting.fewer_of_each(firsts_in(rankings, rival), firsts_in(rankings, assignment))
  }
}

// If a first choice weren't full of its fans, handing it over would make one more.
pub proof fn the_most_first_choices_serve_fans<Item: Key + Copy + Owned>(
  rankings: [List<Item>],
  counts: SpecMap<Item, Int>,
  assignment: [Item?],
) {
  require counting.fits_a_list(rankings.size), are_nonnegative(counts)
  require capacity_rules.has_most_first_choices(rankings, counts, assignment)
  claim serves_fans(rankings, counts, assignment)

  prove every taker, ranking in rankings {
    ranking.size == 0
      or assignment[taker] == ranking[0]
      or is_filled_by_fans(rankings, counts, assignment, ranking[0])
  } by {
    if ranking.size > 0
        and assignment[taker] != ranking[0]
        and not is_filled_by_fans(rankings, counts, assignment, ranking[0]) {
      loser = gives_way(rankings, counts, assignment, ranking[0])
      rival = handed_over(assignment, loser, taker, ranking[0])
      handing_over_is_valid(rankings, counts, assignment, loser, taker, ranking[0])
      count_differs_at(
        range_list(0, rankings.size),
        taker,
        person => is_first_choice(rankings[person], rival[person]),
        person => is_first_choice(rankings[person], assignment[person]),
      )
    }
  }
}

pub proof fn best_choices_start_with_firsts<Item: Key + Copy + Owned>(
  rankings: [List<Item>],
  counts: SpecMap<Item, Int>,
  assignment: [Item?],
) {
  require capacity_rules.has_best_choices(rankings, counts, assignment)
  claim capacity_rules.has_most_first_choices(rankings, counts, assignment)

  prove every each: List<Item?> {
    if is_valid(rankings, counts, each) {
      first_choice_count(rankings, each) == rules.choice_count(rankings, each, 0)
    }
  }
}

pub proof fn popular_is_settled<Item: Key + Copy + Owned>(
  rankings: [List<Item>],
  counts: SpecMap<Item, Int>,
  assignment: [Item?],
) {
  require counting.fits_a_list(rankings.size),
    are_nonnegative(counts),
    is_popular(rankings, counts, assignment)
  require are_all_open(rankings, counts)
  claim is_settled(rankings, counts, assignment)

  prove every applicant, ranking in rankings {
    every rank in 0..place_of(ranking, assignment[applicant]) {
      is_filled_by_fans(rankings, counts, assignment, ranking[rank])
    }
  } by {
    // An item's rank is where it first appears, which is no later than here.
    prove place_of(ranking, ranking[rank]) <= rank
    envied_is_filled_by_fans(rankings, counts, assignment, applicant, ranking[rank])
  }
}

// Otherwise the envier could take a place at the item, and whoever loses it could take their own
// first choice. Those two would outvote the one person, at most, who is left with nothing.
proof fn envied_is_filled_by_fans<Item: Key + Copy + Owned>(
  rankings: [List<Item>],
  counts: SpecMap<Item, Int>,
  assignment: [Item?],
  envier: Int,
  item: Item,
) {
  require counting.fits_a_list(rankings.size),
    are_nonnegative(counts),
    are_all_open(rankings, counts)
  require is_popular(rankings, counts, assignment), 0 <= envier < rankings.size
  require prefers(rankings[envier], item, assignment[envier])
  claim is_filled_by_fans(rankings, counts, assignment, item)

  if not is_filled_by_fans(rankings, counts, assignment, item) {
    holder = gives_way(rankings, counts, assignment, item)
    moved = handed_over(assignment, holder, envier, item)
    handing_over_is_valid(rankings, counts, assignment, holder, envier, item)
    non_fan_gives_way(rankings, counts, assignment, item)
    if holder >= 0 {
      first = rankings[holder][0]
      loser = gives_way(rankings, counts, moved, first)
      rival = handed_over(moved, loser, holder, first)
      handing_over_is_valid(rankings, counts, moved, loser, holder, first)
      two_outvote_one(rankings, rival, assignment, envier, holder, loser)
    } else {
      // If the item has a vacancy, the envier votes to take it, and nobody objects.
      prove range_list(0, rankings.size)[envier] == envier
        and prefers(rankings[envier], moved[envier], assignment[envier])
      prove votes_for(rankings, assignment, moved) == 0
    }
  }
}

proof fn two_outvote_one<Item: Key + Copy + Owned>(
  rankings: [List<Item>],
  rival: [Item?],
  assignment: [Item?],
  one: Int,
  other: Int,
  loser: Int,
) {
  require rival.size == rankings.size, assignment.size == rankings.size
  require 0 <= one < rankings.size, 0 <= other < rankings.size, one != other
  require prefers(rankings[one], rival[one], assignment[one]),
    prefers(rankings[other], rival[other], assignment[other])
  require every voter, given in rival {
    voter == one or voter == other or voter == loser or given == assignment[voter]
  }

  claim votes_for(rankings, rival, assignment) > votes_for(rankings, assignment, rival)

  voters = range_list(0, rankings.size)
  losers = voters.filter(voter => prefers(rankings[voter], assignment[voter], rival[voter]))

  // The rival gets at least two votes, and loses at most one.
  prove voters[one] == one and voters[other] == other
  pigeonhole(losers, voter => voter, [loser])
}

// Who has to leave the item so that someone else can have it: a holder who isn't a fan if there is
// one, and otherwise any holder. It's -1 if the item has a vacancy.
spec fn gives_way<Item: Key + Copy + Owned>(
  rankings: [List<Item>],
  counts: SpecMap<Item, Int>,
  assignment: [Item?],
  item: Item,
) -> Int {
  require assignment.size == rankings.size

  if holder_count(assignment, item) < capacity_of(counts, item) { return -1 }
  range_list(0, rankings.size).find_where(
    person => assignment[person] == item and not is_first_choice(rankings[person], item)
  )
    else assignment.find_where(given => given == item)
    else -1
}

proof fn non_fan_gives_way<Item: Key + Copy + Owned>(
  rankings: [List<Item>],
  counts: SpecMap<Item, Int>,
  assignment: [Item?],
  item: Item,
) {
  require assignment.size == rankings.size,
    not is_filled_by_fans(rankings, counts, assignment, item)

  loser = gives_way(rankings, counts, assignment, item)
  claim loser == -1
    or (0 <= loser < rankings.size
      and assignment[loser] == item
      and not is_first_choice(rankings[loser], item))
}

// The assignment after `taker` is given the item, and `loser` is left with nothing.
spec fn handed_over<Item: Key + Copy + Owned>(
  assignment: [Item?],
  loser: Int,
  taker: Int,
  item: Item,
) -> [Item?] {
  require 0 <= taker < assignment.size

  left = if 0 <= loser < assignment.size {
    assignment.with_item_at(loser, none)
  } else {
    assignment
  }

  left.with_item_at(taker, some(item))
}

proof fn handing_over_is_valid<Item: Key + Copy + Owned>(
  rankings: [List<Item>],
  counts: SpecMap<Item, Int>,
  assignment: [Item?],
  loser: Int,
  taker: Int,
  item: Item,
) {
  require are_nonnegative(counts),
    is_valid(rankings, counts, assignment),
    0 <= taker < rankings.size,
    rankings[taker].has(item),
    not capacity_rules.is_closed(counts, item)
  require loser == gives_way(rankings, counts, assignment, item)
  claim loser == -1 or (0 <= loser < rankings.size and assignment[loser] == item)
  claim is_valid(rankings, counts, handed_over(assignment, loser, taker, item))

  valid_overfills_nothing(rankings, counts, assignment)
  counting.all_have_holders(assignment)
  left = if loser >= 0 { assignment.with_item_at(loser, none) } else { assignment }
  if loser >= 0 { counting.one_moves(assignment, left, loser) }
  counting.one_moves(left, handed_over(assignment, loser, taker, item), taker)
}
