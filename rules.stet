// The terms that the package's claims are stated in. They're only for proofs, and never run.
//
// A `place` here, as in RepeatedItem, is how far down a ranking an item is. The package's private
// code calls that a rank, and keeps "places" for how many people an item can take.

pub module

pub spec fn is_strict<Item: Key + Copy + Owned>(ranking: [Item]) -> Bool {
  every place, item in ranking { not ranking[..place].has(item) }
}

// The item at this place also comes earlier, and no item before it does.
pub spec fn is_first_repeat<Item: Key + Copy + Owned>(ranking: [Item], place: Int) -> Bool {
  0 <= place < ranking.size and ranking[..place].has(ranking[place]) and is_strict(ranking[..place])
}

// Nobody receives an item that they didn't rank, and no item is given twice.
pub spec fn is_valid<Item: Key + Copy + Owned>(
  rankings: [List<Item>],
  assignment: [Item?],
) -> Bool {
  assignment.size == rankings.size and every applicant, given in assignment {
    if given is some(item) {
      rankings[applicant].has(item) and every other in 0..applicant { assignment[other] != given }
    }
  }
}

// How far down a ranking an item is, from 0. Going without comes after every item.
pub spec fn place_of<Item: Key + Copy + Owned>(ranking: [Item], given: Item?) -> Int {
  item = given else return ranking.size
  ranking.find(item) else ranking.size
}

pub spec fn prefers<Item: Key + Copy + Owned>(ranking: [Item], this: Item?, that: Item?) -> Bool {
  place_of(ranking, this) < place_of(ranking, that)
}

// Of two applicants with the same ranking, the earlier does at least as well.
pub spec fn respects_seniority<Item: Key + Copy + Owned>(
  rankings: [List<Item>],
  assignment: [Item?],
) -> Bool {
  assignment.size == rankings.size and every later, ranking in rankings {
    every earlier in 0..later {
      if rankings[earlier] == ranking {
        not prefers(ranking, assignment[later], assignment[earlier])
      }
    }
  }
}

// The number of applicants who would vote for this assignment over that one.
pub spec fn votes_for<Item: Key + Copy + Owned>(
  rankings: [List<Item>],
  this: [Item?],
  that: [Item?],
) -> Int {
  require this.size == rankings.size, that.size == rankings.size

  range_list(0, rankings.size).count(voter => prefers(rankings[voter], this[voter], that[voter]))
}

// No other assignment wins a head-to-head vote against it.
pub spec fn is_popular<Item: Key + Copy + Owned>(
  rankings: [List<Item>],
  assignment: [Item?],
) -> Bool {
  is_valid(rankings, assignment) and every rival: List<Item?> {
    if is_valid(rankings, rival) {
      votes_for(rankings, rival, assignment) <= votes_for(rankings, assignment, rival)
    }
  }
}

pub spec fn placed_count<Item: Key + Copy + Owned>(assignment: [Item?]) -> Int {
  range_list(0, assignment.size).count(person => assignment[person] is not none)
}

// It's popular, and no other popular assignment gives more applicants an item.
pub spec fn is_largest_popular<Item: Key + Copy + Owned>(
  rankings: [List<Item>],
  assignment: [Item?],
) -> Bool {
  is_popular(rankings, assignment) and every rival: List<Item?> {
    if is_popular(rankings, rival) { placed_count(rival) <= placed_count(assignment) }
  }
}

pub spec fn is_first_choice<Item: Key + Copy + Owned>(ranking: [Item], given: Item?) -> Bool {
  ranking.size > 0 and given == ranking[0]
}

pub spec fn first_choice_count<Item: Key + Copy + Owned>(
  rankings: [List<Item>],
  assignment: [Item?],
) -> Int {
  require assignment.size == rankings.size

  range_list(0, rankings.size)
    .count(person => is_first_choice(rankings[person], assignment[person]))
}

// No other assignment gives more applicants their first choice.
pub spec fn has_most_first_choices<Item: Key + Copy + Owned>(
  rankings: [List<Item>],
  assignment: [Item?],
) -> Bool {
  is_valid(rankings, assignment) and every rival: List<Item?> {
    if is_valid(rankings, rival) {
      first_choice_count(rankings, rival) <= first_choice_count(rankings, assignment)
    }
  }
}

// The number of applicants who get the item at this place in their ranking.
pub spec fn choice_count<Item: Key + Copy + Owned>(
  rankings: [List<Item>],
  assignment: [Item?],
  place: Int,
) -> Int {
  require assignment.size == rankings.size

  range_list(0, rankings.size).count(person => {
    assignment[person] is not none and place_of(rankings[person], assignment[person]) == place
  })
}

// The two give out as many choices at each place before `end`.
pub spec fn ties_before<Item: Key + Copy + Owned>(
  rankings: [List<Item>],
  this: [Item?],
  that: [Item?],
  end: Int,
) -> Bool {
  require this.size == rankings.size, that.size == rankings.size

  every place in 0..end {
    choice_count(rankings, this, place) == choice_count(rankings, that, place)
  }
}

// It has the most first choices, then the most seconds, and so on down the rankings.
pub spec fn has_best_choices<Item: Key + Copy + Owned>(
  rankings: [List<Item>],
  assignment: [Item?],
) -> Bool {
  is_valid(rankings, assignment) and every rival: List<Item?> {
    every place: Size {
      if is_valid(rankings, rival) and ties_before(rankings, rival, assignment, place) {
        choice_count(rankings, rival, place) <= choice_count(rankings, assignment, place)
      }
    }
  }
}

pub spec fn is_anyones_first<Item: Key + Copy + Owned>(rankings: [List<Item>], item: Item) -> Bool {
  any ranking in rankings { is_first_choice(ranking, item) }
}

// A ranking's backup is its best item that's nobody's first choice.
pub spec fn is_backup<Item: Key + Copy + Owned>(
  rankings: [List<Item>],
  ranking: [Item],
  place: Int,
) -> Bool {
  0 <= place < ranking.size
    and not is_anyones_first(rankings, ranking[place])
    and every better in 0..place { is_anyones_first(rankings, ranking[better]) }
}

// The ranking has a backup, and both that and its first choice are among these items.
pub spec fn is_confined<Item: Key + Copy + Owned>(
  rankings: [List<Item>],
  ranking: [Item],
  items: [Item],
) -> Bool {
  any place in 0..ranking.size {
    is_backup(rankings, ranking, place) and items.has(ranking[place]) and items.has(ranking[0])
  }
}

// These are different applicants, and they outnumber the items that they're confined to.
pub spec fn is_crowded<Item: Key + Copy + Owned>(
  rankings: [List<Item>],
  applicants: [Size],
  items: [Item],
) -> Bool {
  applicants.size > items.size
    and applicants.all_distinct(applicant => applicant)
    and every applicant in applicants {
      applicant < rankings.size and is_confined(rankings, rankings[applicant], items)
    }
}

// Every crowd that's complete by the time of this one's last member has all of this one in it. So
// no crowd forms sooner, and no smaller part of this one is a crowd.
pub spec fn is_first_crowd<Item: Key + Copy + Owned>(
  rankings: [List<Item>],
  applicants: [Size],
) -> Bool {
  last = applicants.last() else return false
  every group: List<Size> {
    every items: List<Item> {
      if is_crowded(rankings, group, items) and every member in group { member <= last } {
        every applicant in applicants { group.has(applicant) }
      }
    }
  }
}

internal spec fn is_rising(applicants: [Size]) -> Bool {
  every at, applicant in applicants {
    every earlier in 0..at { applicants[earlier] < applicant }
  }
}

// The applicants are in rising order, and the items have the first choices before the backups.
pub spec fn is_in_order<Item: Key + Copy + Owned>(
  rankings: [List<Item>],
  applicants: [Size],
  items: [Item],
) -> Bool {
  is_rising(applicants) and every at, item in items {
    if is_anyones_first(rankings, item) {
      every earlier in 0..at { is_anyones_first(rankings, items[earlier]) }
    }
  }
}
