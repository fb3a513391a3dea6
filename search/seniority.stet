// Has applicants with the same ranking trade items, so that the earlier ones get the better ones.
// That changes no vote and no count of choices, so the searches needn't care who is earlier.

part proofs/trades

import ../capacity_rules { holder_count, is_rising }
import ../proofs/settling { fan_holder_count }
import ../rules { choice_count, is_first_choice, place_of, placed_count }
import ./grouping

// Each applicant takes the item of a different donor, who has the same ranking and may be
// themselves.
pub spec fn are_donors<Item: Key + Copy + Owned>(rankings: [List<Item>], donors: [Size]) -> Bool {
  donors.size == rankings.size
    and donors.all_distinct(donor => donor)
    and every applicant, donor in donors {
      donor < rankings.size and rankings[donor] == rankings[applicant]
    }
}

pub spec fn is_trade_with<Item: Key + Copy + Owned>(
  rankings: [List<Item>],
  was: [Item?],
  now: [Item?],
  donors: [Size],
) -> Bool {
  are_donors(rankings, donors)
    and was.size == rankings.size
    and now.size == rankings.size
    and every applicant, donor in donors { now[applicant] == was[donor] }
}

// Items have only changed hands between applicants with the same ranking.
pub spec fn is_trade<Item: Key + Copy + Owned>(
  rankings: [List<Item>],
  was: [Item?],
  now: [Item?],
) -> Bool {
  opaque
  any donors: List<Size> { is_trade_with(rankings, was, now, donors) }
}

// `numbered` has the rankings in numbers, and may leave out closed items. It only saves time.
pub fn trade<Item: Key + Copy + Owned>(
  rankings: [List<Item>],
  numbered: [List<Size>],
  assignment: [Item?],
) -> List<Item?> {
  proved require assignment.size == rankings.size and grouping.stay_alike(rankings, numbered)
  claim never panics
  claim is_trade(rankings, assignment, result)
  claim rules.respects_seniority(rankings, result)

  ranks = List.filled_by(rankings.size, at => held_rank(rankings[at], assignment[at]))
  donors = find_donors(rankings, grouping.find_groups(rankings, numbered, ranks), ranks)
  donors.map(donor => assignment[donor])
}

fn held_rank<Item: Key + Copy + Owned>(ranking: [Item], given: Item?) -> Int {
  claim result == place_of(ranking, given)

  item = given else return ranking.size
  ranking.find(item) else ranking.size
}

fn find_donors<Item: Key + Copy + Owned>(
  rankings: [List<Item>],
  groups: [List<Size>],
  ranks: [Int],
) -> List<Size> {
  proved require ranks.size == rankings.size and grouping.are_groups(rankings, groups, ranks)
  claim are_donors(rankings, result)
  claim every later, ranking in rankings {
    every earlier in 0..later {
      if rankings[earlier] == ranking { ranks[result[earlier]] <= ranks[result[later]] }
    }
  }

  var donors = List.filled_by(rankings.size, applicant => Size(applicant))
  for at, group in groups {
    invariant are_donors(rankings, donors)
    invariant every done in groups[..at] { are_in_turn(donors, done, ranks) }
    invariant every applicant, donor in donors {
      donor == applicant or any done in groups[..at] { done.has(applicant) }
    }

    sort_among(edit donors, group, ranks)
  }

  donors
}

spec fn are_in_turn(donors: [Size], group: [Size], ranks: [Int]) -> Bool {
  require every member in group { member < donors.size and donors[member] < ranks.size }

  every earlier in group {
    every later in group {
      if earlier < later { ranks[donors[earlier]] <= ranks[donors[later]] }
    }
  }
}

// Hands the group's donors out again, so that the earliest member has the one with the best rank.
fn sort_among(edit donors: [Size], group: [Size], ranks: [Int]) {
  proved require is_rising(group) and every member in group { member < donors.size }
  proved require donors.all_distinct(donor => donor)
  proved require every donor in donors { donor < ranks.size }
  claim donors.all_distinct(donor => donor)
  claim every applicant, donor in donors {
    if group.has(applicant) {
      any member in group { donor == (old donors)[member] }
    } else {
      donor == (old donors)[applicant]
    }
  }

  claim are_in_turn(donors, group, ranks)

  var best_first = group.map(member => donors[member])
  best_first.sort_by_int(donor => ranks[donor])
  prove best_first.all_distinct(donor => donor)
  prove every donor in best_first {
    any member in group { donor == donors[member] }
  }

  for at, member in group {
    invariant every done in 0..at { donors[group[done]] == best_first[done] }
    invariant every other, donor in donors { group.has(other) or donor == (old donors)[other] }

    donors[member] = best_first[at]
  }
}
