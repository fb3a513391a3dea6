// Finds the groups of applicants who have the same ranking and may have to trade. `ranks` says how
// far down their ranking each applicant's item is.

import ../capacity_rules { is_rising }

// Applicants who have the same ranking have the same one in `others` too.
pub spec fn stay_alike<Item: Key + Copy + Owned, Other: Key + Copy + Owned>(
  rankings: [List<Item>],
  others: [List<Other>],
) -> Bool {
  opaque
  others.size == rankings.size and every one, ranking in rankings {
    every another in 0..rankings.size {
      if rankings[another] == ranking { others[another] == others[one] }
    }
  }
}

// It has everyone with one ranking, in rising order, and nobody else.
pub spec fn is_group<Item: Key + Copy + Owned>(rankings: [List<Item>], group: [Size]) -> Bool {
  is_rising(group) and every member in group {
    member < rankings.size and every other: Size {
      if other < rankings.size { group.has(other) == (rankings[other] == rankings[member]) }
    }
  }
}

// A group may only be left out if its ranks are already in order.
pub spec fn are_groups<Item: Key + Copy + Owned>(
  rankings: [List<Item>],
  groups: [List<Size>],
  ranks: [Int],
) -> Bool {
  (every group in groups { is_group(rankings, group) }) and every later, ranking in rankings {
    every earlier in 0..later {
      if rankings[earlier] == ranking and ranks[earlier] > ranks[later] {
        any group in groups { group.has(later) }
      }
    }
  }
}

pub fn find_groups<Item: Key + Copy + Owned>(
  rankings: [List<Item>],
  numbered: [List<Size>],
  ranks: [Int],
) -> List<List<Size>> {
  proved require stay_alike(rankings, numbered) and ranks.size == rankings.size
  claim never panics
  claim are_groups(rankings, result, ranks)

  // Putting every ranking in the Map can take several times as long as the search did.
  candidates = find_candidates(numbered, ranks)
  groups = candidates.group_by(applicant => rankings[applicant][..])
  prove every _, group in groups { is_rising(group) }
  prove every ranking, group in groups {
    every member: Size {
      group.has(member) == (candidates.has(member) and rankings[member] == ranking)
    }
  }

  groups.values()
}

// Hashes each ranking to a slot, and returns everyone in the slots whose ranks are out of order.
fn find_candidates(rankings: [List<Size>], ranks: [Int]) -> List<Size> {
  proved require ranks.size == rankings.size
  claim is_rising(result) and every applicant in result { applicant < rankings.size }
  claim every later, ranking in rankings {
    every earlier in 0..later {
      if rankings[earlier] == ranking {
        result.has(earlier) == result.has(later)
          and (ranks[earlier] <= ranks[later] or result.has(later))
      }
    }
  }

  slot_count = 2 * rankings.size + 1
  slots = rankings.map(ranking => slot_of(ranking, slot_count))
  var worst = List.filled(slot_count, 0), is_out_of_order = List.filled(slot_count, false)
  for applicant, slot in slots {
    invariant every later in 0..applicant {
      ranks[later] <= worst[slots[later]] and every earlier in 0..later {
        if slots[earlier] == slots[later] and ranks[earlier] > ranks[later] {
          is_out_of_order[slots[later]]
        }
      }
    }

    if ranks[applicant] < worst[slot] { is_out_of_order[slot] = true }
    worst[slot] = max(worst[slot], ranks[applicant])
  }

  var candidates = List<Size>()
  for applicant, slot in slots {
    invariant every other: Size {
      candidates.has(other) == (other < applicant and is_out_of_order[slots[other]])
    }

    if is_out_of_order[slot] { candidates.push(applicant) }
  }

  candidates
}

// The multiplier is that of Fibonacci hashing. Rankings that share a slot only cost a little time.
fn slot_of(ranking: [Size], slot_count: Size) -> Size {
  proved require slot_count > 0
  claim result < slot_count

  var hash = u64(0)
  for item in ranking { hash = (hash +% u64(item + 1)) *% 0x9e37_79b9_7f4a_7c15 }
  Size(hash % u64(slot_count))
}
