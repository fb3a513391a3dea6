// The terms that the claims of `assign_places` need, besides those of rules.stet. They're only for
// proofs, and never run. An item's capacity is its number of places.

pub module

import ./rules {
  choice_count, first_choice_count, is_first_choice, placed_count, ties_before, votes_for,
}

pub spec fn capacity_of<Item: Key + Copy + Owned>(counts: SpecMap<Item, Int>, item: Item) -> Int {
  counts.get(item) else 1
}

pub spec fn are_positive<Item: Key + Copy + Owned>(counts: SpecMap<Item, Int>) -> Bool {
  every item: Item { capacity_of(counts, item) >= 1 }
}

pub spec fn are_nonnegative<Item: Key + Copy + Owned>(counts: SpecMap<Item, Int>) -> Bool {
  every item: Item { capacity_of(counts, item) >= 0 }
}

pub spec fn is_closed<Item: Key + Copy + Owned>(counts: SpecMap<Item, Int>, item: Item) -> Bool {
  capacity_of(counts, item) == 0
}

pub spec fn are_all_open<Item: Key + Copy + Owned>(
  rankings: [List<Item>],
  counts: SpecMap<Item, Int>,
) -> Bool {
  every ranking in rankings {
    every item in ranking { not is_closed(counts, item) }
  }
}

pub spec fn open_items<Item: Key + Copy + Owned>(
  ranking: [Item],
  counts: SpecMap<Item, Int>,
) -> List<Item> {
  ranking.filter(item => not is_closed(counts, item))
}

// A crowd, its rooms and the extra places go by these rankings, in which each applicant's best open
// item is first.
pub spec fn without_closed<Item: Key + Copy + Owned>(
  rankings: [List<Item>],
  counts: SpecMap<Item, Int>,
) -> [List<Item>] {
  opaque

  claim result.size == rankings.size
  claim every applicant, ranking in rankings { result[applicant] == open_items(ranking, counts) }

  // The prover refuses a `map` that makes lists in a spec, since it can't limit their sizes.
  last = rankings.last() else return []
  without_closed(rankings[..rankings.size - 1], counts) + [open_items(last, counts)]
}

pub spec fn holder_count<Item: Key + Copy + Owned>(assignment: [Item?], item: Item) -> Int {
  range_list(0, assignment.size).count(person => assignment[person] == item)
}

// Nobody receives an item that they didn't rank, and no item goes to more applicants than it has
// places.
pub spec fn is_valid<Item: Key + Copy + Owned>(
  rankings: [List<Item>],
  counts: SpecMap<Item, Int>,
  assignment: [Item?],
) -> Bool {
  assignment.size == rankings.size and every applicant, given in assignment {
    if given is some(item) {
      rankings[applicant].has(item) and holder_count(assignment, item) <= capacity_of(counts, item)
    }
  }
}

// No other assignment wins a head-to-head vote against it.
pub spec fn is_popular<Item: Key + Copy + Owned>(
  rankings: [List<Item>],
  counts: SpecMap<Item, Int>,
  assignment: [Item?],
) -> Bool {
  is_valid(rankings, counts, assignment) and every rival: List<Item?> {
    if is_valid(rankings, counts, rival) {
      votes_for(rankings, rival, assignment) <= votes_for(rankings, assignment, rival)
    }
  }
}

// It's popular, and no other popular assignment gives more applicants an item.
pub spec fn is_largest_popular<Item: Key + Copy + Owned>(
  rankings: [List<Item>],
  counts: SpecMap<Item, Int>,
  assignment: [Item?],
) -> Bool {
  is_popular(rankings, counts, assignment) and every rival: List<Item?> {
    if is_popular(rankings, counts, rival) { placed_count(rival) <= placed_count(assignment) }
  }
}

// No other assignment gives more applicants their first choice.
pub spec fn has_most_first_choices<Item: Key + Copy + Owned>(
  rankings: [List<Item>],
  counts: SpecMap<Item, Int>,
  assignment: [Item?],
) -> Bool {
  is_valid(rankings, counts, assignment) and every rival: List<Item?> {
    if is_valid(rankings, counts, rival) {
      first_choice_count(rankings, rival) <= first_choice_count(rankings, assignment)
    }
  }
}

// It has the most first choices, then the most seconds, and so on down the rankings.
pub spec fn has_best_choices<Item: Key + Copy + Owned>(
  rankings: [List<Item>],
  counts: SpecMap<Item, Int>,
  assignment: [Item?],
) -> Bool {
  is_valid(rankings, counts, assignment) and every rival: List<Item?> {
    every place: Size {
      if is_valid(rankings, counts, rival) and ties_before(rankings, rival, assignment, place) {
        choice_count(rankings, rival, place) <= choice_count(rankings, assignment, place)
      }
    }
  }
}

// The number of applicants who rank the item first.
pub spec fn fan_count<Item: Key + Copy + Owned>(rankings: [List<Item>], item: Item) -> Int {
  range_list(0, rankings.size).count(person => is_first_choice(rankings[person], item))
}

pub spec fn is_oversubscribed<Item: Key + Copy + Owned>(
  rankings: [List<Item>],
  counts: SpecMap<Item, Int>,
  item: Item,
) -> Bool {
  fan_count(rankings, item) > capacity_of(counts, item)
}

// An oversubscribed item's room is all its places. Any other's is what's left after those who rank
// it first.
pub spec fn room_of<Item: Key + Copy + Owned>(
  rankings: [List<Item>],
  counts: SpecMap<Item, Int>,
  item: Item,
) -> Int {
  if is_oversubscribed(rankings, counts, item) { return capacity_of(counts, item) }
  capacity_of(counts, item) - fan_count(rankings, item)
}

pub spec fn total_room<Item: Key + Copy + Owned>(
  rankings: [List<Item>],
  counts: SpecMap<Item, Int>,
  items: [Item],
) -> Int {
  items.sum(item => room_of(rankings, counts, item))
}

// A ranking's backup is its best item that fewer applicants rank first than it has places.
pub spec fn backup_of<Item: Key + Copy + Owned>(
  rankings: [List<Item>],
  counts: SpecMap<Item, Int>,
  ranking: [Item],
) -> Item? {
  ranking[try ranking.find_where(item => fan_count(rankings, item) < capacity_of(counts, item))]
}

pub spec fn has_oversubscribed_first<Item: Key + Copy + Owned>(
  rankings: [List<Item>],
  counts: SpecMap<Item, Int>,
  ranking: [Item],
) -> Bool {
  ranking.size > 0 and is_oversubscribed(rankings, counts, ranking[0])
}

// The ranking has an oversubscribed first choice and a backup.
pub spec fn is_contender<Item: Key + Copy + Owned>(
  rankings: [List<Item>],
  counts: SpecMap<Item, Int>,
  ranking: [Item],
) -> Bool {
  has_oversubscribed_first(rankings, counts, ranking)
    and backup_of(rankings, counts, ranking) is not none
}

// It's a contender's ranking, and its first choice and its backup are both among these items.
pub spec fn is_confined<Item: Key + Copy + Owned>(
  rankings: [List<Item>],
  counts: SpecMap<Item, Int>,
  ranking: [Item],
  items: [Item],
) -> Bool {
  is_contender(rankings, counts, ranking)
    and items.has(ranking[0])
    and backup_of(rankings, counts, ranking) is some(backup)
    and items.has(backup)
}

// These are different applicants, and they outnumber the room of the items that they're confined
// to.
pub spec fn is_crowded<Item: Key + Copy + Owned>(
  rankings: [List<Item>],
  counts: SpecMap<Item, Int>,
  applicants: [Size],
  items: [Item],
) -> Bool {
  applicants.size > total_room(rankings, counts, items)
    and applicants.all_distinct(applicant => applicant)
    and every applicant in applicants {
      applicant < rankings.size and is_confined(rankings, counts, rankings[applicant], items)
    }
}

// Each is greater than all before it. It's spelled out in rules.stet, which needs it too.
pub spec fn is_rising(applicants: [Size]) -> Bool { rules.is_rising(applicants) }

// Every crowd that's complete by the time of this one's last member has all of this one in it. So
// no crowd forms sooner, and no smaller part of this one is a crowd.
pub spec fn is_first_crowd<Item: Key + Copy + Owned>(
  rankings: [List<Item>],
  counts: SpecMap<Item, Int>,
  applicants: [Size],
) -> Bool {
  last = applicants.last() else return false
  every group: List<Size> {
    every items: List<Item> {
      if is_crowded(rankings, counts, group, items) and every member in group { member <= last } {
        every applicant in applicants { group.has(applicant) }
      }
    }
  }
}

// Each item is there once, and is one of the applicants' first choices or backups. The first
// choices, which are the oversubscribed ones, come before the backups.
pub spec fn are_options_in_order<Item: Key + Copy + Owned>(
  rankings: [List<Item>],
  counts: SpecMap<Item, Int>,
  applicants: [Size],
  items: [Item],
) -> Bool {
  items.all_distinct(item => item)
    and (every item in items {
      any member in applicants {
        member < rankings.size
          and (is_first_choice(rankings[member], item)
            or backup_of(rankings, counts, rankings[member]) == item)
      }
    })
    and every at, item in items {
      if is_oversubscribed(rankings, counts, item) {
        every earlier in 0..at { is_oversubscribed(rankings, counts, items[earlier]) }
      }
    }
}

// It's the first crowd to form, has no needless member, is one too many for its room and is in
// order.
pub spec fn is_named_crowd<Item: Key + Copy + Owned>(
  rankings: [List<Item>],
  counts: SpecMap<Item, Int>,
  applicants: [Size],
  items: [Item],
  rooms: [Int],
) -> Bool {
  is_crowded(rankings, counts, applicants, items)
    and is_first_crowd(rankings, counts, applicants)
    and applicants.size == total_room(rankings, counts, items) + 1
    and is_rising(applicants)
    and are_options_in_order(rankings, counts, applicants, items)
    and rooms.size == items.size
    and every at, item in items { rooms[at] == room_of(rankings, counts, item) }
}

// Some of the contenders have their first choice or their backup, within its room. Nobody else has
// anything.
pub spec fn is_seating<Item: Key + Copy + Owned>(
  rankings: [List<Item>],
  counts: SpecMap<Item, Int>,
  seats: [Item?],
) -> Bool {
  seats.size == rankings.size and every applicant, ranking in rankings {
    if seats[applicant] is some(item) {
      is_contender(rankings, counts, ranking)
        and (ranking[0] == item or backup_of(rankings, counts, ranking) == item)
        and holder_count(seats, item) <= room_of(rankings, counts, item)
    }
  }
}

pub spec fn set_aside_count<Item: Key + Copy + Owned>(
  rankings: [List<Item>],
  counts: SpecMap<Item, Int>,
  seats: [Item?],
) -> Int {
  require seats.size == rankings.size

  range_list(0, rankings.size)
    .count(person => is_contender(rankings, counts, rankings[person]) and seats[person] is none)
}

// It's the fewest contenders who would have to be set aside for the rest to fit.
pub spec fn is_shortfall<Item: Key + Copy + Owned>(
  rankings: [List<Item>],
  counts: SpecMap<Item, Int>,
  count: Int,
) -> Bool {
  (any seats: List<Item?> {
    is_seating(rankings, counts, seats) and set_aside_count(rankings, counts, seats) == count
  })
    and every seats: List<Item?> {
      if is_seating(rankings, counts, seats) { set_aside_count(rankings, counts, seats) >= count }
    }
}

// Each item gets at least one extra place, and ends up with no more than it has people who rank it
// first. So it was oversubscribed. The extra places add up to the shortfall.
pub spec fn make_up_shortfall<Item: Key + Copy + Owned>(
  rankings: [List<Item>],
  counts: SpecMap<Item, Int>,
  extra: Map<Item, Int>,
) -> Bool {
  (every item, count in extra {
    count >= 1 and capacity_of(counts, item) + count <= fan_count(rankings, item)
  }) and is_shortfall(rankings, counts, extra.values().sum())
}

// Once the extra places are added to the counts, there's no crowd at all.
pub spec fn clear_every_crowd<Item: Key + Copy + Owned>(
  rankings: [List<Item>],
  counts: SpecMap<Item, Int>,
  extra: Map<Item, Int>,
) -> Bool {
  every more: Map<Item, Int> {
    if is_total(counts, extra, SpecMap.of(more)) { has_no_crowd(rankings, SpecMap.of(more)) }
  }
}

pub spec fn is_total<Item: Key + Copy + Owned>(
  counts: SpecMap<Item, Int>,
  extra: Map<Item, Int>,
  total: SpecMap<Item, Int>,
) -> Bool {
  every item: Item {
    capacity_of(total, item) == capacity_of(counts, item) + (extra.get(item) else 0)
  }
}

pub spec fn has_no_crowd<Item: Key + Copy + Owned>(
  rankings: [List<Item>],
  counts: SpecMap<Item, Int>,
) -> Bool {
  every group: List<Size> {
    every items: List<Item> { not is_crowded(rankings, counts, group, items) }
  }
}
