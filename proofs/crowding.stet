// Why a popular assignment comes down to fitting people into the room of their first choices and
// backups.

import ../capacity_rules {
  are_nonnegative, backup_of, capacity_of, fan_count, has_oversubscribed_first, holder_count,
  is_oversubscribed, is_valid, is_contender, is_seating, set_aside_count, is_crowded, total_room,
  room_of,
}
import ../rules { is_first_choice, place_of }
import ./counting { holders_of }
import ./settling { fan_holder_count, is_filled_by_fans, is_settled, serves_fans }

// Everyone has their first choice, or else it's oversubscribed and they have their backup, if any.
pub spec fn gives_options<Item: Key + Copy + Owned>(
  rankings: [List<Item>],
  counts: SpecMap<Item, Int>,
  assignment: [Item?],
) -> Bool {
  assignment.size == rankings.size and every applicant, ranking in rankings {
    is_first_choice(ranking, assignment[applicant])
      or (assignment[applicant] == backup_of(rankings, counts, ranking)
        and (ranking.size == 0 or is_oversubscribed(rankings, counts, ranking[0])))
  }
}

pub proof fn settled_gives_options<Item: Key + Copy + Owned>(
  rankings: [List<Item>],
  counts: SpecMap<Item, Int>,
  assignment: [Item?],
) {
  require are_nonnegative(counts),
    is_valid(rankings, counts, assignment),
    is_settled(rankings, counts, assignment)
  claim gives_options(rankings, counts, assignment)

  prove every applicant, ranking in rankings {
    is_first_choice(ranking, assignment[applicant])
      or (assignment[applicant] == backup_of(rankings, counts, ranking)
        and (ranking.size == 0 or is_oversubscribed(rankings, counts, ranking[0])))
  } by {
    if ranking.size > 0 and not is_first_choice(ranking, assignment[applicant]) {
      settled_gives_backup(rankings, counts, assignment, applicant)
    }
  }
}

proof fn settled_gives_backup<Item: Key + Copy + Owned>(
  rankings: [List<Item>],
  counts: SpecMap<Item, Int>,
  assignment: [Item?],
  applicant: Int,
) {
  require is_valid(rankings, counts, assignment),
    is_settled(rankings, counts, assignment),
    serves_fans(rankings, counts, assignment)
  require 0 <= applicant < rankings.size,
    rankings[applicant].size > 0,
    assignment[applicant] != rankings[applicant][0]

  ranking = rankings[applicant]
  claim is_oversubscribed(rankings, counts, ranking[0])
  claim assignment[applicant] == backup_of(rankings, counts, ranking)

  some_are_not_both(rankings, assignment, ranking[0], applicant)
  rank = place_of(ranking, assignment[applicant])
  prove every better in 0..rank {
    fan_count(rankings, ranking[better]) >= capacity_of(counts, ranking[better])
  } by {
    settling.fan_holders_are_both(rankings, assignment, ranking[better])
  }

  // The applicant's own item isn't full of fans, so it can't have had enough of them.
  if assignment[applicant] is some(item) {
    some_are_not_both(rankings, assignment, item, applicant)
    settling.served_fans_are_counted(rankings, counts, assignment, item)
    prove fan_count(rankings, item) < capacity_of(counts, item) and ranking[rank] == item
  }
}

proof fn some_are_not_both<Item: Key + Copy + Owned>(
  rankings: [List<Item>],
  assignment: [Item?],
  item: Item,
  person: Int,
) {
  require assignment.size == rankings.size, 0 <= person < rankings.size

  (is_holder, is_fan) = (assignment[person] == item, is_first_choice(rankings[person], item))
  claim if is_holder and not is_fan {
    fan_holder_count(rankings, assignment, item) < holder_count(assignment, item)
  }

  claim if is_fan and not is_holder {
    fan_holder_count(rankings, assignment, item) < fan_count(rankings, item)
  }
}

pub proof fn options_settle<Item: Key + Copy + Owned>(
  rankings: [List<Item>],
  counts: SpecMap<Item, Int>,
  assignment: [Item?],
) {
  require gives_options(rankings, counts, assignment), serves_fans(rankings, counts, assignment)
  claim is_settled(rankings, counts, assignment)

  prove every applicant, ranking in rankings {
    every rank in 0..place_of(ranking, assignment[applicant]) {
      is_filled_by_fans(rankings, counts, assignment, ranking[rank])
    }
  } by {
    prove fan_count(rankings, ranking[rank]) >= capacity_of(counts, ranking[rank])
  }
}

// What an assignment gives to those whose first choice is oversubscribed.
pub spec fn contested_part<Item: Key + Copy + Owned>(
  rankings: [List<Item>],
  counts: SpecMap<Item, Int>,
  assignment: [Item?],
) -> [Item?] {
  opaque

  require assignment.size == rankings.size
  claim result.size == rankings.size
  claim every person, given in result {
    given
      == if has_oversubscribed_first(rankings, counts, rankings[person]) {
        assignment[person]
      } else {
        none
      }
  }

  range_list(0, rankings.size).map(person => {
    if has_oversubscribed_first(rankings, counts, rankings[person]) {
      assignment[person]
    } else {
      none
    }
  })
}

// The rest of an item's holders are all its fans if it isn't oversubscribed, and otherwise nobody.
pub proof fn contested_part_takes_the_room<Item: Key + Copy + Owned>(
  rankings: [List<Item>],
  counts: SpecMap<Item, Int>,
  assignment: [Item?],
  item: Item,
) {
  require gives_options(rankings, counts, assignment)
  claim holder_count(contested_part(rankings, counts, assignment), item)
      - room_of(rankings, counts, item)
    == holder_count(assignment, item) - capacity_of(counts, item)

  part = contested_part(rankings, counts, assignment)
  if is_oversubscribed(rankings, counts, item) {
    prove every person, given in assignment { (given == item) == (part[person] == item) }
  } else {
    prove every person, given in assignment {
      Int(given == item) == Int(part[person] == item) + Int(is_first_choice(rankings[person], item))
    }
  }
}

pub proof fn valid_keeps_to_the_room<Item: Key + Copy + Owned>(
  rankings: [List<Item>],
  counts: SpecMap<Item, Int>,
  assignment: [Item?],
) {
  require are_nonnegative(counts),
    is_valid(rankings, counts, assignment),
    gives_options(rankings, counts, assignment)

  part = contested_part(rankings, counts, assignment)
  claim every item: Item { holder_count(part, item) <= room_of(rankings, counts, item) }

  prove every item: Item { holder_count(part, item) <= room_of(rankings, counts, item) } by {
    contested_part_takes_the_room(rankings, counts, assignment, item)
  }
}

// If a crowd's items aren't overfilled, and all its members hold one of them but for `left_out`,
// then it has that person, is just one too many, and has everyone who holds one of its items.
pub proof fn crowd_fills_its_room<Item: Key + Copy + Owned>(
  rankings: [List<Item>],
  counts: SpecMap<Item, Int>,
  seats: [Item?],
  group: [Size],
  items: [Item],
  left_out: Int,
) {
  require seats.size == rankings.size, is_crowded(rankings, counts, group, items)
  require every item in items { holder_count(seats, item) <= room_of(rankings, counts, item) }
  require every member in group {
    member == left_out or (seats[member] is some(item) and items.has(item))
  }

  claim (any member in group { member == left_out })
    and group.size == total_room(rankings, counts, items) + 1
  claim every holder: Size {
    if holder < seats.size and seats[holder] is some(item) and items.has(item) { group.has(holder) }
  }

  holders = holders_of(seats, items)
  counting.holders_add_up(seats, items)
  sum_le(items, item => holder_count(seats, item), item => room_of(rankings, counts, item))
  people = holders + [left_out]
  pigeonhole(group, member => Int(member), people)
}

// A popular assignment would have to fit every member of a crowd into its room.
pub proof fn crowd_leaves_nothing_popular<Item: Key + Copy + Owned>(
  rankings: [List<Item>],
  counts: SpecMap<Item, Int>,
  group: [Size],
  items: [Item],
) {
  require counting.fits_a_list(rankings.size),
    are_nonnegative(counts),
    capacity_rules.are_all_open(rankings, counts),
    is_crowded(rankings, counts, group, items)
  claim every assignment: List<Item?> {
    not capacity_rules.is_popular(rankings, counts, assignment)
  }

  prove every assignment: List<Item?> {
    not capacity_rules.is_popular(rankings, counts, assignment)
  } by {
    if capacity_rules.is_popular(rankings, counts, assignment) {
      settling.popular_is_settled(rankings, counts, assignment)
      settled_gives_options(rankings, counts, assignment)
      valid_keeps_to_the_room(rankings, counts, assignment)
      crowd_fills_its_room(
        rankings,
        counts,
        contested_part(rankings, counts, assignment),
        group,
        items,
        -1,
      )
    }
  }
}

// No seating sets fewer contenders aside, and the first choices of those whom it does are full.
pub spec fn is_fullest_seating<Item: Key + Copy + Owned>(
  rankings: [List<Item>],
  counts: SpecMap<Item, Int>,
  seats: [Item?],
) -> Bool {
  is_seating(rankings, counts, seats)
    and (every applicant, ranking in rankings {
      if is_contender(rankings, counts, ranking) and seats[applicant] is none {
        holder_count(seats, ranking[0]) >= capacity_of(counts, ranking[0])
      }
    })
    and every rival: List<Item?> {
      if is_seating(rankings, counts, rival) {
        set_aside_count(rankings, counts, rival) >= set_aside_count(rankings, counts, seats)
      }
    }
}

// The number of contenders who rank the item first, and are set aside.
pub spec fn set_aside_fan_count<Item: Key + Copy + Owned>(
  rankings: [List<Item>],
  counts: SpecMap<Item, Int>,
  seats: [Item?],
  item: Item,
) -> Int {
  require seats.size == rankings.size

  range_list(0, rankings.size).count(
    person => is_contender(rankings, counts, rankings[person])
      and seats[person] is none
      and is_first_choice(rankings[person], item)
  )
}

// The list has that count for each item, and the seating is a fullest one.
pub spec fn tallies_set_aside(
  rankings: [List<Size>],
  counts: SpecMap<Size, Int>,
  seats: [Size?],
  extra: [Int],
) -> Bool {
  is_fullest_seating(rankings, counts, seats)
    and extra.sum() == set_aside_count(rankings, counts, seats)
    and every item: Size {
      if item < extra.size {
        extra[item] == set_aside_fan_count(rankings, counts, seats, item)
      }
    }
}

// The extra places are one at the first choice of each contender whom a fullest seating sets aside.
pub spec fn are_for_set_aside<Item: Key + Copy + Owned>(
  rankings: [List<Item>],
  counts: SpecMap<Item, Int>,
  seats: [Item?],
  extra: Map<Item, Int>,
) -> Bool {
  is_fullest_seating(rankings, counts, seats)
    and extra.values().sum() == set_aside_count(rankings, counts, seats)
    and (every _, count in extra { count != 0 })
    and every item: Item {
      (extra.get(item) else 0) == set_aside_fan_count(rankings, counts, seats, item)
    }
}

pub proof fn extra_places_are_right<Item: Key + Copy + Owned>(
  rankings: [List<Item>],
  counts: SpecMap<Item, Int>,
  seats: [Item?],
  extra: Map<Item, Int>,
) {
  require counting.fits_a_list(rankings.size),
    are_nonnegative(counts),
    are_for_set_aside(rankings, counts, seats, extra)
  claim capacity_rules.make_up_shortfall(rankings, counts, extra)
  claim capacity_rules.clear_every_crowd(rankings, counts, extra)

  prove every item: Item {
    if extra.get(item) is some(count) {
      count >= 1 and capacity_of(counts, item) + count <= fan_count(rankings, item)
    }
  } by {
    set_aside_are_spare_fans(rankings, counts, seats, item)
  }

  prove every more: Map<Item, Int> {
    if capacity_rules.is_total(counts, extra, SpecMap.of(more)) {
      capacity_rules.has_no_crowd(rankings, SpecMap.of(more))
    }
  } by {
    everyone_fits(rankings, counts, seats, SpecMap.of(more))
  }
}

proof fn set_aside_are_spare_fans<Item: Key + Copy + Owned>(
  rankings: [List<Item>],
  counts: SpecMap<Item, Int>,
  seats: [Item?],
  item: Item,
) {
  require is_fullest_seating(rankings, counts, seats)

  count = set_aside_fan_count(rankings, counts, seats, item)
  claim count == 0 or (count > 0 and capacity_of(counts, item) + count <= fan_count(rankings, item))

  if count != 0 {
    prove every person, given in seats { given != item or is_first_choice(rankings[person], item) }
    prove holder_count(seats, item) + count <= fan_count(rankings, item)
  }
}

// An item only gains places for those who rank it first.
spec fn only_serves_more_fans<Item: Key + Copy + Owned>(
  rankings: [List<Item>],
  counts: SpecMap<Item, Int>,
  more: SpecMap<Item, Int>,
) -> Bool {
  every item: Item {
    capacity_of(more, item) == capacity_of(counts, item)
      or capacity_of(counts, item) < capacity_of(more, item) <= fan_count(rankings, item)
  }
}

proof fn backups_stay<Item: Key + Copy + Owned>(
  rankings: [List<Item>],
  counts: SpecMap<Item, Int>,
  more: SpecMap<Item, Int>,
) {
  require only_serves_more_fans(rankings, counts, more)
  claim every ranking in rankings {
    backup_of(rankings, more, ranking) == backup_of(rankings, counts, ranking)
  }
}

// Those who are still contenders keep their seats, or take the new ones at their first choices.
spec fn reseated<Item: Key + Copy + Owned>(
  rankings: [List<Item>],
  counts: SpecMap<Item, Int>,
  seats: [Item?],
) -> [Item?] {
  opaque

  require seats.size == rankings.size
  claim result.size == rankings.size
  claim every person, ranking in rankings {
    result[person] == new_seat(rankings, counts, ranking, seats[person])
  }

  range_list(0, rankings.size)
    .map(person => new_seat(rankings, counts, rankings[person], seats[person]))
}

spec fn new_seat<Item: Key + Copy + Owned>(
  rankings: [List<Item>],
  counts: SpecMap<Item, Int>,
  ranking: [Item],
  seat: Item?,
) -> Item? {
  if not is_contender(rankings, counts, ranking) { return none }
  if seat is none { ranking[0] } else { seat }
}

proof fn everyone_fits<Item: Key + Copy + Owned>(
  rankings: [List<Item>],
  counts: SpecMap<Item, Int>,
  seats: [Item?],
  more: SpecMap<Item, Int>,
) {
  require are_nonnegative(counts),
    is_seating(rankings, counts, seats),
    only_serves_more_fans(rankings, counts, more)
  require every item: Item {
    capacity_of(more, item)
      == capacity_of(counts, item) + set_aside_fan_count(rankings, counts, seats, item)
  }

  claim capacity_rules.has_no_crowd(rankings, more)

  backups_stay(rankings, counts, more)
  now = reseated(rankings, more, seats)
  prove every item: Item { holder_count(now, item) <= room_of(rankings, more, item) } by {
    reseated_keeps_to_the_room(rankings, counts, seats, more, item)
  }

  prove every group: List<Size> {
    every items: List<Item> { not is_crowded(rankings, more, group, items) }
  } by {
    if is_crowded(rankings, more, group, items) {
      crowd_fills_its_room(rankings, more, now, group, items, -1)
    }
  }
}

proof fn reseated_keeps_to_the_room<Item: Key + Copy + Owned>(
  rankings: [List<Item>],
  counts: SpecMap<Item, Int>,
  seats: [Item?],
  more: SpecMap<Item, Int>,
  item: Item,
) {
  require are_nonnegative(counts),
    is_seating(rankings, counts, seats),
    only_serves_more_fans(rankings, counts, more)
  require capacity_of(more, item)
    == capacity_of(counts, item) + set_aside_fan_count(rankings, counts, seats, item)

  now = reseated(rankings, more, seats)
  claim holder_count(now, item) <= room_of(rankings, more, item)

  counting.all_have_holders(seats)

  if is_oversubscribed(rankings, counts, item) and not is_oversubscribed(rankings, more, item) {
    // It now just fits its fans, so they aren't contenders any more.
    prove every given in now { given != item }
  } else {
    prove every person, given in now {
      given != item
        or seats[person] == item
        or (is_contender(rankings, counts, rankings[person])
          and seats[person] is none
          and is_first_choice(rankings[person], item))
    }

    prove holder_count(now, item)
      <= holder_count(seats, item) + set_aside_fan_count(rankings, counts, seats, item)
  }
}
