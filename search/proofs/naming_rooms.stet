// Why a crowd, its room and the extra places that are right for the numbered rankings are right for
// the caller's.

part of numbering

proof fn fans_are_kept<Item: Key + Copy + Owned>(
  numbered: Numbering<Item>,
  rankings: [List<Item>],
  counts: SpecMap<Item, Int>,
  by_number: SpecMap<Size, Int>,
) {
  require numbered.translates(rankings, counts, by_number)
  claim every number: Size {
    if number < numbered.items.size {
      fan_count(rankings, numbered.items[number]) == fan_count(numbered.rankings, number)
    }
  }

  prove every number: Size {
    if number < numbered.items.size {
      fan_count(rankings, numbered.items[number]) == fan_count(numbered.rankings, number)
    }
  } by {
    prove every person, ranking in rankings {
      rules.is_first_choice(ranking, numbered.items[number])
        == rules.is_first_choice(numbered.rankings[person], number)
    }
  }
}

// The applicant has the same backup, and is a contender in both or in neither.
spec fn Numbering.keeps_options(
  self,
  rankings: [List<Item>],
  counts: SpecMap<Item, Int>,
  by_number: SpecMap<Size, Int>,
  applicant: Int,
) -> Bool {
  require 0 <= applicant < rankings.size, @rankings.size == rankings.size

  named = backup_of(rankings, counts, rankings[applicant])
  is_contender(rankings, counts, rankings[applicant])
      == is_contender(@rankings, by_number, @rankings[applicant])
    and if backup_of(@rankings, by_number, @rankings[applicant]) is some(number) {
      number < @items.size and named == @items[number]
    } else {
      named is none
    }
}

proof fn options_are_kept<Item: Key + Copy + Owned>(
  numbered: Numbering<Item>,
  rankings: [List<Item>],
  counts: SpecMap<Item, Int>,
  by_number: SpecMap<Size, Int>,
  applicant: Int,
) {
  require numbered.translates(rankings, counts, by_number), 0 <= applicant < rankings.size
  claim numbered.keeps_options(rankings, counts, by_number, applicant)

  fans_are_kept(numbered, rankings, counts, by_number)
  prove every rank, item in rankings[applicant] {
    (fan_count(rankings, item) < capacity_of(counts, item))
      == (fan_count(numbered.rankings, numbered.rankings[applicant][rank])
        < capacity_of(by_number, numbered.rankings[applicant][rank]))
  }
}

// The items in numbers, less any that nobody ranks.
spec fn Numbering.numbers_of(self, items: [Item]) -> [Size] {
  claim result.size <= items.size
  claim every item in items {
    if @number_of(item) is some(number) { result.has(number) }
  }

  last = items.last() else return []
  earlier = @numbers_of(items[..items.size - 1])
  if @number_of(last) is some(number) { earlier + [number] } else { earlier }
}

proof fn numbers_have_no_more_room<Item: Key + Copy + Owned>(
  numbered: Numbering<Item>,
  rankings: [List<Item>],
  counts: SpecMap<Item, Int>,
  by_number: SpecMap<Size, Int>,
  items: [Item],
) {
  require numbered.translates(rankings, counts, by_number)
  claim total_room(numbered.rankings, by_number, numbered.numbers_of(items))
    <= total_room(rankings, counts, items)

  if items.last() is some(last) {
    numbers_have_no_more_room(numbered, rankings, counts, by_number, items[..items.size - 1])
    fans_are_kept(numbered, rankings, counts, by_number)
  }
}

proof fn crowded_room_has_numbers<Item: Key + Copy + Owned>(
  numbered: Numbering<Item>,
  rankings: [List<Item>],
  counts: SpecMap<Item, Int>,
  by_number: SpecMap<Size, Int>,
  group: [Size],
  items: [Item],
) {
  require numbered.translates(rankings, counts, by_number),
    capacity_rules.is_crowded(rankings, counts, group, items)

  numbers = numbered.numbers_of(items)
  claim capacity_rules.is_crowded(numbered.rankings, by_number, group, numbers)

  numbers_have_no_more_room(numbered, rankings, counts, by_number, items)
  prove every number: Size {
    if number < numbered.items.size and items.has(numbered.items[number]) { numbers.has(number) }
  }

  prove every member in group {
    capacity_rules.is_confined(numbered.rankings, by_number, numbered.rankings[member], numbers)
  } by {
    options_are_kept(numbered, rankings, counts, by_number, member)
  }
}

proof fn rooms_are_kept<Item: Key + Copy + Owned>(
  numbered: Numbering<Item>,
  rankings: [List<Item>],
  counts: SpecMap<Item, Int>,
  by_number: SpecMap<Size, Int>,
  numbers: [Size],
  named: [Item],
) {
  require numbered.translates(rankings, counts, by_number), spells(numbered.items, numbers, named)
  claim every at, item in named {
    room_of(rankings, counts, item) == room_of(numbered.rankings, by_number, numbers[at])
      and capacity_rules.is_oversubscribed(rankings, counts, item)
        == capacity_rules.is_oversubscribed(numbered.rankings, by_number, numbers[at])
  }

  claim total_room(rankings, counts, named) == total_room(numbered.rankings, by_number, numbers)

  fans_are_kept(numbered, rankings, counts, by_number)
  if named.size > 0 {
    rooms_are_kept(
      numbered,
      rankings,
      counts,
      by_number,
      numbers[..named.size - 1],
      named[..named.size - 1],
    )
  }
}

pub proof fn named_crowd_is_kept<Item: Key + Copy + Owned>(
  numbered: Numbering<Item>,
  rankings: [List<Item>],
  counts: SpecMap<Item, Int>,
  by_number: SpecMap<Size, Int>,
  applicants: [Size],
  numbers: [Size],
  named: [Item],
  rooms: [Int],
) {
  require numbered.translates(rankings, counts, by_number), spells(numbered.items, numbers, named)
  require capacity_rules.is_named_crowd(numbered.rankings, by_number, applicants, numbers, rooms)
  claim capacity_rules.is_named_crowd(rankings, counts, applicants, named, rooms)

  rooms_are_kept(numbered, rankings, counts, by_number, numbers, named)
  prove every member in applicants {
    numbered.keeps_options(rankings, counts, by_number, member)
  } by {
    options_are_kept(numbered, rankings, counts, by_number, member)
  }

  prove every number in numbers { named.has(numbered.items[number]) }
  prove every member in applicants {
    capacity_rules.is_confined(rankings, counts, rankings[member], named)
  }

  prove capacity_rules.are_options_in_order(rankings, counts, applicants, named)
  prove every group: List<Size> {
    every items: List<Item> {
      if capacity_rules.is_crowded(rankings, counts, group, items)
          and every member in group { member <= applicants[applicants.size - 1] } {
        every applicant in applicants { group.has(applicant) }
      }
    }
  } by {
    crowded_room_has_numbers(numbered, rankings, counts, by_number, group, items)
  }
}

proof fn seating_is_kept<Item: Key + Copy + Owned>(
  numbered: Numbering<Item>,
  rankings: [List<Item>],
  counts: SpecMap<Item, Int>,
  by_number: SpecMap<Size, Int>,
  numbers: [Size?],
  named: [Item?],
) {
  require numbered.translates(rankings, counts, by_number),
    numbered.names(numbers, named),
    numbers.size == rankings.size
  claim is_seating(rankings, counts, named) == is_seating(numbered.rankings, by_number, numbers)
  claim set_aside_count(rankings, counts, named)
    == set_aside_count(numbered.rankings, by_number, numbers)

  fans_are_kept(numbered, rankings, counts, by_number)
  holders_are_kept(numbered, rankings, numbers, named)
  prove every applicant in 0..rankings.size {
    numbered.keeps_options(rankings, counts, by_number, applicant)
  } by {
    options_are_kept(numbered, rankings, counts, by_number, applicant)
  }
}

proof fn fullest_seating_is_kept<Item: Key + Copy + Owned>(
  numbered: Numbering<Item>,
  rankings: [List<Item>],
  counts: SpecMap<Item, Int>,
  by_number: SpecMap<Size, Int>,
  numbers: [Size?],
  named: [Item?],
) {
  require numbered.translates(rankings, counts, by_number), numbered.names(numbers, named)
  require crowding.is_fullest_seating(numbered.rankings, by_number, numbers)
  claim crowding.is_fullest_seating(rankings, counts, named)

  seating_is_kept(numbered, rankings, counts, by_number, numbers, named)
  holders_are_kept(numbered, rankings, numbers, named)
  prove every applicant, ranking in rankings {
    if is_contender(rankings, counts, ranking) and named[applicant] is none {
      holder_count(named, ranking[0]) >= capacity_of(counts, ranking[0])
    }
  } by {
    options_are_kept(numbered, rankings, counts, by_number, applicant)
  }

  prove every rival: List<Item?> {
    if is_seating(rankings, counts, rival) {
      set_aside_count(rankings, counts, rival) >= set_aside_count(rankings, counts, named)
    }
  } by {
    prove every given in rival {
      if given is some(item) { numbered.items.has(item) }
    }

    seating_is_kept(numbered, rankings, counts, by_number, numbered.to_numbers(rival), rival)
  }
}

proof fn set_aside_fans_are_kept<Item: Key + Copy + Owned>(
  numbered: Numbering<Item>,
  rankings: [List<Item>],
  counts: SpecMap<Item, Int>,
  by_number: SpecMap<Size, Int>,
  numbers: [Size?],
  named: [Item?],
  item: Item,
) {
  require numbered.translates(rankings, counts, by_number),
    numbered.names(numbers, named),
    numbers.size == rankings.size
  claim set_aside_fan_count(rankings, counts, named, item)
    == if numbered.number_of(item) is some(number) {
      set_aside_fan_count(numbered.rankings, by_number, numbers, number)
    } else {
      0
    }

  prove every applicant in 0..rankings.size {
    is_contender(rankings, counts, rankings[applicant])
      == is_contender(numbered.rankings, by_number, numbered.rankings[applicant])
  } by {
    options_are_kept(numbered, rankings, counts, by_number, applicant)
  }

  prove every person, ranking in rankings {
    rules.is_first_choice(ranking, item)
      == rules.is_first_choice(numbered.rankings[person], numbered.number_of(item))
  }
}

pub proof fn extra_places_are_kept<Item: Key + Copy + Owned>(
  numbered: Numbering<Item>,
  rankings: [List<Item>],
  counts: SpecMap<Item, Int>,
  by_number: SpecMap<Size, Int>,
  tally: [Int],
  extra: Map<Item, Int>,
) {
  require numbered.translates(rankings, counts, by_number), numbered.names_counts(tally, extra)
  require any seats: List<Size?> {
    crowding.tallies_set_aside(numbered.rankings, by_number, seats, tally)
  }

  claim capacity_rules.make_up_shortfall(rankings, counts, extra)
  claim capacity_rules.clear_every_crowd(rankings, counts, extra)

  prove every seats: List<Size?> {
    if crowding.tallies_set_aside(numbered.rankings, by_number, seats, tally) {
      capacity_rules.make_up_shortfall(rankings, counts, extra)
        and capacity_rules.clear_every_crowd(rankings, counts, extra)
    }
  } by {
    named = numbered.to_named(seats)
    seating_is_kept(numbered, rankings, counts, by_number, seats, named)
    fullest_seating_is_kept(numbered, rankings, counts, by_number, seats, named)
    prove every item: Item {
      (extra.get(item) else 0) == set_aside_fan_count(rankings, counts, named, item)
    } by {
      set_aside_fans_are_kept(numbered, rankings, counts, by_number, seats, named, item)
    }

    crowding.extra_places_are_right(rankings, counts, named, extra)
  }
}
