// Why an answer that's right for the numbered rankings is right for the caller's.

part of numbering

import ../../proofs/counting

// The assignment in numbers, less any item that nobody ranks.
spec fn Numbering.to_numbers(self, assignment: [Item?]) -> [Size?] {
  opaque

  claim if every given in assignment {
    if given is some(item) { @items.has(item) }
  } {
    @names(result, assignment)
  }

  assignment.map(given => if given is some(item) { @number_of(item) } else { none })
}

spec fn Numbering.number_of(self, item: Item) -> Size? {
  opaque

  claim if result is some(number) {
    number < @items.size and @items[number] == item
  } else {
    not @items.has(item)
  }

  Size.of(try @items.find(item))
}

// These are the same rankings and counts, in items and in numbers.
pub spec fn Numbering.translates(
  self,
  rankings: [List<Item>],
  counts: SpecMap<Item, Int>,
  by_number: SpecMap<Size, Int>,
) -> Bool {
  @stands_for(rankings)
    and counting.fits_a_list(rankings.size)
    and are_nonnegative(counts)
    and are_nonnegative(by_number)
    and every number: Size {
      if number < @items.size {
        capacity_of(by_number, number) == capacity_of(counts, @items[number])
      }
    }
}

proof fn holders_are_kept<Item: Key + Copy + Owned>(
  numbered: Numbering<Item>,
  rankings: [List<Item>],
  numbers: [Size?],
  named: [Item?],
) {
  require numbered.stands_for(rankings), numbered.names(numbers, named)
  claim every number: Size {
    if number < numbered.items.size {
      holder_count(named, numbered.items[number]) == holder_count(numbers, number)
    }
  }
}

proof fn ranks_are_kept<Item: Key + Copy + Owned>(
  numbered: Numbering<Item>,
  rankings: [List<Item>],
  numbers: [Size?],
  named: [Item?],
) {
  require numbered.stands_for(rankings),
    numbered.names(numbers, named),
    numbers.size == rankings.size
  claim every person, ranking in rankings {
    rules.place_of(ranking, named[person])
      == rules.place_of(numbered.rankings[person], numbers[person])
  }
}

proof fn validity_is_kept<Item: Key + Copy + Owned>(
  numbered: Numbering<Item>,
  rankings: [List<Item>],
  counts: SpecMap<Item, Int>,
  by_number: SpecMap<Size, Int>,
  numbers: [Size?],
  named: [Item?],
) {
  require numbered.translates(rankings, counts, by_number),
    numbered.names(numbers, named),
    numbers.size == rankings.size
  claim is_valid(rankings, counts, named) == is_valid(numbered.rankings, by_number, numbers)

  holders_are_kept(numbered, rankings, numbers, named)
  prove every person, given in numbers {
    if given is some(number) {
      rankings[person].has(numbered.items[number]) == numbered.rankings[person].has(number)
    }
  }
}

proof fn choices_are_kept<Item: Key + Copy + Owned>(
  numbered: Numbering<Item>,
  rankings: [List<Item>],
  numbers: [Size?],
  named: [Item?],
) {
  require numbered.stands_for(rankings),
    numbered.names(numbers, named),
    numbers.size == rankings.size
  claim every rank: Size {
    rules.choice_count(rankings, named, rank)
      == rules.choice_count(numbered.rankings, numbers, rank)
  }

  ranks_are_kept(numbered, rankings, numbers, named)
}

pub proof fn best_choices_are_kept<Item: Key + Copy + Owned>(
  numbered: Numbering<Item>,
  rankings: [List<Item>],
  counts: SpecMap<Item, Int>,
  by_number: SpecMap<Size, Int>,
  numbers: [Size?],
  named: [Item?],
) {
  require numbered.translates(rankings, counts, by_number), numbered.names(numbers, named)
  require capacity_rules.has_best_choices(numbered.rankings, by_number, numbers)
  claim capacity_rules.has_best_choices(rankings, counts, named)

  validity_is_kept(numbered, rankings, counts, by_number, numbers, named)
  choices_are_kept(numbered, rankings, numbers, named)
  prove every rival: List<Item?> {
    every rank: Size {
      if is_valid(rankings, counts, rival) and rules.ties_before(rankings, rival, named, rank) {
        rules.choice_count(rankings, rival, rank) <= rules.choice_count(rankings, named, rank)
      }
    }
  } by {
    validity_is_kept(numbered, rankings, counts, by_number, numbered.to_numbers(rival), rival)
    choices_are_kept(numbered, rankings, numbered.to_numbers(rival), rival)
    prove rules.ties_before(numbered.rankings, numbered.to_numbers(rival), numbers, rank)
  }
}

proof fn settling_is_kept<Item: Key + Copy + Owned>(
  numbered: Numbering<Item>,
  rankings: [List<Item>],
  counts: SpecMap<Item, Int>,
  by_number: SpecMap<Size, Int>,
  numbers: [Size?],
  named: [Item?],
) {
  require numbered.translates(rankings, counts, by_number),
    numbered.names(numbers, named),
    numbers.size == rankings.size
  claim is_settled(rankings, counts, named) == is_settled(numbered.rankings, by_number, numbers)

  ranks_are_kept(numbered, rankings, numbers, named)
  prove every number: Size {
    if number < numbered.items.size {
      fan_holder_count(rankings, named, numbered.items[number])
        == fan_holder_count(numbered.rankings, numbers, number)
    }
  }
}

proof fn popularity_is_kept<Item: Key + Copy + Owned>(
  numbered: Numbering<Item>,
  rankings: [List<Item>],
  counts: SpecMap<Item, Int>,
  by_number: SpecMap<Size, Int>,
  numbers: [Size?],
  named: [Item?],
) {
  require numbered.translates(rankings, counts, by_number),
    numbered.names(numbers, named),
    numbers.size == rankings.size
  require capacity_rules.are_all_open(rankings, counts)
  claim is_popular(rankings, counts, named) == is_popular(numbered.rankings, by_number, numbers)
  claim rules.placed_count(named) == rules.placed_count(numbers)

  validity_is_kept(numbered, rankings, counts, by_number, numbers, named)
  settling_is_kept(numbered, rankings, counts, by_number, numbers, named)
  if is_popular(rankings, counts, named) {
    settling.popular_is_settled(rankings, counts, named)
    settling.settled_is_popular(numbered.rankings, by_number, numbers)
  } else if is_popular(numbered.rankings, by_number, numbers) {
    settling.popular_is_settled(numbered.rankings, by_number, numbers)
    settling.settled_is_popular(rankings, counts, named)
  }
}

pub proof fn largest_is_kept<Item: Key + Copy + Owned>(
  numbered: Numbering<Item>,
  rankings: [List<Item>],
  counts: SpecMap<Item, Int>,
  by_number: SpecMap<Size, Int>,
  numbers: [Size?],
  named: [Item?],
) {
  require numbered.translates(rankings, counts, by_number), numbered.names(numbers, named)
  require capacity_rules.are_all_open(rankings, counts)
  require capacity_rules.is_largest_popular(numbered.rankings, by_number, numbers)
  claim capacity_rules.is_largest_popular(rankings, counts, named)

  popularity_is_kept(numbered, rankings, counts, by_number, numbers, named)
  prove every rival: List<Item?> {
    if is_popular(rankings, counts, rival) {
      rules.placed_count(rival) <= rules.placed_count(named)
    }
  } by {
    popularity_is_kept(numbered, rankings, counts, by_number, numbered.to_numbers(rival), rival)
  }
}

proof fn firsts_are_kept<Item: Key + Copy + Owned>(
  numbered: Numbering<Item>,
  rankings: [List<Item>],
) {
  require numbered.stands_for(rankings)
  claim every number: Size {
    if number < numbered.items.size {
      rules.is_anyones_first(rankings, numbered.items[number])
        == rules.is_anyones_first(numbered.rankings, number)
    }
  }
}

proof fn backup_is_kept<Item: Key + Copy + Owned>(
  numbered: Numbering<Item>,
  rankings: [List<Item>],
  applicant: Size,
) {
  require numbered.stands_for(rankings), applicant < rankings.size
  claim every rank in 0..rankings[applicant].size {
    rules.is_backup(rankings, rankings[applicant], rank)
      == rules.is_backup(numbered.rankings, numbered.rankings[applicant], rank)
  }
}

proof fn crowd_has_numbers<Item: Key + Copy + Owned>(
  numbered: Numbering<Item>,
  rankings: [List<Item>],
  group: [Size],
  items: [Item],
) {
  require numbered.stands_for(rankings), rules.is_crowded(rankings, group, items)

  numbers = items.map(item => numbered.number_of(item) else 0)
  claim rules.is_crowded<Size>(numbered.rankings, group, numbers)

  prove every member in group {
    rules.is_confined<Size>(numbered.rankings, numbered.rankings[member], numbers)
  } by {
    backup_is_kept(numbered, rankings, member)
  }
}

pub proof fn first_crowd_is_kept<Item: Key + Copy + Owned>(
  numbered: Numbering<Item>,
  rankings: [List<Item>],
  applicants: [Size],
  numbers: [Size],
  named: [Item],
) {
  require numbered.stands_for(rankings), spells(numbered.items, numbers, named)
  require rules.is_crowded(numbered.rankings, applicants, numbers)
  require rules.is_first_crowd(numbered.rankings, applicants)
  require rules.is_in_order(numbered.rankings, applicants, numbers)
  claim rules.is_crowded(rankings, applicants, named)
  claim rules.is_first_crowd(rankings, applicants)
  claim rules.is_in_order(rankings, applicants, named)

  firsts_are_kept(numbered, rankings)
  prove every member in applicants { rules.is_confined(rankings, rankings[member], named) } by {
    backup_is_kept(numbered, rankings, member)
  }

  prove every group: List<Size> {
    every items: List<Item> {
      if rules.is_crowded(rankings, group, items)
          and every member in group { member <= applicants[applicants.size - 1] } {
        every applicant in applicants { group.has(applicant) }
      }
    }
  } by {
    crowd_has_numbers(numbered, rankings, group, items)
  }
}
