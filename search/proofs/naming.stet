// Why an answer that's right for the numbered rankings is right for the caller's.

part of numbering

// The assignment in numbers, less any item that nobody ranks.
spec fn Numbering.to_numbers(self, assignment: [Item?]) -> [Size?] {
  opaque

  claim if every given in assignment {
    if given is some(item) { @items.has(item) }
  } {
    @names(result, assignment)
  }

  assignment.map(given => if given is some(item) { @number_of(item) } else { none })
}

spec fn Numbering.number_of(self, item: Item) -> Size? {
  opaque

  claim if result is some(number) {
    number < @items.size and @items[number] == item
  } else {
    not @items.has(item)
  }

  Size.of(try @items.find(item))
}

proof fn places_are_kept<Item: Key + Copy + Owned>(
  numbered: Numbering<Item>,
  rankings: [List<Item>],
  numbers: [Size?],
  named: [Item?],
) {
  require numbered.stands_for(rankings),
    numbered.names(numbers, named),
    numbers.size == rankings.size
  claim rules.is_valid(rankings, named) == rules.is_valid(numbered.rankings, numbers)
  claim every person, ranking in rankings {
    rules.place_of(ranking, named[person])
      == rules.place_of(numbered.rankings[person], numbers[person])
  }
}

proof fn counts_are_kept<Item: Key + Copy + Owned>(
  numbered: Numbering<Item>,
  rankings: [List<Item>],
  numbers: [Size?],
  named: [Item?],
) {
  require numbered.stands_for(rankings),
    numbered.names(numbers, named),
    numbers.size == rankings.size
  claim rules.is_valid(rankings, named) == rules.is_valid(numbered.rankings, numbers)
  claim every place: Size {
    rules.choice_count(rankings, named, place)
      == rules.choice_count(numbered.rankings, numbers, place)
  }

  places_are_kept(numbered, rankings, numbers, named)
}

pub proof fn best_choices_are_kept<Item: Key + Copy + Owned>(
  numbered: Numbering<Item>,
  rankings: [List<Item>],
  numbers: [Size?],
  named: [Item?],
) {
  require theorems.fits_a_list(rankings.size)
  require numbered.stands_for(rankings), numbered.names(numbers, named)
  require rules.has_best_choices(numbered.rankings, numbers)
  claim rules.has_best_choices(rankings, named)

  counts_are_kept(numbered, rankings, numbers, named)
  prove every rival: List<Item?> {
    every place: Size {
      if rules.is_valid(rankings, rival) and rules.ties_before(rankings, rival, named, place) {
        rules.choice_count(rankings, rival, place) <= rules.choice_count(rankings, named, place)
      }
    }
  } by {
    counts_are_kept(numbered, rankings, numbered.to_numbers(rival), rival)
    prove rules.ties_before(numbered.rankings, numbered.to_numbers(rival), numbers, place)
  }
}

proof fn popularity_is_kept<Item: Key + Copy + Owned>(
  numbered: Numbering<Item>,
  rankings: [List<Item>],
  numbers: [Size?],
  named: [Item?],
) {
  require theorems.fits_a_list(rankings.size)
  require numbered.stands_for(rankings),
    numbered.names(numbers, named),
    numbers.size == rankings.size
  claim rules.is_popular(rankings, named) == rules.is_popular(numbered.rankings, numbers)
  claim rules.placed_count(named) == rules.placed_count(numbers)

  places_are_kept(numbered, rankings, numbers, named)
  prove every number: Size {
    if number < numbered.items.size {
      theorems.is_held_as_first(rankings, named, numbered.items[number])
        == theorems.is_held_as_first(numbered.rankings, numbers, number)
    }
  }

  if rules.is_popular(rankings, named) {
    theorems.popular_is_settled(rankings, named)
    theorems.settled_is_popular(numbered.rankings, numbers)
  } else if rules.is_popular(numbered.rankings, numbers) {
    theorems.popular_is_settled(numbered.rankings, numbers)
    theorems.settled_is_popular(rankings, named)
  }
}

pub proof fn largest_is_kept<Item: Key + Copy + Owned>(
  numbered: Numbering<Item>,
  rankings: [List<Item>],
  numbers: [Size?],
  named: [Item?],
) {
  require theorems.fits_a_list(rankings.size)
  require numbered.stands_for(rankings), numbered.names(numbers, named)
  require rules.is_largest_popular(numbered.rankings, numbers)
  claim rules.is_largest_popular(rankings, named)

  popularity_is_kept(numbered, rankings, numbers, named)
  prove every rival: List<Item?> {
    if rules.is_popular(rankings, rival) { rules.placed_count(rival) <= rules.placed_count(named) }
  } by {
    popularity_is_kept(numbered, rankings, numbered.to_numbers(rival), rival)
  }
}

proof fn firsts_are_kept<Item: Key + Copy + Owned>(
  numbered: Numbering<Item>,
  rankings: [List<Item>],
) {
  require numbered.stands_for(rankings)
  claim every number: Size {
    if number < numbered.items.size {
      rules.is_anyones_first(rankings, numbered.items[number])
        == rules.is_anyones_first(numbered.rankings, number)
    }
  }
}

proof fn backup_is_kept<Item: Key + Copy + Owned>(
  numbered: Numbering<Item>,
  rankings: [List<Item>],
  applicant: Size,
) {
  require numbered.stands_for(rankings), applicant < rankings.size
  claim every place in 0..rankings[applicant].size {
    rules.is_backup(rankings, rankings[applicant], place)
      == rules.is_backup(numbered.rankings, numbered.rankings[applicant], place)
  }
}

proof fn crowd_has_numbers<Item: Key + Copy + Owned>(
  numbered: Numbering<Item>,
  rankings: [List<Item>],
  group: [Size],
  items: [Item],
) {
  require numbered.stands_for(rankings), rules.is_crowded(rankings, group, items)

  numbers = items.map(item => numbered.number_of(item) else 0)
  claim rules.is_crowded<Size>(numbered.rankings, group, numbers)

  prove every member in group {
    rules.is_confined<Size>(numbered.rankings, numbered.rankings[member], numbers)
  } by {
    backup_is_kept(numbered, rankings, member)
  }
}

pub proof fn first_crowd_is_kept<Item: Key + Copy + Owned>(
  numbered: Numbering<Item>,
  rankings: [List<Item>],
  applicants: [Size],
  numbers: [Size],
  named: [Item],
) {
  require numbered.stands_for(rankings), spells(numbered.items, numbers, named)
  require rules.is_crowded(numbered.rankings, applicants, numbers)
  require rules.is_first_crowd(numbered.rankings, applicants)
  require rules.is_in_order(numbered.rankings, applicants, numbers)
  claim rules.is_crowded(rankings, applicants, named)
  claim rules.is_first_crowd(rankings, applicants)
  claim rules.is_in_order(rankings, applicants, named)

  firsts_are_kept(numbered, rankings)
  prove every member in applicants { rules.is_confined(rankings, rankings[member], named) } by {
    backup_is_kept(numbered, rankings, member)
  }

  prove every group: List<Size> {
    every items: List<Item> {
      if rules.is_crowded(rankings, group, items)
          and every member in group { member <= applicants[applicants.size - 1] } {
        every applicant in applicants { group.has(applicant) }
      }
    }
  } by {
    crowd_has_numbers(numbered, rankings, group, items)
  }
}
