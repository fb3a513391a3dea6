// Why the assignment that's handed out is as good as the one that a search found.

part of handing_out

// The search may have gone by `open` rankings, which leave out the closed items.
pub proof fn largest_is_kept<Item: Key + Copy + Owned>(
  rankings: [List<Item>],
  open: [List<Item>],
  counts: SpecMap<Item, Int>,
  numbered: Numbering<Item>,
  by_number: SpecMap<Size, Int>,
  numbers: [Size?],
  assignment: [Item?],
) {
  require is_handed_out(rankings, numbered, numbers, assignment)
  require numbered.translates(open, counts, by_number)
  require grouping.stay_alike(rankings, open), capacity_rules.are_all_open(open, counts)
  require capacity_rules.is_largest_popular(numbered.rankings, by_number, numbers)
  claim capacity_rules.is_largest_popular(open, counts, assignment)

  found = numbered.to_named(numbers)
  numbering.largest_is_kept(numbered, open, counts, by_number, numbers, found)
  seniority.largest_is_kept(rankings, open, counts, found, assignment)
}

pub proof fn best_choices_are_kept<Item: Key + Copy + Owned>(
  rankings: [List<Item>],
  counts: SpecMap<Item, Int>,
  numbered: Numbering<Item>,
  by_number: SpecMap<Size, Int>,
  numbers: [Size?],
  assignment: [Item?],
) {
  require is_handed_out(rankings, numbered, numbers, assignment)
  require numbered.translates(rankings, counts, by_number)
  require capacity_rules.has_best_choices(numbered.rankings, by_number, numbers)
  claim capacity_rules.has_best_choices(rankings, counts, assignment)

  found = numbered.to_named(numbers)
  numbering.best_choices_are_kept(numbered, rankings, counts, by_number, numbers, found)
  seniority.best_choices_are_kept(rankings, counts, found, assignment)
}
