// Refuses rankings that repeat an item.

part of popular

fn refuse_repeats<Item: Key + Copy + Owned>(rankings: [List<Item>]) fails RepeatedItem {
  for applicant, ranking in rankings {
    if first_repeat(ranking) is some(place) { fail RepeatedItem { applicant, place } }
  }
}

fn first_repeat<Item: Key + Copy + Owned>(ranking: [Item]) -> Size? {
  claim (result is none) == rules.is_strict(ranking)
  claim if result is some(place) { rules.is_first_repeat(ranking, place) }

  var seen = Set<Item>()
  for place, item in ranking {
    if not seen.add(item) { return place }
  }

  none
}
