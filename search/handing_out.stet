// The last step after any search, which makes the caller's assignment out of the one in numbers.

part proofs/handing_out

import ../capacity_rules
import ../rules
import ./grouping
import ./numbering { Numbering }
import ./seniority

// The assignment is those numbers' items, after trades between applicants with the same ranking.
pub spec fn is_handed_out<Item: Key + Copy + Owned>(
  rankings: [List<Item>],
  numbered: Numbering<Item>,
  numbers: [Size?],
  assignment: [Item?],
) -> Bool {
  numbered.names(numbers, numbered.to_named(numbers))
    and seniority.is_trade(rankings, numbered.to_named(numbers), assignment)
}

// Turns the numbers back into items, and then serves people with the same ranking in turn.
pub fn hand_out<Item: Key + Copy + Owned>(
  rankings: [List<Item>],
  numbered: Numbering<Item>,
  numbers: [Size?],
) -> List<Item?> {
  proved require numbers.size == rankings.size and grouping.stay_alike(rankings, numbered.rankings)
  proved require every given in numbers {
    if given is some(number) { number < numbered.items.size }
  }

  claim never panics
  claim is_handed_out(rankings, numbered, numbers, result)
  claim rules.respects_seniority(rankings, result)

  seniority.trade(rankings, numbered.rankings, numbered.to_items(numbers))
}
