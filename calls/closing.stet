// What `assign_places` does about closed items.
//
// A closed item sways no vote, so a popular assignment, a crowd and the extra places all go by the
// open rankings, which leave it out. A fallback's assignment goes by the whole rankings, since a
// second choice is still a second when the first is closed. So does who has the same ranking.

import ../capacity_rules
import ../proofs/closures
import ../rules
import ../search/grouping
import ../search/numbering { Numbering }

// A request that wasn't refused, along with its open rankings.
pub type Request<Item: Key + Copy + Owned> {
  pub readonly rankings: [List<Item>],
  pub readonly counts: read Map<Item, Int>,
  trimmed: List<List<Item>>?,  // This is none if nothing is closed, which saves a copy.
}
  claim every ranking in @rankings { rules.is_strict(ranking) }
  claim capacity_rules.are_nonnegative(SpecMap.of(@counts))
  claim @open() == capacity_rules.without_closed(@rankings, SpecMap.of(@counts))
  claim capacity_rules.are_all_open(@open(), SpecMap.of(@counts))
  claim grouping.stay_alike(@rankings, @open())

pub fn Request.new(rankings: [List<Item>], counts: Map<Item, Int>) -> Request<Item> {
  proved require every ranking in rankings { rules.is_strict(ranking) }
  proved require capacity_rules.are_nonnegative(SpecMap.of(counts))
  claim never panics
  claim result.rankings == rankings and identical(result.counts, counts)

  proof closures.only_open_items_are_left(rankings, SpecMap.of(counts))
  if counts.any((_, count) => count == 0) {
    return Request { rankings, counts, trimmed: without_closed(rankings, counts) }
  }

  proof closures.open_rankings_stay_whole(rankings, SpecMap.of(counts))
  Request { rankings, counts, trimmed: none }
}

pub fn Request.open_rankings(self) -> [List<Item>] {
  if @trimmed is some(open) { open } else { @rankings }
}

// The same, for claims. If they called ordinary code, a caller's release couldn't use them to prove
// the package's guards.
pub spec fn Request.open(self) -> [List<Item>] {
  if @trimmed is some(open) { open } else { @rankings }
}

// Numbers the whole rankings. If nothing is closed, the open rankings' numbering will do.
pub fn Request.number_whole(self, take open: Numbering<Item>) -> Numbering<Item> {
  proved require open.stands_for(@open())
  claim result.stands_for(@rankings)

  if @trimmed is none { open } else { Numbering<Item>.new(@rankings) }
}

fn without_closed<Item: Key + Copy + Owned>(
  rankings: [List<Item>],
  counts: Map<Item, Int>,
) -> List<List<Item>> {
  claim result == capacity_rules.without_closed(rankings, SpecMap.of(counts))

  rankings.map(ranking => ranking.filter(item => counts.get(item) != 0))
}
