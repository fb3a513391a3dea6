// Why closed items can be left out of the rankings without changing any vote.

import ../capacity_rules {
  are_all_open, is_closed, is_popular, is_valid, open_items, without_closed,
}
import ../rules { prefers, votes_for }

pub proof fn only_open_items_are_left<Item: Key + Copy + Owned>(
  rankings: [List<Item>],
  counts: SpecMap<Item, Int>,
) {
  claim are_all_open(without_closed(rankings, counts), counts)
}

pub proof fn open_rankings_stay_whole<Item: Key + Copy + Owned>(
  rankings: [List<Item>],
  counts: SpecMap<Item, Int>,
) {
  require are_all_open(rankings, counts)
  claim without_closed(rankings, counts) == rankings
}

pub proof fn same_closures_leave_the_same<Item: Key + Copy + Owned>(
  rankings: [List<Item>],
  counts: SpecMap<Item, Int>,
  more: SpecMap<Item, Int>,
) {
  require every item: Item { is_closed(more, item) == is_closed(counts, item) }
  claim without_closed(rankings, more) == without_closed(rankings, counts)

  prove every ranking in rankings { open_items(ranking, more) == open_items(ranking, counts) }
}

proof fn validity_is_kept<Item: Key + Copy + Owned>(
  rankings: [List<Item>],
  counts: SpecMap<Item, Int>,
  assignment: [Item?],
) {
  claim is_valid(without_closed(rankings, counts), counts, assignment)
    == is_valid(rankings, counts, assignment)
}

proof fn preference_is_kept<Item: Key + Copy + Owned>(
  ranking: [Item],
  counts: SpecMap<Item, Int>,
  this: Item?,
  that: Item?,
) {
  require if this is some(item) { not is_closed(counts, item) }
  require if that is some(item) { not is_closed(counts, item) }
  claim prefers(open_items(ranking, counts), this, that) == prefers(ranking, this, that)

  if ranking.size > 0 {
    preference_is_kept(ranking[..ranking.size - 1], counts, this, that)
  }
}

proof fn votes_are_kept<Item: Key + Copy + Owned>(
  rankings: [List<Item>],
  counts: SpecMap<Item, Int>,
  this: [Item?],
  that: [Item?],
) {
  require is_valid(rankings, counts, this), is_valid(rankings, counts, that)

  open = without_closed(rankings, counts)
  claim votes_for(open, this, that) == votes_for(rankings, this, that)

  prove every voter, ranking in rankings {
    prefers(open[voter], this[voter], that[voter]) == prefers(ranking, this[voter], that[voter])
  } by {
    preference_is_kept(ranking, counts, this[voter], that[voter])
  }
}

proof fn popularity_is_kept<Item: Key + Copy + Owned>(
  rankings: [List<Item>],
  counts: SpecMap<Item, Int>,
  assignment: [Item?],
) {
  open = without_closed(rankings, counts)
  claim is_popular(open, counts, assignment) == is_popular(rankings, counts, assignment)

  validity_is_kept(rankings, counts, assignment)
  if is_valid(rankings, counts, assignment) {
    prove every rival: List<Item?> {
      is_valid(open, counts, rival) == is_valid(rankings, counts, rival)
        and if is_valid(rankings, counts, rival) {
          votes_for(open, rival, assignment) == votes_for(rankings, rival, assignment)
            and votes_for(open, assignment, rival) == votes_for(rankings, assignment, rival)
        }
    } by {
      // Both have the same rivals, and each side of a vote gets the same count in both.
      validity_is_kept(rankings, counts, rival)
      if is_valid(rankings, counts, rival) {
        votes_are_kept(rankings, counts, rival, assignment)
        votes_are_kept(rankings, counts, assignment, rival)
      }
    }
  }
}

pub proof fn the_same_are_popular<Item: Key + Copy + Owned>(
  rankings: [List<Item>],
  counts: SpecMap<Item, Int>,
) {
  open = without_closed(rankings, counts)
  claim every assignment: List<Item?> {
    is_popular(open, counts, assignment) == is_popular(rankings, counts, assignment)
  } by {
    popularity_is_kept(rankings, counts, assignment)
  }
}

// Each item that a fallback names is in one of the rankings that its crowd goes by.
pub proof fn only_open_items_are_named<Item: Key + Copy + Owned>(
  open: [List<Item>],
  counts: SpecMap<Item, Int>,
  applicants: [Size],
  items: [Item],
  extra: Map<Item, Int>,
) {
  require are_all_open(open, counts)
  require capacity_rules.are_options_in_order(open, counts, applicants, items)
  require capacity_rules.make_up_shortfall(open, counts, extra)
  claim every item in items { not is_closed(counts, item) }
  claim every item, _ in extra { not is_closed(counts, item) }
}
