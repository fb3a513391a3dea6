// Generic code is only proved for the types that it's used with, so this uses the usual two.

import ./capacity_rules
import ./popular { Outcome }
import ./proofs/closures

pub fn assign_numbers(rankings: [List<Int>]) -> Outcome<Int> { popular.assign(rankings) }
pub fn assign_names(rankings: [List<Text>]) -> Outcome<Text> { popular.assign(rankings) }

pub fn ask_again_with_numbers(rankings: [List<Int>], counts: Map<Int, Int>) -> Bool {
  is_popular_with_extra_places(rankings, counts)
}

pub fn ask_again_with_names(rankings: [List<Text>], counts: Map<Text, Int>) -> Bool {
  is_popular_with_extra_places(rankings, counts)
}

// Adding the extra places and asking again always gives a popular assignment. No count overflows.
fn is_popular_with_extra_places<Item: Key + Copy + Owned>(
  rankings: [List<Item>],
  counts: Map<Item, Int>,
) -> Bool {
  claim never panics
  claim if succeeds { result }

  :fallback(fallback) = popular.assign_places(rankings, counts) else return true
  var more = copy counts
  for item, extra in fallback.extra_places {
    invariant every each: Item {
      (more.get(each) else 1)
        == (counts.get(each) else 1)
          + if _rest.has(each) { 0 } else { fallback.extra_places.get(each) else 0 }
    }

    more[item] = (counts.get(item) else 1) + extra
  }

  prove capacity_rules.is_total(SpecMap.of(counts), fallback.extra_places, SpecMap.of(more))
  proof closures.same_closures_leave_the_same(rankings, SpecMap.of(counts), SpecMap.of(more))
  outcome = popular.assign_places(rankings, more) catch _ { return false }
  outcome is :popular(_)
}
