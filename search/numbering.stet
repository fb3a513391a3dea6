// Turns the caller's items into numbers for the searches, and their answers back into items.

part proofs/naming, proofs/naming_rooms

import ../capacity_rules {
  are_nonnegative, backup_of, capacity_of, fan_count, holder_count, is_contender, is_popular,
  is_seating, is_valid, room_of, set_aside_count, total_room,
}
import ../proofs/crowding { set_aside_fan_count }
import ../proofs/settling { fan_holder_count, is_settled }
import ../rules

pub type Numbering<Item: Key + Copy + Owned> {
  pub readonly items: List<Item>,  // An item's number is its position here.
  pub readonly rankings: List<List<Size>>,
}

pub spec fn are_below(rankings: [List<Size>], item_count: Int) -> Bool {
  every ranking in rankings {
    every item in ranking { item < item_count }
  }
}

// The searches take each item's capacity from a list, and the rules take it from a map.
pub spec fn counts_by_number(capacities: [Int]) -> SpecMap<Size, Int> {
  opaque

  claim if every capacity in capacities { 0 <= capacity <= Int.max_value() } {
    are_capacities(capacities, result)
  }

  last = capacities.last() else return SpecMap<Size, Int>()
  earlier = counts_by_number(capacities[..capacities.size - 1])
  item = Size.of(capacities.size - 1) else return earlier
  if 0 <= last <= Int.max_value() { earlier.with_entry(item, last) } else { earlier }
}

pub spec fn are_capacities(capacities: [Int], counts: SpecMap<Size, Int>) -> Bool {
  every item: Size { capacity_of(counts, item) == (capacities.get(item) else 1) }
}

// These are the same rankings, with one number for each item.
pub spec fn Numbering.stands_for(self, rankings: [List<Item>]) -> Bool {
  @items.all_distinct(item => item)
    and are_below(@rankings, @items.size)
    and @rankings.size == rankings.size
    and every applicant, ranking in rankings { spells(@items, @rankings[applicant], ranking) }
}

pub spec fn spells<Item: Key + Copy + Owned>(
  items: [Item],
  numbers: [Size],
  named: [Item],
) -> Bool {
  numbers.size == named.size
    and every rank, number in numbers { number < items.size and items[number] == named[rank] }
}

// Numbers the items in the order that they first appear.
pub fn Numbering.new(rankings: [List<Item>]) -> Numbering<Item> {
  claim never panics
  claim result.stands_for(rankings) and result.items.size <= 1 << 32
  claim every item in result.items {
    any ranking in rankings { ranking.has(item) }
  }

  var numbers = Map<Item, Size>(), numbered = List<List<Size>>()
  numbered.reserve(rankings.size)
  for applicant, ranking in rankings {
    invariant counts_up(numbers) and numbered.size == applicant

    numbered.push(number_items(edit numbers, ranking))
  }

  Numbering { items: numbers.keys(), rankings: numbered }
}

spec fn counts_up<Item: Key + Copy + Owned>(numbers: Map<Item, Size>) -> Bool {
  every at, entry in numbers.entry_list() { entry.value == at }
}

fn number_items<Item: Key + Copy + Owned>(
  edit numbers: Map<Item, Size>,
  ranking: [Item],
) -> List<Size> {
  proved require counts_up(numbers)
  claim counts_up(numbers) and (old numbers).keys().is_prefix_of(numbers.keys())
  claim spells(numbers.keys(), result, ranking)
  claim every item, _ in numbers { (old numbers).has(item) or ranking.has(item) }

  var numbered = List<Size>()
  numbered.reserve(ranking.size)
  for item in ranking { numbered.push(numbers.get_or_insert(item, numbers.size)) }

  numbered
}

pub fn Numbering.capacities(self, counts: Map<Item, Int>) -> List<Int> {
  @items.map(item => counts.get(item) else 1)
}

// These are the same assignment, in numbers and in items.
pub spec fn Numbering.names(self, numbers: [Size?], named: [Item?]) -> Bool {
  numbers.size == named.size and every applicant, given in numbers {
    if given is some(number) {
      number < @items.size and named[applicant] == @items[number]
    } else {
      named[applicant] is none
    }
  }
}

// The assignment in items.
pub spec fn Numbering.to_named(self, numbers: [Size?]) -> [Item?] {
  opaque

  claim if every given in numbers {
    if given is some(number) { number < @items.size }
  } {
    @names(numbers, result)
  }

  numbers.map(given => @item_at(given))
}

spec fn Numbering.item_at(self, given: Size?) -> Item? {
  if given is some(number) and number < @items.size { @items[number] } else { none }
}

pub fn Numbering.to_items(self, assignment: [Size?]) -> List<Item?> {
  proved require every given in assignment {
    if given is some(number) { number < @items.size }
  }

  claim @names(assignment, result)

  assignment.map(given => given.map(number => @items[number]))
}

// These are the same counts, by number and by item. The items whose count is 0 are left out.
pub spec fn Numbering.names_counts(self, by_number: [Int], counts: Map<Item, Int>) -> Bool {
  by_number.size == @items.size
    and counts.values().sum() == by_number.sum()
    and (every item, count in counts { count != 0 and @items.has(item) })
    and every number, item in @items { (counts.get(item) else 0) == by_number[number] }
}

pub fn Numbering.to_counts(self, by_number: [Int]) -> Map<Item, Int> {
  proved require by_number.size == @items.size and @items.all_distinct(item => item)
  claim @names_counts(by_number, result)

  var counts = Map<Item, Int>()
  for number, count in by_number {
    invariant counts.values().sum() == by_number[..number].sum()
    invariant every item, given in counts { given != 0 and @items[..number].has(item) }
    invariant every done in 0..number { (counts.get(@items[done]) else 0) == by_number[done] }

    if count != 0 { counts[@items[number]] = count }
  }

  counts
}
