// Facts about how many applicants an assignment places, and how many hold each item.
//
// The lemmas in this folder are about the rules alone, and those about a search's code are in
// search/proofs/. Each file here only rests on ones before it in this order: counting, settling,
// crowding, closures and one_place.

import ../capacity_rules { holder_count }
import ../rules { placed_count }

// Only this person's item differs.
pub proof fn one_moves<Item: Key + Copy + Owned>(was: [Item?], now: [Item?], mover: Int) {
  require 0 <= mover < was.size, now.size == was.size
  require every person, given in was { person == mover or now[person] == given }
  claim every item: Item {
    holder_count(now, item) - Int(now[mover] == item)
      == holder_count(was, item) - Int(was[mover] == item)
  }

  claim placed_count(now) - Int(now[mover] is not none)
    == placed_count(was) - Int(was[mover] is not none)

  people = range_list(0, was.size)
  prove every item: Item {
    holder_count(now, item) - Int(now[mover] == item)
      == holder_count(was, item) - Int(was[mover] == item)
  } by {
    count_differs_at(people, mover, person => now[person] == item, person => was[person] == item)
  }

  count_differs_at(
    people,
    mover,
    person => now[person] is not none,
    person => was[person] is not none,
  )
}

pub proof fn all_have_holders<Item: Key + Copy + Owned>(assignment: [Item?]) {
  claim every item: Item {
    holder_count(assignment, item) >= 0
      and (holder_count(assignment, item) > 0) == any given in assignment { given == item }
  }
}

// If this gives out no more of any item than that does, it places no more in all. If it places as
// many, it gives out just as many of each.
pub proof fn fewer_of_each<Item: Key + Copy + Owned>(this: [Item?], that: [Item?]) {
  require every item: Item { holder_count(this, item) <= holder_count(that, item) }
  decreases placed_count(this)
  claim placed_count(this) <= placed_count(that)
  claim if placed_count(this) == placed_count(that) {
    every item: Item { holder_count(this, item) == holder_count(that, item) }
  }

  if this.find_where(given => given is not none) is some(person) and this[person] is some(held) {
    all_have_holders(this)
    prove holder_count(this, held) > 0 and holder_count(that, held) > 0
    other = that.find_where(given => given == held) else -1
    (this_less, that_less) = (this.with_item_at(person, none), that.with_item_at(other, none))
    one_moves(this, this_less, person)
    one_moves(that, that_less, other)
    fewer_of_each(this_less, that_less)
  }
}

// If that places everyone whom this does, it places as many, and more unless they're the same
// people.
pub proof fn fewer_people<Item: Key + Copy + Owned>(this: [Item?], that: [Item?], end: Int) {
  require 0 <= end <= this.size, that.size == this.size
  require every person, given in this { given is none or that[person] is not none }

  spec these = range_list(0, end).count(person => this[person] is not none)
  spec those = range_list(0, end).count(person => that[person] is not none)
  claim these <= those
  claim if these == those {
    every person in 0..end { (this[person] is none) == (that[person] is none) }
  }

  if end > 0 { fewer_people(this, that, end - 1) }
}

pub proof fn one_holder_at_most<Item: Key + Copy + Owned>(
  assignment: [Item?],
  item: Item,
  end: Int,
) {
  require 0 <= end <= assignment.size

  count = range_list(0, end).count(person => assignment[person] == item)
  claim (count == 0) == every person in 0..end { assignment[person] != item }
  claim (count <= 1) == every person in 0..end {
    assignment[person] != item or every other in 0..person { assignment[other] != item }
  }

  if end > 0 { one_holder_at_most(assignment, item, end - 1) }
}

pub proof fn later_holder_counts<Item: Key + Copy + Owned>(
  assignment: [Item?],
  item: Item,
  holder: Int,
) {
  require 0 <= holder < assignment.size, assignment[holder] == item
  claim range_list(0, holder).count(person => assignment[person] == item)
    < holder_count(assignment, item)
}

// Those who hold any of these items.
pub spec fn holders_of<Item: Key + Copy + Owned>(assignment: [Item?], items: [Item]) -> [Int] {
  opaque

  claim result.all_distinct(person => person)
  claim every person: Int {
    result.has(person)
      == (0 <= person < assignment.size and assignment[person] is some(item) and items.has(item))
  }

  claim every person in result { 0 <= person < assignment.size }
  claim result.size == range_list(0, assignment.size)
    .count(person => assignment[person] is some(item) and items.has(item))

  range_list(0, assignment.size)
    .filter(person => assignment[person] is some(item) and items.has(item))
}

pub proof fn holders_add_up<Item: Key + Copy + Owned>(assignment: [Item?], items: [Item]) {
  total = items.sum(item => holder_count(assignment, item))
  claim holders_of(assignment, items).size <= total
  claim if items.all_distinct(item => item) { holders_of(assignment, items).size == total }

  if items.last() is some(last) {
    earlier = items[..items.size - 1]
    holders_add_up(assignment, earlier)
    prove every item: Item { items.has(item) == (earlier.has(item) or item == last) }
    prove holders_of(assignment, items).size
      == holders_of(assignment, earlier).size
        + if earlier.has(last) { 0 } else { holder_count(assignment, last) }
  }
}

// A proof's lists can be any size, but the rules only speak of rivals that a program could hold.
pub spec fn fits_a_list(size: Int) -> Bool { size <= 1 << 48 }

// If each applicant whom this assignment places is paired with a different one whom that places,
// this places no more. If it places as many, nobody is left unpaired.
pub proof fn pairing_bounds_placed(this: [Size?], that: [Size?], pair: fn(Int) -> Int) {
  require every person, given in this {
    given is none or (0 <= pair(person) < that.size and that[pair(person)] is not none)
  }

  require every person, given in this {
    given is none or every other in 0..person { this[other] is none or pair(other) != pair(person) }
  }

  claim rules.placed_count(this) <= rules.placed_count(that)
  claim if rules.placed_count(this) == rules.placed_count(that) {
    every other, given in that {
      given is none
        or any person in 0..this.size { this[person] is not none and pair(person) == other }
    }
  }

  these = range_list(0, this.size).filter(person => this[person] is not none)
  those = range_list(0, that.size).filter(person => that[person] is not none)
  prove every other, given in that { given is none or those.has(other) }
  pigeonhole(these, pair, those)
}
